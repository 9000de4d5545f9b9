import recurrence { Choice, CostOverflow, Solutions }
import ./examples { levels }
import ./model

// The roads from each town toward home. The ferry is cheap, but the island has no way off.
fn trip() -> Solutions<Text, Text> {
  recurrence.solve<Text, Text>("port", (town, edit roads) => match town {
    "port" => {
      roads.add("coast road", 4, ["bay"])
      roads.add("hill road", 6, ["pass"])
      roads.add("ferry", 1, ["island"])
    }
    "bay" => roads.add("lane", 3)
    "pass" => {
      roads.add("tunnel", 2)
      roads.add("track", 5, ["bay"])
    }
    else => {}
  })
}

test "insisting on a choice also pays for getting to it" {
  expect "{try trip().best_through("pass", "track")}" == "hill road(track(lane))"
  expect trip().best_cost() == 7 and trip().extra_cost("pass", "track") == 7
  expect trip().choices("port") == [
    Choice<Text> { label: "coast road", own_cost: 4, extra_cost: 0 },
    Choice<Text> { label: "hill road", own_cost: 6, extra_cost: 1 },
    Choice<Text> { label: "ferry", own_cost: 1, extra_cost: none },
  ]
}

test "no solution goes through a dead end, an unknown label or an unknown subproblem" {
  (town, road) = each(("port", "ferry"), ("port", "lane"), ("moon", "lane"))
  expect trip().best_through(town, road) is none and trip().extra_cost(town, road) is none
  expect trip().choices("moon").is_empty()
}

test "the best through each choice is the cheapest solution that makes it" (seed: u32) {
  sample = model.layered(seed)
  solutions = sample.solve()
  all = sample.solutions()
  for problem, ways in sample.ways {
    for at, way in ways {
      choice = (problem, way.label)
      lowest = all.filter(one => one.choices.has(choice)).map(one => one.cost).min()
      extra_cost = solutions.extra_cost(problem, way.label)
      if sample.reachable().has(problem) {
        expect solutions.choices(problem)[at]
          == Choice { label: way.label, own_cost: way.cost, extra_cost }
      }

      through = solutions.best_through(problem, way.label) else {
        expect lowest is none and extra_cost is none
        continue
      }

      found = sample.checked(through)
      best = try solutions.best()
      expect found.choices.has(choice) and lowest == found.cost
      expect extra_cost == i128(found.cost - best.cost())
      expect (through == best) == sample.checked(best).choices.has(choice)
    }
  }
}

// The random recurrences seldom have a tie of this shape.
test "insisting on a choice of the best tree gives that tree, though a shortcut ties with it" {
  solutions = recurrence.solve<Int, Text>(2, (n, edit ways) => {
    if n == 0 { ways.add("end", 0) } else { ways.add("step", 1, [n - 1]) }
    if n == 2 { ways.add("jump", 2, [0]) }
  })

  expect "{try solutions.best_through(0, "end")}" == "step(step(end))"
  expect "{try solutions.best_through(2, "jump")}" == "jump(end)"
}

test "a subproblem that's needed twice only has to make the choice once" {
  solutions = levels(2, [("a", 1), ("b", 5)])
  expect "{try solutions.best_through(0, "b")}" == "pair(pair(b, a), pair(a, a))"
  expect solutions.extra_cost(0, "b") == 4
}

test "an extra cost is exact even where its tree costs too much for an Int" {
  solutions = recurrence.solve<Int, Text>(1, (n, edit ways) => {
    ways.add("low", Int.min_value())
    if n == 1 { ways.add("on", 1, [0]) } else { ways.add("high", Int.max_value()) }
  })

  expect solutions.extra_cost(0, "high") == i128(1) << 64
  expect solutions.best_through(0, "high") fails CostOverflow { problem: "1" }
}

test "a choice that's 200,000 deep is reached" {
  solutions = recurrence.solve<Int, Text>(200_000, (n, edit ways) => {
    ways.add("stop", 0)
    if n > 0 { ways.add("on", 1, [n - 1]) }
  })

  expect solutions.best_through(0, "stop")?.cost() == 200_000
}
