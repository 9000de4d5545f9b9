import recurrence { Condition, CostOverflow, Solutions, forbid, insist }
import ./examples { coins, is_labeled, repeated }
import ./model

test "the runner-up takes one more coin, and is the same each time" {
  solutions = coins()
  runner_up = try solutions.runner_up()
  expect solutions.best_cost() == 2 and solutions.margin() == 1 and runner_up.cost() == 3
  expect runner_up.labels().sorted() == ["done", "pay 1", "pay 1", "pay 4"]
  expect solutions.runner_up() == runner_up and coins().runner_up() == runner_up
}

test "there's no runner-up if there's no solution, or just one" {
  solutions = coins(each(-1, 0, 2))
  expect solutions.runner_up() is none and solutions.margin() is none
}

test "a tie for best and a dead end are both passed over" {
  solutions = recurrence.solve<Int, Text>(0, (n, edit ways) => {
    if n > 0 { return }
    ways.add("a", -5)
    ways.add("b", -5)
    ways.add("c", -4, [1])
    ways.add("d", -1)
  })

  expect "{try solutions.runner_up()}" == "d" and solutions.margin() == 4
}

test "a subproblem that's needed twice only changes in one place" {
  runner_up = try repeated(2).runner_up()
  expect repeated(2).margin() == 4 and runner_up.cost() == 6
  expect "{runner_up}" is "all(a, b)" | "all(b, a)"
}

// Every solution ties for best, unless it makes the detour at level 77.
fn ladder(top: Int) -> Solutions<Int, Text> {
  recurrence.solve<Int, Text>(top, (level, edit ways) => {
    if level == 0 { return ways.add("done", 0) }
    ways.add("left", 1, [level - 1])
    ways.add("right", 1, [level - 1])
    if level == 77 { ways.add("detour", 8, [76]) }
  })
}

test "the runner-up is found behind any number of ties, however deep it is" {
  top = each(200, 200_000)
  solutions = ladder(top)
  runner_up = try solutions.runner_up()
  expect solutions.best_cost() == top and solutions.margin() == 7
  expect runner_up.cost() == top + 7 and runner_up.labels().has("detour")
}

test "there's no runner-up if 2^76 solutions all tie" {
  expect ladder(76).runner_up() is none and ladder(76).margin() is none
}

test "a margin that's too large for an Int is exact" {
  solutions = recurrence.solve<Int, Text>(0, (_, edit ways) => {
    ways.add("low", Int.min_value())
    ways.add("high", Int.max_value())
  })

  expect solutions.margin() == (i128(1) << 64) - 1
  expect solutions.runner_up()?.cost() == Int.max_value()
}

test "a runner-up that costs too much for an Int is refused, but still has its margin" {
  solutions = recurrence.solve<Int, Text>(1, (n, edit ways) => {
    if n == 1 { return ways.add("on", Int.max_value(), [0]) }
    ways.add("free", 0)
    ways.add("paid", 1)
  })

  expect solutions.margin() == 1
  expect solutions.runner_up() fails CostOverflow { problem: "1" }
}

test "a runner-up with a subtree that doesn't fit is refused, though another of its cost fits" {
  solutions = recurrence.solve<Int, Text>(0, (n, edit ways) => match n {
    0 => ways.add("both", 0, [1, 2])
    1 => ways.add("fee", Int.max_value(), [3])
    2 => ways.add("refund", -Int.max_value(), [4])
    else => {
      ways.add("free", 0)
      ways.add("paid", 1)
    }
  })

  expect solutions.best_cost() == 0 and solutions.margin() == 1
  expect solutions.runner_up() fails CostOverflow { problem: "1" }

  other = try solutions.best_through(4, "paid")
  expect "{other}" == "both(fee(free), refund(paid))" and other.cost() == 1
}

test "the runner-up has the second lowest cost, with ordinary or extreme costs" (seed: u32) {
  for sample in [model.layered(seed), model.extreme(seed)] {
    solutions = sample.solve() catch CostOverflow(_) { continue }
    sample.expect_runner_up(sample.solutions(), solutions.margin(), () => solutions.runner_up())
  }
}

test "a narrowed margin is measured from the narrowed best" {
  original = coins()
  narrowed = original.narrow([forbid("pay 3")], is_labeled)
  expect narrowed.margin() == 3 and original.margin() == 1
  expect (try narrowed.runner_up()).labels() == List<Text>.filled(6, "pay 1") + ["done"]
}

test "there's no runner-up if the solutions that are left all tie, or if none is left" {
  tied = coins().narrow([insist("pay 1"), insist("pay 3")], is_labeled)
  expect tied.top(9).map(tree => tree.cost()) == [4, 4, 4, 4]
  expect tied.runner_up() is none and tied.margin() is none

  empty = tied.narrow([insist("pay 4")], is_labeled)
  expect empty.best() is none and empty.runner_up() is none and empty.margin() is none
}

test "a narrowed runner-up may only make choices that have no extra cost" {
  narrowed = repeated(2).narrow([insist("b")], is_labeled)
  runner_up = try narrowed.runner_up()
  expect narrowed.choices(1).all(choice => choice.extra_cost == 0)
  expect narrowed.margin() == 4 and "{runner_up}" == "all(b, b)" and runner_up.cost() == 10
}

test "a narrowed runner-up may only differ in how a count is shared among the first needs" {
  solutions = recurrence.solve<Int, Text>(0, (n, edit ways) => {
    if n == 0 { return ways.add("all", 0, [1, 2, 9]) }
    ways.add("a", 0)
    ways.add("b", n)
  })

  narrowed = solutions.narrow([Condition { test: "b", least: 1, most: 1 }], is_labeled)
  expect "{try narrowed.runner_up()}" == "all(a, b, a)" and narrowed.margin() == 1
}

test "a narrowed runner-up is found behind ties that are 100,000 deep" {
  narrowed = ladder(100_000).narrow([insist("left")], is_labeled)
  expect narrowed.margin() == 7 and narrowed.runner_up()?.cost() == 100_007
}
