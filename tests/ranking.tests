import recurrence { CostOverflow }
import ./examples { levels, repeated }
import ./model

test "a subproblem that's needed twice is solved in every pair of ways" {
  shown = repeated(2).top(9).map(tree => "{tree}")
  expect shown.size == 4 and shown[0] == "all(a, a)" and shown[3] == "all(b, b)"
  expect shown.has("all(a, b)") and shown.has("all(b, a)")
}

test "the ranking has every solution once, from the cheapest up" (seed: u32) {
  sample = model.layered(seed)
  solutions = sample.solve()
  trees = solutions.ranked().list()
  ranked = trees.map(tree => sample.checked(tree))
  all = sample.solutions()
  expect ranked.map(one => one.cost).is_sorted()
  expect ranked.map(one => one.choices).sorted() == all.map(one => one.choices).sorted()
  expect Set.of(trees.map(tree => tree.labels())).size == trees.size
  expect trees.first_items(1).map(tree => some(tree)).all(first => first == solutions.best())

  for limit in [0, 1, 5] { expect solutions.top(limit) == trees.first_items(limit) }
}

test "a ranking that has ended stays ended" {
  solutions = repeated(1)
  var ranking = solutions.ranked()
  expect ranking.next()?.cost() == 1 and ranking.next()?.cost() == 5
  expect ranking.next() is none and ranking.next() is none
}

test "the first few of 2^20,000 solutions come at once" {
  expect repeated(20_000, [("a", 0), ("b", 1)]).top(4).map(tree => tree.cost()) == [0, 1, 1, 1]
}

test "runners-up are found among trees with 2^100 leaves" {
  trees = levels(100).top(20)
  expect trees.map(tree => tree.cost()) == [0].list() + List.filled(19, 1)
  for at, tree in trees { expect not trees[..at].has(tree) }
}

test "a runner-up that differs 100,000 levels down is found" {
  solutions = recurrence.solve<Int, Text>(100_000, (n, edit ways) => {
    if n > 0 { return ways.add("on", 0, [n - 1]) }
    ways.add("dear", 9)
    ways.add("cheap", 2)
  })

  expect solutions.top(3).map(tree => tree.cost()) == [2, 9]
}

test "a runner-up that costs too much for an Int is refused when its turn comes" {
  solutions = levels(1, [("free", 0), ("dear", Int.max_value())])
  var ranking = solutions.ranked()
  for cost in [0, Int.max_value(), Int.max_value()] { expect ranking.next()?.cost() == cost }
  for _ in 0..2 { expect ranking.next() fails CostOverflow { problem: "1" } }
  expect solutions.top(3).size == 3
}

test "alternatives are in order though their costs are further apart than an Int holds" {
  solutions = recurrence.solve<Int, Int>(0, (_, edit ways) => {
    for cost in [Int.min_value(), 5, 1] { ways.add(cost, cost) }
  })

  expect solutions.top(9).map(tree => tree.cost()) == [Int.min_value(), 1, 5]
}

test "so are solutions that differ further down" {
  solutions = recurrence.solve<Text, Text>("goal", (problem, edit ways) => {
    if problem == "goal" {
      ways.add("on", 0, ["end"])
      ways.add("stop", 3)
    } else {
      for cost in [Int.min_value(), 5, 1] { ways.add("pay {cost}", cost) }
    }
  })

  expect solutions.top(9).map(tree => tree.cost()) == [Int.min_value(), 1, 3, 5]
}

test "top fails rather than leave out a solution that costs too much for an Int" {
  solutions = recurrence.solve<Int, Text>(1, (n, edit ways) => {
    if n > 0 { return ways.add("on", 1, [0]) }
    ways.add("free", 0)
    ways.add("dear", Int.max_value())
  })

  expect solutions.top(1).size == 1
  expect solutions.top(each(2, 3)) fails CostOverflow { problem: "1" }
}
