// Examples of narrowing. Those with a cost that doesn't fit are in narrowing_overflow.tests.

import recurrence { Condition, InvalidBounds, Narrowed, Tree, forbid, insist }
import ./examples { coins, is_labeled, levels, narrowed_coins, pay, repeated }

fn costs(narrowed: Narrowed<Int, Text>, limit: Size = 100) -> List<Int> {
  narrowed.top(limit).map(tree => tree.cost())
}

fn texts(narrowed: Narrowed<Int, Text>) -> List<Text> {
  narrowed.top(100).map(tree => "{tree}").sorted()
}

test "forbidding a coin leaves the original as it was, and expands nothing again" {
  var expanded = List<Int>()
  original = recurrence.solve<Int, Text>(6, (amount, edit ways) => {
    expanded.push(amount)
    pay(amount, edit ways)
  })

  narrowed = original.narrow([forbid("pay 3")], is_labeled)
  expect "{narrowed.count()}" == "4" and "{narrowed.count_best()}" == "3"
  expect costs(narrowed) == [3, 3, 3, 6]
  expect narrowed.choices(6).map(choice => (choice.label, choice.extra_cost))
    == [("pay 1", 0), ("pay 3", none), ("pay 4", 0)]
  expect "{original.count()}" == "9" and original.best_cost() == 2
  expect narrowed.problems() == original.problems()
  expect expanded.sorted() == [0, 1, 2, 3, 4, 5, 6]
}

test "a result is narrowed again, until no solution is left" {
  once = coins().narrow([insist("pay 1")], is_labeled)
  twice = once.narrow([insist("pay 3")], is_labeled)
  thrice = twice.narrow([insist("pay 4")], is_labeled)
  expect "{once.count()}" == "8" and costs(once) == [3, 3, 3, 4, 4, 4, 4, 6]
  expect "{twice.count()}" == "4" and costs(twice) == [4, 4, 4, 4]
  expect "{thrice.count()}" == "0" and thrice.best() is none and costs(thrice).is_empty()
}

test "narrowing again runs each test once on each alternative, even one that's forbidden" {
  var asked = List<(Text, Int, Text)>()
  conditions = [insist("pay 4"), Condition { test: "pay 1", most: 2 }]
  again = narrowed_coins().narrow(conditions, (wanted, amount, label) => {
    asked.push((wanted, amount, label))
    label == wanted
  })

  expect asked.size == 28 and Set.of(asked).size == 28 and asked.has(("pay 4", 6, "pay 3"))
  expect "{again.count()}" == "3"
}

test "a copy of a narrowed ranking carries on by itself" {
  narrowed = narrowed_coins()
  var ranking = narrowed.ranked()
  for _ in 0..2 { expect ranking.next() is not none }

  other = copy ranking
  var rest = List<Tree<Int, Text>>()
  while ranking.next() is some(tree) { rest.push(tree) }
  expect rest.map(tree => tree.cost()) == [3, 6] and other.list() == rest
}

test "after narrowing, an unknown subproblem or label is in no solution, and isn't a failure" {
  narrowed = narrowed_coins()
  expect narrowed.choices(7).is_empty() and narrowed.extra_cost(7, "pay 1") is none
  expect narrowed.extra_cost(6, "pay 2") is none and narrowed.best_through(6, "pay 2") is none
}

test "a most keeps the solutions with few enough marked choices" {
  narrowed = coins().narrow([Condition { test: "pay 1", most: 2 }], is_labeled)
  expect "{narrowed.count()}" == "4" and costs(narrowed) == [2, 3, 3, 3]
  expect narrowed.best() == coins().best() and "{try narrowed.best()}" == "pay 3(pay 3(done))"
  expect narrowed.best_through(3, "pay 1") is none and narrowed.best_through(7, "pay 1") is none
  expect narrowed.extra_cost(6, "pay 4") == 1 and narrowed.extra_cost(3, "pay 1") is none
}

type Marking = any_coin | at_six(Text)

test "conditions may have tests of different kinds, and a choice counts for each" {
  conditions: List<Condition<Marking>> = [
    Condition { test: :any_coin, least: 3, most: 3 },
    forbid(Marking.at_six("pay 4")),
  ]

  narrowed = coins().narrow(conditions, (marking, amount, label) => match marking {
    :any_coin => label != "done"
    :at_six(wanted) => amount == 6 and label == wanted
  })

  expect texts(narrowed) == ["pay 1(pay 1(pay 4(done)))", "pay 1(pay 4(pay 1(done)))"]
}

test "a bound that's out of reach keeps everything or nothing" {
  bound = each(1_000_000_000, Int.max_value())
  expect "{coins().narrow([Condition { test: "pay 1", most: bound }], is_labeled).count()}" == "9"
  expect "{coins().narrow([Condition { test: "pay 1", least: bound }], is_labeled).count()}" == "0"
}

test "bad bounds are refused before any test runs, and their condition is named" {
  (least, most) = each<(Int, Int?)>((3, 2), (-1, none), (0, -1), (-1, 0), (1, 0))
  conditions = [insist("pay 4"), Condition { test: "pay 1", least, most }]
  expect coins().narrow(conditions, (_, _, _) => panic("a test ran")) fails InvalidBounds {
    condition: 1,
    ..,
  }
}

test "narrowing again names the first of several bad conditions, by its place in the new list" {
  conditions = [
    Condition { test: "pay 1", least: -1 },
    Condition { test: "pay 4", least: 3, most: 2 },
  ]

  _ = narrowed_coins().narrow(conditions, is_labeled) catch e {
    expect "{e}" == "condition 0 has invalid bounds: at least -1"
    return
  }

  panic("the bounds weren't refused")
}

expect "{InvalidBounds { condition: 1, least: 3, most: 2 }}"
  == "condition 1 has invalid bounds: at least 3 and at most 2"

test "any occurrence of a subproblem may make the choice that's insisted on" {
  narrowed = repeated(2).narrow([insist("b")], is_labeled)
  expect texts(narrowed) == ["all(a, b)", "all(b, a)", "all(b, b)"]
  expect costs(narrowed) == [6, 6, 10] and narrowed.extra_cost(1, "a") == 0

  weights = Map<Text, Int>.of_pairs([("all", 1), ("a", 2), ("b", 3)])
  expect narrowed.evaluate<Int>((_, label, _) => weights[label], (a, b) => a * b, (a, b) => a + b)
    == 21
}

test "a count is shared among 40 needs" {
  narrowed = repeated(40).narrow([Condition { test: "b", least: 20, most: 20 }], is_labeled)
  expect "{narrowed.count()}" == "137846528820" and "{narrowed.count_best()}" == "137846528820"
  expect narrowed.best_cost() == 120 and (try narrowed.best()).children().size == 40
}

test "marked choices are counted in a tree with 2^100 leaves" {
  narrowed = levels(100).narrow([insist("pair"), Condition { test: "b", most: 1 }], is_labeled)
  expect "{narrowed.count()}" == "1267650600228229401496703205377"
  expect costs(narrowed, 3) == [0, 1, 1]
}

test "a large bound is quick if a smaller one puts it out of reach" {
  conditions = [Condition { test: "b", most: 1_000_000_000 }, Condition { test: "b", most: 1 }]
  expect "{levels(100).narrow(conditions, is_labeled).count()}" == "1267650600228229401496703205377"
}

test "a large bound is exact, and is quick if few counts are near it" {
  leaves = 1 << 62
  (least, most, count) = each<(Int, Int?, Int)>(
    (leaves - 1, none, leaves + 1),
    (leaves - 1, leaves - 1, leaves),
    (leaves, Int.max_value(), 1),
    (leaves + 1, none, 0),
  )

  narrowed = levels(62).narrow([Condition { test: "a", least, most }], is_labeled)
  expect "{narrowed.count()}" == "{count}"
}

test "a count at or just past the end of an Int's range is exact" {
  at_most = [Condition { test: "pair", most: Int.max_value() }]
  expect levels(63).narrow(at_most, is_labeled).best_cost() == 0
  expect levels(64).narrow(at_most, is_labeled).best_cost() is none

  at_least = [Condition { test: "pair", least: Int.max_value() }]
  expect levels(62).narrow(at_least, is_labeled).best_cost() is none
  expect levels(63).narrow(at_least, is_labeled).best_cost() == 0
}

test "a recurrence that's 100,000 deep is narrowed, and its trees are built" {
  depth = 100_000
  solutions = recurrence.solve<Int, Text>(depth, (n, edit ways) => {
    if n == 0 { return ways.add("stop", 0) }
    ways.add("walk", 1, [n - 1])
    ways.add("ride", 2, [n - 1])
  })

  narrowed = solutions.narrow([insist("ride")], is_labeled)
  expect costs(narrowed, 2) == [depth + 1, depth + 1]
  expect narrowed.best_through(1, "ride")?.cost() == depth + 1
}

test "an alternative with 50,000 needs is narrowed, and its trees are built" {
  narrowed = repeated(50_000).narrow([Condition { test: "b", least: 1, most: 1 }], is_labeled)
  expect "{narrowed.count()}" == "50000" and costs(narrowed, 2) == [50_004, 50_004]
  expect (try narrowed.best_through(1, "b")).children().size == 50_000
}

// The random recurrences seldom have a tie of this shape.
test "the best tree stays best, though one with another count ties with it" {
  original = repeated(2, [("dear", 5), ("plain", 0), ("rival", 0)])
  narrowed = original.narrow([Condition { test: "plain", least: 1 }], is_labeled)
  expect "{try narrowed.best()}" == "all(plain, plain)" and narrowed.best() == original.best()
}

data Unsure { problem: Int }

test "a test's failure is passed on" {
  expect coins().narrow([forbid(2)], (doubted, problem, _) => {
    if problem == doubted { fail Unsure { problem } }
    false
  }) fails Unsure { problem: 2 }
}

test "a failure in a sum of products is passed on" {
  expect repeated(3).narrow([insist("b")], is_labeled).evaluate<Int>(
    (problem, _, _) => problem,
    (problem, _) => fail Unsure { problem },
    (a, b) => a + b,
  ) fails Unsure { problem: 1 }
}
