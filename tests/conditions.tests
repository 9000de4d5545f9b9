// Examples of narrowing.

import recurrence {
  Alternatives, Condition, CostOverflow, InvalidBounds, Solutions, forbid, insist,
}

fn pay(amount: Int, edit ways: Alternatives<Int, Text>) {
  if amount == 0 { ways.add("done", 0) }
  for coin in [1, 3, 4] {
    if coin <= amount { ways.add("pay {coin}", 1, [amount - coin]) }
  }
}

fn coins() -> Solutions<Int, Text> { recurrence.solve(6, pay) }

fn is_labeled(wanted: Text, _problem: Int, label: Text) -> Bool { label == wanted }

test "forbidding a coin leaves the original as it was, and expands nothing again" {
  var expanded = List<Int>()
  original = recurrence.solve<Int, Text>(6, (amount, edit ways) => {
    expanded.push(amount)
    pay(amount, edit ways)
  })

  narrowed = original.narrow([forbid("pay 3")], is_labeled)
  expect "{narrowed.count()}" == "4" and "{narrowed.count_best()}" == "3"
  expect narrowed.choices(6).map(choice => (choice.label, choice.extra_cost))
    == [("pay 1", 0), ("pay 3", none), ("pay 4", 0)]
  expect "{original.count()}" == "9" and original.best_cost() == 2
  expect narrowed.problems() == original.problems()
  expect expanded.sorted() == [0, 1, 2, 3, 4, 5, 6]
}

test "a most keeps the solutions with few enough marked choices" {
  narrowed = coins().narrow([Condition { test: "pay 1", most: 2 }], is_labeled)
  expect "{narrowed.count()}" == "4" and narrowed.best_cost() == 2
  expect narrowed.extra_cost(6, "pay 4") == 1 and narrowed.extra_cost(3, "pay 1") is none
}

test "a bound that's out of reach keeps everything or nothing" {
  bound = each(1_000_000_000, Int.max_value())
  expect "{coins().narrow([Condition { test: "pay 1", most: bound }], is_labeled).count()}" == "9"
  expect "{coins().narrow([Condition { test: "pay 1", least: bound }], is_labeled).count()}" == "0"
}

test "bad bounds are refused before any test runs, and their condition is named" {
  (least, most) = each<(Int, Int?)>((3, 2), (-1, none), (0, -1), (-1, 0), (1, 0))
  conditions = [insist("pay 4"), Condition { test: "pay 1", least, most }]
  expect coins().narrow(conditions, (_, _, _) => panic("a test ran")) fails InvalidBounds {
    condition: 1,
    ..,
  }
}

expect "{InvalidBounds { condition: 1, least: 3, most: 2 }}"
  == "condition 1 has invalid bounds: at least 3 and at most 2"

// The goal needs subproblem 1 this many times.
fn repeated(times: Size) -> Solutions<Int, Text> {
  recurrence.solve<Int, Text>(0, (n, edit ways) => {
    if n == 0 { return ways.add("pair", 0, List.filled(times, 1)) }
    ways.add("a", 1)
    ways.add("b", 5)
  })
}

test "a count is shared among 40 needs" {
  narrowed = repeated(40).narrow([Condition { test: "b", least: 20, most: 20 }], is_labeled)
  expect "{narrowed.count()}" == "137846528820" and "{narrowed.count_best()}" == "137846528820"
  expect narrowed.best_cost() == 120
}

// Every solution has 2^top leaves.
fn levels(top: Int) -> Solutions<Int, Text> {
  recurrence.solve<Int, Text>(top, (level, edit ways) => {
    if level > 0 { return ways.add("split", 0, [level - 1, level - 1]) }
    ways.add("a", 0)
    ways.add("b", 1)
  })
}

test "marked choices are counted in a tree with 2^100 leaves" {
  narrowed = levels(100).narrow([insist("split"), Condition { test: "b", most: 1 }], is_labeled)
  expect "{narrowed.count()}" == "1267650600228229401496703205377"
}

test "a large bound is quick if a smaller one puts it out of reach" {
  conditions = [Condition { test: "b", most: 1_000_000_000 }, Condition { test: "b", most: 1 }]
  expect "{levels(100).narrow(conditions, is_labeled).count()}" == "1267650600228229401496703205377"
}

test "a large bound is exact, and is quick if few counts are near it" {
  leaves = 1 << 62
  (least, most, count) = each<(Int, Int?, Int)>(
    (leaves - 1, none, leaves + 1),
    (leaves - 1, leaves - 1, leaves),
    (leaves, Int.max_value(), 1),
    (leaves + 1, none, 0),
  )

  narrowed = levels(62).narrow([Condition { test: "a", least, most }], is_labeled)
  expect "{narrowed.count()}" == "{count}"
}

test "a count at or just past the end of an Int's range is exact" {
  at_most = [Condition { test: "split", most: Int.max_value() }]
  expect levels(63).narrow(at_most, is_labeled).best_cost() == 0
  expect levels(64).narrow(at_most, is_labeled).best_cost() is none

  at_least = [Condition { test: "split", least: Int.max_value() }]
  expect levels(62).narrow(at_least, is_labeled).best_cost() is none
  expect levels(63).narrow(at_least, is_labeled).best_cost() == 0
}

data Unsure { problem: Int }

test "a test's failure is passed on" {
  expect coins().narrow([forbid(2)], (doubted, problem, _) => {
    if problem == doubted { fail Unsure { problem } }
    false
  }) fails Unsure { problem: 2 }
}

// Subproblem 1 costs the most that an Int holds, once "cheap" is forbidden, and 2 costs the least.
fn cancelling(needs: [Int]) -> Solutions<Int, Text> {
  recurrence.solve<Int, Text>(0, (n, edit ways) => match n {
    0 => ways.add("all", 0, needs)
    1 => {
      ways.add("cheap", 1 << 61)
      ways.add("dear", Int.max_value())
    }
    else => ways.add("refund", Int.min_value())
  })
}

test "a cost is refused if it doesn't fit, but not if only the sum of the first needs doesn't" {
  expect cancelling([1, 1, 1, 2]).narrow([forbid("cheap")], is_labeled) fails CostOverflow {
    problem: "0",
  }

  expect cancelling([1, 1, 2]).narrow([forbid("cheap")], is_labeled).best_cost()
    == Int.max_value() - 1
}
