// Examples of narrowing.

import recurrence { Alternatives, CostOverflow, Solutions, forbid }

fn pay(amount: Int, edit ways: Alternatives<Int, Text>) {
  if amount == 0 { ways.add("done", 0) }
  for coin in [1, 3, 4] {
    if coin <= amount { ways.add("pay {coin}", 1, [amount - coin]) }
  }
}

fn coins() -> Solutions<Int, Text> { recurrence.solve(6, pay) }

fn is_labeled(wanted: Text, _problem: Int, label: Text) -> Bool { label == wanted }

test "forbidding a coin leaves the original as it was, and expands nothing again" {
  var expanded = List<Int>()
  original = recurrence.solve<Int, Text>(6, (amount, edit ways) => {
    expanded.push(amount)
    pay(amount, edit ways)
  })

  narrowed = original.narrow([forbid("pay 3")], is_labeled)
  expect "{narrowed.count()}" == "4" and "{narrowed.count_best()}" == "3"
  expect narrowed.choices(6).map(choice => (choice.label, choice.extra_cost))
    == [("pay 1", 0), ("pay 3", none), ("pay 4", 0)]
  expect "{original.count()}" == "9" and original.best_cost() == 2
  expect narrowed.problems() == original.problems()
  expect expanded.sorted() == [0, 1, 2, 3, 4, 5, 6]
}

data Unsure { problem: Int }

test "a test's failure is passed on" {
  expect coins().narrow([forbid(2)], (doubted, problem, _) => {
    if problem == doubted { fail Unsure { problem } }
    false
  }) fails Unsure { problem: 2 }
}

// Subproblem 1 costs the most that an Int holds, once "cheap" is forbidden, and 2 costs the least.
fn cancelling(needs: [Int]) -> Solutions<Int, Text> {
  recurrence.solve<Int, Text>(0, (n, edit ways) => match n {
    0 => ways.add("all", 0, needs)
    1 => {
      ways.add("cheap", 1 << 61)
      ways.add("dear", Int.max_value())
    }
    else => ways.add("refund", Int.min_value())
  })
}

test "a cost is refused if it doesn't fit, but not if only the sum of the first needs doesn't" {
  expect cancelling([1, 1, 1, 2]).narrow([forbid("cheap")], is_labeled) fails CostOverflow {
    problem: "0",
  }

  expect cancelling([1, 1, 2]).narrow([forbid("cheap")], is_labeled).best_cost()
    == Int.max_value() - 1
}
