// Recurrences that the examples in several files share.

import recurrence { Alternatives, Narrowed, Solutions, forbid }

// README.md's recurrence: the ways to pay an amount, one coin at a time. Each coin costs 1.
pub fn pay(amount: Int, edit ways: Alternatives<Int, Text>, values: [Int] = [1, 3, 4]) {
  if amount == 0 { ways.add("done", 0) }
  for coin in values {
    if coin <= amount { ways.add("pay {coin}", 1, [amount - coin]) }
  }
}

pub fn coins(goal: Int = 6, values: [Int] = [1, 3, 4]) -> Solutions<Int, Text> {
  recurrence.solve<Int, Text>(goal, (amount, edit ways) => pay(amount, edit ways, values))
}

// Runs a condition's test that's just a label, and marks it at every subproblem.
pub fn is_labeled(wanted: Text, _problem: Int, label: Text) -> Bool { label == wanted }

pub fn narrowed_coins() -> Narrowed<Int, Text> { coins().narrow([forbid("pay 3")], is_labeled) }

// The labels and costs of a subproblem's alternatives, none of which has a need.
pub type Leaves = [(Str, Int)]

// The goal, 0, needs subproblem 1 this many times.
pub fn repeated(times: Size, leaves: Leaves = [("a", 1), ("b", 5)]) -> Solutions<Int, Text> {
  recurrence.solve<Int, Text>(0, (n, edit ways) => {
    if n == 0 { return ways.add("all", 0, List.filled(times, 1)) }
    for (label, cost) in leaves { ways.add(label, cost) }
  })
}

// Each level needs the one below it twice, so every solution has 2^top leaves.
pub fn levels(top: Int, leaves: Leaves = [("a", 0), ("b", 1)]) -> Solutions<Int, Text> {
  recurrence.solve<Int, Text>(top, (level, edit ways) => split(level, edit ways, leaves))
}

pub fn split(level: Int, edit ways: Alternatives<Int, Text>, leaves: Leaves) {
  if level > 0 { return ways.add("pair", 0, [level - 1, level - 1]) }
  for (label, cost) in leaves { ways.add(label, cost) }
}
