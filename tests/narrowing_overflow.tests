// Examples of narrowing where some of the solutions that are left cost too much for an Int.

import recurrence { Condition, CostOverflow, Solutions, forbid, insist }
import ./examples { is_labeled, split }

const highest = Int.max_value()

// Three steps, each with a taxi as the last resort.
fn trip(has_bus: Bool = false) -> Solutions<Int, Text> {
  recurrence.solve<Int, Text>(3, (step, edit ways) => {
    if step == 0 { return ways.add("done", 0) }
    ways.add("walk", 1, [step - 1])
    ways.add("taxi", highest, [step - 1])
    if has_bus { ways.add("bus", 2, [step - 1]) }
  })
}

test "a limit on a last resort keeps the best, and the dearer solutions too" {
  (most, count) = each((1, 4), (2, 7))
  narrowed = trip().narrow([Condition { test: "taxi", most }], is_labeled)
  expect "{narrowed.count()}" == "{count}" and narrowed.best_cost() == 3
  expect "{try narrowed.best()}" == "walk(walk(walk(done)))"
  expect narrowed.margin() == i128(highest - 1)
  expect narrowed.extra_cost(3, "taxi") == i128(highest - 1)
  expect narrowed.runner_up() fails CostOverflow { .. }
  expect narrowed.best_through(3, "taxi") fails CostOverflow { problem: "3" }

  var ranking = narrowed.ranked()
  expect ranking.next() == narrowed.best()
  expect ranking.next() fails CostOverflow { .. }
}

test "insisting on a last resort is refused, since the cheapest that's left doesn't fit" {
  expect trip().narrow([insist("taxi")], is_labeled) fails CostOverflow { .. }
}

test "a last resort isn't refused when the best changes to another that fits" {
  conditions = [forbid("walk"), Condition { test: "taxi", most: 1 }]
  narrowed = trip(has_bus: true).narrow(conditions, (wanted, step, label) => {
    label == wanted and (label != "walk" or step == 3)
  })

  expect "{narrowed.count()}" == "12" and narrowed.best_cost() == 4 and narrowed.margin() == 1
  expect "{try narrowed.best()}" == "bus(walk(walk(done)))"
}

// The goal may stay, or go to a tree with 2^top leaves.
fn stay_or_go(top: Int) -> Solutions<Int, Text> {
  recurrence.solve<Int, Text>(-1, (level, edit ways) => {
    if level >= 0 { return split(level, edit ways, [("a", 0), ("b", 1)]) }
    ways.add("stay", 0)
    ways.add("go", 0, [top])
  })
}

test "a margin of 2^70 is exact, but a cost of 2^200 is refused" {
  narrowed = stay_or_go(70).narrow([forbid("a")], is_labeled)
  expect "{narrowed.count()}" == "2" and "{try narrowed.best()}" == "stay"
  expect narrowed.margin() == i128(1) << 70
  expect stay_or_go(200).narrow([forbid("a")], is_labeled) fails CostOverflow { .. }
}

// Once "free" is forbidden, going costs a million times the highest cost, and `fee` more.
fn million_taxis(fee: Int) -> Solutions<Int, Text> {
  recurrence.solve<Int, Text>(0, (n, edit ways) => match n {
    0 => {
      ways.add("stay", 0)
      ways.add("go", 0, [1])
    }
    // The last need is a refund, so the sum of those before it is past the limit.
    1 => ways.add("all", fee, List.filled(1000, 2) + [3, 4])
    2 => ways.add("some", 0, List.filled(1000, 3))
    3 => {
      ways.add("free", 0)
      ways.add("taxi", highest)
    }
    else => ways.add("refund", -highest)
  })
}

test "a subtree may cost a million times the highest cost, and no more" {
  narrowed = million_taxis(0).narrow([forbid("free")], is_labeled)
  expect narrowed.best_cost() == 0 and narrowed.margin() == i128(highest) * 1_000_000
  expect million_taxis(1).narrow([forbid("free")], is_labeled) fails CostOverflow { problem: "1" }
}

test "a subtree of the best that doesn't fit is refused, though a refund makes the whole fit" {
  original = recurrence.solve<Int, Text>(0, (n, edit ways) => match n {
    0 => ways.add("refund", -highest, [1])
    1 => ways.add("twice", 0, [2, 2])
    else => {
      ways.add("free", 0)
      ways.add("taxi", highest)
    }
  })

  expect original.narrow([forbid("free")], is_labeled) fails CostOverflow { problem: "1" }
}

// Subproblem 1 costs the most that an Int holds, once "cheap" is forbidden, and 2 costs the least.
fn cancelling(needs: [Int]) -> Solutions<Int, Text> {
  recurrence.solve<Int, Text>(0, (n, edit ways) => match n {
    0 => ways.add("all", 0, needs)
    1 => {
      ways.add("cheap", 1 << 61)
      ways.add("dear", highest)
    }
    else => ways.add("refund", Int.min_value())
  })
}

test "a cost is refused if it doesn't fit, but not if only the sum of the first needs doesn't" {
  expect cancelling([1, 1, 1, 2]).narrow([forbid("cheap")], is_labeled) fails CostOverflow {
    problem: "0",
  }

  expect cancelling([1, 1, 2]).narrow([forbid("cheap")], is_labeled).best_cost() == highest - 1
}

test "a cost that doesn't fit is only refused if the best that's left has it" {
  original = recurrence.solve<Int, Text>(0, (n, edit ways) => match n {
    0 => {
      ways.add("stay", 0)
      ways.add("go", 0, [1])
    }
    1 => {
      ways.add("cheap", 1)
      ways.add("dear", 1, [2])
    }
    else => ways.add("end", highest)
  })

  expect original.narrow([forbid("cheap"), insist("go")], is_labeled) fails CostOverflow {
    problem: "1",
  }

  narrowed = original.narrow([forbid("cheap")], is_labeled)
  expect narrowed.best_cost() == 0 and narrowed.runner_up() fails CostOverflow { problem: "1" }
  staying = original.narrow([forbid("cheap"), forbid("go")], is_labeled)
  expect staying.top(100).map(tree => tree.cost()) == [0]
}
