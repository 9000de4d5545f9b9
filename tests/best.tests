import recurrence { CostOverflow, Solutions }
import ./model

fn change(total: Int, coins: [Int]) -> Solutions<Int, Int> {
  recurrence.solve<Int, Int>(total, (amount, edit ways) => {
    if amount == 0 { ways.add(0, 0) }
    for coin in coins {
      if coin <= amount { ways.add(coin, 1, [amount - coin]) }
    }
  })
}

test "the fewest coins aren't always the greedy ones" {
  expect change(6, [1, 3, 4]).best_cost() == 2
}

test "a goal whose every path is a dead end has no best cost" {
  expect change(7, [2, 4]).best_cost() is none
}

test "the best cost is the lowest of all the solutions" (seed: u32) {
  sample = model.layered(seed)
  expect sample.solve().best_cost().map(cost => i128(cost))
    == sample.solutions().map(solution => solution.cost).min()
}

// Subproblem n has one solution, which pays `cost` 2^n times.
fn doubling(goal: Int, cost: Int) -> Solutions<Int, Text> {
  recurrence.solve<Int, Text>(goal, (n, edit ways) => {
    if n == 0 { ways.add("leaf", cost) } else { ways.add("pair", 0, [n - 1, n - 1]) }
  })
}

test "a best cost may be any Int, and one beyond that is refused" {
  expect doubling(0, Int.max_value()).best_cost() == Int.max_value()
  expect doubling(63, -1).best_cost() == Int.min_value()
  expect doubling(200, 1) fails CostOverflow { problem: "63" }
  expect doubling(200, -1) fails CostOverflow { problem: "64" }
}

test "a sum that only overflows along the way, or in an alternative that loses, is fine" {
  solutions = recurrence.solve<Text, Int>("goal", (problem, edit ways) => match problem {
    "high" => ways.add(0, Int.max_value())
    "low" => ways.add(0, -Int.max_value())
    else => {
      ways.add(1, 1, ["high", "high"])
      ways.add(2, 5, ["high", "high", "low", "low"])
    }
  })

  expect solutions.best_cost() == 5
}

expect "{CostOverflow { problem: "63" }}"
  == "the cost of solving subproblem 63 doesn't fit in an Int"
