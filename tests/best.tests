import recurrence { CostOverflow }
import ./examples { coins, levels }
import ./model

test "the fewest coins aren't always the greedy ones" { expect coins().best_cost() == 2 }

test "a goal whose every path is a dead end has no best cost" {
  expect coins(7, [2, 4]).best_cost() is none
}

test "the best cost is the lowest of all the solutions" (seed: u32) {
  sample = model.layered(seed)
  expect sample.solve().best_cost().map(cost => i128(cost))
    == sample.solutions().map(solution => solution.cost).min()
}

test "a best cost may be any Int, and one beyond that is refused" {
  expect levels(0, [("leaf", Int.max_value())]).best_cost() == Int.max_value()
  expect levels(63, [("leaf", -1)]).best_cost() == Int.min_value()
  expect levels(200, [("leaf", 1)]) fails CostOverflow { problem: "63" }
  expect levels(200, [("leaf", -1)]) fails CostOverflow { problem: "64" }
}

test "a sum that only overflows along the way, or in an alternative that loses, is fine" {
  solutions = recurrence.solve<Text, Int>("goal", (problem, edit ways) => match problem {
    "high" => ways.add(0, Int.max_value())
    "low" => ways.add(0, -Int.max_value())
    else => {
      ways.add(1, 1, ["high", "high"])
      ways.add(2, 5, ["high", "high", "low", "low"])
    }
  })

  expect solutions.best_cost() == 5
}

expect "{CostOverflow { problem: "63" }}"
  == "the cost of solving subproblem 63 doesn't fit in an Int"
