// Takes a dynamic programming recurrence, described once, and answers several questions about it.

pub module

part answers, assembly, choice, discovery, failures, narrowed, narrowing, ranking, solutions, table
part proofs/assembly, proofs/ranking

import big { Nat }
import ./core/cheapest { Cheapest }
import ./core/demand { Demand, Demands }
import ./core/derivation { Derivation, Pick, Subtree, Trace }
import ./core/evaluation
import ./core/hypergraph { Hypergraph, Plan }
import ./core/outline as outlines { Outline }
import ./core/ranks { Ranks }
import ./core/refinement { Refinement }
import ./core/routes { Route, Step }
import ./core/tree { Forest, Node }

// One solution, as a tree of the alternatives that it chooses.
pub type Tree<Problem: Owned, Label: Owned> = tree.Tree<Problem, Label>

// An iterator over a tree's subtrees.
pub type Walk<Problem: Owned, Label: Owned> = tree.Walk<Problem, Label>

// Finds every subproblem that `goal` depends on, and calls `expand` once for each, to add its
// alternatives. If `expand` fails, the search stops there and passes the failure on.
pub fn solve<Problem: Key + Copy + Owned + Shown, Label: Key + Copy + Owned + Shown, E>(
  goal: Problem,
  expand: fn(Problem, edit Alternatives<Problem, Label>) fails E,
) -> Solutions<Problem, Label> fails RepeatedLabel | Loop | CostOverflow | E {
  // The subproblem that every answer solves is the one that was asked about.
  claim if succeeds { result.table.problems.position(goal) == hypergraph.goal }

  // A recurrence that's accepted has no loop.
  claim every numbers: List<u32> {
    if succeeds { not result.table.shape.is_loop(numbers) }
  } by {
    if succeeds {
      hypergraph.order_rules_out_loop(result.table.shape, result.bottom_up, numbers)
    }
  }

  table = discover(goal, expand)
  bottom_up = table.bottom_up_order()
  best_of = cheapest.find_all(
    table.shape,
    bottom_up,
    (_, cost) => Int.of(cost) is not none,
  ) catch e {
    fail CostOverflow { problem: table.name_of(e.problem) }
  }

  route_to = routes.find_all(table.shape, best_of, bottom_up)
  Solutions { table: Frozen.of(table), bottom_up, best_of, route_to }
}
