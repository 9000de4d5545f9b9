// Takes a dynamic programming recurrence, described once, and answers several questions about it.

pub module

part discovery

import ./core/hypergraph { Hypergraph }

// Every solution of a recurrence, held as the table of its subproblems.
pub type Solutions<Problem: Key + Copy + Owned, Label: Key + Copy + Owned> {
  table: Table<Problem, Label>,
}

// Finds every subproblem that `goal` depends on, and calls `expand` once for each, to add its
// alternatives. If `expand` fails, the search stops there and passes the failure on.
pub fn solve<Problem: Key + Copy + Owned, Label: Key + Copy + Owned, E>(
  goal: Problem,
  expand: fn(Problem, edit Alternatives<Problem, Label>) fails E,
) -> Solutions<Problem, Label> fails RepeatedLabel<Problem, Label> | E {
  Solutions { table: discover(goal, expand) }
}

// The subproblems in the order that they were expanded, which starts with the goal.
pub fn Solutions.problems(self) -> List<Problem> { @table.problems.keys() }
