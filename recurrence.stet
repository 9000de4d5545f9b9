// Takes a dynamic programming recurrence, described once, and answers several questions about it.

pub module

part discovery

import ./core/hypergraph { Hypergraph }

// Every solution of a recurrence, held as the table of its subproblems.
pub type Solutions<Problem: Key + Copy + Owned, Label: Key + Copy + Owned> {
  table: Table<Problem, Label>,
  bottom_up: List<u32>,
}

// The recurrence depends on itself. Each of these subproblems has an alternative that needs the
// next, and the last has one that needs the first.
pub data Loop<Problem> { problems: List<Problem> }

Loop<Problem: Shown> is Shown {
  fn text(self) -> Text {
    var path = ""
    for problem in @problems { path.add("{problem} -> ") }
    if @problems.first() is some(first) { path.add("{first}") }
    "the recurrence depends on itself: {path}"
  }
}

// Finds every subproblem that `goal` depends on, and calls `expand` once for each, to add its
// alternatives. If `expand` fails, the search stops there and passes the failure on.
pub fn solve<Problem: Key + Copy + Owned, Label: Key + Copy + Owned, E>(
  goal: Problem,
  expand: fn(Problem, edit Alternatives<Problem, Label>) fails E,
) -> Solutions<Problem, Label> fails RepeatedLabel<Problem, Label> | Loop<Problem> | E {
  table = discover(goal, expand)
  bottom_up = table.shape.bottom_up_order() catch cycle {
    fail Loop<Problem> { problems: cycle.nodes.map(number => table.problems.key_at(number)) }
  }

  Solutions { table, bottom_up }
}

// The subproblems in the order that they were expanded, which starts with the goal.
pub fn Solutions.problems(self) -> List<Problem> { @table.problems.keys() }
