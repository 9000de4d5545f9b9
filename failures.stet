// The ways in which solving, narrowing or building a tree can fail.
//
// A failure holds its subproblems as text. If it were generic, a function that solves two kinds of
// recurrence couldn't pass both of their failures on.

part of recurrence

// The recurrence depends on itself. Each of these subproblems has an alternative that needs the
// next, and the last has one that needs the first.
pub data Loop { problems: List<Text> }

Loop is Shown {
  fn text(self) -> Text {
    circle = @problems + @problems.first_items(1)
    "the recurrence depends on itself: {circle.join(" -> ")}"
  }
}

// Two alternatives of one subproblem have the same label. That's refused because different
// solutions could then have the same tree of labels, and a label wouldn't name one choice.
pub data RepeatedLabel { problem: Text, label: Text }

RepeatedLabel is Shown {
  fn text(self) -> Text {
    "subproblem {@problem} has two alternatives labeled {@label}"
  }
}

// The cost of a solution of this subproblem doesn't fit in an Int.
pub data CostOverflow { problem: Text }

CostOverflow is Shown {
  fn text(self) -> Text {
    "the cost of solving subproblem {@problem} doesn't fit in an Int"
  }
}

// The condition at this position of the list, from 0, has a negative bound or a least above its
// most.
pub data InvalidBounds { condition: Int, least: Int, most: Int? }

InvalidBounds is Shown {
  fn text(self) -> Text {
    upper = if @most is some(most) { " and at most {most}" } else { "" }
    "condition {@condition} has invalid bounds: at least {@least}{upper}"
  }
}
