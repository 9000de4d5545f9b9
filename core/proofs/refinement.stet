// The proof that a refinement has just the solutions of its binary table.

part of refinement

// Each alternative so far is a copy of a different join, whose position is in `sources`.
spec fn mirrors(
  shape: Hypergraph,
  origins: [Size?],
  sources: [Int],
  binary: BinaryTable,
  goal: Size,
  is_used: [Bool],
  costs: [Int],
) -> Bool {
  shape.is_between_alternatives()
    and outlines.has_costs(shape, origins, costs)
    and sources.size == origins.size
    and is_used.size == goal + 1
    and is_used[goal]
    and (every alternative, at in sources {
      every earlier in 0..alternative { sources[earlier] != at }
    })
    and every alternative, at in sources {
      0 <= at < binary.joins.size
        and is_copy(shape, origins, alternative, binary.joins[at], goal)
        and is_used[binary.joins[at].left]
        and is_used[binary.joins[at].right]
    }
}

spec fn is_copy(
  shape: Hypergraph,
  origins: [Size?],
  alternative: Int,
  join: Join,
  goal: Size,
) -> Bool {
  needs = shape.need_list(alternative)
  join.node <= goal
    and join.has_needs_before(join.node)
    and 0 <= alternative < origins.size
    and origins[alternative] == join.origin
    and shape.will_offer(goal - join.node, alternative)
    and (every problem: Int {
      if shape.will_offer(problem, alternative) { problem == goal - join.node }
    })
    and if join.right == no_need {
      needs.size == 0
    } else if join.left == no_need {
      needs.size == 1 and needs[0] == goal - join.right
    } else {
      needs.size == 2 and needs[0] == goal - join.left and needs[1] == goal - join.right
    }
}

// All the joins of the nodes that are used have been copied.
spec fn Refinement.is_mirror(
  self,
  sources: [Int],
  binary: BinaryTable,
  goal: Size,
  is_used: [Bool],
  costs: [Int],
) -> Bool {
  binary.is_ordered()
    and binary.goal == goal
    and @shape.size() == goal
    and @shape.is_between_problems()
    and mirrors(@shape, @origins, sources, binary, goal, is_used, costs)
    and every at, join in binary.joins {
      if join.node <= goal and is_used[join.node] { sources.has(at) }
    }
}

// By induction on the outline.
proof fn nodes_are_same(
  refined: Refinement,
  sources: [Int],
  binary: BinaryTable,
  goal: Size,
  is_used: [Bool],
  costs: [Int],
  outline: Outline,
) {
  require refined.is_mirror(sources, binary, goal, is_used, costs)
  claim every alternative, at in sources {
    outline.starts_with(refined.shape, refined.origins, alternative)
      == binary.fits(binary.joins[at], outline)
  }

  claim every node in 1..goal + 1 {
    if is_used[node] {
      outline.solves(refined.shape, refined.origins, goal - node) == binary.solves(node, outline)
    }
  }

  if outline is :joined(_, left, right) {
    nodes_are_same(refined, sources, binary, goal, is_used, costs, left)
    nodes_are_same(refined, sources, binary, goal, is_used, costs, right)
    prove binary.solves(no_need, left) == (left is :empty)
    prove binary.solves(no_need, right) == (right is :empty)
  }
}

proof fn mirror_is_same(
  refined: Refinement,
  sources: [Int],
  binary: BinaryTable,
  goal: Size,
  is_used: [Bool],
  costs: [Int],
) {
  require refined.is_mirror(sources, binary, goal, is_used, costs)
  require refined.bottom_up.size == goal,
    every at, node in refined.bottom_up { node == goal - 1 - at }
  claim refined.shape.is_bottom_up(refined.bottom_up)
  claim every outline: Outline {
    refined.has_solution(outline) == binary.has_solution(outline)
  }

  claim if binary.has_no_repeat() { outlines.has_no_repeat(refined.shape, refined.origins) }

  prove every node in 0..goal { hypergraph.place(refined.bottom_up, node) == goal - 1 - node }

  prove every outline: Outline {
    refined.has_solution(outline) == binary.has_solution(outline)
      and every alternative, at in sources {
        outline.starts_with(refined.shape, refined.origins, alternative)
          == binary.fits(binary.joins[at], outline)
      }
  } by {
    nodes_are_same(refined, sources, binary, goal, is_used, costs, outline)
  }
}
