// The proof that a refinement has just the solutions of its binary table.

part of refinement

// Each alternative so far is a copy of a different join, whose position is in `copied`.
spec fn mirrors(
  shape: Hypergraph,
  origins: [Size?],
  copied: [Int],
  binary: BinaryTable,
  root: Size,
  is_used: [Bool],
  costs: [Int],
) -> Bool {
  shape.is_between_alternatives()
    and outlines.has_costs(shape, origins, costs)
    and copied.size == origins.size
    and is_used.size == root + 1
    and is_used[root]
    and (every alternative, at in copied {
      every earlier in 0..alternative { copied[earlier] != at }
    })
    and every alternative, at in copied {
      0 <= at < binary.joins.size
        and is_copy(shape, origins, alternative, binary.joins[at], root)
        and is_used[binary.joins[at].left]
        and is_used[binary.joins[at].right]
    }
}

spec fn is_copy(
  shape: Hypergraph,
  origins: [Size?],
  alternative: Int,
  join: Join,
  root: Size,
) -> Bool {
  needs = shape.need_list(alternative)
  join.node <= root
    and join.has_needs_before(join.node)
    and 0 <= alternative < origins.size
    and origins[alternative] == join.origin
    and shape.will_offer(root - join.node, alternative)
    and (every problem: Int {
      if shape.will_offer(problem, alternative) { problem == root - join.node }
    })
    and if join.right == no_need {
      needs.size == 0
    } else if join.left == no_need {
      needs.size == 1 and needs[0] == root - join.right
    } else {
      needs.size == 2 and needs[0] == root - join.left and needs[1] == root - join.right
    }
}

// All the joins of the nodes that are used have been copied.
spec fn Refinement.is_mirror(
  self,
  copied: [Int],
  binary: BinaryTable,
  root: Size,
  is_used: [Bool],
  costs: [Int],
) -> Bool {
  binary.is_ordered()
    and binary.goal == root
    and @shape.size() == root
    and @shape.is_between_problems()
    and mirrors(@shape, @origins, copied, binary, root, is_used, costs)
    and every at, join in binary.joins {
      if join.node <= root and is_used[join.node] { copied.has(at) }
    }
}

// By induction on the outline.
proof fn nodes_are_same(
  refined: Refinement,
  copied: [Int],
  binary: BinaryTable,
  root: Size,
  is_used: [Bool],
  costs: [Int],
  outline: Outline,
) {
  require refined.is_mirror(copied, binary, root, is_used, costs)
  claim every alternative, at in copied {
    outline.starts_with(refined.shape, refined.origins, alternative)
      == binary.fits(binary.joins[at], outline)
  }

  claim every node in 1..root + 1 {
    if is_used[node] {
      outline.solves(refined.shape, refined.origins, root - node) == binary.solves(node, outline)
    }
  }

  if outline is :joined(_, left, right) {
    nodes_are_same(refined, copied, binary, root, is_used, costs, left)
    nodes_are_same(refined, copied, binary, root, is_used, costs, right)
    prove binary.solves(no_need, left) == (left is :empty)
    prove binary.solves(no_need, right) == (right is :empty)
  }
}

proof fn mirror_is_same(
  refined: Refinement,
  copied: [Int],
  binary: BinaryTable,
  root: Size,
  is_used: [Bool],
  costs: [Int],
) {
  require refined.is_mirror(copied, binary, root, is_used, costs)
  require refined.bottom_up.size == root,
    every at, node in refined.bottom_up { node == root - 1 - at }
  claim refined.shape.is_bottom_up(refined.bottom_up)
  claim every outline: Outline {
    refined.has_solution(outline) == binary.has_solution(outline)
  }

  claim if binary.has_no_repeat() { outlines.has_no_repeat(refined.shape, refined.origins) }

  prove every node in 0..root { hypergraph.place(refined.bottom_up, node) == root - 1 - node }

  prove every outline: Outline {
    refined.has_solution(outline) == binary.has_solution(outline)
      and every alternative, at in copied {
        outline.starts_with(refined.shape, refined.origins, alternative)
          == binary.fits(binary.joins[at], outline)
      }
  } by {
    nodes_are_same(refined, copied, binary, root, is_used, costs, outline)
  }
}
