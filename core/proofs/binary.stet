// The proof that a binary table has just the solutions that it was copied from.

part of binary

// It's in order, and every node has a solution.
spec fn BinaryTable.is_full(self) -> Bool {
  @is_ordered() and every node in 0..@node_count {
    any outline: Outline { @solves(node, outline) }
  }
}

// The earlier nodes still have the same solutions.
spec fn BinaryTable.extends(self, earlier: BinaryTable) -> Bool {
  earlier.node_count <= @node_count and every outline: Outline {
    every node in 0..earlier.node_count { @solves(node, outline) == earlier.solves(node, outline) }
  }
}

// No solution starts with two of these joins.
spec fn BinaryTable.are_apart(self, joins: [Join]) -> Bool {
  every outline: Outline {
    every at, join in joins {
      every earlier in 0..at {
        not (@fits(joins[earlier], outline) and @fits(join, outline))
      }
    }
  }
}

spec fn Input.is_built_well(self, binary: BinaryTable) -> Bool {
  binary.is_full() and if outlines.has_no_repeat(@shape, @origins) { binary.has_no_repeat() }
}

// The subproblem's node has just those of its solutions that choose nothing forbidden.
spec fn Input.is_copied(self, problem: Int, binary: BinaryTable, node_of: [Size?]) -> Bool {
  0 <= problem < node_of.size
    and (if node_of[problem] is some(node) { no_need < node < binary.node_count })
    and every outline: Outline {
      (node_of[problem] is some(node) and binary.solves(node, outline))
        == (outline.solves(@shape, @origins, problem) and outline.times(@is_forbidden) == 0)
    }
}

spec fn Input.allows_by(self, alternative: Int, outline: Outline) -> Bool {
  outline.starts_with(@shape, @origins, alternative) and outline.times(@is_forbidden) == 0
}

// The joins have just the allowed solutions of the subproblem's alternatives before `next`.
spec fn Input.are_listed(
  self,
  problem: Int,
  next: Int,
  binary: BinaryTable,
  joins: [Join],
) -> Bool {
  (every join in joins { join.has_needs_before(binary.node_count) })
    and (if outlines.has_no_repeat(@shape, @origins) { binary.are_apart(joins) })
    and every outline: Outline {
      (any join in joins { binary.fits(join, outline) }) == any alternative in 0..next {
        @shape.offers(problem, alternative) and @allows_by(alternative, outline)
      }
    }
}

spec fn Input.allows_for(self, needs: [Size], left: Outline, right: Outline) -> Bool {
  outlines.meet_needs(left, right, @shape, @origins, needs)
    and left.times(@is_forbidden) == 0
    and right.times(@is_forbidden) == 0
}

// The two nodes have just the allowed ways to meet the needs.
spec fn Input.are_paired(self, needs: [Size], binary: BinaryTable, nodes: (Size, Size)?) -> Bool {
  (if nodes is some((a, b)) {
    max(a, b) < binary.node_count and (a == no_need or b != no_need)
  })
    and every left: Outline {
      every right: Outline {
        (nodes is some((a, b)) and binary.solves(a, left) and binary.solves(b, right))
          == @allows_for(needs, left, right)
      }
    }
}

proof fn dead_end_is_not_met(input: Input, needs: [Size], binary: BinaryTable, node_of: [Size?]) {
  require every need in needs { input.is_copied(need, binary, node_of) }
  require any need in needs { node_of[need] is none }
  decreases needs.size
  claim input.are_paired(needs, binary, none)

  if needs.size > 2 and node_of[needs[needs.size - 1]] is not none {
    dead_end_is_not_met(input, needs[..needs.size - 1], binary, node_of)
  }
}

// `pair` has the nodes for all but the last need, and `a` is the node that was made of it.
proof fn next_need_is_paired(
  input: Input,
  needs: [Size],
  node_of: [Size?],
  before: BinaryTable,
  pair: Join,
  after: BinaryTable,
  a: Size,
  b: Size,
) {
  require needs.size > 0, before.is_ordered(), after.extends(before), pair.origin is none

  last = needs.size - 1

  require input.are_paired(needs[..last], before, (pair.left, pair.right))
  require input.is_copied(needs[last], before, node_of), node_of[needs[last]] == b
  require a < after.node_count, last >= 2 or pair.left == no_need
  require if last < 2 {
    a == pair.right
  } else {
    every outline: Outline { after.solves(a, outline) == before.fits(pair, outline) }
  }

  claim input.are_paired(needs, after, (a, b))

  prove every left: Outline {
    every right: Outline {
      (after.solves(a, left) and after.solves(b, right)) == input.allows_for(needs, left, right)
    }
  } by {
    if last < 2 {
      prove after.solves(a, left) == input.allows_for(needs[..last], :empty, left)
    } else if left is :joined(none, first, second) {
      prove after.solves(a, left) == input.allows_for(needs[..last], first, second)
    }
  }
}

// It's the earlier table, and one more node that has these joins.
spec fn BinaryTable.adds(self, earlier: BinaryTable, joins: [Join]) -> Bool {
  @node_count == earlier.node_count + 1
    and @goal == earlier.goal
    and earlier.joins.is_prefix_of(@joins)
    and @joins.size == earlier.joins.size + joins.size
    and every at, join in joins {
      added = @joins[earlier.joins.size + at]
      added.node == earlier.node_count
        and added.origin == join.origin
        and added.left == join.left
        and added.right == join.right
    }
}

// By induction on the outline, since an earlier node's joins only need earlier nodes.
proof fn old_nodes_are_same(
  before: BinaryTable,
  after: BinaryTable,
  joins: [Join],
  outline: Outline,
) {
  require before.is_ordered(), after.adds(before, joins)
  claim every node in 0..before.node_count {
    after.solves(node, outline) == before.solves(node, outline)
  }

  if outline is :joined(_, left, right) {
    old_nodes_are_same(before, after, joins, left)
    old_nodes_are_same(before, after, joins, right)
  }
}

proof fn join_has_solution(binary: BinaryTable, join: Join) {
  require binary.is_full(), join.has_needs_before(binary.node_count)
  claim any outline: Outline { binary.fits(join, outline) }

  prove every left: Outline {
    every right: Outline {
      if binary.solves(join.left, left) and binary.solves(join.right, right) {
        any outline: Outline { binary.fits(join, outline) }
      }
    }
  } by {
    prove binary.fits(join, :joined(join.origin, left, right))
  }
}

proof fn new_node_is_added(before: BinaryTable, after: BinaryTable, joins: [Join]) {
  require before.is_full(), after.adds(before, joins), joins.size > 0
  require every join in joins { join.has_needs_before(before.node_count) }
  claim after.is_full() and after.extends(before)
  claim every outline: Outline {
    after.solves(before.node_count, outline) == any join in joins { before.fits(join, outline) }
  }

  claim if before.has_no_repeat() and before.are_apart(joins) { after.has_no_repeat() }

  start = before.joins.size
  prove every at in start..after.joins.size {
    after.joins[at] == Join { ..joins[at - start], node: before.node_count }
  }

  prove every outline: Outline {
    every node in 0..before.node_count {
      after.solves(node, outline) == before.solves(node, outline)
    }
  } by {
    old_nodes_are_same(before, after, joins, outline)
  }

  prove every join in joins {
    any outline: Outline { before.fits(join, outline) }
  } by {
    join_has_solution(before, join)
  }

  join_has_solution(before, joins[0])
  prove if before.has_no_repeat() and before.are_apart(joins) { are_distinct(after.joins) }
}
