// A table in which no alternative has more than two needs, which is the form that's narrowed.
//
// There are far too many ways to share a count among all of an alternative's needs at once. So
// *helper* nodes, which stand for no subproblem, join them two at a time from the left.

part proofs/binary

import ./cheapest { Cheapest }
import ./hypergraph { Hypergraph }
import ./outline as outlines { Outline }

// The node that stands in for a missing need. It has no joins, and one empty solution.
pub const no_need = 0

// A way to solve a node. Its origin is the user's alternative that it stands for, and a helper's
// joins have none.
pub data Join { node: Size, origin: Size?, left: Size, right: Size }

// The joins are in the order of their nodes, and only need earlier nodes. Every other node than
// `no_need` has a join, so there's no goal if there's no solution.
//
// Taking the first join of each node gives the tree that ties should favor.
pub data BinaryTable { joins: List<Join>, node_count: Size, goal: Size? }

// The table that's being copied, with the origin of each alternative, and which of the user's
// alternatives are forbidden.
type Input { shape: read Hypergraph, origins: [Size?], is_forbidden: [Bool] }

// Keeps the solutions of `shape` that choose nothing forbidden, and favors its best tree.
pub fn BinaryTable.of(
  shape: Hypergraph,
  origins: [Size?],
  bottom_up: [u32],
  best_of: [Cheapest?],
  is_forbidden: [Bool],
) -> BinaryTable {
  spec is_ready = shape.is_bottom_up(bottom_up)
  claim if is_ready { result.is_ordered() }
  claim every outline: Outline {
    if is_ready {
      result.has_solution(outline)
        == (outline.solves(shape, origins, hypergraph.goal) and outline.times(is_forbidden) == 0)
    }
  }

  claim if is_ready and outlines.has_no_repeat(shape, origins) { result.has_no_repeat() }

  input = Input { shape, origins, is_forbidden }
  var binary = BinaryTable { joins: [], node_count: 1, goal: none }
  var node_of = List<Size?>.filled(shape.problem_count(), none), own = List<Join>()
  prove binary.solves(no_need, :empty)
  for at, problem in bottom_up {
    invariant if is_ready {
      input.is_built_well(binary) and every done in 0..node_of.size {
        if hypergraph.place(bottom_up, done) < at { input.is_copied(done, binary, node_of) }
      }
    }

    input.list_joins(problem, best_of[problem]?.alternative, node_of, edit binary, edit own)
    node_of[problem] = if own.is_empty() { none } else { binary.add_node(own) }
  }

  BinaryTable { ..binary, goal: node_of[hypergraph.goal] }
}

// Fills `own` with a join for each of the subproblem's alternatives that's left, `best` first.
fn Input.list_joins(
  self,
  problem: Size,
  best: Size?,
  node_of: [Size?],
  edit binary: BinaryTable,
  edit own: List<Join>,
) {
  spec is_ready = @is_built_well(old binary) and every alternative in 0..@shape.costs.size {
    if @shape.offers(problem, alternative) {
      every need in @shape.need_list(alternative) { @is_copied(need, old binary, node_of) }
    }
  }

  claim if is_ready {
    @is_built_well(binary)
      and binary.extends(old binary)
      and @are_listed(problem, @origins.size, binary, own)
  }

  own.clear()
  for alternative in @shape.first_alternative(problem)..@shape.alternatives_end(problem) {
    invariant if is_ready {
      @is_built_well(binary)
        and binary.extends(old binary)
        and @are_listed(problem, alternative, binary, own)
    }

    origin = @origins[alternative]
    if origin is some(users) and @is_forbidden[users] { continue }

    (left, right) = @pair_up(@shape.needs_of(alternative), node_of, edit binary) else continue
    join = Join { node: no_need, origin, left, right }
    prove every outline: Outline {
      if is_ready {
        binary.fits(join, outline) == @allows_by(alternative, outline)
      }
    }

    own.insert(if best == alternative { 0 } else { own.size }, join)
  }
}

// Returns two nodes that together solve these needs, or none if one of those has no solution.
fn Input.pair_up(self, needs: [Size], node_of: [Size?], edit binary: BinaryTable) -> (Size, Size)? {
  spec is_ready = @is_built_well(old binary)
    and every need in needs { @is_copied(need, old binary, node_of) }
  claim if is_ready {
    @is_built_well(binary) and binary.extends(old binary) and @are_paired(needs, binary, result)
  }

  if needs.any(need => node_of[need] is none) {
    proof if is_ready { dead_end_is_not_met(self, needs, binary, node_of) }
    return none
  }

  var left = no_need, right = no_need
  for at, need in needs {
    invariant if is_ready {
      @is_built_well(binary)
        and binary.extends(old binary)
        and @are_paired(needs[..at], binary, (left, right))
    }

    invariant (at >= 2 or left == no_need) and (at >= 1 or right == no_need)

    spec before = binary
    spec pair = Join { node: no_need, origin: none, left, right }
    left = if at < 2 {
      right
    } else {
      binary.add_node([Join { node: no_need, origin: none, left, right }])
    }

    right = try node_of[need]
    proof if is_ready {
      next_need_is_paired(self, needs[..at + 1], node_of, before, pair, binary, left, right)
    }
  }

  (left, right)
}

// Adds a node that has these joins, whichever node they name, and returns it.
fn BinaryTable.add_node(edit self, joins: [Join]) -> Size {
  spec is_ready = (old self).is_full()
    and joins.size > 0
    and every join in joins { join.has_needs_before(old @node_count) }
  claim result == old @node_count and @node_count == result + 1
  claim if is_ready { @is_full() and @extends(old self) }
  claim every outline: Outline {
    if is_ready {
      @solves(result, outline) == any join in joins { (old self).fits(join, outline) }
    }
  }

  claim if is_ready and (old self).has_no_repeat() and (old self).are_apart(joins) {
    @has_no_repeat()
  }

  spec before = self
  for join in joins { @joins.push(Join { ..join, node: @node_count }) }
  @node_count += 1
  proof if is_ready { new_node_is_added(before, self, joins) }
  @node_count - 1
}

// The definitions below are for claims, and are never compiled.

pub spec fn BinaryTable.has_solution(self, outline: Outline) -> Bool {
  @goal is some(goal) and @solves(goal, outline)
}

pub spec fn BinaryTable.solves(self, node: Int, outline: Outline) -> Bool {
  solve(@joins, node, outline)
}

spec fn solve(joins: [Join], node: Int, outline: Outline) -> Bool {
  match outline {
    :empty => node == no_need
    :joined(origin, left, right) => any join in joins {
      join.node == node
        and join.origin == origin
        and solve(joins, join.left, left)
        and solve(joins, join.right, right)
    }
  }
}

// Whether a solution starts with this join.
pub spec fn BinaryTable.fits(self, join: Join, outline: Outline) -> Bool {
  outline is :joined(origin, left, right)
    and join.origin == origin
    and @solves(join.left, left)
    and @solves(join.right, right)
}

// No node has two ways to make the same solution.
pub spec fn BinaryTable.has_no_repeat(self) -> Bool {
  are_distinct(@joins) and every outline: Outline {
    every a in @joins {
      every b in @joins {
        if a.node == b.node and @fits(a, outline) and @fits(b, outline) { a == b }
      }
    }
  }
}

pub spec fn are_distinct(joins: [Join]) -> Bool { joins.all_distinct(join => join) }

pub spec fn BinaryTable.is_ordered(self) -> Bool {
  no_need < @node_count
    and (if @goal is some(goal) { no_need < goal < @node_count })
    and (every join in @joins { join.node < @node_count and join.has_needs_before(join.node) })
    and are_in_order(@joins)
}

// A single need goes on the right.
pub spec fn Join.has_needs_before(self, node: Int) -> Bool {
  @left < node and @right < node and (@left == no_need or @right != no_need)
}

pub spec fn are_in_order(joins: [Join]) -> Bool {
  every at, join in joins {
    every earlier in 0..at { joins[earlier].node <= join.node }
  }
}
