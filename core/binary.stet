// A table in which no alternative has more than two needs, which is the form that's narrowed.
//
// There are far too many ways to share a count among all of an alternative's needs at once. So
// *helper* nodes, which stand for no subproblem, join them two at a time from the left.

import ./cheapest { Cheapest }
import ./hypergraph { Hypergraph }

// The node that stands in for a missing need. It has no joins, and one empty solution.
pub const no_need = 0

// A way to solve a node. Its origin is the user's alternative that it stands for, and a helper's
// joins have none.
pub data Join { node: Size, origin: Size?, left: Size, right: Size }

// The joins are in the order of their nodes, and only need earlier nodes. Every other node than
// `no_need` has a join, so there's no goal if there's no solution.
//
// Taking the first join of each node gives the tree that ties should favor.
pub data BinaryTable { joins: List<Join>, node_count: Size, goal: Size? }

// Keeps the solutions of `shape` that choose nothing forbidden, and favors its best tree.
pub fn BinaryTable.of(
  shape: Hypergraph,
  bottom_up: [u32],
  best_of: [Cheapest?],
  origin_of: fn(Size) -> Size?,
  is_forbidden: [Bool],
) -> BinaryTable {
  var binary = BinaryTable { joins: [], node_count: 1, goal: none }
  var node_of = List<Size?>.filled(shape.problem_count(), none), own = List<Join>()
  for problem in bottom_up {
    best = best_of[problem] else continue
    for alternative in shape.first_alternative(problem)..shape.alternatives_end(problem) {
      origin = origin_of(alternative)
      if origin is some(users) and is_forbidden[users] { continue }

      (left, right) = binary.pair_up(shape.needs_of(alternative), node_of) else continue
      at = if alternative == best.alternative { 0 } else { own.size }
      own.insert(at, Join { node: no_need, origin, left, right })
    }

    if own.is_empty() { continue }
    node_of[problem] = binary.add_node(own)
    own.clear()
  }

  binary.goal = node_of[hypergraph.goal]
  binary
}

// Returns two nodes that together solve these needs, or none if one of those has no solution.
fn BinaryTable.pair_up(edit self, needs: [Size], node_of: [Size?]) -> (Size, Size)? {
  var left = no_need, right = no_need
  for need in needs {
    left = if left == no_need {
      right
    } else {
      @add_node([Join { node: no_need, origin: none, left, right }])
    }

    right = try node_of[need]
  }

  (left, right)
}

// Adds a node that has these joins, whichever node they name, and returns it.
fn BinaryTable.add_node(edit self, joins: [Join]) -> Size {
  for join in joins { @joins.push(Join { ..join, node: @node_count }) }
  @node_count += 1
  @node_count - 1
}

// The definitions below are for claims, and are never compiled.

// A solution, as a tree of the origins of its joins. It names no nodes, so it means the same in
// every table.
pub spec type Outline = empty | joined(Size?, Outline, Outline)

pub spec fn BinaryTable.has_solution(self, outline: Outline) -> Bool {
  @goal is some(goal) and @solves(goal, outline)
}

pub spec fn BinaryTable.solves(self, node: Int, outline: Outline) -> Bool {
  match outline {
    :empty => node == no_need
    :joined(origin, left, right) => any join in @joins {
      join.node == node
        and join.origin == origin
        and @solves(join.left, left)
        and @solves(join.right, right)
    }
  }
}

// Whether a solution starts with this join.
pub spec fn BinaryTable.fits(self, join: Join, outline: Outline) -> Bool {
  outline is :joined(origin, left, right)
    and join.origin == origin
    and @solves(join.left, left)
    and @solves(join.right, right)
}

// No node has two ways to make the same solution.
pub spec fn BinaryTable.has_no_repeat(self) -> Bool {
  are_distinct(@joins) and every outline: Outline {
    every a in @joins {
      every b in @joins {
        if a.node == b.node and @fits(a, outline) and @fits(b, outline) { a == b }
      }
    }
  }
}

pub spec fn are_distinct(joins: [Join]) -> Bool { joins.all_distinct(join => join) }

pub spec fn BinaryTable.is_ordered(self) -> Bool {
  no_need < @node_count
    and (if @goal is some(goal) { no_need < goal < @node_count })
    and (every join in @joins {
      join.left < join.node and join.right < join.node < @node_count
    })
    and are_in_order(@joins)
}

pub spec fn are_in_order(joins: [Join]) -> Bool {
  every at, join in joins {
    every earlier in 0..at { joins[earlier].node <= join.node }
  }
}
