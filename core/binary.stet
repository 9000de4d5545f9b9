// A table in which no alternative has more than two needs, which is the form that's narrowed.
//
// There are far too many ways to share a count among all of an alternative's needs at once. So
// *helper* nodes, which stand for no subproblem, join them two at a time from the left.

import ./cheapest { Cheapest }
import ./hypergraph { Hypergraph }

// The node that stands in for a missing need. It has no joins, and one empty solution.
pub const no_need = 0

// A way to solve a node. Its origin is the user's alternative that it stands for, and a helper's
// joins have none.
pub data Join { node: Size, origin: Size?, left: Size, right: Size }

// The joins are in the order of their nodes, and only need earlier nodes. Every other node than
// `no_need` has a join, so there's no goal if there's no solution.
//
// Taking the first join of each node gives the tree that ties should favor.
pub data BinaryTable { joins: List<Join>, node_count: Size, goal: Size? }

// Keeps the solutions of `shape` that choose nothing forbidden, and favors its best tree.
pub fn BinaryTable.of(
  shape: Hypergraph,
  bottom_up: [u32],
  best_of: [Cheapest?],
  origin_of: fn(Size) -> Size?,
  is_forbidden: [Bool],
) -> BinaryTable {
  var binary = BinaryTable { joins: [], node_count: 1, goal: none }
  var node_of = List<Size?>.filled(shape.problem_count(), none), own = List<Join>()
  for problem in bottom_up {
    best = best_of[problem] else continue
    for alternative in shape.first_alternative(problem)..shape.alternatives_end(problem) {
      origin = origin_of(alternative)
      if origin is some(users) and is_forbidden[users] { continue }

      (left, right) = binary.pair_up(shape.needs_of(alternative), node_of) else continue
      at = if alternative == best.alternative { 0 } else { own.size }
      own.insert(at, Join { node: no_need, origin, left, right })
    }

    if own.is_empty() { continue }
    node_of[problem] = binary.add_node(own)
    own.clear()
  }

  binary.goal = node_of[hypergraph.goal]
  binary
}

// Returns two nodes that together solve these needs, or none if one of those has no solution.
fn BinaryTable.pair_up(edit self, needs: [Size], node_of: [Size?]) -> (Size, Size)? {
  var left = no_need, right = no_need
  for need in needs {
    left = if left == no_need {
      right
    } else {
      @add_node([Join { node: no_need, origin: none, left, right }])
    }

    right = try node_of[need]
  }

  (left, right)
}

// Adds a node that has these joins, whichever node they name, and returns it.
fn BinaryTable.add_node(edit self, joins: [Join]) -> Size {
  for join in joins { @joins.push(Join { ..join, node: @node_count }) }
  @node_count += 1
  @node_count - 1
}
