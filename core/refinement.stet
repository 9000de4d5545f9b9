// The solutions that narrowing has left, as a table that the usual searches can run on. Its
// subproblems are called nodes here, since several may stand for one of the user's.

import ./binary { BinaryTable, no_need }
import ./cheapest { Cheapest }
import ./hypergraph { Hypergraph }
import ./routes { Route, Step }

pub data Refinement {
  shape: Hypergraph,
  bottom_up: List<u32>,
  // The user's alternative that each one stands for. A helper's have none.
  origins: List<Size?>,
}

// The user's own table, with nothing left out.
pub fn Refinement.whole(take shape: Hypergraph, take bottom_up: List<u32>) -> Refinement {
  origins = own_origins(shape)
  Refinement { shape, bottom_up, origins }
}

// In the user's own table, each alternative stands for itself.
pub fn own_origins(shape: Hypergraph) -> List<Size?> {
  List<Size?>.filled_by(shape.costs.size, alternative => alternative)
}

// `costs` are those of the user's alternatives. The nodes are reversed, so that the goal is first.
// One that no solution uses gets no alternatives, so that its cost is never refused.
pub fn Refinement.of(binary: BinaryTable, costs: [Int]) -> Refinement {
  var shape = Hypergraph.new(), origins = List<Size?>()
  goal = binary.goal else {
    shape.end_problem()
    return Refinement { shape, bottom_up: [hypergraph.goal], origins }
  }

  joins_by_node = binary.joins.chunks_by(join => join.node)
  var is_used = List.filled(goal + 1, false)
  is_used[goal] = true
  for joins in reverse joins_by_node[..goal] {
    for join in joins {
      if not is_used[join.node] { continue }
      for need in [join.left, join.right] {
        is_used[need] = true
        if need != no_need { shape.add_need(goal - need) }
      }

      shape.end_alternative(if join.origin is some(users) { costs[users] } else { 0 })
      origins.push(join.origin)
    }

    shape.end_problem()
  }

  Refinement { shape, bottom_up: List.filled_by(goal, at => u32(goal - 1 - at)), origins }
}

// One of the user's alternatives that this node has, or none for a helper. The node has to have a
// solution.
pub fn Refinement.first_origin(self, node: Size) -> Size? {
  @origins[@shape.first_alternative(node)]
}

pub fn Refinement.is_helper(self, node: Size) -> Bool { @first_origin(node) is none }

// For each of the user's alternatives, the step with the best route of those that stand for it.
pub fn Refinement.best_steps(
  self,
  best_of: [Cheapest?],
  route_to: [Route?],
  alternative_count: Size,
) -> List<Step?> {
  var steps = List<Step?>.filled(alternative_count, none)
  for node in 0..@shape.problem_count() {
    for alternative in @shape.first_alternative(node)..@shape.alternatives_end(node) {
      origin = @origins[alternative] else continue
      step = Step { problem: node, alternative }
      route = routes.through(@shape, best_of, route_to, step) else continue
      if steps[origin] is some(rival)
          and not routes.is_better(route, routes.through(@shape, best_of, route_to, rival)) {
        continue
      }

      steps[origin] = step
    }
  }

  steps
}
