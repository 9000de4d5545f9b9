// The solutions that narrowing has left, as a table that the usual searches can run on. Its
// subproblems are called nodes here, since several may stand for one of the user's.

part proofs/refinement

import ./binary { BinaryTable, Join, no_need }
import ./cheapest { Cheapest }
import ./hypergraph { Hypergraph }
import ./outline as outlines { Outline }
import ./routes { Route, Step }

pub data Refinement {
  shape: Hypergraph,
  bottom_up: List<u32>,
  // The user's alternative that each one stands for. A helper's have none.
  origins: List<Size?>,
}

// In the user's own table, each alternative stands for itself.
pub fn own_origins(shape: Hypergraph) -> List<Size?> {
  claim result.size == shape.costs.size and every at, origin in result { origin == at }

  List<Size?>.filled_by(shape.costs.size, alternative => alternative)
}

// `costs` are those of the user's alternatives. The nodes are reversed, so that the goal is first.
// One that no solution uses gets no alternatives, so that its cost is never refused.
pub fn Refinement.of(binary: BinaryTable, costs: [Int]) -> Refinement {
  claim if binary.is_ordered() and binary.has_no_repeat() { result.is_sound(costs) }
  claim every outline: Outline {
    if binary.is_ordered() { result.has_solution(outline) == binary.has_solution(outline) }
  }

  var shape = Hypergraph.new(), origins = List<Size?>()

  // The binary table's goal comes after all that it needs. Its node n is node `root - n` here, so
  // `root` itself becomes `hypergraph.goal`.
  root = binary.goal else {
    shape.end_problem()
    return Refinement { shape, bottom_up: [hypergraph.goal], origins }
  }

  var is_used = List.filled(root + 1, false), end = binary.joins.size
  is_used[root] = true
  spec var copied: [Int] = []
  for node in reverse 1..root + 1 {
    invariant if binary.is_ordered() {
      shape.size() == root + 1 - node
        and shape.is_between_problems()
        and end <= binary.joins.size
        and (every at, join in binary.joins {
          if join.node <= root { (at >= end) == (join.node >= node) }
        })
        and mirrors(shape, origins, copied, binary, root, is_used, costs)
        and (every at in copied { binary.joins[at].node >= node })
        and every at, join in binary.joins {
          if node <= join.node <= root and is_used[join.node] { copied.has(at) }
        }
    }

    var start = end
    while start > 0 and binary.joins[start - 1].node >= node {
      invariant start <= end and every at in start..end { binary.joins[at].node >= node }

      start -= 1
    }

    for at in start..end {
      invariant if binary.is_ordered() {
        shape.size() == root - node
          and mirrors(shape, origins, copied, binary, root, is_used, costs)
          and (every done in copied {
            binary.joins[done].node > node or (binary.joins[done].node == node and done < at)
          })
          and every done, join in binary.joins {
            if (node < join.node <= root or (join.node == node and done < at))
                and is_used[join.node] {
              copied.has(done)
            }
          }
      }

      join = binary.joins[at]
      if join.node != node or not is_used[node] { continue }

      is_used[join.left] = true
      is_used[join.right] = true

      // A join with one need has it on the right, so the needs that are missing come first. Slicing
      // them off an array saves allocating a list for each alternative.
      needs: [Size; 2] = [root - join.left, root - join.right]
      missing = Int(join.left == no_need) + Int(join.right == no_need)
      cost = if join.origin is some(users) { costs[users] } else { 0 }
      shape.add_alternative(cost, needs[missing..])
      origins.push(join.origin)
      spec copied = copied + [at]
    }

    shape.end_problem()
    end = start
  }

  refined = Refinement { shape, bottom_up: List.filled_by(root, at => u32(root - 1 - at)), origins }
  proof if binary.is_ordered() {
    mirror_is_same(refined, copied, binary, root, is_used, costs)
  }

  refined
}

// One of the user's alternatives that this node has, or none for a helper. The node has to have a
// solution.
fn Refinement.first_origin(self, node: Size) -> Size? { @origins[@shape.first_alternative(node)] }

pub fn Refinement.is_helper(self, node: Size) -> Bool { @first_origin(node) is none }

// Narrowing is refused for a cost of the subproblem that has this alternative of the user's.
pub data TooCostly { origin: Size }

// A solution that's dearer than the best may cost too much for an Int, but its extra cost has to be
// exact. An i128 holds the sum of a cost this high for each of the 2^32 needs that a table can
// have.
const highest_subtree_cost: i128 = 1_000_000 * i128(Int.max_value())

// Finds each node's cheapest solution and its route from the goal. This is the one place where
// narrowing is refused for a cost, which happens in two cases:
// - The cheapest solution of a node costs more than `highest_subtree_cost`. That counts any node
//   that a solution uses, since the others have no alternatives.
// - The best tree, or one of its subtrees, has a cost that doesn't fit in an Int.
//
// A helper is never refused. It only adds up some of an alternative's needs, and the rest may bring
// the total back.
pub fn Refinement.solve(self) -> (List<Cheapest?>, List<Route?>) fails TooCostly {
  claim if succeeds and @shape.is_bottom_up(@bottom_up) {
    cheapest.is_optimal(@shape, result.0) and routes.are_shortest(@shape, result.0, result.1)
  }

  best_of = cheapest.find_all(
    @shape,
    @bottom_up,
    (node, cost) => cost <= highest_subtree_cost or @is_helper(node),
  ) catch e {
    fail TooCostly { origin: @first_origin(e.problem) else panic("a helper's cost isn't refused") }
  }

  route_to = routes.find_all(@shape, best_of, @bottom_up)
  for node in @bottom_up {
    best = best_of[node] else continue
    if Int.of(best.cost) is none
        and route_to[node]?.is_in_best == true
        and @first_origin(node) is some(origin) {
      fail TooCostly { origin }
    }
  }

  (best_of, route_to)
}

// For each of the user's alternatives, the step with the best route of those that stand for it.
pub fn Refinement.best_steps(
  self,
  best_of: [Cheapest?],
  route_to: [Route?],
  alternative_count: Size,
) -> List<Step?> {
  var steps = List<Step?>.filled(alternative_count, none)
  for node in 0..@shape.problem_count() {
    for alternative in @shape.first_alternative(node)..@shape.alternatives_end(node) {
      origin = @origins[alternative] else continue
      step = Step { problem: node, alternative }
      route = routes.through(@shape, best_of, route_to, step) else continue
      if steps[origin] is some(rival)
          and not routes.is_better(route, routes.through(@shape, best_of, route_to, rival)) {
        continue
      }

      steps[origin] = step
    }
  }

  steps
}

// The definitions below are for claims, and are never compiled.

pub spec fn Refinement.has_solution(self, outline: Outline) -> Bool {
  outline.solves(@shape, @origins, hypergraph.goal)
}

// It's in order, has the user's costs, and has no solution twice.
pub spec fn Refinement.is_sound(self, costs: [Int]) -> Bool {
  @shape.is_bottom_up(@bottom_up)
    and outlines.has_costs(@shape, @origins, costs)
    and outlines.has_no_repeat(@shape, @origins)
}
