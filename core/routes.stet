// Finds what it costs to insist on a subproblem or on one of its alternatives.
//
// An alternative's *slack* is how much more it costs than its subproblem's cheapest. To insist on a
// subproblem, a solution has to choose a chain of alternatives that leads to it from the goal, and
// can solve everything else in the cheapest way. So it pays the slack along that chain, and the
// cheapest chain is a shortest path.

import ./cheapest { Cheapest }
import ./derivation { Derivation }
import ./hypergraph { Hypergraph }

// An alternative, and the subproblem that it belongs to.
pub data Step { problem: Size, alternative: Size }

// The end of the cheapest chain from the goal to a subproblem. The goal's has no last step.
pub data Route { extra_cost: i128, last_step: Step?, is_in_best: Bool }

// Returns an entry for each subproblem, which is none if no solution of the goal uses it.
pub fn find_all(shape: Hypergraph, best_of: [Cheapest?], bottom_up: [u32]) -> List<Route?> {
  var routes = List<Route?>.filled(shape.problem_count(), none)
  if best_of[hypergraph.goal] is none { return routes }

  routes[hypergraph.goal] = Route { extra_cost: 0, last_step: none, is_in_best: true }
  for problem in reverse bottom_up {
    for alternative in shape.first_alternative(problem)..shape.alternatives_end(problem) {
      route = through(shape, best_of, routes, Step { problem, alternative }) else continue
      for need in shape.needs_of(alternative) {
        if is_better(route, routes[need]) { routes[need] = route }
      }
    }
  }

  routes
}

// The cheapest chain that ends with this step, or none if no solution of the goal takes it.
pub fn through(shape: Hypergraph, best_of: [Cheapest?], routes: [Route?], step: Step) -> Route? {
  above = try routes[step.problem]
  best = try best_of[step.problem]
  total = try cheapest.total_of(shape, best_of, step.alternative)
  Route {
    extra_cost: above.extra_cost + (total - best.cost),
    last_step: step,
    is_in_best: above.is_in_best and step.alternative == best.alternative,
  }
}

// A tie goes to the best tree, so that insisting on one of its own choices changes nothing.
fn is_better(route: Route, known: Route?) -> Bool {
  rival = known else return true
  route.extra_cost < rival.extra_cost or (route.is_in_best and not rival.is_in_best)
}

// The version that `detour` gives the subproblems on its chain.
pub const detour_version = 1

// Describes the cheapest solution that takes this step, by how it solves each subproblem on the way
// there. Some solution of the goal has to take the step.
pub fn detour(shape: Hypergraph, routes: [Route?], target: Step) -> Map<Size, Derivation> {
  var chain = Map<Size, Derivation>(), problem = target.problem
  chain[problem] = derivation.starting_with(shape, target.alternative)
  while routes[problem]?.last_step is some(step) {
    var parent = derivation.starting_with(shape, step.alternative)
    at = shape.needs_of(step.alternative).find(problem) else panic("a route ends at a need")
    parent.versions[at] = detour_version
    chain[step.problem] = parent
    problem = step.problem
  }

  chain
}
