// Finds what it costs to insist on a subproblem or on one of its alternatives.
//
// An alternative's *slack* is how much more it costs than its subproblem's cheapest. To insist on a
// subproblem, a solution has to choose a chain of alternatives that leads to it from the goal, and
// can solve everything else in the cheapest way. So it pays the slack along that chain, and the
// cheapest chain is a shortest path.

part proofs/routes, proofs/runner_up

import ./cheapest { Cheapest }
import ./derivation { Derivation, Subtree }
import ./hypergraph { Hypergraph, Plan }
import ./outline as outlines { Outline }

// An alternative, and the subproblem that it belongs to.
pub data Step { problem: Size, alternative: Size }

// The end of the cheapest chain from the goal to a subproblem. The goal's has no last step.
pub data Route { extra_cost: i128, last_step: Step?, is_in_best: Bool }

// Returns an entry for each subproblem, which is none if no solution of the goal uses it.
pub fn find_all(shape: Hypergraph, best_of: [Cheapest?], bottom_up: [u32]) -> List<Route?> {
  spec is_ready = shape.is_bottom_up(bottom_up) and cheapest.is_optimal(shape, best_of)
  claim if is_ready { are_shortest(shape, best_of, result) }

  var routes = List<Route?>.filled(shape.problem_count(), none)
  if best_of[hypergraph.goal] is none { return routes }

  routes[hypergraph.goal] = Route { extra_cost: 0, last_step: none, is_in_best: true }
  for at, problem in reverse bottom_up {
    invariant if is_ready {
      are_real(shape, best_of, routes) and come_from(routes, bottom_up, at)
    }

    // No step of a subproblem that's done would give a shorter route.
    invariant every step: Step {
      if is_ready and hypergraph.place(bottom_up, step.problem) >= at {
        is_no_shortcut(shape, best_of, routes, step)
      }
    }

    for alternative in shape.first_alternative(problem)..shape.alternatives_end(problem) {
      invariant if is_ready {
        are_real(shape, best_of, routes) and come_from(routes, bottom_up, at)
      }

      invariant every step: Step {
        is_done = hypergraph.place(bottom_up, step.problem) > at
          or (step.problem == problem and step.alternative < alternative)
        if is_ready and is_done { is_no_shortcut(shape, best_of, routes, step) }
      }

      route = through(shape, best_of, routes, Step { problem, alternative }) else continue
      spec before = routes
      offer(edit routes, shape.needs_of(alternative), route)

      // Only subproblems that are still to come have changed, and none for the worse.
      prove every other in 0..routes.size {
        if is_ready {
          (hypergraph.place(bottom_up, other) < hypergraph.place(bottom_up, problem)
              or routes[other] == before[other])
            and if has_route(before, other) {
              has_route(routes, other) and extra_at(routes, other) <= extra_at(before, other)
            }
        }
      }

      // This step is no shortcut now.
      prove if is_ready {
        is_no_shortcut(shape, best_of, routes, Step { problem, alternative })
      }
    }
  }

  routes
}

// Gives this route to each of the needs that has no better one.
inline fn offer(edit routes: List<Route?>, needs: [Size], route: Route) {
  claim routes.size == old routes.size
  claim every need in needs { need < routes.size }
  claim every problem, known in old routes {
    if needs.has(problem) and is_better(route, known) {
      routes[problem] == route
    } else {
      routes[problem] == known
    }
  }

  for need in needs {
    if is_better(route, routes[need]) { routes[need] = route }
  }
}

// The cheapest chain that ends with this step, or none if no solution of the goal takes it.
pub fn through(shape: Hypergraph, best_of: [Cheapest?], routes: [Route?], step: Step) -> Route? {
  claim if cheapest.is_optimal(shape, best_of) and shape.offers(step.problem, step.alternative) {
    (result is not none) == can_take(shape, best_of, routes, step)
  }

  claim if result is some(route) {
    route.extra_cost == extra_through(shape, best_of, routes, step)
  }

  above = try routes[step.problem]
  best = try best_of[step.problem]
  total = try cheapest.total_of(shape, best_of, step.alternative)
  Route {
    extra_cost: above.extra_cost + (total - best.cost),
    last_step: step,
    is_in_best: above.is_in_best and step.alternative == best.alternative,
  }
}

// A tie goes to the best tree, so that insisting on one of its own choices changes nothing.
pub fn is_better(route: Route, known: Route?) -> Bool {
  rival = known else return true
  route.extra_cost < rival.extra_cost or (route.is_in_best and not rival.is_in_best)
}

// The first step with the lowest extra cost above 0, or none if every solution ties for best.
//
// The cheapest solution through it is a runner-up. Any solution that costs more than the best has a
// topmost step with slack. That step's extra cost is just its slack, which the solution pays.
pub fn runner_up_step(shape: Hypergraph, best_of: [Cheapest?], routes: [Route?]) -> Step? {
  spec is_ready = cheapest.is_optimal(shape, best_of)
  claim if is_ready { is_runner_up_step(shape, best_of, routes, result) }

  var lowest: i128 = 0, chosen: Step? = none
  for problem in 0..shape.problem_count() {
    invariant if is_ready and chosen is some(step) {
      costs_extra(shape, best_of, routes, step)
        and lowest == extra_through(shape, best_of, routes, step)
    }

    for alternative in shape.first_alternative(problem)..shape.alternatives_end(problem) {
      invariant every done: Step {
        is_done =
          done.problem < problem or (done.problem == problem and done.alternative < alternative)
        if is_ready and is_done and costs_extra(shape, best_of, routes, done) {
          chosen is not none and lowest <= extra_through(shape, best_of, routes, done)
        }
      }

      step = Step { problem, alternative }
      extra = through(shape, best_of, routes, step)?.extra_cost else continue
      if extra > 0 and (chosen is none or extra < lowest) {
        lowest = extra
        chosen = step
      }
    }
  }

  chosen
}

// The version that `detour` gives the subproblems on its chain.
pub const detour_version = 1

// Describes the cheapest solution that takes this step, by how it solves each subproblem on the way
// there. Some solution of the goal has to take the step.
pub fn detour(shape: Hypergraph, routes: [Route?], target: Step) -> Map<Size, Derivation> {
  claim every problem, link in result { is_link(shape, routes, target, problem, link) }

  var chain = Map<Size, Derivation>(), problem = target.problem
  chain[problem] = derivation.starting_with(shape, target.alternative)
  while routes[problem]?.last_step is some(step) {
    var parent = derivation.starting_with(shape, step.alternative)
    at = shape.needs_of(step.alternative).find(problem) else panic("a route ends at a need")
    parent.versions[at] = detour_version
    chain[step.problem] = parent
    problem = step.problem
  }

  chain
}

// The definitions below are for claims, and are never compiled.

// Whether a plan for this subproblem takes the step at least once.
pub spec fn takes(shape: Hypergraph, problem: Int, plan: Plan, step: Step) -> Bool {
  needs = shape.need_list(plan.alternative)
  (problem == step.problem and plan.alternative == step.alternative)
    or any at, part in plan.parts { at < needs.size and takes(shape, needs[at], part, step) }
}

// The step costs extra, and no other that does costs less. It's none only if no step does.
pub spec fn is_runner_up_step(
  shape: Hypergraph,
  best_of: [Cheapest?],
  routes: [Route?],
  chosen: Step?,
) -> Bool {
  (if chosen is some(step) { costs_extra(shape, best_of, routes, step) }) and every other: Step {
    if costs_extra(shape, best_of, routes, other) {
      chosen is some(step)
        and extra_through(shape, best_of, routes, step)
          <= extra_through(shape, best_of, routes, other)
    }
  }
}

spec fn costs_extra(shape: Hypergraph, best_of: [Cheapest?], routes: [Route?], step: Step) -> Bool {
  can_take(shape, best_of, routes, step) and extra_through(shape, best_of, routes, step) > 0
}

// How a detour solves a subproblem: by the target itself, or by the next step toward it.
pub spec fn is_link(
  shape: Hypergraph,
  routes: [Route?],
  target: Step,
  problem: Int,
  link: Derivation,
) -> Bool {
  (problem == target.problem and link.is_start_of(shape, target.alternative))
    or any at in 0..link.versions.size { leads_on(shape, routes, problem, link, at) }
}

// The link is the last step of the route to its need at this position, and only that need detours.
spec fn leads_on(
  shape: Hypergraph,
  routes: [Route?],
  problem: Int,
  link: Derivation,
  at: Int,
) -> Bool {
  needs = shape.need_list(link.alternative)
  0 <= at < needs.size
    and link.versions.size == needs.size
    and (every other, version in link.versions {
      version == if other == at { detour_version } else { 0 }
    })
    and needs[at] < routes.size
    and routes[needs[at]]?.last_step is some(step)
    and step.problem == problem
    and step.alternative == link.alternative
}

// Each route is a real chain from the goal, and no step would give a shorter one.
pub spec fn are_shortest(shape: Hypergraph, best_of: [Cheapest?], routes: [Route?]) -> Bool {
  are_real(shape, best_of, routes)
    and every step: Step { is_no_shortcut(shape, best_of, routes, step) }
}

spec fn are_real(shape: Hypergraph, best_of: [Cheapest?], routes: [Route?]) -> Bool {
  routes.size == shape.size()
    and routes.size == best_of.size
    and routes.size > hypergraph.goal
    and (best_of[hypergraph.goal] is none) == (routes[hypergraph.goal] is none)
    and extra_at(routes, hypergraph.goal) == 0
    and every problem, entry in routes {
      if entry is some(route) { is_real(shape, best_of, routes, problem, route) }
    }
}

spec fn is_real(
  shape: Hypergraph,
  best_of: [Cheapest?],
  routes: [Route?],
  problem: Int,
  route: Route,
) -> Bool {
  route.extra_cost >= 0
    and (not route.is_in_best or route.extra_cost == 0)
    and if route.last_step is some(step) {
      can_take(shape, best_of, routes, step)
        and shape.need_list(step.alternative).has(problem)
        and route.extra_cost == extra_through(shape, best_of, routes, step)
    } else {
      problem == hypergraph.goal
    }
}

spec fn is_no_shortcut(
  shape: Hypergraph,
  best_of: [Cheapest?],
  routes: [Route?],
  step: Step,
) -> Bool {
  if can_take(shape, best_of, routes, step) {
    every need in shape.need_list(step.alternative) {
      has_route(routes, need)
        and extra_at(routes, need) <= extra_through(shape, best_of, routes, step)
    }
  }
}

// Whether the step's subproblem has a route, and all that the step needs can be solved.
pub spec fn can_take(
  shape: Hypergraph,
  best_of: [Cheapest?],
  routes: [Route?],
  step: Step,
) -> Bool {
  has_route(routes, step.problem)
    and shape.offers(step.problem, step.alternative)
    and cheapest.is_usable(shape, best_of, step.alternative)
}

// The extra cost of getting to the step's subproblem, and the step's slack.
pub spec fn extra_through(
  shape: Hypergraph,
  best_of: [Cheapest?],
  routes: [Route?],
  step: Step,
) -> Int {
  extra_at(routes, step.problem)
    + cheapest.exact_total(shape, best_of, step.alternative)
    - cheapest.cost_at(best_of, step.problem)
}

spec fn has_route(routes: [Route?], problem: Int) -> Bool {
  0 <= problem < routes.size and routes[problem] is not none
}

spec fn extra_at(routes: [Route?], problem: Int) -> Int {
  if 0 <= problem < routes.size and routes[problem] is some(route) { route.extra_cost } else { 0 }
}
