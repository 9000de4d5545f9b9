// The proofs about what it costs to insist on a step.

part of routes

// Every last step so far belongs to a subproblem in order[start..], whose own route is final.
spec fn come_from(routes: [Route?], order: [u32], start: Int) -> Bool {
  every entry in routes {
    if entry?.last_step is some(step) { hypergraph.place(order, step.problem) >= start }
  }
}

// A plan that takes the step pays at least the extra cost from its own subproblem down to there.
// By induction on the plan: one part takes the step, and the others cost at least their best.
pub proof fn no_plan_through_is_cheaper(
  shape: Hypergraph,
  best_of: [Cheapest?],
  routes: [Route?],
  problem: Size,
  plan: Plan,
  step: Step,
) {
  require cheapest.is_optimal(shape, best_of), are_shortest(shape, best_of, routes)
  require shape.is_solved_by(problem, plan), takes(shape, problem, plan, step)
  require problem == hypergraph.goal or has_route(routes, problem)
  claim can_take(shape, best_of, routes, step)
  claim extra_through(shape, best_of, routes, step) - extra_at(routes, problem)
    <= shape.plan_cost(plan) - cheapest.cost_at(best_of, problem)

  needs = shape.need_list(plan.alternative)
  cheapest.no_plan_is_cheaper(shape, best_of, problem, plan)
  prove every at in 0..needs.size {
    needs[at] < best_of.size
      and best_of[needs[at]] is not none
      and cheapest.cost_at(best_of, needs[at]) <= shape.plan_cost(plan.parts[at])
  }

  first = Step { problem, alternative: plan.alternative }
  prove can_take(shape, best_of, routes, first) and is_no_shortcut(shape, best_of, routes, first)
  prove every at in 0..needs.size {
    if takes(shape, needs[at], plan.parts[at], step) {
      can_take(shape, best_of, routes, step)
        and extra_through(shape, best_of, routes, step) - extra_at(routes, problem)
          <= shape.plan_cost(plan) - cheapest.cost_at(best_of, problem)
    }
  } by {
    no_plan_through_is_cheaper(shape, best_of, routes, needs[at], plan.parts[at], step)
  }
}

// Each subtree is its subproblem's cheapest, or else is on the way to the target.
pub spec fn is_detour(
  shape: Hypergraph,
  best_of: [Cheapest?],
  routes: [Route?],
  target: Step,
  subtrees: [Subtree],
) -> Bool {
  derivation.are_linked(shape, subtrees) and every subtree in subtrees {
    if subtree.pick.version == 0 {
      subtree.derivation.is_cheapest_of(shape, best_of, subtree.pick.problem)
    } else {
      is_link(shape, routes, target, subtree.pick.problem, subtree.derivation)
    }
  }
}

// The plan solves the subproblem, takes the target, and pays just the slack from there down to it.
pub spec fn reaches(
  shape: Hypergraph,
  best_of: [Cheapest?],
  routes: [Route?],
  target: Step,
  problem: Int,
  plan: Plan,
) -> Bool {
  shape.is_solved_by(problem, plan)
    and takes(shape, problem, plan, target)
    and shape.plan_cost(plan) - cheapest.cost_at(best_of, problem)
      == extra_through(shape, best_of, routes, target) - extra_at(routes, problem)
}

// By induction on the subtree: at most one of its children detours too.
pub proof fn detour_reaches_target(
  shape: Hypergraph,
  best_of: [Cheapest?],
  routes: [Route?],
  target: Step,
  subtrees: [Subtree],
  at: Int,
) {
  require cheapest.is_optimal(shape, best_of), are_shortest(shape, best_of, routes)
  require shape.offers(target.problem, target.alternative),
    is_detour(shape, best_of, routes, target, subtrees)
  require 0 <= at < subtrees.size, subtrees[at].pick.version > 0
  decreases at
  claim reaches(
    shape,
    best_of,
    routes,
    target,
    subtrees[at].pick.problem,
    derivation.plan_at(subtrees, at),
  )

  problem = subtrees[at].pick.problem
  link = subtrees[at].derivation
  plan = derivation.plan_at(subtrees, at)
  needs = shape.need_list(plan.alternative)
  lows = needs.map(need => cheapest.cost_at(best_of, need))
  costs = plan.parts.map(part => shape.plan_cost(part))
  derivation.plan_has_parts(shape, subtrees, at)
  prove every i in 0..needs.size {
    if link.versions[i] == 0 {
      shape.is_solved_by(needs[i], plan.parts[i]) and costs[i] == lows[i]
    }
  } by {
    derivation.version_0_is_cheapest(shape, best_of, subtrees, subtrees[at].children[i])
  }

  prove if link.is_start_of(shape, target.alternative) { costs == lows }
  prove every i in 0..needs.size {
    if leads_on(shape, routes, problem, link, i) {
      reaches(shape, best_of, routes, target, problem, plan)
    }
  } by {
    detour_reaches_target(shape, best_of, routes, target, subtrees, subtrees[at].children[i])
    prove costs == lows.with_item_at(i, costs[i])
    prove shape.plan_cost(plan) - cheapest.exact_total(shape, best_of, plan.alternative)
      == costs[i] - lows[i]

    // The route to that need is longer by just this alternative's slack.
    prove extra_at(routes, needs[i]) - extra_at(routes, problem)
      == cheapest.exact_total(shape, best_of, plan.alternative) - cheapest.cost_at(best_of, problem)
  }
}
