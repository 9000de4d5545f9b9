// The proofs about what it costs to insist on a step.

part of routes

// Every last step so far belongs to a subproblem in order[start..], whose own route is final.
spec fn come_from(routes: [Route?], order: [u32], start: Int) -> Bool {
  every entry in routes {
    if entry?.last_step is some(step) { hypergraph.place(order, step.problem) >= start }
  }
}

// A plan that takes the step pays at least the extra cost from its own subproblem down to there.
// By induction on the plan: one part takes the step, and the others cost at least their best.
pub proof fn no_plan_through_is_cheaper(
  shape: Hypergraph,
  best_of: [Cheapest?],
  routes: [Route?],
  problem: Size,
  plan: Plan,
  step: Step,
) {
  require cheapest.is_optimal(shape, best_of), are_shortest(shape, best_of, routes)
  require shape.is_solved_by(problem, plan), takes(shape, problem, plan, step)
  require problem == hypergraph.goal or has_route(routes, problem)
  claim can_take(shape, best_of, routes, step)
  claim extra_through(shape, best_of, routes, step) - extra_at(routes, problem)
    <= shape.plan_cost(plan) - cheapest.cost_at(best_of, problem)

  needs = shape.need_list(plan.alternative)
  cheapest.no_plan_is_cheaper(shape, best_of, problem, plan)
  prove every at in 0..needs.size {
    needs[at] < best_of.size
      and best_of[needs[at]] is not none
      and cheapest.cost_at(best_of, needs[at]) <= shape.plan_cost(plan.parts[at])
  } by {
    cheapest.no_plan_is_cheaper(shape, best_of, needs[at], plan.parts[at])
  }

  first = Step { problem, alternative: plan.alternative }
  prove can_take(shape, best_of, routes, first) and is_no_shortcut(shape, best_of, routes, first)
  prove cheapest.exact_total(shape, best_of, plan.alternative) <= shape.plan_cost(plan)
  prove every at in 0..needs.size {
    if takes(shape, needs[at], plan.parts[at], step) {
      can_take(shape, best_of, routes, step)
        and extra_through(shape, best_of, routes, step) - extra_at(routes, problem)
          <= shape.plan_cost(plan) - cheapest.cost_at(best_of, problem)
    }
  } by {
    no_plan_through_is_cheaper(shape, best_of, routes, needs[at], plan.parts[at], step)
    gap_is_within_total(
      needs.map(need => cheapest.cost_at(best_of, need)),
      plan.parts.map(part => shape.plan_cost(part)),
      at,
    )
  }
}

proof fn gap_is_within_total(lows: [Int], highs: [Int], at: Int) {
  require 0 <= at < lows.size, lows.size == highs.size
  require every i in 0..lows.size { lows[i] <= highs[i] }
  claim highs[at] - lows[at] <= highs.sum() - lows.sum()

  prove lows[..at].sum() <= highs[..at].sum()
  prove lows[at + 1..].sum() <= highs[at + 1..].sum()
}
