// The proofs that the runner-up's step has the right extra cost.

part of routes

// Whether a solution that costs this much more than the best ties with it, or else costs at least
// as much extra as the chosen step.
pub spec fn is_tie_or_beyond(
  shape: Hypergraph,
  best_of: [Cheapest?],
  routes: [Route?],
  chosen: Step?,
  excess: Int,
) -> Bool {
  excess == 0 or (chosen is some(step) and extra_through(shape, best_of, routes, step) <= excess)
}

// Whether it costs nothing extra to insist on this subproblem.
spec fn is_free(routes: [Route?], problem: Int) -> Bool {
  has_route(routes, problem) and extra_at(routes, problem) == 0
}

// By induction on the plan: its first step costs extra, or else all its needs are free to reach.
pub proof fn no_plan_is_between(
  shape: Hypergraph,
  best_of: [Cheapest?],
  routes: [Route?],
  chosen: Step?,
  problem: Size,
  plan: Plan,
) {
  require cheapest.is_optimal(shape, best_of), are_shortest(shape, best_of, routes)
  require is_runner_up_step(shape, best_of, routes, chosen), shape.is_solved_by(problem, plan)
  require problem == hypergraph.goal or is_free(routes, problem)
  claim best_of[problem] is some(best)
    and is_tie_or_beyond(shape, best_of, routes, chosen, shape.plan_cost(plan) - best.cost)

  needs = shape.need_list(plan.alternative)
  lows = needs.map(need => cheapest.cost_at(best_of, need))
  costs = plan.parts.map(part => shape.plan_cost(part))
  cheapest.no_plan_is_cheaper(shape, best_of, problem, plan)
  prove every at in 0..needs.size {
    needs[at] < best_of.size and best_of[needs[at]] is not none and lows[at] <= costs[at]
  }

  first = Step { problem, alternative: plan.alternative }
  excess = shape.plan_cost(plan) - cheapest.cost_at(best_of, problem)
  prove excess == extra_through(shape, best_of, routes, first) + costs.sum() - lows.sum()
  if not costs_extra(shape, best_of, routes, first) {
    prove extra_through(shape, best_of, routes, first) == 0
    prove every at in 0..needs.size {
      is_tie_or_beyond(shape, best_of, routes, chosen, costs[at] - lows[at])
    } by {
      no_plan_is_between(shape, best_of, routes, chosen, needs[at], plan.parts[at])
    }

    prove every at in 0..needs.size { costs[at] - lows[at] <= excess }
  }
}

// The same of an outline, which is what a narrowed table's solutions are.
pub proof fn no_outline_is_between(
  shape: Hypergraph,
  origins: [Size?],
  costs: [Int],
  best_of: [Cheapest?],
  routes: [Route?],
  chosen: Step?,
  problem: Size,
  outline: Outline,
) {
  require cheapest.is_optimal(shape, best_of), are_shortest(shape, best_of, routes)
  require is_runner_up_step(shape, best_of, routes, chosen),
    outlines.has_costs(shape, origins, costs)
  require outline.solves(shape, origins, problem)
  require problem == hypergraph.goal or is_free(routes, problem)
  claim best_of[problem] is some(best)
    and is_tie_or_beyond(shape, best_of, routes, chosen, outline.cost(costs) - best.cost)

  outlines.none_is_cheaper(shape, origins, costs, best_of, problem, outline)
  excess = outline.cost(costs) - cheapest.cost_at(best_of, problem)
  if outline is :joined(_, left, right) {
    prove every alternative in 0..origins.size {
      if shape.offers(problem, alternative) and outline.starts_with(shape, origins, alternative) {
        is_tie_or_beyond(shape, best_of, routes, chosen, excess)
      }
    } by {
      needs = shape.need_list(alternative)
      first = Step { problem, alternative }
      outlines.needs_are_no_cheaper(shape, origins, costs, best_of, needs, outline)
      if not costs_extra(shape, best_of, routes, first) {
        needs_are_not_between(shape, origins, costs, best_of, routes, chosen, needs, outline)
      }
    }
  }
}

proof fn needs_are_not_between(
  shape: Hypergraph,
  origins: [Size?],
  costs: [Int],
  best_of: [Cheapest?],
  routes: [Route?],
  chosen: Step?,
  needs: [Size],
  outline: Outline,
) {
  lowest = needs.sum(need => cheapest.cost_at(best_of, need))

  require cheapest.is_optimal(shape, best_of), are_shortest(shape, best_of, routes)
  require is_runner_up_step(shape, best_of, routes, chosen),
    outlines.has_costs(shape, origins, costs)
  require outline is :joined(_, left, right)
    and outlines.meet_needs(left, right, shape, origins, needs)
  require every need in needs { is_free(routes, need) }

  claim outline is :joined(_, left, right)
    and is_tie_or_beyond(
      shape,
      best_of,
      routes,
      chosen,
      left.cost(costs) + right.cost(costs) - lowest,
    )

  if outline is :joined(_, left, right) and needs.last() is some(last) {
    no_outline_is_between(shape, origins, costs, best_of, routes, chosen, last, right)
    if needs.size == 2 {
      no_outline_is_between(shape, origins, costs, best_of, routes, chosen, needs[0], left)
    }

    if needs.size > 2 {
      earlier = needs[..needs.size - 1]
      needs_are_not_between(shape, origins, costs, best_of, routes, chosen, earlier, left)
    }
  }
}

// Some solution of the goal costs just this step's extra cost more than the best.
pub proof fn extra_is_attained(
  shape: Hypergraph,
  origins: [Size?],
  costs: [Int],
  best_of: [Cheapest?],
  routes: [Route?],
  order: [u32],
  step: Step,
) {
  require cheapest.is_optimal(shape, best_of), are_shortest(shape, best_of, routes)
  require outlines.has_costs(shape, origins, costs), shape.is_bottom_up(order)
  require can_take(shape, best_of, routes, step)
  claim best_of[hypergraph.goal] is not none
  claim outlines.is_attained(
    shape,
    origins,
    costs,
    hypergraph.goal,
    cheapest.cost_at(best_of, hypergraph.goal) + extra_through(shape, best_of, routes, step),
  )

  needs = shape.need_list(step.alternative)
  lows = needs.map(need => cheapest.cost_at(best_of, need))
  prove every at, need in needs { outlines.is_attained(shape, origins, costs, need, lows[at]) } by {
    outlines.best_is_attained(shape, origins, costs, best_of, order, need)
  }

  outlines.alternative_is_attained(shape, origins, costs, step.problem, step.alternative, lows)
  total = cheapest.exact_total(shape, best_of, step.alternative)
  route_is_attained(shape, origins, costs, best_of, routes, order, step.problem, total)
}

// A subproblem's route makes any of its solutions into one of the goal. By induction on the order.
proof fn route_is_attained(
  shape: Hypergraph,
  origins: [Size?],
  costs: [Int],
  best_of: [Cheapest?],
  routes: [Route?],
  order: [u32],
  problem: Size,
  cost: Int,
) {
  excess = extra_at(routes, problem) + cost - cheapest.cost_at(best_of, problem)

  require cheapest.is_optimal(shape, best_of), are_shortest(shape, best_of, routes)
  require outlines.has_costs(shape, origins, costs), shape.is_bottom_up(order)
  require has_route(routes, problem), outlines.is_attained(shape, origins, costs, problem, cost)
  decreases order.size - hypergraph.place(order, problem)

  claim best_of[hypergraph.goal] is not none
  claim outlines.is_attained(
    shape,
    origins,
    costs,
    hypergraph.goal,
    cheapest.cost_at(best_of, hypergraph.goal) + excess,
  )

  if routes[problem]?.last_step is some(step) {
    needs = shape.need_list(step.alternative)
    if needs.find(problem) is some(position) {
      lows = needs.map(need => cheapest.cost_at(best_of, need))
      parts = lows.with_item_at(position, cost)
      prove every at, need in needs {
        outlines.is_attained(shape, origins, costs, need, parts[at])
      } by {
        outlines.best_is_attained(shape, origins, costs, best_of, order, need)
      }

      outlines.alternative_is_attained(shape, origins, costs, step.problem, step.alternative, parts)
      total = shape.own_cost(step.alternative) + parts.sum()
      prove total == cheapest.exact_total(shape, best_of, step.alternative) + cost - lows[position]
      route_is_attained(shape, origins, costs, best_of, routes, order, step.problem, total)
    }
  }
}
