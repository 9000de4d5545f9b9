// The proof that no solution is cheaper than the best.

part of cheapest

// By induction on the plan: each of its parts costs at least that need's entry.
pub proof fn no_plan_is_cheaper(
  shape: Hypergraph,
  cheapest: [Cheapest?],
  problem: Int,
  plan: Plan,
) {
  require is_optimal(shape, cheapest)
  claim if shape.is_solved_by(problem, plan) {
    cheapest[problem] is some(best) and best.cost <= shape.plan_cost(plan)
  }

  if shape.is_solved_by(problem, plan) {
    needs = shape.need_list(plan.alternative)
    prove every at in 0..needs.size {
      needs[at] < cheapest.size
        and cheapest[needs[at]] is not none
        and cost_at(cheapest, needs[at]) <= shape.plan_cost(plan.parts[at])
    } by {
      no_plan_is_cheaper(shape, cheapest, needs[at], plan.parts[at])
    }
  }
}
