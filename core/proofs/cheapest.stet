// The lemmas behind the proof that no solution is cheaper than the best.

part of cheapest

// By induction on the plan: each of its parts costs at least that need's entry.
pub proof fn no_plan_is_cheaper(
  shape: Hypergraph,
  cheapest: [Cheapest?],
  problem: Int,
  plan: Plan,
) {
  require is_optimal(shape, cheapest)
  claim if shape.is_solved_by(problem, plan) {
    cheapest[problem] is some(best) and best.cost <= shape.plan_cost(plan)
  }

  if shape.is_solved_by(problem, plan) {
    needs = shape.need_list(plan.alternative)
    prove every at in 0..needs.size {
      needs[at] < cheapest.size
        and cheapest[needs[at]] is not none
        and cost_at(cheapest, needs[at]) <= shape.plan_cost(plan.parts[at])
    } by {
      no_plan_is_cheaper(shape, cheapest, needs[at], plan.parts[at])
    }

    prove is_usable(shape, cheapest, plan.alternative)
    prove exact_total(shape, cheapest, plan.alternative) <= shape.plan_cost(plan)
    prove is_best_entry(shape, cheapest, problem, cheapest[problem])
  }
}

// Whether an entry is the best depends only on the entries that its subproblem needs.
proof fn stays_settled(
  shape: Hypergraph,
  before: [Cheapest?],
  after: [Cheapest?],
  is_done: [Bool],
  problem: Int,
  entry: Cheapest?,
) {
  require before.size == is_done.size, after.size == is_done.size
  require every done in 0..is_done.size {
    if is_done[done] { before[done] == after[done] }
  }

  claim if has_needs_done(shape, is_done, problem)
      and is_best_entry(shape, before, problem, entry) {
    is_best_entry(shape, after, problem, entry)
  }

  if has_needs_done(shape, is_done, problem) {
    prove every alternative: Int {
      if shape.offers(problem, alternative) {
        is_usable(shape, before, alternative) == is_usable(shape, after, alternative)
          and exact_total(shape, before, alternative) == exact_total(shape, after, alternative)
      }
    }
  }
}
