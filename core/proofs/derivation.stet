// The proof that version 0 of a subproblem is a solution, at its best cost.

part of derivation

// A subtree's plan is made of its children's.
pub proof fn plan_has_parts(shape: Hypergraph, subtrees: [Subtree], at: Int) {
  require are_linked(shape, subtrees), 0 <= at < subtrees.size

  plan = plan_at(subtrees, at)
  claim plan.alternative == subtrees[at].derivation.alternative
  claim plan.parts.size == subtrees[at].children.size
  claim every i, child in subtrees[at].children {
    identical(plan.parts[i], plan_at(subtrees, child))
  }
}

// By induction on the subtree: each of its children is version 0 too.
pub proof fn version_0_is_cheapest(
  shape: Hypergraph,
  best_of: [Cheapest?],
  subtrees: [Subtree],
  at: Int,
) {
  require cheapest.is_optimal(shape, best_of), are_linked(shape, subtrees)
  require every subtree in subtrees {
    if subtree.pick.version == 0 {
      subtree.derivation.is_cheapest_of(shape, best_of, subtree.pick.problem)
    }
  }

  require 0 <= at < subtrees.size, subtrees[at].pick.version == 0
  decreases at
  claim shape.is_solved_by(subtrees[at].pick.problem, plan_at(subtrees, at))
  claim shape.plan_cost(plan_at(subtrees, at))
    == cheapest.cost_at(best_of, subtrees[at].pick.problem)

  plan = plan_at(subtrees, at)
  needs = shape.need_list(plan.alternative)
  prove every i in 0..needs.size {
    shape.is_solved_by(needs[i], plan.parts[i])
      and shape.plan_cost(plan.parts[i]) == cheapest.cost_at(best_of, needs[i])
  } by {
    version_0_is_cheapest(shape, best_of, subtrees, subtrees[at].children[i])
  }
}
