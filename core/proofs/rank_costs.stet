// The proof that a version's extra cost is its true one, so that later versions are never cheaper.

part of ranks

spec fn Queue.proposed(self) -> [Candidate] { @accepted + @candidates.items() }

spec fn slack(shape: Hypergraph, best_of: [Cheapest?], problem: Int, alternative: Int) -> Int {
  cheapest.exact_total(shape, best_of, alternative) - cheapest.cost_at(best_of, problem)
}

spec fn Ranks.has_found(self, problem: Int, version: Int) -> Bool {
  @queues.get(problem) is some(queue) and 0 <= version < queue.found.size
}

// Version 0 costs nothing extra, even if its subproblem has no queue.
spec fn Ranks.extra_of(self, problem: Int, version: Int) -> Int {
  queue = @queues.get(problem) else return 0
  if 0 <= version < queue.found.size { queue.found[version].extra_cost } else { 0 }
}

// A candidate costs its alternative's slack, or else its predecessor's cost and one need's rise.
spec fn Ranks.has_price(
  self,
  shape: Hypergraph,
  best_of: [Cheapest?],
  problem: Int,
  found: [Found],
  candidate: Candidate,
) -> Bool {
  advance = candidate.advance
    else return candidate.extra_cost == slack(shape, best_of, problem, candidate.alternative)
  before = found.get(advance.version) else return false
  need = shape.need_list(candidate.alternative).get(advance.need) else return false
  version = before.derivation.versions.get(advance.need) else return false
  @has_found(need, version + 1)
    and candidate.extra_cost
      == before.extra_cost + @extra_of(need, version + 1) - @extra_of(need, version)
}

// One queue may find a solution, or gain a candidate at its true price. That changes no other
// price.
proof fn growth_keeps_sound(
  before: Ranks,
  after: Ranks,
  shape: Hypergraph,
  best_of: [Cheapest?],
  problem: Size,
) {
  require before.is_sound(shape, best_of), after.extends(before), before.queues.has(problem)
  require every other, queue in after.queues {
    other == problem or identical(before.queues.get(other), some(queue))
  }

  require after.queues[problem].belongs_to(shape, best_of, problem)
  require every candidate in after.queues[problem].proposed() {
    before.has_price(shape, best_of, problem, before.queues[problem].found, candidate)
  }

  require after.queues[problem].keeps(before.queues[problem])
  require after.queues[problem].only_ends_when_empty()
  require before.excuses(shape, after.queues[problem])
  claim after.is_sound(shape, best_of)

  growth_misses_nothing(before, after, shape, best_of, problem)
  prove every other, queue in after.queues {
    every candidate in queue.proposed() {
      after.has_price(shape, best_of, other, queue.found, candidate)
    }
  } by {
    earlier = before.queues[other].found
    prove before.has_price(shape, best_of, other, earlier, candidate)
  }
}

// The extra cost of the version that a derivation uses of each need.
spec fn Ranks.extras(self, shape: Hypergraph, derived: Derivation) -> [Int] {
  needs = shape.need_list(derived.alternative)
  range_list(0, min(needs.size, derived.versions.size))
    .map(at => @extra_of(needs[at], derived.versions[at]))
}

// By induction on the version, which differs from its predecessor in one need.
proof fn rises_add_up(
  ranks: Ranks,
  shape: Hypergraph,
  best_of: [Cheapest?],
  problem: Size,
  version: Int,
) {
  require ranks.is_sound(shape, best_of), ranks.has_found(problem, version)

  queue = ranks.queues[problem]
  made = queue.found[version].derivation

  decreases version

  claim ranks.extra_of(problem, version)
    == slack(shape, best_of, problem, made.alternative) + ranks.extras(shape, made).sum()

  candidate = queue.accepted[version]
  extras = ranks.extras(shape, made)
  prove ranks.has_price(shape, best_of, problem, queue.found, candidate)
  if candidate.advance is some(advance) {
    before = ranks.extras(shape, queue.found[advance.version].derivation)
    rises_add_up(ranks, shape, best_of, problem, advance.version)
    prove extras == before.with_item_at(advance.need, extras[advance.need])
  } else {
    prove every extra in extras { extra == 0 }
    prove extras.sum() == 0
  }
}

// By induction on the subtree: each child costs its need's best, and its own version's extra.
proof fn extra_cost_is_true(
  ranks: Ranks,
  shape: Hypergraph,
  best_of: [Cheapest?],
  subtrees: [Subtree],
  at: Int,
) {
  require cheapest.is_optimal(shape, best_of), ranks.is_sound(shape, best_of)
  require ranks.describes(shape, best_of, subtrees), 0 <= at < subtrees.size

  pick = subtrees[at].pick
  plan = derivation.plan_at(subtrees, at)

  decreases at

  claim shape.plan_cost(plan)
    == cheapest.cost_at(best_of, pick.problem) + ranks.extra_of(pick.problem, pick.version)

  if pick.version == 0 {
    derivation.version_0_is_cheapest(shape, best_of, subtrees, at)
    return
  }

  lows = shape.need_list(plan.alternative).map(need => cheapest.cost_at(best_of, need))
  costs = plan.parts.map(part => shape.plan_cost(part))
  extras = ranks.extras(shape, subtrees[at].derivation)
  derivation.plan_has_parts(shape, subtrees, at)
  rises_add_up(ranks, shape, best_of, pick.problem, pick.version)
  prove every i in 0..costs.size { costs[i] == lows[i] + extras[i] } by {
    extra_cost_is_true(ranks, shape, best_of, subtrees, subtrees[at].children[i])
  }

  // So the parts together cost their best and all of those extras.
  prove costs.sum() == lows.sum() + extras.sum()
}

pub proof fn later_is_no_cheaper(
  ranks: Ranks,
  shape: Hypergraph,
  best_of: [Cheapest?],
  left: [Subtree],
  a: Int,
  right: [Subtree],
  b: Int,
) {
  require cheapest.is_optimal(shape, best_of), ranks.is_sound(shape, best_of)
  require ranks.describes(shape, best_of, left), ranks.describes(shape, best_of, right)
  require 0 <= a < left.size, 0 <= b < right.size, left[a].pick.problem == right[b].pick.problem
  require left[a].pick.version < right[b].pick.version
  claim shape.plan_cost(derivation.plan_at(left, a))
    <= shape.plan_cost(derivation.plan_at(right, b))

  // Both plans cost what their queue says, and a queue is in order.
  extra_cost_is_true(ranks, shape, best_of, left, a)

  // The same for the later one.
  extra_cost_is_true(ranks, shape, best_of, right, b)
}
