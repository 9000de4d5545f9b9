// The proof that a queue proposes every candidate that it should, and only ends when it has none.

part of ranks

// Every alternative has been proposed, and so has every successor whose turn has come, unless its
// need has no more solutions.
spec fn Ranks.misses_nothing(self, shape: Hypergraph, best_of: [Cheapest?]) -> Bool {
  every problem, queue in @queues {
    queue.has_every_start(shape, best_of, problem)
      and queue.only_ends_when_empty()
      and @excuses(shape, queue)
  }
}

spec fn Queue.has_every_start(self, shape: Hypergraph, best_of: [Cheapest?], problem: Int) -> Bool {
  every alternative in 0..shape.costs.size {
    if shape.offers(problem, alternative) and cheapest.is_usable(shape, best_of, alternative) {
      @has_start(alternative)
    }
  }
}

spec fn Queue.has_start(self, alternative: Int) -> Bool {
  any candidate in @proposed() {
    candidate.advance is none and candidate.alternative == alternative
  }
}

spec fn Queue.has_successor(self, version: Int, need: Int) -> Bool {
  any candidate in @proposed() {
    candidate.advance is some(advance) and advance.version == version and advance.need == need
  }
}

spec fn Queue.has_tried_every_need(self) -> Bool {
  @next_need >= @found[@found.size - 1].derivation.versions.size
}

spec fn Queue.only_ends_when_empty(self) -> Bool {
  if @is_exhausted { @candidates.items().size == 0 and @has_tried_every_need() }
}

// Whether this version's turn to advance this need has gone by without a proposal.
spec fn Queue.passed_over(self, version: Int, need: Int) -> Bool {
  0 <= version < @found.size
    and 0 <= need < @found[version].derivation.versions.size
    and (version < @found.size - 1 or need < @next_need)
    and is_unmoved_after(@found[version].derivation, need)
    and not @has_successor(version, need)
}

// Whether each need that the queue passed over had no later version.
spec fn Ranks.excuses(self, shape: Hypergraph, queue: Queue) -> Bool {
  every version, solution in queue.found {
    every at, need in shape.need_list(solution.derivation.alternative) {
      if queue.passed_over(version, at) {
        @has_ended(need) and @found_count(need) <= solution.derivation.versions[at] + 1
      }
    }
  }
}

spec fn Queue.passes_over_no_more_than(self, earlier: Queue) -> Bool {
  every version, solution in @found {
    every need in 0..solution.derivation.versions.size {
      if @passed_over(version, need) { earlier.passed_over(version, need) }
    }
  }
}

// Nothing that was proposed is forgotten, and a queue that has ended stays as it is.
spec fn Queue.keeps(self, earlier: Queue) -> Bool {
  (every candidate in earlier.proposed() { @proposed().has(candidate) })
    and if earlier.is_exhausted and earlier.only_ends_when_empty() {
      @is_exhausted and @found.size == earlier.found.size
    }
}

proof fn growth_misses_nothing(
  before: Ranks,
  after: Ranks,
  shape: Hypergraph,
  best_of: [Cheapest?],
  problem: Size,
) {
  require before.misses_nothing(shape, best_of), after.extends(before), before.queues.has(problem)
  require every other, queue in after.queues {
    other == problem or identical(before.queues.get(other), some(queue))
  }

  require after.queues[problem].keeps(before.queues[problem])
  require after.queues[problem].only_ends_when_empty()
  require before.excuses(shape, after.queues[problem])
  claim after.misses_nothing(shape, best_of)

  prove every need: Size {
    if before.has_ended(need) {
      after.has_ended(need) and after.found_count(need) == before.found_count(need)
    }
  }

  prove after.queues[problem].has_every_start(shape, best_of, problem)
  prove every _, queue in after.queues { after.excuses(shape, queue) } by {
    prove before.excuses(shape, queue)
  }
}
