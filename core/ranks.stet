// Lists solutions from the cheapest up, working out only as many as are asked for.
//
// This is the lazy algorithm of Huang and Chiang ("Better k-best Parsing", 2005), with a stack in
// place of its recursion. A solution's version is its rank among those of its subproblem. Each
// solution that's found proposes successors, which use the next version of one of its needs.
//
// A solution only advances the need that its own predecessor advanced, or a later one. So each
// list of versions has just one predecessor, and no solution is proposed twice.

part proofs/ranks, proofs/rank_costs, proofs/rank_proposals, proofs/rank_coverage

import ./cheapest { Cheapest }
import ./derivation { Derivation, Pick, Subtree, Trace }
import ./hypergraph { Hypergraph, Plan }

// Holds a queue for each subproblem that has been asked for more than its cheapest solution.
pub type Ranks { queues: Map<Size, Queue> }

type Queue {
  // The solutions so far, by version. There's always at least one.
  found: List<Found>,
  candidates: Heap<Candidate>,
  // The last solution has yet to propose a successor for this need, and for each later one.
  next_need: Size,
  is_exhausted: Bool,
  // The candidate that each solution was accepted from.
  accepted: ProofOnly<List<Candidate>>,
}
  claim @found.size > 0 and @accepted.size == @found.size
  claim every version, candidate in @accepted { is_made_from(@found, version, candidate) }
  claim every candidate in @accepted + @candidates.items() {
    was_proposed(@found, @next_need, candidate)
  }
  claim is_unmoved_after(@found[@found.size - 1].derivation, @next_need)
  // Nothing is proposed twice.
  claim (@accepted + @candidates.items()).all_distinct(recipe)
  claim @found[0].extra_cost == 0 and is_heap(@candidates.items(), comes_first)
  claim every version, solution in @found { solution.extra_cost == @accepted[version].extra_cost }

// An extra cost is measured from the subproblem's cheapest solution.
type Found { derivation: Derivation, extra_cost: i128 }

// With no advance, this is its alternative's cheapest solution.
type Candidate { extra_cost: i128, alternative: Size, advance: Advance? }

// A candidate is the same as the solution of this version, apart from one need. It doesn't hold its
// own versions, since an alternative with n needs would then propose n * n numbers each time.
type Advance { version: Size, need: Size }

pub fn Ranks.new() -> Ranks { Ranks { queues: Map() } }

// Works out this version of the goal, and says whether there is one. The goal has to have a
// solution.
pub fn Ranks.reach(edit self, shape: Hypergraph, best_of: [Cheapest?], version: Size) -> Bool {
  claim @carries_on(old self, shape, best_of)
  claim result == (version < @found_count(hypergraph.goal))
  claim result or @has_ended(hypergraph.goal)

  if version == 0 { return true }

  loop {
    invariant @carries_on(old self, shape, best_of)

    at = @open(shape, best_of, hypergraph.goal)
    queue = @queues.value_at(at)
    if version < queue.found.size { return true }
    if queue.is_exhausted { return false }
    @find_next(shape, best_of)
  }
}

// Describes a solution that has been reached, or a part of one. A subproblem may have no queue for
// its version 0.
pub fn Ranks.derive(self, pick: Pick) -> Derivation {
  claim @gives(pick, result)

  @queues[pick.problem].found[pick.version].derivation
}

// Finds the goal's next solution, or marks its queue as exhausted. Each subproblem on the stack is
// waiting for the next solution of the one above it.
fn Ranks.find_next(edit self, shape: Hypergraph, best_of: [Cheapest?]) {
  claim @carries_on(old self, shape, best_of)

  var stack: List<Size> = [hypergraph.goal]
  while stack.last() is some(problem) {
    invariant @carries_on(old self, shape, best_of)

    wanted = @queues[problem].wanted(shape) else {
      spec before = self
      @queues[problem].accept_cheapest(shape)
      proof if before.is_sound(shape, best_of) {
        growth_keeps_sound(before, self, shape, best_of, problem)
      }

      _ = stack.pop()
      continue
    }

    at = @open(shape, best_of, wanted.problem)
    below = @queues.value_at(at)
    spec before = self
    if wanted.version < below.found.size {
      rise = below.found[wanted.version].extra_cost - below.found[wanted.version - 1].extra_cost
      @queues[problem].propose(rise)
      proof if before.is_sound(shape, best_of) {
        growth_keeps_sound(before, self, shape, best_of, problem)
      }
    } else if below.is_exhausted {
      @queues[problem].next_need += 1
      proof if before.is_sound(shape, best_of) {
        growth_keeps_sound(before, self, shape, best_of, problem)
      }
    } else {
      stack.push(wanted.problem)
    }
  }
}

// Returns the position of the subproblem's queue, which it starts if there's none yet.
fn Ranks.open(edit self, shape: Hypergraph, best_of: [Cheapest?], problem: Size) -> Size {
  claim @carries_on(old self, shape, best_of)
  claim @queues.position(problem) == result
  claim every other, queue in old @queues { identical(@queues[other], queue) }

  if @queues.position(problem) is some(at) { return at }
  @queues[problem] = Queue.new(shape, best_of, problem)
  @queues.size - 1
}

fn Queue.new(shape: Hypergraph, best_of: [Cheapest?], problem: Size) -> Queue {
  claim if cheapest.is_optimal(shape, best_of) {
    result.belongs_to(shape, best_of, problem) and every candidate in result.proposed() {
      candidate.advance is none
        and candidate.extra_cost == slack(shape, best_of, problem, candidate.alternative)
    }
  }

  claim result.has_every_start(shape, best_of, problem)
  claim result.found.size == 1 and result.next_need == 0 and not result.is_exhausted

  best = best_of[problem] else panic("a solution only needs subproblems that can be solved")
  var candidates = List<Candidate>()
  for alternative in shape.first_alternative(problem)..shape.alternatives_end(problem) {
    invariant candidates.all_distinct(recipe)
    invariant every earlier in candidates {
      if cheapest.is_optimal(shape, best_of) {
        shape.offers(problem, earlier.alternative)
          and 0 <= earlier.extra_cost == slack(shape, best_of, problem, earlier.alternative)
      }
    }

    invariant every earlier in candidates {
      earlier.advance is none
        and earlier.alternative < alternative
        and earlier.alternative != best.alternative
    }

    invariant every earlier in shape.first_alternative(problem)..alternative {
      if earlier != best.alternative and cheapest.is_usable(shape, best_of, earlier) {
        any candidate in candidates { candidate.alternative == earlier }
      }
    }

    if alternative == best.alternative { continue }
    total = cheapest.total_of(shape, best_of, alternative) else continue
    candidates.push(Candidate { extra_cost: total - best.cost, alternative, advance: none })
  }

  Queue {
    found: [Found { derivation: derivation.starting_with(shape, best.alternative), extra_cost: 0 }],
    candidates: Heap.of(candidates, comes_first),
    next_need: 0,
    is_exhausted: false,
    accepted: proof_only(
      [Candidate { extra_cost: 0, alternative: best.alternative, advance: none }]
    ),
  }
}

// The version of a need that the next successor would use, or none if all have been proposed.
fn Queue.wanted(self, shape: Hypergraph) -> Pick? {
  last = @found[@found.size - 1].derivation
  problem = try shape.needs_of(last.alternative).get(@next_need)
  Pick { problem, version: last.versions[@next_need] + 1 }
}

// Proposes the next successor, which costs `rise` more than the last solution.
fn Queue.propose(edit self, rise: i128) {
  proved require @next_need < @found[@found.size - 1].derivation.versions.size
  claim if (old self).is_in_order() and rise >= 0 { @is_in_order() }
  claim @found == old @found
  claim @accepted == old @accepted
  claim @is_exhausted == old @is_exhausted
  claim @keeps(old self) and @passes_over_no_more_than(old self)
  claim every candidate in @candidates.items() {
    last = @found[@found.size - 1]
    (old @candidates.items()).has(candidate)
      or (candidate.alternative == last.derivation.alternative
        and candidate.extra_cost == last.extra_cost + rise
        and candidate.advance == Advance { version: @found.size - 1, need: old @next_need })
  }

  version = @found.size - 1
  candidate = Candidate {
    extra_cost: @found[version].extra_cost + rise,
    alternative: @found[version].derivation.alternative,
    advance: Advance { version, need: @next_need },
  }

  spec before = @candidates.items()
  @candidates.push(candidate, comes_first)
  proof permutation_distinct(
    @accepted + @candidates.items(),
    @accepted + before + [candidate],
    recipe,
  )
  @next_need += 1
}

fn Queue.accept_cheapest(edit self, shape: Hypergraph) {
  claim (old @found).is_prefix_of(@found)
  claim if (old self).is_in_order() { @is_in_order() }
  claim every candidate in @proposed() { (old self).proposed().has(candidate) }
  claim every problem: Size {
    if (old self).has_alternatives_of(shape, problem) { @has_alternatives_of(shape, problem) }
  }

  claim @keeps(old self)
  claim if (old self).has_tried_every_need() and (old self).only_ends_when_empty() {
    @only_ends_when_empty() and @passes_over_no_more_than(old self)
  }

  spec before = @accepted + @candidates.items()
  candidate = @candidates.pop(comes_first) else {
    @is_exhausted = true
    return
  }

  made = match candidate.advance {
    none => derivation.starting_with(shape, candidate.alternative)
    some(advance) => advanced(@found, advance)
  }

  @found.push(Found { derivation: made, extra_cost: candidate.extra_cost })
  @next_need = candidate.advance?.need else 0
  @accepted = proof_only(@accepted + [candidate])
  proof permutation_distinct(@accepted + @candidates.items(), before, recipe)
}

fn advanced(found: [Found], advance: Advance) -> Derivation {
  var successor = found[advance.version].derivation
  successor.versions[advance.need] += 1
  successor
}

fn comes_first(a: Candidate, b: Candidate) -> Bool {
  (a.extra_cost, a.alternative) < (b.extra_cost, b.alternative)
}

// The definitions below are for claims, and are never compiled.

// What each step of the search keeps.
pub spec fn Ranks.carries_on(
  self,
  earlier: Ranks,
  shape: Hypergraph,
  best_of: [Cheapest?],
) -> Bool {
  @extends(earlier)
    and if cheapest.is_optimal(shape, best_of) and earlier.is_sound(shape, best_of) {
      @is_sound(shape, best_of)
    }
}

// Each queue holds solutions of its own subproblem, starting with the cheapest, at their true
// costs, and has overlooked none.
pub spec fn Ranks.is_sound(self, shape: Hypergraph, best_of: [Cheapest?]) -> Bool {
  @misses_nothing(shape, best_of) and every problem, queue in @queues {
    queue.belongs_to(shape, best_of, problem) and every candidate in queue.proposed() {
      @has_price(shape, best_of, problem, queue.found, candidate)
    }
  }
}

spec fn Queue.belongs_to(self, shape: Hypergraph, best_of: [Cheapest?], problem: Int) -> Bool {
  @found[0].derivation.is_cheapest_of(shape, best_of, problem)
    and @has_alternatives_of(shape, problem)
    and @is_in_order()
}

// The solutions are in order, and no candidate is cheaper than the last of them.
spec fn Queue.is_in_order(self) -> Bool {
  last = @found[@found.size - 1]
  (every candidate in @candidates.items() { candidate.extra_cost >= last.extra_cost })
    and every version, solution in @found {
      every earlier in 0..version { @found[earlier].extra_cost <= solution.extra_cost }
    }
}

spec fn Queue.has_alternatives_of(self, shape: Hypergraph, problem: Int) -> Bool {
  (every candidate in @candidates.items() { shape.offers(problem, candidate.alternative) })
    and every solution in @found {
      shape.offers(problem, solution.derivation.alternative)
        and solution.derivation.versions.size
          == shape.need_list(solution.derivation.alternative).size
    }
}

// A version never changes once it has been found.
pub spec fn Ranks.extends(self, earlier: Ranks) -> Bool {
  every problem, queue in earlier.queues {
    @queues.get(problem) is some(now) and queue.found.is_prefix_of(now.found)
  }
}

// Version 0 counts, even if its subproblem has no queue.
pub spec fn Ranks.found_count(self, problem: Int) -> Int {
  if @queues.get(problem) is some(queue) { queue.found.size } else { 1 }
}

pub spec fn Ranks.has_ended(self, problem: Int) -> Bool {
  @queues.get(problem) is some(queue) and queue.is_exhausted
}

pub spec fn Ranks.gives(self, pick: Pick, derived: Derivation) -> Bool {
  @queues.get(pick.problem) is some(queue)
    and pick.version < queue.found.size
    and queue.found[pick.version].derivation == derived
}

// Whether each of these subtrees is the version that it says it is.
pub spec fn Ranks.describes(
  self,
  shape: Hypergraph,
  best_of: [Cheapest?],
  subtrees: [Subtree],
) -> Bool {
  derivation.are_linked(shape, subtrees) and every subtree in subtrees {
    if subtree.pick.version == 0 {
      subtree.derivation.is_cheapest_of(shape, best_of, subtree.pick.problem)
    } else {
      @gives(subtree.pick, subtree.derivation)
    }
  }
}
