// Lists solutions from the cheapest up, working out only as many as are asked for.
//
// This is the lazy algorithm of Huang and Chiang ("Better k-best Parsing", 2005), with a stack in
// place of its recursion. A solution's version is its rank among those of its subproblem. Each
// solution that's found proposes successors, which use the next version of one of its needs.
//
// A solution only advances the need that its own predecessor advanced, or a later one. So each
// list of versions has just one predecessor, and no solution is proposed twice.

import ./cheapest { Cheapest }
import ./derivation { Derivation, Pick }
import ./hypergraph { Hypergraph }

// Holds a queue for each subproblem that has been asked for more than its cheapest solution.
pub type Ranks { queues: Map<Size, Queue> }

type Queue {
  // The solutions so far, by version. There's always at least one.
  found: List<Found>,
  candidates: Heap<Candidate>,
  // The last solution has yet to propose a successor for this need, and for each later one.
  next_need: Size,
  is_exhausted: Bool,
}

// An extra cost is measured from the subproblem's cheapest solution.
type Found { derivation: Derivation, extra_cost: i128 }

// With no advance, this is its alternative's cheapest solution.
type Candidate { extra_cost: i128, alternative: Size, advance: Advance? }

// A candidate is the same as the solution of this version, apart from one need. It doesn't hold its
// own versions, since an alternative with n needs would then propose n * n numbers each time.
type Advance { version: Size, need: Size }

pub fn Ranks.new() -> Ranks { Ranks { queues: Map() } }

// Works out this version of the goal, and says whether there is one. The goal has to have a
// solution.
pub fn Ranks.reach(edit self, shape: Hypergraph, best_of: [Cheapest?], version: Size) -> Bool {
  if version == 0 { return true }

  loop {
    queue = @queue_of(shape, best_of, hypergraph.goal)
    if version < queue.found.size { return true }
    if queue.is_exhausted { return false }
    @find_next(shape, best_of)
  }
}

// Describes a solution that has been reached, or a part of one. A subproblem may have no queue for
// its version 0.
pub fn Ranks.derive(self, pick: Pick) -> Derivation {
  @queues[pick.problem].found[pick.version].derivation
}

// Finds the goal's next solution, or marks its queue as exhausted. Each subproblem on the stack is
// waiting for the next solution of the one above it.
fn Ranks.find_next(edit self, shape: Hypergraph, best_of: [Cheapest?]) {
  var stack: List<Size> = [hypergraph.goal]
  while stack.last() is some(problem) {
    wanted = @queues[problem].wanted(shape) else {
      @queues[problem].accept_cheapest(shape)
      _ = stack.pop()
      continue
    }

    below = @queue_of(shape, best_of, wanted.problem)
    if wanted.version < below.found.size {
      rise = below.found[wanted.version].extra_cost - below.found[wanted.version - 1].extra_cost
      @queues[problem].propose(rise)
    } else if below.is_exhausted {
      @queues[problem].next_need += 1
    } else {
      stack.push(wanted.problem)
    }
  }
}

fn Ranks.queue_of(edit self, shape: Hypergraph, best_of: [Cheapest?], problem: Size) -> edit Queue {
  @queues.get_or_insert_by(problem, () => Queue.new(shape, best_of, problem))
}

fn Queue.new(shape: Hypergraph, best_of: [Cheapest?], problem: Size) -> Queue {
  best = best_of[problem] else panic("a solution only needs subproblems that can be solved")
  var candidates = List<Candidate>()
  for alternative in shape.first_alternative(problem)..shape.alternatives_end(problem) {
    if alternative == best.alternative { continue }
    total = cheapest.total_of(shape, best_of, alternative) else continue
    candidates.push(Candidate { extra_cost: total - best.cost, alternative, advance: none })
  }

  Queue {
    found: [Found { derivation: derivation.starting_with(shape, best.alternative), extra_cost: 0 }],
    candidates: Heap.of(candidates, comes_first),
    next_need: 0,
    is_exhausted: false,
  }
}

// The version of a need that the next successor would use, or none if all have been proposed.
fn Queue.wanted(self, shape: Hypergraph) -> Pick? {
  last = @found[@found.size - 1].derivation
  problem = try shape.needs_of(last.alternative).get(@next_need)
  Pick { problem, version: last.versions[@next_need] + 1 }
}

// Proposes the next successor, which costs `rise` more than the last solution.
fn Queue.propose(edit self, rise: i128) {
  version = @found.size - 1
  candidate = Candidate {
    extra_cost: @found[version].extra_cost + rise,
    alternative: @found[version].derivation.alternative,
    advance: Advance { version, need: @next_need },
  }

  @candidates.push(candidate, comes_first)
  @next_need += 1
}

fn Queue.accept_cheapest(edit self, shape: Hypergraph) {
  candidate = @candidates.pop(comes_first) else {
    @is_exhausted = true
    return
  }

  accepted = match candidate.advance {
    none => derivation.starting_with(shape, candidate.alternative)
    some(advance) => @advanced(advance)
  }

  @found.push(Found { derivation: accepted, extra_cost: candidate.extra_cost })
  @next_need = candidate.advance?.need else 0
}

fn Queue.advanced(self, advance: Advance) -> Derivation {
  var successor = @found[advance.version].derivation
  successor.versions[advance.need] += 1
  successor
}

fn comes_first(a: Candidate, b: Candidate) -> Bool {
  (a.extra_cost, a.alternative) < (b.extra_cost, b.alternative)
}
