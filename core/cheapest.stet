// Finds the cheapest way to solve each subproblem.

part proofs/cheapest

import ./hypergraph { Hypergraph, Plan }

// The cost of a subproblem's cheapest solution, and the alternative that it starts with.
pub data Cheapest { cost: i128, alternative: Size }

// The cost of this subproblem's cheapest solution isn't in the range that was asked for.
pub data OutOfRange { problem: Size }

// Returns an entry for each subproblem, which is none if it has no solution. A tie goes to the
// alternative that was added first.
//
// `is_in_range` is given each subproblem and its cost. Costs can double at every level, so it has
// to refuse them well before their sums outgrow an i128.
pub fn find_all(
  shape: Hypergraph,
  bottom_up: [u32],
  is_in_range: fn(Size, i128) -> Bool,
) -> List<Cheapest?> fails OutOfRange {
  claim if succeeds and shape.is_bottom_up(bottom_up) { is_optimal(shape, result) }
  claim if succeeds {
    every problem, entry in result {
      if entry is some(best) { is_in_range(problem, best.cost) }
    }
  }

  var cheapest = List<Cheapest?>.filled(shape.problem_count(), none)
  for at, problem in bottom_up {
    invariant every done in 0..cheapest.size {
      if shape.is_bottom_up(bottom_up) and hypergraph.place(bottom_up, done) < at {
        is_best_entry(shape, cheapest, done, cheapest[done])
      }
    }

    entry = choose(shape, cheapest, problem)
    if entry is some(best) and not is_in_range(problem, best.cost) { fail OutOfRange { problem } }

    cheapest[problem] = entry
  }

  cheapest
}

fn choose(shape: Hypergraph, cheapest: [Cheapest?], problem: Size) -> Cheapest? {
  claim is_best_entry(shape, cheapest, problem, result)

  var lowest: i128 = 0, chosen: Size? = none
  for alternative in shape.first_alternative(problem)..shape.alternatives_end(problem) {
    invariant every earlier in shape.first_alternative(problem)..alternative {
      if is_usable(shape, cheapest, earlier) {
        chosen is not none and lowest <= exact_total(shape, cheapest, earlier)
      }
    }

    invariant if chosen is some(best) {
      shape.offers(problem, best)
        and is_usable(shape, cheapest, best)
        and lowest == exact_total(shape, cheapest, best)
    }

    total = total_of(shape, cheapest, alternative) else continue
    if chosen is none or total < lowest {
      lowest = total
      chosen = alternative
    }
  }

  Cheapest { cost: lowest, alternative: try chosen }
}

// The cost of the cheapest solution that starts with this alternative, or none if it needs a
// subproblem that has no solution. The sum is an i128, so an alternative that's too costly for an
// Int just loses.
pub fn total_of(shape: Hypergraph, cheapest: [Cheapest?], alternative: Size) -> i128? {
  claim (result is not none) == is_usable(shape, cheapest, alternative)
  claim if result is some(sum) { sum == exact_total(shape, cheapest, alternative) }

  var total = i128(shape.costs[alternative])
  for need in shape.needs_of(alternative) { total += (try cheapest[need]).cost }
  total
}

// The claims above are written in terms of these definitions, which are never compiled.

// Whether every entry meets Bellman's equation.
pub spec fn is_optimal(shape: Hypergraph, cheapest: [Cheapest?]) -> Bool {
  cheapest.size == shape.size()
    and every problem, entry in cheapest { is_best_entry(shape, cheapest, problem, entry) }
}

// The entry is one of the subproblem's usable alternatives with its true total, and no other has a
// lower one. It's none only if no alternative is usable.
spec fn is_best_entry(
  shape: Hypergraph,
  cheapest: [Cheapest?],
  problem: Int,
  entry: Cheapest?,
) -> Bool {
  (if entry is some(best) {
    shape.offers(problem, best.alternative)
      and is_usable(shape, cheapest, best.alternative)
      and best.cost == exact_total(shape, cheapest, best.alternative)
  })
    and every other: Int {
      if shape.offers(problem, other) and is_usable(shape, cheapest, other) {
        entry is some(best) and best.cost <= exact_total(shape, cheapest, other)
      }
    }
}

pub spec fn is_usable(shape: Hypergraph, cheapest: [Cheapest?], alternative: Int) -> Bool {
  every need in shape.need_list(alternative) { need < cheapest.size and cheapest[need] is not none }
}

pub spec fn exact_total(shape: Hypergraph, cheapest: [Cheapest?], alternative: Int) -> Int {
  shape.own_cost(alternative) + shape.need_list(alternative).sum(need => cost_at(cheapest, need))
}

pub spec fn cost_at(cheapest: [Cheapest?], problem: Int) -> Int {
  if 0 <= problem < cheapest.size and cheapest[problem] is some(best) { best.cost } else { 0 }
}
