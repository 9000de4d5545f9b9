// Finds the cheapest way to solve each subproblem.

import ./hypergraph { Hypergraph }

// The cost of a subproblem's cheapest solution, and the alternative that it starts with.
pub data Cheapest { cost: Int, alternative: Size }

// The cost of this subproblem's cheapest solution doesn't fit in an Int.
pub data OutOfRange { problem: Size }

// Returns an entry for each subproblem, which is none if it has no solution. A tie goes to the
// alternative that was added first.
pub fn find_all(shape: Hypergraph, bottom_up: [u32]) -> List<Cheapest?> fails OutOfRange {
  var cheapest = List<Cheapest?>.filled(shape.problem_count(), none)
  for problem in bottom_up { cheapest[problem] = choose(shape, cheapest, problem) }
  cheapest
}

fn choose(shape: Hypergraph, cheapest: [Cheapest?], problem: Size) -> Cheapest? fails OutOfRange {
  var lowest: i128 = 0, chosen: Size? = none
  for alternative in shape.first_alternative(problem)..shape.alternatives_end(problem) {
    total = total_of(shape, cheapest, alternative) else continue
    if chosen is none or total < lowest {
      lowest = total
      chosen = alternative
    }
  }

  alternative = try chosen
  cost = Int.of(lowest) else fail OutOfRange { problem }
  Cheapest { cost, alternative }
}

// The cost of the cheapest solution that starts with this alternative, or none if it needs a
// subproblem that has no solution. An i128 holds any sum of Ints that fit in memory, so an
// alternative that's too costly for an Int just loses.
pub fn total_of(shape: Hypergraph, cheapest: [Cheapest?], alternative: Size) -> i128? {
  var total = i128(shape.costs[alternative])
  for need in shape.needs_of(alternative) { total += (try cheapest[need]).cost }
  total
}
