// Conditions whose tests have been run, and how they're applied to a table. narrowing.stet gives
// the whole path from a condition to a refinement.

import ./binary { BinaryTable }
import ./cheapest { Cheapest }
import ./hypergraph { Hypergraph }
import ./limits { Limit }
import ./outline as outlines { Outline }
import ./refinement { Refinement }

// A condition, with its test's answer for each of the user's alternatives.
pub data Demand { is_marked: List<Bool>, least: Int, most: Int? }

pub spec fn Demand.is_met_by(self, outline: Outline) -> Bool {
  times = outline.times(@is_marked)
  @least <= times and if @most is some(most) { times <= most }
}

pub spec fn are_met(demands: [Demand], outline: Outline) -> Bool {
  every demand in demands { demand.is_met_by(outline) }
}

// The demands of one call of `narrow`, in the form that they're applied in. What's forbidden
// needn't be counted, so it all goes in one list. Each other bound is a Limit.
pub type Demands {
  is_forbidden: List<Bool>,
  limits: List<Limit>,
  pub readonly added: ProofOnly<List<Demand>>,
}
  claim every outline: Outline {
    are_met(@added, outline)
      == (outline.times(@is_forbidden) == 0 and every limit in @limits { limit.allows(outline) })
  }

pub fn Demands.new(alternative_count: Size) -> Demands {
  is_forbidden = List.filled(alternative_count, false)
  prove every outline: Outline { outline.times(is_forbidden) == 0 } by {
    outlines.avoids_nothing(outline, is_forbidden)
  }

  Demands { is_forbidden, limits: [], added: proof_only([]) }
}

pub fn Demands.add(edit self, take demand: Demand) {
  require demand.is_marked.size == @is_forbidden.size
  claim identical(@added, old @added + [old demand])

  @added = proof_only(@added + [demand])
  Demand { is_marked, least, most } = take demand
  if least > 0 {
    @limits.push(Limit { is_marked, threshold: u64(least), must_reach: true })
  }

  if most == 0 {
    spec before = @is_forbidden
    for at, edit is_forbidden in @is_forbidden { is_forbidden = is_forbidden or is_marked[at] }
    prove every outline: Outline {
      (outline.times(@is_forbidden) == 0)
        == (outline.times(before) == 0 and outline.times(is_marked) == 0)
    } by {
      outlines.avoids_both(outline, before, is_marked, @is_forbidden)
    }
  } else if most is some(highest) {
    @limits.push(Limit { is_marked, threshold: u64(highest) + 1, must_reach: false })
  }
}

// Keeps the solutions of a table that meet every demand. `costs` are those of the user's
// alternatives, and `origins` says which of those each of this table's stands for.
pub fn Demands.apply(
  take self,
  shape: Hypergraph,
  origins: [Size?],
  bottom_up: [u32],
  best_of: [Cheapest?],
  costs: [Int],
) -> Refinement {
  spec is_ready = shape.is_bottom_up(bottom_up) and outlines.has_no_repeat(shape, origins)
  claim if is_ready { result.is_sound(costs) }
  claim every outline: Outline {
    if is_ready {
      result.has_solution(outline)
        == (outline.solves(shape, origins, hypergraph.goal) and are_met((old self).added, outline))
    }
  }

  // The small bounds go first, since they may put a large one out of reach, which makes it cheap.
  var limits = take @limits
  limits.sort_by(limit => limit.threshold)

  var left = BinaryTable.of(shape, origins, bottom_up, best_of, @is_forbidden)
  spec allowed = left
  for at, limit in limits {
    invariant if is_ready {
      left.is_ordered() and left.has_no_repeat() and every outline: Outline {
        left.has_solution(outline)
          == (allowed.has_solution(outline)
            and every done in 0..at { limits[done].allows(outline) })
      }
    }

    left = limit.apply(left)
  }

  Refinement.of(left, costs)
}
