// Facts about outlines, each by induction on the outline.

part of outline

pub proof fn avoids_nothing(outline: Outline, is_marked: [Bool]) {
  require not is_marked.has(true)
  claim outline.times(is_marked) == 0

  if outline is :joined(_, left, right) {
    avoids_nothing(left, is_marked)
    avoids_nothing(right, is_marked)
  }
}

pub proof fn avoids_both(outline: Outline, a: [Bool], b: [Bool], either: [Bool]) {
  require a.size == either.size, b.size == either.size
  require every at, is_marked in either { is_marked == (a[at] or b[at]) }
  claim (outline.times(either) == 0) == (outline.times(a) == 0 and outline.times(b) == 0)
}

pub proof fn none_is_cheaper(
  shape: Hypergraph,
  origins: [Size?],
  costs: [Int],
  best_of: [Cheapest?],
  problem: Int,
  outline: Outline,
) {
  require cheapest.is_optimal(shape, best_of), has_costs(shape, origins, costs)
  require outline.solves(shape, origins, problem)
  claim best_of[problem] is some(best) and best.cost <= outline.cost(costs)

  if outline is :joined(_, left, right) {
    prove every alternative in 0..origins.size {
      if shape.offers(problem, alternative) and outline.starts_with(shape, origins, alternative) {
        best_of[problem] is some(best) and best.cost <= outline.cost(costs)
      }
    } by {
      needs_are_no_cheaper(shape, origins, costs, best_of, shape.need_list(alternative), outline)
    }
  }
}

pub proof fn needs_are_no_cheaper(
  shape: Hypergraph,
  origins: [Size?],
  costs: [Int],
  best_of: [Cheapest?],
  needs: [Size],
  outline: Outline,
) {
  require cheapest.is_optimal(shape, best_of), has_costs(shape, origins, costs)
  require outline is :joined(_, left, right) and meet_needs(left, right, shape, origins, needs)
  claim every need in needs { need < best_of.size and best_of[need] is not none }
  claim outline is :joined(_, left, right)
    and needs.sum(need => cheapest.cost_at(best_of, need)) <= left.cost(costs) + right.cost(costs)

  if outline is :joined(_, left, right) and needs.last() is some(last) {
    none_is_cheaper(shape, origins, costs, best_of, last, right)
    if needs.size == 2 {
      none_is_cheaper(shape, origins, costs, best_of, needs[0], left)
    }

    if needs.size > 2 {
      needs_are_no_cheaper(shape, origins, costs, best_of, needs[..needs.size - 1], left)
    }
  }
}

// Whether some solution of the subproblem costs just this much.
pub spec fn is_attained(
  shape: Hypergraph,
  origins: [Size?],
  costs: [Int],
  problem: Int,
  cost: Int,
) -> Bool {
  any outline: Outline {
    outline.solves(shape, origins, problem) and outline.cost(costs) == cost
  }
}

spec fn are_attained(
  shape: Hypergraph,
  origins: [Size?],
  costs: [Int],
  needs: [Size],
  cost: Int,
) -> Bool {
  any left: Outline {
    any right: Outline {
      meet_needs(left, right, shape, origins, needs)
        and left.cost(costs) + right.cost(costs) == cost
    }
  }
}

// This one is by induction on the order of the subproblems.
pub proof fn best_is_attained(
  shape: Hypergraph,
  origins: [Size?],
  costs: [Int],
  best_of: [Cheapest?],
  order: [u32],
  problem: Size,
) {
  require cheapest.is_optimal(shape, best_of),
    has_costs(shape, origins, costs),
    shape.is_bottom_up(order)
  require problem < best_of.size, best_of[problem] is not none
  decreases hypergraph.place(order, problem)
  claim is_attained(shape, origins, costs, problem, cheapest.cost_at(best_of, problem))

  if best_of[problem] is some(best) {
    needs = shape.need_list(best.alternative)
    prove every need in needs {
      is_attained(shape, origins, costs, need, cheapest.cost_at(best_of, need))
    } by {
      best_is_attained(shape, origins, costs, best_of, order, need)
    }

    lows = needs.map(need => cheapest.cost_at(best_of, need))
    alternative_is_attained(shape, origins, costs, problem, best.alternative, lows)
  }
}

// An alternative and a solution of each of its needs make a solution. `parts` are their costs.
pub proof fn alternative_is_attained(
  shape: Hypergraph,
  origins: [Size?],
  costs: [Int],
  problem: Size,
  alternative: Size,
  parts: [Int],
) {
  needs = shape.need_list(alternative)

  require has_costs(shape, origins, costs), shape.offers(problem, alternative)
  require parts.size == needs.size
  require every at, need in needs { is_attained(shape, origins, costs, need, parts[at]) }

  claim is_attained(shape, origins, costs, problem, shape.own_cost(alternative) + parts.sum())

  needs_are_attained(shape, origins, costs, needs, parts)
  prove every left: Outline {
    every right: Outline {
      whole = Outline.joined(origins[alternative], left, right)
      if meet_needs(left, right, shape, origins, needs)
          and left.cost(costs) + right.cost(costs) == parts.sum() {
        whole.solves(shape, origins, problem)
          and whole.cost(costs) == shape.own_cost(alternative) + parts.sum()
      }
    }
  }
}

// By induction on the number of needs.
proof fn needs_are_attained(
  shape: Hypergraph,
  origins: [Size?],
  costs: [Int],
  needs: [Size],
  parts: [Int],
) {
  total = parts.sum()

  require parts.size == needs.size
  require every at, need in needs { is_attained(shape, origins, costs, need, parts[at]) }
  decreases needs.size

  claim are_attained(shape, origins, costs, needs, total)

  if needs.last() is some(last) {
    earlier = needs[..needs.size - 1]
    last_part = parts[earlier.size]
    needs_are_attained(shape, origins, costs, earlier, parts[..earlier.size])
    prove every first: Outline {
      every second: Outline {
        every right: Outline {
          if meet_needs(first, second, shape, origins, earlier)
              and first.cost(costs) + second.cost(costs) == total - last_part
              and right.solves(shape, origins, last)
              and right.cost(costs) == last_part {
            are_attained(shape, origins, costs, needs, total)
          }
        }
      }
    } by {
      left = if needs.size <= 2 { second } else { Outline.joined(none, first, second) }
      prove meet_needs(left, right, shape, origins, needs)
        and left.cost(costs) + right.cost(costs) == total
    }
  } else {
    prove meet_needs(:empty, :empty, shape, origins, needs) and Outline.empty.cost(costs) == 0
  }
}
