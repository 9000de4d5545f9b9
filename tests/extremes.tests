// Random recurrences with costs at the ends of an Int's range. Each answer has to be exact, or else
// be refused for a cost that really doesn't fit.

import recurrence { CostOverflow }
import ./model

test "solve refuses just the best costs that don't fit" (seed: u32) {
  sample = model.extreme(seed)
  too_large = sample.reachable().keys().filter(problem => {
    sample.solutions(problem).map(one => one.cost).min() is some(cost) and Int.of(cost) is none
  })

  solutions = sample.solve() catch CostOverflow(e) {
    expect too_large.any(problem => "{problem}" == e.problem)
    return
  }

  costs = sample.solutions().map(one => one.cost)
  expect too_large.is_empty()
  expect solutions.best().map(tree => sample.checked(tree).cost) == costs.min()
  expect "{solutions.count()}" == "{costs.size}"
  expect "{solutions.count_best()}" == "{costs.count(cost => costs.min() == cost)}"
}

test "the ranking is exact until the turn of a solution that doesn't fit" (seed: u32) {
  sample = model.extreme(seed)
  solutions = sample.solve() catch CostOverflow(_) { return }
  var left = sample.solutions().sorted_by(one => one.cost), ranking = solutions.ranked()
  total = left.size
  while left.first() is some(cheapest) {
    next = ranking.next() catch CostOverflow(e) {
      expect left.any(one => one.cost == cheapest.cost and sample.overflows(one).has(e.problem))
      expect solutions.top(total) fails CostOverflow { .. }
      return
    }

    found = sample.checked(next else panic("the ranking ended early"))
    expect found.cost == cheapest.cost
    left.remove(left.find(found) else panic("the ranking repeated a solution"))
  }

  expect ranking.next() is none and solutions.top(total + 1).size == total
}

test "an extra cost is always exact, and its tree is refused only if it doesn't fit" (seed: u32) {
  sample = model.extreme(seed)
  solutions = sample.solve() catch CostOverflow(_) { return }
  all = sample.solutions()
  best_cost = solutions.best_cost() else return
  for problem, ways in sample.ways {
    for way in ways {
      making = all.filter(one => one.choices.has((problem, way.label)))
      lowest = making.map(one => one.cost).min()
      cheapest = making.filter(one => lowest == one.cost)
      expect solutions.extra_cost(problem, way.label) == lowest.map(cost => cost - best_cost)

      through = solutions.best_through(problem, way.label) catch CostOverflow(e) {
        expect cheapest.any(one => sample.overflows(one).has(e.problem))
        continue
      }

      expect if through is some(tree) { cheapest.has(sample.checked(tree)) } else { lowest is none }
    }
  }
}
