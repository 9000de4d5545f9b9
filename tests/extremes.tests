// Random recurrences with costs at the ends of an Int's range. Each answer has to be exact, or else
// be refused for a cost that really doesn't fit.

import recurrence { CostOverflow }
import ./model

test "solve refuses just the best costs that don't fit" (seed: u32) {
  sample = model.extreme(seed)
  too_large = sample.reachable().keys().filter(problem => {
    sample.solutions(problem).map(one => one.cost).min() is some(cost) and Int.of(cost) is none
  })

  solutions = sample.solve() catch CostOverflow(e) {
    expect too_large.any(problem => "{problem}" == e.problem)
    return
  }

  costs = sample.solutions().map(one => one.cost)
  expect too_large.is_empty()
  expect solutions.best().map(tree => sample.checked(tree).cost) == costs.min()
  expect "{solutions.count()}" == "{costs.size}"
  expect "{solutions.count_best()}" == "{costs.count(cost => costs.min() == cost)}"
}

test "the ranking is exact until the turn of a solution that doesn't fit" (seed: u32) {
  sample = model.extreme(seed)
  solutions = sample.solve() catch CostOverflow(_) { return }
  var ranking = solutions.ranked()
  sample.expect_ranking(sample.solutions(), () => ranking.next(), limit => solutions.top(limit))
}

test "an extra cost is always exact, and its tree is refused only if it doesn't fit" (seed: u32) {
  sample = model.extreme(seed)
  solutions = sample.solve() catch CostOverflow(_) { return }
  all = sample.solutions()
  for problem, ways in sample.ways {
    for way in ways {
      sample.expect_best_through(
        all,
        solutions.best(),
        (problem, way.label),
        solutions.extra_cost(problem, way.label),
        () => solutions.best_through(problem, way.label),
      )
    }
  }
}
