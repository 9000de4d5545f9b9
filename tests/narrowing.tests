// Random recurrences and conditions, compared with a filtered list of every solution.

import random
import recurrence { Condition, CostOverflow, InvalidBounds, Narrowed, Tree }
import ./model { Model, Solution }

// A condition's test is the list of the choices that it marks.
type Marked = List<(Int, Int)>

fn marks(marked: Marked, problem: Int, label: Int) -> Bool { marked.has((problem, label)) }

fn random_conditions(edit rng: random.Rng, sample: Model) -> List<Condition<Marked>> {
  List.filled_by(rng.below(3), _ => {
    var marked = Marked()
    for problem, ways in sample.ways {
      for way in ways {
        if rng.below(3) == 0 { marked.push((problem, way.label)) }
      }
    }

    least = [0, 0, 0, 1, 1, 2, 3][rng.below(7)]
    most = if rng.below(3) == 0 { none } else { least + rng.below(4) }
    Condition<Marked> { test: marked, least, most }
  })
}

fn meets(solution: Solution, conditions: [Condition<Marked>]) -> Bool {
  conditions.all(condition => {
    times = solution.choices.count(choice => condition.test.has(choice))
    condition.least <= times <= (condition.most else times)
  })
}

fn expect_answers(sample: Model, narrowed: Narrowed<Int, Int>, left: List<Solution>) {
  lowest = left.map(one => one.cost).min()
  expect narrowed.best_cost().map(cost => i128(cost)) == lowest
  expect "{narrowed.count()}" == "{left.size}"
  expect "{narrowed.count_best()}" == "{left.count(one => lowest == one.cost)}"
  expect Set.of(narrowed.problems()) == sample.reachable()
  for problem in narrowed.problems() {
    choices = narrowed.choices(problem)
    expect choices.map(choice => (choice.label, choice.own_cost))
      == sample.ways[problem].map(way => (way.label, way.cost))
    for choice in choices {
      expect narrowed.extra_cost(problem, choice.label) == choice.extra_cost
      sample.expect_best_through(
        left,
        narrowed.best(),
        (problem, choice.label),
        choice.extra_cost,
        () => narrowed.best_through(problem, choice.label),
      )
    }
  }

  expect narrowed.best().map(tree => sample.checked(tree).cost) == lowest
  expect narrowed.best() == narrowed.top(1).first()
  var ranking = narrowed.ranked()
  sample.expect_ranking(left, () => ranking.next(), limit => narrowed.top(limit))
  sample.expect_runner_up(left, narrowed.margin(), () => narrowed.runner_up())
  expect_sum_of_products(narrowed, left)
}

// Lists of solutions have a product that isn't commutative, so this checks the order too.
fn expect_sum_of_products(narrowed: Narrowed<Int, Int>, left: List<Solution>) {
  var weighed = Set<(Int, Int)>()
  built = narrowed.evaluate<List<Solution>>(
    (problem, label, cost) => {
      weighed.add((problem, label))
      [Solution { choices: [(problem, label)], cost }]
    },
    (starts, endings) => starts.flat_map(start => endings.map(ending => {
      Solution { choices: start.choices + ending.choices, cost: start.cost + ending.cost }
    })),
    (some_ways, others) => some_ways + others,
  )

  expect weighed == Set.of(left.flat_map(one => one.choices))
  expect built.map(all => all.sorted_by(one => one.choices))
    == if left.is_empty() { none } else { left.sorted_by(one => one.choices) }
}

// Runs `narrow`, expects every answer of its result, and returns that. It may only be refused for a
// subtree that doesn't fit, in a cheapest solution that's left, and never if the best before it is
// left.
fn expect_narrowed(
  sample: Model,
  conditions: [Condition<Marked>],
  best_before: Tree<Int, Int>?,
  narrow: fn() -> Narrowed<Int, Int> fails CostOverflow | InvalidBounds,
) -> Narrowed<Int, Int>? {
  left = sample.solutions().filter(one => meets(one, conditions))
  is_best_left = best_before is some(best) and meets(sample.checked(best), conditions)
  narrowed = narrow() catch CostOverflow(e) {
    lowest = left.map(one => one.cost).min()
    expect left.any(one => lowest == one.cost and sample.overflows(one).has(e.problem))
    expect not is_best_left
    return none
  }

  expect_answers(sample, narrowed, left)
  if is_best_left { expect narrowed.best() == best_before }

  narrowed
}

fn expect_random_narrowings(sample: Model, seed: u32) {
  original = sample.solve() catch CostOverflow(_) { return }
  var rng = random.new(seed)
  for _ in 0..4 {
    first = random_conditions(edit rng, sample)
    second = random_conditions(edit rng, sample)
    _ = expect_narrowed(
      sample,
      first + second,
      original.best(),
      () => original.narrow(first + second, marks),
    )
    once = expect_narrowed(sample, first, original.best(), () => original.narrow(first, marks))
      else continue
    _ = expect_narrowed(sample, first + second, once.best(), () => once.narrow(second, marks))
  }
}

test "narrowing, at once or in turns, leaves the solutions that meet the conditions" (seed: u32) {
  expect_random_narrowings(model.layered(seed), seed)
}

test "with extreme costs, narrowing is exact or names a cost that really doesn't fit" (seed: u32) {
  expect_random_narrowings(model.extreme(seed), seed)
}

test "a last resort is only refused if a cheapest solution that's left uses it" (seed: u32) {
  expect_random_narrowings(model.with_last_resorts(seed), seed)
}

test "an empty list changes no answer, not even the order of ties" (seed: u32) {
  sample = model.layered(seed)
  original = sample.solve()
  same = original.narrow([], marks)
  var rng = random.new(seed)
  narrowed = original.narrow(random_conditions(edit rng, sample), marks)
  again = narrowed.narrow([], marks)
  expect same.top(300) == original.top(300) and again.top(300) == narrowed.top(300)
  expect same.runner_up() == original.runner_up() and again.runner_up() == narrowed.runner_up()
  for problem, ways in sample.ways {
    for way in ways {
      expect same.best_through(problem, way.label) == original.best_through(problem, way.label)
      expect again.best_through(problem, way.label) == narrowed.best_through(problem, way.label)
    }
  }
}
