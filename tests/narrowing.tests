// Random recurrences and conditions, compared with a filtered list of every solution.

import random
import recurrence { Condition, CostOverflow, InvalidBounds, Narrowed, Tree }
import ./model { Model, Solution }

// A test is the list of the choices that it marks.
type Rule = Condition<List<(Int, Int)>>

fn marks(marked: List<(Int, Int)>, problem: Int, label: Int) -> Bool {
  marked.has((problem, label))
}

fn random_rules(edit rng: random.Rng, sample: Model) -> List<Rule> {
  List.filled_by(rng.below(3), _ => {
    var marked = List<(Int, Int)>()
    for problem, ways in sample.ways {
      for way in ways {
        if rng.below(3) == 0 { marked.push((problem, way.label)) }
      }
    }

    least = [0, 0, 0, 1, 1, 2, 3][rng.below(7)]
    Rule { test: marked, least, most: if rng.below(3) == 0 { none } else { least + rng.below(4) } }
  })
}

fn meets(solution: Solution, rules: [Rule]) -> Bool {
  rules.all(rule => {
    times = solution.choices.count(choice => rule.test.has(choice))
    rule.least <= times <= (rule.most else times)
  })
}

fn expect_answers(sample: Model, narrowed: Narrowed<Int, Int>, left: List<Solution>) {
  lowest = left.map(one => one.cost).min()
  expect narrowed.best_cost().map(cost => i128(cost)) == lowest
  expect "{narrowed.count()}" == "{left.size}"
  expect "{narrowed.count_best()}" == "{left.count(one => lowest == one.cost)}"
  expect Set.of(narrowed.problems()) == sample.reachable()
  for problem in narrowed.problems() {
    choices = narrowed.choices(problem)
    expect choices.map(choice => (choice.label, choice.own_cost))
      == sample.ways[problem].map(way => (way.label, way.cost))
    for choice in choices {
      making = left.filter(one => one.choices.has((problem, choice.label)))
      extra = making.map(one => one.cost - (lowest else 0)).min()
      expect choice.extra_cost == extra and narrowed.extra_cost(problem, choice.label) == extra
      expect_best_through(sample, narrowed, (problem, choice.label), making)
    }
  }

  expect narrowed.best().map(tree => sample.checked(tree).cost) == lowest
  expect narrowed.best() == narrowed.top(1).first()
  expect_ranking(sample, narrowed, left)
  sample.expect_runner_up(left, narrowed.margin(), () => narrowed.runner_up())
  expect_sum_of_products(narrowed, left)
}

// Lists of solutions have a product that isn't commutative, so this checks the order too.
fn expect_sum_of_products(narrowed: Narrowed<Int, Int>, left: List<Solution>) {
  var weighed = Set<(Int, Int)>()
  built = narrowed.evaluate<List<Solution>>(
    (problem, label, cost) => {
      weighed.add((problem, label))
      [Solution { choices: [(problem, label)], cost }]
    },
    (starts, endings) => starts.flat_map(start => endings.map(ending => {
      Solution { choices: start.choices + ending.choices, cost: start.cost + ending.cost }
    })),
    (some_ways, others) => some_ways + others,
  )

  expect weighed == Set.of(left.flat_map(one => one.choices))
  expect built.map(all => all.sorted_by(one => one.choices))
    == if left.is_empty() { none } else { left.sorted_by(one => one.choices) }
}

fn expect_best_through(
  sample: Model,
  narrowed: Narrowed<Int, Int>,
  choice: (Int, Int),
  making: List<Solution>,
) {
  lowest = making.map(one => one.cost).min()
  cheapest = making.filter(one => lowest == one.cost)
  found = narrowed.best_through(choice.0, choice.1) catch CostOverflow(e) {
    expect cheapest.any(one => sample.overflows(one).has(e.problem))
    return
  }

  through = found else {
    expect making.is_empty()
    return
  }

  best = narrowed.best() else panic("there's no best")
  expect cheapest.has(sample.checked(through))
  expect (through == best) == sample.checked(best).choices.has(choice)
}

fn expect_ranking(sample: Model, narrowed: Narrowed<Int, Int>, left: List<Solution>) {
  var to_come = left.sorted_by(one => one.cost), ranking = narrowed.ranked()
  while to_come.first() is some(cheapest) {
    next = ranking.next() catch CostOverflow(e) {
      expect to_come.any(one => one.cost == cheapest.cost and sample.overflows(one).has(e.problem))
      expect ranking.next() fails CostOverflow { .. }
      return
    }

    found = sample.checked(next else panic("the ranking ended early"))
    expect found.cost == cheapest.cost
    to_come.remove(to_come.find(found) else panic("that solution isn't left, or is repeated"))
  }

  expect ranking.next() is none and narrowed.top(left.size + 1).size == left.size
}

// Narrowing may only be refused for a subtree that doesn't fit, in a cheapest solution that's left,
// and never if the best before it is left.
fn checked(
  sample: Model,
  rules: [Rule],
  best_before: Tree<Int, Int>?,
  narrow: fn() -> Narrowed<Int, Int> fails CostOverflow | InvalidBounds,
) -> Narrowed<Int, Int>? {
  left = sample.solutions().filter(one => meets(one, rules))
  is_best_left = best_before is some(best) and meets(sample.checked(best), rules)
  narrowed = narrow() catch CostOverflow(e) {
    lowest = left.map(one => one.cost).min()
    expect left.any(one => lowest == one.cost and sample.overflows(one).has(e.problem))
    expect not is_best_left
    return none
  }

  expect_answers(sample, narrowed, left)
  if is_best_left { expect narrowed.best() == best_before }

  narrowed
}

fn expect_narrowing(sample: Model, seed: u32) {
  original = sample.solve() catch CostOverflow(_) { return }
  var rng = random.new(seed)
  for _ in 0..4 {
    first = random_rules(edit rng, sample)
    second = random_rules(edit rng, sample)
    _ = checked(
      sample,
      first + second,
      original.best(),
      () => original.narrow(first + second, marks),
    )
    once =
      checked(sample, first, original.best(), () => original.narrow(first, marks)) else continue
    _ = checked(sample, first + second, once.best(), () => once.narrow(second, marks))
  }
}

test "narrowing, at once or in turns, leaves the solutions that meet the conditions" (seed: u32) {
  expect_narrowing(model.layered(seed), seed)
}

test "with extreme costs, narrowing is exact or names a cost that really doesn't fit" (seed: u32) {
  expect_narrowing(model.extreme(seed), seed)
}

test "a last resort is only refused if a cheapest solution that's left uses it" (seed: u32) {
  expect_narrowing(model.with_last_resorts(seed), seed)
}

test "an empty list changes no answer, not even the order of ties" (seed: u32) {
  sample = model.layered(seed)
  original = sample.solve()
  same = original.narrow([], marks)
  var rng = random.new(seed)
  narrowed = original.narrow(random_rules(edit rng, sample), marks)
  again = narrowed.narrow([], marks)
  expect same.top(300) == original.top(300) and again.top(300) == narrowed.top(300)
  expect same.runner_up() == original.runner_up() and again.runner_up() == narrowed.runner_up()
  for problem, ways in sample.ways {
    for way in ways {
      expect same.best_through(problem, way.label) == original.best_through(problem, way.label)
      expect again.best_through(problem, way.label) == narrowed.best_through(problem, way.label)
    }
  }
}
