// Random recurrences and conditions, compared with a filtered list of every solution.

import random
import recurrence { Condition, CostOverflow, Narrowed }
import ./model { Model, Solution }

// A test is the list of the choices that it marks.
type Rule = Condition<List<(Int, Int)>>

fn marks(marked: List<(Int, Int)>, problem: Int, label: Int) -> Bool {
  marked.has((problem, label))
}

fn random_rules(edit rng: random.Rng, sample: Model) -> List<Rule> {
  List.filled_by(rng.below(3), _ => {
    var marked = List<(Int, Int)>()
    for problem, ways in sample.ways {
      for way in ways {
        if rng.below(3) == 0 { marked.push((problem, way.label)) }
      }
    }

    least = [0, 0, 0, 1, 1, 2, 3][rng.below(7)]
    Rule { test: marked, least, most: if rng.below(3) == 0 { none } else { least + rng.below(4) } }
  })
}

fn meets(solution: Solution, rules: [Rule]) -> Bool {
  rules.all(rule => {
    times = solution.choices.count(choice => rule.test.has(choice))
    rule.least <= times <= (rule.most else times)
  })
}

fn expect_answers(sample: Model, narrowed: Narrowed<Int, Int>, left: List<Solution>) {
  lowest = left.map(one => one.cost).min()
  expect narrowed.best_cost().map(cost => i128(cost)) == lowest
  expect "{narrowed.count()}" == "{left.size}"
  expect "{narrowed.count_best()}" == "{left.count(one => lowest == one.cost)}"
  expect Set.of(narrowed.problems()) == sample.reachable()
  for problem in narrowed.problems() {
    choices = narrowed.choices(problem)
    expect choices.map(choice => (choice.label, choice.own_cost))
      == sample.ways[problem].map(way => (way.label, way.cost))
    for choice in choices {
      making = left.filter(one => one.choices.has((problem, choice.label)))
      extra = making.map(one => one.cost - (lowest else 0)).min()
      expect choice.extra_cost == extra and narrowed.extra_cost(problem, choice.label) == extra
    }
  }
}

// Narrowing may only be refused for a subtree that doesn't fit, in a solution that's left.
fn expect_narrowing(sample: Model, seed: u32) {
  solutions = sample.solve() catch CostOverflow(_) { return }
  all = sample.solutions()
  var rng = random.new(seed)
  for _ in 0..4 {
    rules = random_rules(edit rng, sample)
    left = all.filter(one => meets(one, rules))
    narrowed = solutions.narrow(rules, marks) catch CostOverflow(e) {
      expect left.any(one => sample.overflows(one).has(e.problem))
      continue
    }

    expect_answers(sample, narrowed, left)
  }
}

test "narrowing leaves just the solutions that meet the conditions" (seed: u32) {
  expect_narrowing(model.layered(seed), seed)
}

test "with extreme costs, narrowing is exact or names a cost that really doesn't fit" (seed: u32) {
  expect_narrowing(model.extreme(seed), seed)
}
