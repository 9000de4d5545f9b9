// Random recurrences with far too many solutions to list: up to 20 alternatives for a subproblem,
// and up to 5 needs for an alternative. They're compared with a tally of the solutions by cost.

import random
import recurrence { Condition }
import ./model { Model, Way }

// An alternative's needs add up to less than its own subproblem, counting from the last, so that
// the number of solutions fits in an i128.
fn wide(seed: u32) -> Model {
  var rng = random.new(seed)
  size = 8 + rng.below(7)
  Model {
    ways: List.filled_by(size, problem => List.filled_by(rng.below(21), label => {
      var needs = List<Int>(), room = size - problem - 1
      for _ in 0..rng.below(6) {
        if room == 0 { break }
        share = 1 + rng.below(room)
        needs.push(size - share)
        room -= share
      }

      Way { label, cost: rng.below(9) - 2, needs }
    })),
  }
}

// How many solutions of the goal have each cost, if the `banned` choice can't be made.
fn tally(sample: Model, banned: (Int, Int)? = none) -> Map<Int, i128> {
  var tallies = List.filled(sample.ways.size, Map<Int, i128>())
  for problem, ways in reverse sample.ways {
    for way in ways {
      if banned == (problem, way.label) { continue }

      var partial = Map.of_pairs([(way.cost, i128(1))])
      for need in way.needs { partial = paired(partial, tallies[need]) }
      for cost, count in partial { tallies[problem].get_or_insert(cost, 0) += count }
    }
  }

  tallies[0]
}

fn paired(starts: Map<Int, i128>, endings: Map<Int, i128>) -> Map<Int, i128> {
  var both = Map<Int, i128>()
  for start, start_count in starts {
    for ending, count in endings { both.get_or_insert(start + ending, 0) += start_count * count }
  }

  both
}

test "the top of a wide recurrence has the lowest costs, and its counts are exact" (seed: u32) {
  limit = 400
  sample = wide(seed)
  solutions = sample.solve()
  counts = tally(sample)
  var lowest = List<i128>()
  for cost in counts.keys().sorted() {
    lowest.grow_by(Int(min(counts[cost], i128(limit - lowest.size))), i128(cost))
  }

  found = solutions.top(limit).map(tree => sample.checked(tree))
  expect found.map(one => one.cost) == lowest and Set.of(found).size == found.size
  expect "{solutions.count()}" == "{counts.values().sum()}"
  expect "{solutions.count_best()}" == "{counts.keys().min().map(cost => counts[cost]) else 0}"
}

test "the best through a choice has the lowest cost that banning it makes rarer" (seed: u32) {
  sample = wide(seed)
  solutions = sample.solve()
  var rng = random.new(seed)
  problem = try rng.choice(solutions.problems())
  expect solutions.choices(problem).map(choice => (choice.label, choice.own_cost))
    == sample.ways[problem].map(way => (way.label, way.cost))

  way = rng.choice(sample.ways[problem]) else return
  without = tally(sample, (problem, way.label))
  counts = tally(sample)
  lowest = counts.keys().filter(cost => without.get(cost) != counts[cost]).min()
  through = solutions.best_through(problem, way.label)
  expect through?.cost() == lowest
  if through is some(tree) {
    expect sample.checked(tree).choices.has((problem, way.label))
  }
}

test "the runner-up of a wide recurrence has the second lowest cost" (seed: u32) {
  sample = wide(seed)
  solutions = sample.solve()
  costs = tally(sample).keys().sorted()
  second = costs.get(1).map(cost => i128(cost))
  expect solutions.runner_up().map(tree => sample.checked(tree).cost) == second
  expect solutions.margin() == second.map(cost => cost - costs[0])
}

// How many solutions of the goal have each number of choices that two tests mark.
fn tally_of_marks(sample: Model, first: Int, second: Int) -> Map<(Int, Int), i128> {
  // The two numbers are tallied as one cost. No tree has as many choices as this.
  base = 100
  var marked = copy sample
  for problem, edit ways in marked.ways {
    for edit way in ways {
      way.cost =
        base * Int(marks(first, problem, way.label)) + Int(marks(second, problem, way.label))
    }
  }

  Map.of_pairs(tally(marked).map((cost, count) => ((cost / base, cost % base), count)))
}

fn marks(modulus: Int, problem: Int, label: Int) -> Bool { (problem + label) % modulus == 0 }

fn is_within(condition: Condition<Int>, times: Int) -> Bool {
  condition.least <= times <= (condition.most else times)
}

test "narrowing a wide recurrence leaves as many solutions as meet both conditions" (seed: u32) {
  sample = wide(seed)
  var rng = random.new(seed)
  conditions = List.filled_by(2, _ => {
    least = rng.below(6)
    most = if rng.below(3) == 0 { none } else { least + rng.below(6) }
    Condition<Int> { test: 1 + rng.below(4), least, most }
  })

  var left: i128 = 0
  for (first, second), count in tally_of_marks(sample, conditions[0].test, conditions[1].test) {
    if is_within(conditions[0], first) and is_within(conditions[1], second) { left += count }
  }

  narrowed = sample.solve().narrow(conditions, marks)
  found = narrowed.top(50).map(tree => sample.checked(tree))
  expect "{narrowed.count()}" == "{left}" and Set.of(found).size == min(left, 50)
  for one in found {
    for condition in conditions {
      expect is_within(
        condition,
        one.choices.count(((p, label)) => marks(condition.test, p, label)),
      )
    }
  }
}
