// Random recurrences with far too many solutions to list: up to 20 alternatives for a subproblem,
// and up to 5 needs for an alternative. They're compared with a tally of the solutions by cost.

import random
import ./model { Model, Way }

// An alternative's needs add up to less than its own subproblem, counting from the last, so that
// the number of solutions fits in an i128.
fn wide(seed: u32) -> Model {
  var rng = random.new(seed)
  size = 8 + rng.below(7)
  Model {
    ways: List.filled_by(size, problem => List.filled_by(rng.below(21), label => {
      var needs = List<Int>(), room = size - problem - 1
      for _ in 0..rng.below(6) {
        if room == 0 { break }
        share = 1 + rng.below(room)
        needs.push(size - share)
        room -= share
      }

      Way { label, cost: rng.below(9) - 2, needs }
    })),
  }
}

// How many solutions of the goal have each cost, if the `banned` choice can't be made.
fn tally(sample: Model, banned: (Int, Int)? = none) -> Map<Int, i128> {
  var tallies = List.filled(sample.ways.size, Map<Int, i128>())
  for problem, ways in reverse sample.ways {
    for way in ways {
      if banned == (problem, way.label) { continue }

      var partial = Map.of_pairs([(way.cost, i128(1))])
      for need in way.needs { partial = paired(partial, tallies[need]) }
      for cost, count in partial { tallies[problem].get_or_insert(cost, 0) += count }
    }
  }

  tallies[0]
}

fn paired(starts: Map<Int, i128>, endings: Map<Int, i128>) -> Map<Int, i128> {
  var both = Map<Int, i128>()
  for start, start_count in starts {
    for ending, count in endings { both.get_or_insert(start + ending, 0) += start_count * count }
  }

  both
}

test "the top of a wide recurrence has the lowest costs, and its counts are exact" (seed: u32) {
  limit = 400
  sample = wide(seed)
  solutions = sample.solve()
  counts = tally(sample)
  var lowest = List<i128>()
  for cost in counts.keys().sorted() {
    lowest.grow_by(Int(min(counts[cost], i128(limit - lowest.size))), i128(cost))
  }

  found = solutions.top(limit).map(tree => sample.checked(tree))
  expect found.map(one => one.cost) == lowest and Set.of(found).size == found.size
  expect "{solutions.count()}" == "{counts.values().sum()}"
  expect "{solutions.count_best()}" == "{counts.keys().min().map(cost => counts[cost]) else 0}"
}

test "the best through a choice has the lowest cost that banning it makes rarer" (seed: u32) {
  sample = wide(seed)
  solutions = sample.solve()
  var rng = random.new(seed)
  problem = try rng.choice(solutions.problems())
  expect solutions.choices(problem).map(choice => (choice.label, choice.own_cost))
    == sample.ways[problem].map(way => (way.label, way.cost))

  way = rng.choice(sample.ways[problem]) else return
  without = tally(sample, (problem, way.label))
  counts = tally(sample)
  lowest = counts.keys().filter(cost => without.get(cost) != counts[cost]).min()
  through = solutions.best_through(problem, way.label)
  expect through?.cost() == lowest
  if through is some(tree) {
    expect sample.checked(tree).choices.has((problem, way.label))
  }
}
