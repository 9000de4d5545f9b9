// How many values a sum of products has to hold at once, in the order that it's evaluated.
// counting.tests shows that each is freed after its last use.

import random
import recurrence { Condition, Solutions }
import ./model { Model, Way }

// A value is just the time at which it was made.
port Ledger {
  make(from: List<Int>) -> Int
}

type FakeLedger { last_uses: List<Int> = [] }

FakeLedger is Ledger {
  fn make(edit self, from: List<Int>) -> Int {
    now = @last_uses.size
    for value in from { @last_uses[value] = now }
    @last_uses.push(now)
    now
  }
}

fn FakeLedger.most_held(self) -> Int {
  var freed_at = List.filled(@last_uses.size, 0), held = 0, most = 0
  for time in @last_uses { freed_at[time] += 1 }
  for freed in freed_at {
    held += 1 - freed
    most = max(most, held)
  }

  most
}

fn weigh(_problem: Int, _label: Int, _cost: Int) -> Int { Ledger.make([]) }

fn combine(take a: Int, b: Int) -> Int { Ledger.make([a, b]) }

fn most_held(solutions: Solutions<Int, Int>) -> Int {
  var ledger = FakeLedger {}
  with Ledger = edit ledger { _ = solutions.evaluate<Int>(weigh, combine, combine) }
  ledger.most_held()
}

// The same, of the solutions that choose label 0 at most this many times.
fn most_held_within(solutions: Solutions<Int, Int>, most: Int) -> Int {
  narrowed = solutions.narrow([Condition { test: 0, most }], (wanted, _, label) => label == wanted)
  var ledger = FakeLedger {}
  with Ledger = edit ledger { _ = narrowed.evaluate<Int>(weigh, combine, combine) }
  ledger.most_held()
}

// Gives each subproblem an alternative for each of its lists of needs, in a random order.
fn shuffled(edit rng: random.Rng, needs: [List<List<Int>>]) -> Solutions<Int, Int> {
  var sample = Model { ways: [] }
  for lists in needs {
    var ways = List<Way>()
    for label, list in lists { ways.push(Way { label, cost: 0, needs: list }) }
    rng.shuffle(edit ways)
    sample.ways.push(ways)
  }

  sample.solve()
}

const stages = 150
const lanes = 4

// A value for each need of two stages, a sum and a product, however many stages there are.
fn allowance(needs_per_stage: Int) -> Int { 2 * needs_per_stage + 2 }

// Subproblem 1 + stage * lanes + lane needs the next stage of its own lane, and maybe of others.
// The goal may start in any lane.
fn staged(edit rng: random.Rng) -> List<List<List<Int>>> {
  targets = List.filled_by(lanes, lane => [lane, lane, rng.below(lanes), rng.below(lanes)].list())
  var needs = [List.filled_by(lanes, lane => [1 + lane].list())].list()
  for stage in 1..stages {
    for own in targets {
      needs.push(own.map(lane => [1 + stage * lanes + lane].list()))
    }
  }

  needs.grow_by(lanes, [[]])
  needs
}

test "in any order of alternatives, a recurrence in stages holds a few stages" (seed: u32) {
  var rng = random.new(seed)
  solutions = shuffled(edit rng, staged(edit rng))

  // A most of 1 makes two copies of each subproblem.
  expect most_held(solutions) <= allowance(4 * lanes)
  expect most_held_within(solutions, 1) <= allowance(2 * 4 * lanes)
}

// The goal starts in the first lane, and each lane may switch to the next. They go at different
// paces: between its stages, each has up to three more subproblems, which may need a leaf each.
fn paced(edit rng: random.Rng) -> List<List<List<Int>>> {
  var needs = List<List<List<Int>>>.filled(stages * lanes, [[]])
  for lane in 0..lanes {
    (links, has_leaves) = (rng.below(4), rng.below(2) == 0)
    for problem in lane..(stages - 1) * lanes by lanes {
      var next = problem + lanes
      for _ in 0..links {
        var both = [next].list()
        if has_leaves {
          both.insert(rng.below(2), needs.size)
          needs.push([[]])
        }

        next = needs.size
        needs.push([both])
      }

      needs[problem] = [[next], [next]]
      if lane + 1 < lanes { needs[problem].push([problem + lanes + 1]) }
    }
  }

  needs
}

test "in any order of alternatives, lanes at different paces hold a few values each" (seed: u32) {
  var rng = random.new(seed)
  solutions = shuffled(edit rng, paced(edit rng))
  expect most_held(solutions) <= allowance(3 * lanes)
  expect most_held_within(solutions, 1_000_000) <= allowance(3 * lanes)
}

test "a recurrence that splits in halves holds one value for each level" {
  solutions = recurrence.solve<Int, Int>(1, (n, edit ways) => {
    if n < 1 << 10 { ways.add(1, 0, [2 * n, 2 * n + 1]) } else { ways.add(1, 0) }
  })

  expect most_held(solutions) <= 12 and most_held_within(solutions, 0) <= 12
}

test "a short chain that draws on the far end of a long one holds few values" {
  starts = each([-100, 1000], [1000, -100])
  solutions = recurrence.solve<Int, Int>(0, (n, edit ways) => {
    if n == 0 {
      for start in starts { ways.add(start, 0, [start]) }
    } else if n.abs() == 1 {
      ways.add(1, 0)
    } else {
      ways.add(1, 0, [n - n.sign()])
      if n < 0 { ways.add(2, 0, [-n]) }
    }
  })

  expect most_held(solutions) <= 5
}
