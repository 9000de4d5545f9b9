import recurrence { Solutions }
import ./examples { coins, narrowed_coins }
import ./model

// The binary trees with this many nodes, which the Catalan numbers count.
fn binary_trees(size: Int) -> Solutions<Int, Int> {
  recurrence.solve<Int, Int>(size, (nodes, edit ways) => {
    if nodes == 0 { ways.add(0, 0) }
    for left in 0..nodes { ways.add(left, left, [left, nodes - 1 - left]) }
  })
}

const catalan_100 = "896519947090131496687170070074100632420837521538745909320"

test "a count is exact, however large" {
  expect "{binary_trees(4).count()}" == "14" and "{binary_trees(100).count()}" == catalan_100
  expect "{binary_trees(100).count_best()}" == "1"
}

test "the counts agree with a list of every solution" (seed: u32) {
  sample = model.layered(seed)
  solutions = sample.solve()
  costs = sample.solutions().map(solution => solution.cost)
  expect "{solutions.count()}" == "{costs.size}"
  expect "{solutions.count_best()}" == "{costs.count(cost => costs.min() == cost)}"
}

test "a subproblem that can't matter isn't counted, though it has 2^2^60 solutions" {
  is_dead_end = each(true, false)
  solutions = recurrence.solve<Int, Text>(61, (n, edit ways) => match n {
    61 => {
      ways.add("simple", 0)
      ways.add("vast", 1, if is_dead_end { [60, -1] } else { [60, 0] })
    }
    0 => for label in ["a", "b"] { ways.add(label, 0) }
    -1 => {}
    else => ways.add("pair", 0, [n - 1, n - 1])
  })

  expect "{if is_dead_end { solutions.count() } else { solutions.count_best() }}" == "1"
}

test "evaluate counts by a modulus" {
  modulus = 1_000_000_007
  remainder = binary_trees(100).evaluate<Int>(
    (_, _, _) => 1,
    (a, b) => a * b % modulus,
    (a, b) => (a + b) % modulus,
  )

  expect remainder == 558_488_487
}

fn chance(_amount: Int, label: Text, _cost: Int) -> F64 {
  match label {
    "done" => 1.0
    "pay 1" => 0.5
    else => 0.25
  }
}

test "evaluate gives a total probability, before and after narrowing" {
  expect coins().evaluate<F64>(chance, (a, b) => a * b, (a, b) => a + b) == 0.390625
  expect narrowed_coins().evaluate<F64>(chance, (a, b) => a * b, (a, b) => a + b) == 0.203125
}

// Lists of solutions have a product that isn't commutative, so this checks the order too.
test "evaluate can build every solution" (seed: u32) {
  sample = model.layered(seed)
  built = sample.solve().evaluate<List<model.Solution>>(
    (problem, label, cost) => [model.Solution { choices: [(problem, label)], cost }],
    (starts, endings) => starts.flat_map(start => endings.map(ending => {
      model.Solution { choices: start.choices + ending.choices, cost: start.cost + ending.cost }
    })),
    (some_ways, others) => some_ways + others,
  )

  all = sample.solutions()
  if all.is_empty() { expect built is none } else { expect built == all }
}

data TooMany {}

test "evaluate passes on a failure of the user's" {
  expect binary_trees(100).evaluate<Int>(
    (_, _, _) => 1,
    (a, b) => a.checked_mul(b) else fail TooMany {},
    (a, b) => a.checked_add(b) else fail TooMany {},
  ) fails TooMany {}
}

test "evaluate weighs once each alternative that a solution chooses, and no other" (seed: u32) {
  sample = model.layered(seed)
  var weighed = List<(Int, Int)>()
  _ = sample.solve().evaluate<Int>(
    (problem, label, _) => {
      weighed.push((problem, label))
      1
    },
    (a, b) => a * b,
    (a, b) => a + b,
  )

  chosen = Set.of(sample.solutions().flat_map(solution => solution.choices))
  expect weighed.sorted() == chosen.keys().sorted()
}

// Follows how many of the user's values are in memory at once.
port Census {
  born()
  freed()
}

type FakeCensus { alive: Int = 0, most_alive: Int = 0 }

FakeCensus is Census {
  fn born(edit self) {
    @alive += 1
    @most_alive = max(@most_alive, @alive)
  }

  fn freed(edit self) { @alive -= 1 }
}

unique type Counted {} cleanup Census.freed()

fn Counted.new() -> Counted {
  Census.born()
  Counted {}
}

test "evaluate frees each value after its last use" with Census = FakeCensus {} {
  solutions = recurrence.solve<Int, Text>(100, (n, edit ways) => {
    if n == 0 { ways.add("done", 0) }
    if n >= 1 { ways.add("twice", 1, [n - 1, n - 1]) }
    if n >= 2 { ways.add("skip", 1, [n - 2]) }

    // No solution chooses this, so it mustn't keep the value of n - 1 waiting.
    if n >= 1 { ways.add("dead end", 1, [n - 1, -1]) }
  })

  total = solutions.evaluate<Counted>((_, _, _) => Counted.new(), (a, _) => a, (a, _) => a)

  // At most, it holds the values of n - 1 and n - 2, a sum and a product.
  expect Census.most_alive == 4 and Census.alive == 1
  expect total is not none
}
