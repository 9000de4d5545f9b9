// Small random recurrences, and slow, obvious answers about them that use none of the package's
// code.

import random
import recurrence { Alternatives, CostOverflow, Solutions, Tree }

pub data Way { label: Int, cost: Int, needs: List<Int> }

// The ways to solve each subproblem, by its number. The goal is 0.
pub data Model { ways: List<List<Way>> }

// Any subproblem may need any other, so many of these have loops.
pub fn tangled(seed: u32) -> Model {
  var rng = random.new(seed)
  size = 1 + rng.below(7)
  Model { ways: List.filled_by(size, _ => random_ways(edit rng, 0, size)) }
}

// A subproblem only needs later ones, and there are few enough solutions to list them all.
pub fn layered(seed: u32) -> Model {
  var rng = random.new(seed)
  loop {
    size = 2 + rng.below(6)
    model = Model { ways: List.filled_by(size, n => random_ways(edit rng, n + 1, size)) }
    if List.filled_by(size, n => n).all(problem => model.rough_count(problem) <= 300.0) {
      return model
    }
  }
}

// Like `layered`, but some costs are so large that their sums, and the gaps between those, may not
// fit in an Int.
pub fn extreme(seed: u32) -> Model {
  var rng = random.new(seed), model = layered(seed)
  huge = [Int.min_value(), Int.min_value() / 2, Int.max_value() / 2, Int.max_value()]
  for edit ways in model.ways {
    for edit way in ways {
      if rng.below(3) == 0 { way.cost = huge[rng.below(huge.size)] }
    }
  }

  model
}

// Like `layered`, but where there are several ways, the last has the highest cost that there is.
pub fn with_last_resorts(seed: u32) -> Model {
  var model = layered(seed)
  for edit ways in model.ways {
    if ways.size > 1 { ways[ways.size - 1].cost = Int.max_value() }
  }

  model
}

fn Model.rough_count(self, problem: Int) -> F64 {
  @ways[problem].sum(way => {
    var product = 1.0
    for need in way.needs { product *= @rough_count(need) }
    product
  })
}

// The costs are close together, so that ties are common. Some subproblems get no way at all.
fn random_ways(edit rng: random.Rng, lowest_need: Int, size: Int) -> List<Way> {
  var ways = List<Way>()
  for position in 0..[0, 1, 1, 2, 2, 2, 3, 3][rng.below(8)] {
    need_count = if lowest_need < size { [0, 1, 1, 1, 2, 2, 3][rng.below(7)] } else { 0 }
    needs = List.filled_by(need_count, _ => lowest_need + rng.below(size - lowest_need))
    ways.push(Way { label: 10 - position, cost: rng.below(7) - 3, needs })
  }

  ways
}

pub fn Model.expand(self, problem: Int, edit alternatives: Alternatives<Int, Int>) {
  for way in @ways[problem] { alternatives.add(way.label, way.cost, way.needs) }
}

pub fn Model.solve(self) -> Solutions<Int, Int> {
  recurrence.solve<Int, Int>(0, (problem, edit alternatives) => @expand(problem, edit alternatives))
}

pub fn Model.needs(self, problem: Int, need: Int) -> Bool {
  @ways[problem].any(way => way.needs.has(need))
}

// The subproblems that are one or more steps from `start`.
pub fn Model.below(self, start: Int) -> Set<Int> {
  var found = Set<Int>()
  for _ in @ways {
    for problem, ways in @ways {
      if problem == start or found.has(problem) {
        for way in ways { found.extend(way.needs) }
      }
    }
  }

  found
}

pub fn Model.reachable(self) -> Set<Int> { @below(0).union(Set.of([0])) }

pub fn Model.has_loop(self) -> Bool { @reachable().any(problem => @below(problem).has(problem)) }

// A tree, as the (subproblem, label) pairs of its choices, each before those of its needs.
pub data Solution { choices: List<(Int, Int)>, cost: i128 }

// Lists every solution of a subproblem.
pub fn Model.solutions(self, problem: Int = 0) -> List<Solution> {
  var all = List<Solution>()
  for way in @ways[problem] {
    var partial: List<Solution> = [Solution { choices: [(problem, way.label)], cost: way.cost }]
    for need in way.needs {
      endings = @solutions(need)
      partial = partial.flat_map(start => endings.map(ending => {
        Solution { choices: start.choices + ending.choices, cost: start.cost + ending.cost }
      }))
    }

    all.append(partial)
  }

  all
}

// The subproblems at which a solution has a subtree whose cost doesn't fit in an Int.
pub fn Model.overflows(self, solution: Solution) -> List<Text> {
  var costs = List<i128>(), problems = List<Text>()
  for (problem, label) in reverse solution.choices {
    way = @way(problem, label)
    var cost = i128(way.cost)
    for _ in way.needs {
      cost += costs.pop() else panic("a need comes after its choice")
    }

    if Int.of(cost) is none { problems.push("{problem}") }
    costs.push(cost)
  }

  problems
}

fn Model.way(self, problem: Int, label: Int) -> Way {
  @ways[problem].first_where(way => way.label == label) else panic("no such label")
}

// Reads a tree by plain recursion, and expects each of its subtrees to follow the recurrence and to
// cost the sum of its alternatives.
pub fn Model.checked(self, tree: Tree<Int, Int>, problem: Int = 0) -> Solution {
  way = @way(problem, tree.label())
  children = tree.children()
  expect tree.problem() == problem and tree.own_cost() == way.cost
  expect children.size == way.needs.size

  var whole = Solution { choices: [(problem, way.label)], cost: way.cost }
  for at, child in children {
    below = @checked(child, way.needs[at])
    whole.choices.extend(below.choices)
    whole.cost += below.cost
  }

  expect tree.cost() == whole.cost
  whole
}

// Expects the margin and the runner-up of these solutions. The tree may only be refused for a cost
// that doesn't fit.
pub fn Model.expect_runner_up(
  self,
  all: [Solution],
  margin: i128?,
  runner_up: fn() -> Tree<Int, Int>? fails CostOverflow,
) {
  [lowest, second, ..] = Set.of(all.map(one => one.cost)).keys().sorted() else {
    expect margin is none and runner_up() is none
    return
  }

  expect margin == second - lowest
  candidates = all.filter(one => one.cost == second)
  found = runner_up() catch CostOverflow(e) {
    expect candidates.any(one => @overflows(one).has(e.problem))
    return
  }

  expect found is some(tree) and candidates.has(@checked(tree))
  expect runner_up() == found
}

// Expects a ranking's `next` to give these solutions from the cheapest up, and `top` to give as
// many. They may only stop at a cost that doesn't fit.
pub fn Model.expect_ranking(
  self,
  all: [Solution],
  next: fn() -> Tree<Int, Int>? fails CostOverflow,
  top: fn(Size) -> List<Tree<Int, Int>> fails CostOverflow,
) {
  var to_come = all.sorted_by(one => one.cost)
  while to_come.first() is some(cheapest) {
    tree = next() catch CostOverflow(e) {
      expect to_come.any(one => one.cost == cheapest.cost and @overflows(one).has(e.problem))
      expect next() fails CostOverflow { .. }
      expect top(all.size) fails CostOverflow { .. }
      return
    }

    found = @checked(tree else panic("the ranking ended early"))
    expect found.cost == cheapest.cost
    to_come.remove(to_come.find(found) else panic("that isn't a solution, or is repeated"))
  }

  expect next() is none and top(all.size + 1).size == all.size
}

// Expects the extra cost of a choice among these solutions, and the best tree through it. That may
// only be refused for a cost that doesn't fit.
pub fn Model.expect_best_through(
  self,
  all: [Solution],
  best: Tree<Int, Int>?,
  choice: (Int, Int),
  extra_cost: i128?,
  best_through: fn() -> Tree<Int, Int>? fails CostOverflow,
) {
  making = all.filter(one => one.choices.has(choice))
  lowest = making.map(one => one.cost).min() else {
    expect extra_cost is none and best_through() is none
    return
  }

  expect extra_cost == all.map(one => lowest - one.cost).max()
  cheapest = making.filter(one => one.cost == lowest)
  through = best_through() catch CostOverflow(e) {
    expect cheapest.any(one => @overflows(one).has(e.problem))
    return
  }

  expect through is some(tree) and cheapest.has(@checked(tree))
  expect (through == best) == @checked(best else panic("there's no best")).choices.has(choice)
}
