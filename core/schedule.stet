// Chooses the order in which to evaluate subproblems, so that few values are held at once.
//
// Finding the best order is NP-hard, and each simple one is very bad for some ordinary recurrence.
// So this compares the table's own order with three that go by the recurrence's shape.

import graph { Graph }
import ./hypergraph { Hypergraph }
import ./routes { Step }

pub data Schedule {
  // Whether each alternative is evaluated.
  is_included: List<Bool>,
  // How many times each subproblem is needed by one of those.
  uses: List<u32>,
  // The goal and all that it needs, each after its own needs.
  order: List<u32>,
}

pub fn Schedule.of(shape: Hypergraph, bottom_up: [u32], includes: fn(Step) -> Bool) -> Schedule {
  var is_included = List.filled(shape.costs.size, false), needs = Graph.new()
  for problem in 0..shape.problem_count() {
    for alternative in shape.first_alternative(problem)..shape.alternatives_end(problem) {
      if not includes(Step { problem, alternative }) { continue }

      is_included[alternative] = true
      needs.add_all(shape.needs_of(alternative))
    }

    needs.end_node()
  }

  var uses = List.filled(shape.problem_count(), u32(0))
  for need in needs.targets { uses[need] += 1 }

  given = bottom_up.filter(problem => uses[problem] > 0 or problem == hypergraph.goal)
  order = leanest_order(needs, uses, given)
  Schedule { is_included, uses, order }
}

// The orders that are tried against the table's own, each named for the function that makes it.
type Rival = furthest_first | lowest_first | largest_first

fn leanest_order(needs: Graph, uses: [u32], take given: List<u32>) -> List<u32> {
  // Looking for a better order can take longer than evaluating does. So one will do if it holds no
  // more values than two average stages have needs. Even values that grow at every stage, as counts
  // do, then take memory in proportion to the table.
  stages = stages_of(needs, given)
  few_enough = 2 * needs.targets.size / (Int(stages.max() else 0) + 1)

  var fewest = most_held(needs, given), leanest = take given
  for rival in Rival.all {
    if fewest <= few_enough { break }

    order = match rival {
      :furthest_first => furthest_first(stages, leanest)
      :lowest_first => lowest_first(needs, leanest)
      :largest_first => largest_first(needs, uses, leanest)
    }

    // A rival wins a tie because it goes by the recurrence's shape, where the table's order goes by
    // how the user happened to list the alternatives. Either holds as many values, but the choice
    // decides the order in which the user's functions are called.
    held = most_held(needs, order)
    if held <= fewest {
      fewest = held
      leanest = order
    }
  }

  leanest
}

// The most values that have been worked out and are still needed, at any point in this order.
fn most_held(needs: Graph, order: [u32]) -> Int {
  var is_needed_later = List.filled(needs.node_count, false), held = 1, most = 1
  for problem in reverse order {
    held -= 1
    for need in needs.successors(problem) {
      held += Int(not is_needed_later[need])
      is_needed_later[need] = true
    }

    most = max(most, held)
  }

  most
}

// A subproblem's stage is how far it is from the goal, by the longest way.
fn stages_of(needs: Graph, bottom_up: [u32]) -> List<u32> {
  var stages = List.filled(needs.node_count, u32(0))
  for problem in reverse bottom_up {
    next = stages[problem] + 1
    for need in needs.successors(problem) { stages[need] = max(stages[need], next) }
  }

  stages
}

// Keeps chains in step if they start together at the goal.
fn furthest_first(stages: [u32], take order: List<u32>) -> List<u32> {
  order.sort_by_int(problem => -Int(stages[problem]))
  order
}

// Keeps chains in step if they end together at the base cases.
fn lowest_first(needs: Graph, take order: List<u32>) -> List<u32> {
  var heights = List.filled(needs.node_count, 0)
  for problem in order {
    for need in needs.successors(problem) {
      heights[problem] = max(heights[problem], heights[need] + 1)
    }
  }

  order.sort_by_int(problem => heights[problem])
  order
}

// Finishes one need before it starts the next, and starts with the one that has the most below it.
// If a chain draws on another at every link, it's the larger, so the other is only worked out as
// it's needed, whatever its pace.
//
// Exact sizes would take too long, so a subproblem's size is shared equally among its uses.
fn largest_first(needs: Graph, uses: [u32], bottom_up: [u32]) -> List<u32> {
  var shares = List.filled(needs.node_count, 0.0)
  for problem in bottom_up {
    size = 1.0 + needs.successors(problem).sum(need => shares[need])
    shares[problem] = size / F64(max(uses[problem], 1))
  }

  sorted = needs.with_sorted_edges((a, b) => shares[a] > shares[b])

  // allow(slow-guard): it only checks the one start.
  sorted.postorder([hypergraph.goal])
}
