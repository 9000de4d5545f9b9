// Adds up a value over all solutions, in one pass over the table.

import big { Nat }
import ./hypergraph { Hypergraph }
import ./routes { Step }
import ./schedule { Schedule }

// Returns the sum, over the solutions that take only included steps, of the product of their steps'
// weights, or none if there are no such solutions. Every subproblem that an included step needs has
// to have an included step of its own.
//
// A step that has needs may have no weight. Its product then starts with its first need's value,
// which is only duplicated if it's needed again. So a long product can grow in place, even if it's
// spread over many steps.
//
// A value is freed after its last use. Exact counts can have thousands of digits each, so keeping
// them all would take far more memory than the table does.
pub fn evaluate<Value: Owned, E>(
  shape: Hypergraph,
  bottom_up: [u32],
  includes: fn(Step) -> Bool,
  weigh: fn(Step) -> Value? fails E,
  duplicate: fn(Value) -> Value,
  times: fn(take Value, Value) -> Value fails E,
  plus: fn(take Value, Value) -> Value fails E,
) -> Value? fails E {
  Schedule { is_included, uses, order } = Schedule.of(shape, bottom_up, includes)
  var uses_left = take uses
  var values = List<Value?>.filled_by(shape.problem_count(), _ => none)
  for problem in order {
    var sum: Value? = none
    for alternative in shape.first_alternative(problem)..shape.alternatives_end(problem) {
      if not is_included[alternative] { continue }

      var product = weigh(Step { problem, alternative })
      for need in shape.needs_of(alternative) {
        uses_left[need] -= 1
        is_last_use = uses_left[need] == 0
        if product is none and is_last_use {
          product = some(values[need].take() else panic("a need is evaluated before its uses"))
          continue
        }

        value = values[need] else panic("a need is evaluated before its uses")
        product = if product.take() is some(start) { times(start, value) } else { duplicate(value) }
        if is_last_use { values[need] = none }
      }

      term = product.take() else panic("a step has a weight or a need")
      sum = if sum.take() is some(earlier) { plus(earlier, term) } else { term }
    }

    values[problem] = sum
  }

  values[hypergraph.goal].take()
}

// How many solutions take only included steps.
pub fn count(shape: Hypergraph, bottom_up: [u32], includes: fn(Step) -> Bool) -> Nat {
  evaluate<Nat>(
    shape,
    bottom_up,
    includes,
    step => if shape.needs_of(step.alternative).is_empty() { Nat.from_u64(1) } else { none },
    count => count,
    (a, b) => a.mul(b),
    (a, b) => a.add(b),
  ) else Nat.zero()
}
