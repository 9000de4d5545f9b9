// Adds up a value over all solutions, in one pass over the table.

import big { Nat }
import ./hypergraph { Hypergraph }
import ./routes { Step }
import ./schedule { Schedule }

// Returns the sum, over the solutions that take only included steps, of the product of their steps'
// weights, or none if there are no such solutions. Every subproblem that an included step needs has
// to have an included step of its own.
//
// A value is freed after its last use. Exact counts can have thousands of digits each, so keeping
// them all would take far more memory than the table does.
pub fn evaluate<Value: Owned, E>(
  shape: Hypergraph,
  bottom_up: [u32],
  is_included: fn(Step) -> Bool,
  weigh: fn(Step) -> Value fails E,
  times: fn(take Value, Value) -> Value fails E,
  plus: fn(take Value, Value) -> Value fails E,
) -> Value? fails E {
  plan = Schedule.of(shape, bottom_up, is_included)
  var uses_left = take plan.uses
  var values = List<Value?>.filled_by(shape.problem_count(), _ => none)
  for problem in plan.order {
    var sum: Value? = none
    for alternative in shape.first_alternative(problem)..shape.alternatives_end(problem) {
      if not plan.is_included[alternative] { continue }

      var product = weigh(Step { problem, alternative })
      for need in shape.needs_of(alternative) {
        value = values[need] else panic("a need is evaluated before its uses")
        product = times(product, value)
        uses_left[need] -= 1
        if uses_left[need] == 0 { values[need] = none }
      }

      sum = if sum.take() is some(earlier) { plus(earlier, product) } else { product }
    }

    values[problem] = sum
  }

  values[hypergraph.goal].take()
}

// How many solutions take only included steps.
pub fn count(shape: Hypergraph, bottom_up: [u32], is_included: fn(Step) -> Bool) -> Nat {
  evaluate<Nat>(
    shape,
    bottom_up,
    is_included,
    _ => Nat.from_u64(1),
    (a, b) => a.mul(b),
    (a, b) => a.add(b),
  ) else Nat.zero()
}
