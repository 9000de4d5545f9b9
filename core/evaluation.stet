// Adds up a value over all solutions, in one pass over the table.

import big { Nat }
import ./hypergraph { Hypergraph }
import ./routes { Step }
import ./schedule { Schedule }

// Returns a sum over the solutions that take only included steps, or none if there are no such
// solutions. Every subproblem that an included step needs has to have an included step of its own.
//
// `value_of` returns the sum for the solutions that start with one step. It has to use each of that
// step's needs just once, by `Values.multiply` or `Values.product`.
pub fn evaluate<Value: Owned, E>(
  shape: Hypergraph,
  bottom_up: [u32],
  includes: fn(Step) -> Bool,
  value_of: fn(Step, edit Values<Value>) -> Value fails E,
  plus: fn(take Value, Value) -> Value fails E,
) -> Value? fails E {
  Schedule { is_included, uses, order } = Schedule.of(shape, bottom_up, includes)
  var values = Values<Value> {
    held: List<Value?>.filled_by(shape.problem_count(), _ => none),
    uses_left: take uses,
  }

  for problem in order {
    var sum: Value? = none
    for alternative in shape.first_alternative(problem)..shape.alternatives_end(problem) {
      if not is_included[alternative] { continue }

      term = value_of(Step { problem, alternative }, edit values)
      sum = if sum.take() is some(earlier) { plus(earlier, term) } else { term }
    }

    values.held[problem] = sum
  }

  values.held[hypergraph.goal].take()
}

// How many solutions take only included steps.
pub fn count(shape: Hypergraph, bottom_up: [u32], includes: fn(Step) -> Bool) -> Nat {
  evaluate<Nat>(
    shape,
    bottom_up,
    includes,
    (step, edit counts) => {
      needs = shape.needs_of(step.alternative)
      if needs.is_empty() { Nat.from_u64(1) } else { counts.product(needs, (a, b) => a.mul(b)) }
    },
    (a, b) => a.add(b),
  ) else Nat.zero()
}

// The values of the subproblems that have been evaluated. Each is freed after its last use. Exact
// counts can have thousands of digits each, so keeping them all would take far more memory than the
// table does.
pub type Values<Value: Owned> { held: List<Value?>, uses_left: List<u32> }

// Multiplies `start` by the value of each need in turn.
pub fn Values.multiply<Value: Owned, E>(
  edit self,
  take start: Value,
  needs: [Size],
  times: fn(take Value, Value) -> Value fails E,
) -> Value fails E {
  var product = take start
  for need in needs {
    product = times(product, @get(need))
    _ = @release(need)
  }

  product
}

// The product of one or more needs. The first one's value is only copied if it's needed again, so a
// long product can grow in place, even if it's spread over many steps.
pub fn Values.product<Value: Owned + Copy, E>(
  edit self,
  needs: [Size],
  times: fn(take Value, Value) -> Value fails E,
) -> Value fails E {
  first = @release(needs[0]) else copy @get(needs[0])
  @multiply(first, needs[1..], times)
}

fn Values.get(self, need: Size) -> read Value {
  @held[need] else panic("a need is evaluated before its uses")
}

// Counts one use of a value, and gives the value up if that was its last.
fn Values.release(edit self, need: Size) -> Value? {
  @uses_left[need] -= 1
  if @uses_left[need] == 0 { @held[need].take() } else { none }
}
