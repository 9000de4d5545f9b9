// Counts 200,000 steps with a coupon that can be used once. Wherever the coupon comes among the
// alternatives, that has to take under 0.5 GB.

import big { Nat }
import recurrence { Solutions, insist }
import unix { Process }

const steps = 200_000

// The steps that are left, and whether the coupon has been used.
type Progress = (Int, Bool)

fn trip(labels: [Str]) -> Solutions<Progress, Text> {
  recurrence.solve<Progress, Text>((steps, false), ((left, is_used), edit ways) => {
    if left == 0 { return ways.add("done", 0) }
    for label in labels {
      if label != "coupon" {
        ways.add(label, 1, [(left - 1, is_used)])
      } else if not is_used {
        ways.add(label, 0, [(left - 1, true)])
      }
    }
  })
}

fn check(what: Str, wanted: Nat, count: fn() -> Nat?) {
  start = Clock.monotonic()
  if count() != wanted { panic("wrong: {what}") }
  :ok(_, _, peak) = Process.resource_usage() else panic("the peak memory isn't known")
  Console.print("  {what}: {(Clock.monotonic() - start).ms()} ms, peak {peak / 1_000_000} MB")
  if peak >= 500_000_000 { panic("too much memory: {what}") }
}

fn main() {
  all = Nat.from_u64(u64(steps + 2)).shl(steps - 1)
  best = Nat.from_u64(u64(steps)).shl(steps - 1)
  for labels in [["a", "b", "coupon"], ["coupon", "a", "b"]] {
    Console.print(labels.join(", "))
    solutions = trip(labels)
    check("count", all, () => solutions.count())
    check("count_best", best, () => solutions.count_best())

    // The solutions that use the coupon are just those that tie for best.
    narrowed = solutions.narrow([insist("coupon")], (wanted, _, label) => label == wanted)
    check("narrowed count", best, () => narrowed.count())
    check("narrowed evaluate", best, () => {
      narrowed.evaluate<Nat>((_, _, _) => Nat.from_u64(1), (a, b) => a.mul(b), (a, b) => a.add(b))
    })
  }
}
