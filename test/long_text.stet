// Builds the shortest text of a plan whose goal needs 300,000 items. After forbidding a choice, or
// a bound that's out of reach, that has to take under a second.

import recurrence { Condition, forbid }
import unix { Process }
import /tests/texts { join, shorter }

const item_count = 300_000
const goal = -1

fn word(_item: Int, label: Text, _cost: Int) -> Text { "{label} " }

// A test is the last of the items whose replacement it marks.
fn replaces_up_to(last: Int, item: Int, label: Text) -> Bool { label == "replace" and item <= last }

// Scripts run side by side, so the time on the clock would include waiting for the others.
fn cpu_ms() -> Int {
  :ok(user, system, _) = Process.resource_usage() else panic("the CPU time isn't known")
  (user + system) / 1000
}

fn check(what: Str, shortest: fn() -> Text?) {
  start = cpu_ms()
  text = shortest()
  elapsed = cpu_ms() - start
  Console.print("{what}: {elapsed} ms")
  if text != "all " + "keep ".repeat(item_count) { panic("wrong: {what}") }
  if elapsed >= 1000 { panic("too slow: {what}") }
}

fn main() {
  solutions = recurrence.solve<Int, Text>(goal, (item, edit ways) => {
    if item == goal {
      return ways.add("all", 0, List.filled_by(item_count, at => Int(at)))
    }

    ways.add("keep", 0)
    ways.add("replace", 1)
  })

  check("before narrowing", () => solutions.evaluate(word, join, shorter))

  forbidden = solutions.narrow([forbid(0)], replaces_up_to)
  check("after forbidding", () => forbidden.evaluate(word, join, shorter))

  bounded = solutions.narrow([Condition { test: item_count, most: item_count }], replaces_up_to)
  check("after a bound", () => bounded.evaluate(word, join, shorter))
}
