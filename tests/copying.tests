// Narrowing that splits nothing mustn't make a sum of products copy much more than it did.

import random
import recurrence { Condition, forbid }
import sim
import ./texts { join, shorter }
import ./model { Model, Way }

const item_count = 50
const group_count = 3

// The first subproblems are groups. Each of their ways needs up to 300 items in any order, and
// the next group somewhere among them.
fn grouped(edit rng: random.Rng) -> Model {
  var ways = List<List<Way>>()
  for group in 0..group_count {
    ways.push(List.filled_by(1 + rng.below(3), label => {
      var needs = List.filled_by(rng.below(300), _ => group_count + rng.below(item_count))
      needs.insert(rng.below(needs.size + 1), group + 1)
      Way { label, cost: rng.below(3), needs }
    }))
  }

  for _ in 0..item_count {
    ways.push(List.filled_by(2, label => Way { label, cost: rng.below(3), needs: [] }))
  }

  Model { ways }
}

// A line is long, so that the values far outweigh the tables.
fn line(_problem: Int, label: Int, _cost: Int) -> Text { "{label}".repeat(500) }

// No shortest text chooses an item's second way.
fn is_second_way(item: Int, problem: Int, label: Int) -> Bool { problem == item and label == 1 }

test "after forbidding or a bound out of reach, a sum of products allocates about as much" (
  seed: u32,
) {
  var rng = random.new(seed)
  original = grouped(edit rng).solve()
  var shortest: Text? = none
  before = sim.bytes_allocated(() => { shortest = original.evaluate(line, join, shorter) })

  item = group_count + rng.below(item_count)
  once = original.narrow([forbid(item)], is_second_way)
  unreachable = [Condition { test: item + 1, most: 1_000_000 }]
  for narrowed in [
    once,
    original.narrow(unreachable, is_second_way),
    once.narrow(unreachable, is_second_way),
  ] {
    var text: Text? = none
    after = sim.bytes_allocated(() => { text = narrowed.evaluate(line, join, shorter) })
    expect text == shortest

    // Each line is joined twice, and a text that's full may double its room.
    expect after <= 4 * before
  }
}
