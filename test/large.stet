// Times each answer on three large recurrences of different shapes, and compares each best cost
// with that of a hand-written table. An argument scales the work. The default is 100, which is
// about a million subproblems.

import random
import recurrence { Solutions }
import ./support/timing { timed }

type Edit = done | replace | delete | insert

// A wide grid, with a few alternatives in each cell and a count of hundreds of digits.
fn edit_distance(a: [Int], b: [Int]) -> Solutions<(Int, Int), Edit> {
  recurrence.solve<(Int, Int), Edit>((a.size, b.size), ((i, j), edit ways) => {
    if i == 0 and j == 0 { ways.add(:done, 0) }
    if i > 0 and j > 0 {
      ways.add(:replace, Int(a[i - 1] != b[j - 1]), [(i - 1, j - 1)])
    }

    if i > 0 { ways.add(:delete, 1, [(i - 1, j)]) }
    if j > 0 { ways.add(:insert, 1, [(i, j - 1)]) }
  })
}

fn plain_edit_distance(a: [Int], b: [Int]) -> Int {
  var row = List.filled_by(b.size + 1, j => Int(j))
  for i, letter in a {
    var next: List<Int> = [i + 1]
    for j, other in b {
      next.push(min(row[j] + Int(letter != other), min(row[j + 1], next[j]) + 1))
    }

    row = next
  }

  row[b.size]
}

// Few subproblems, with many alternatives that each branch.
fn matrix_chain(sizes: [Int]) -> Solutions<(Int, Int), Int> {
  recurrence.solve<(Int, Int), Int>((0, sizes.size - 1), ((low, high), edit ways) => {
    if high == low + 1 { ways.add(low, 0) }
    for mid in low + 1..high {
      ways.add(mid, sizes[low] * sizes[mid] * sizes[high], [(low, mid), (mid, high)])
    }
  })
}

fn plain_matrix_chain(sizes: [Int]) -> Int {
  var best = List.filled(sizes.size, List.filled(sizes.size, 0))
  for high in 2..sizes.size {
    for low in reverse 0..high - 1 {
      best[low][high] = Int.max_value()
      for mid in low + 1..high {
        total = best[low][mid] + best[mid][high] + sizes[low] * sizes[mid] * sizes[high]
        best[low][high] = min(best[low][high], total)
      }
    }
  }

  best[0][sizes.size - 1]
}

// One long path, where a walker may stop for a fee or go on. Its trees are as deep as its table.
fn long_walk(length: Int) -> Solutions<Int, Bool> {
  recurrence.solve<Int, Bool>(length, (left, edit ways) => {
    ways.add(false, 2 * left)
    if left > 0 { ways.add(true, 1, [left - 1]) }
  })
}

fn ask_everything<Problem: Key + Copy + Owned + Shown, Label: Key + Copy + Owned + Shown>(
  solutions: Solutions<Problem, Label>,
  best_cost: Int,
  runners_up: Size,
) {
  problems = solutions.problems()
  best = timed("best", () => solutions.best()) else panic("there's no best")
  if best.cost() != best_cost { panic("the best cost differs from the hand-written one") }

  count = timed("count", () => solutions.count())
  costs = timed("top {runners_up}", () => solutions.top(runners_up).map(tree => tree.cost()))
  if costs.size != runners_up or not costs.is_sorted() { panic("the ranking is wrong") }

  margin = timed("margin", () => solutions.margin())
  second = timed("runner-up", () => solutions.runner_up()) else panic("there's no runner-up")
  if second.cost() <= best_cost or costs.any(cost => best_cost < cost < second.cost()) {
    panic("the runner-up is wrong")
  }

  if margin != i128(second.cost() - best_cost) { panic("the margin is wrong") }

  problem = problems[problems.size / 2]
  choice = solutions.choices(problem)[0]
  through = timed("best through a choice", () => solutions.best_through(problem, choice.label))
    else panic("nothing goes through the choice")

  if choice.extra_cost != i128(through.cost() - best_cost) { panic("the extra cost is wrong") }
  Console.print("  {problems.size} subproblems, and a count of {count.bit_length()} bits")
}

fn main() -> u8 {
  scale = match Env.args() {
    [] => 100
    [argument] => argument.to_int() else return usage()
    else => return usage()
  }

  if scale < 1 { return usage() }
  var rng = random.new(1)

  Console.print("edit distance")
  length = (10_000 * scale).isqrt()
  a = List.filled_by(length, _ => rng.below(4))
  b = List.filled_by(length, _ => rng.below(4))
  distance = timed("by hand", () => plain_edit_distance(a, b))
  ask_everything(timed("solve", () => edit_distance(a, b)), distance, 1000)

  Console.print("matrix chain")
  sizes = List.filled_by(30 * scale.isqrt(), _ => 1 + rng.below(100))
  products = timed("by hand", () => plain_matrix_chain(sizes))
  ask_everything(timed("solve", () => matrix_chain(sizes)), products, 1000)

  Console.print("long walk")
  ask_everything(timed("solve", () => long_walk(10_000 * scale)), 10_000 * scale, 3)
  0
}

fn usage() -> u8 {
  Log.line("give a scale of 1 or more, or nothing")
  2
}
