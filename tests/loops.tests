import recurrence { Loop }
import ./model

test "a subproblem that needs itself is refused" {
  expect recurrence.solve<Text, Int>("egg", (_, edit ways) => ways.add(1, 0, ["egg"])) fails Loop {
    problems: ["egg"],
  }
}

test "the loop is shown without the path that led to it" {
  _ = recurrence.solve<Int, Text>(0, (n, edit ways) => {
    ways.add("stop", 0)
    ways.add("go on", 1, [if n == 4 { 2 } else { n + 1 }])
  }) catch e {
    expect "{e}" == "the recurrence depends on itself: 2 -> 3 -> 4 -> 2"
    return
  }

  panic("the loop wasn't refused")
}

test "a loop of 200,000 subproblems doesn't overflow the stack" {
  size = 200_000
  circle = List.filled_by(size, n => "{n}")
  expect recurrence.solve<Int, Int>(0, (n, edit ways) => ways.add(0, 0, [
    (n + 1) % size,
  ])) fails Loop { problems: circle }
}

test "a recurrence is refused exactly when it has a loop, and that loop is real" (seed: u32) {
  tangle = model.tangled(seed)
  _ = tangle.solve() catch Loop(shown) {
    problems = shown.problems.map(text => text.to_int() else panic("a subproblem is a number"))
    expect problems.size > 0 and Set.of(problems).size == problems.size
    expect tangle.reachable().has(problems[0])
    for at, problem in problems {
      expect tangle.needs(problem, problems[(at + 1) % problems.size])
    }

    return
  }

  expect not tangle.has_loop()
}

test "just the reachable subproblems are expanded, once each, even in a loop" (seed: u32) {
  tangle = model.tangled(seed)
  var expanded = List<Int>()
  _ = recurrence.solve<Int, Int>(0, (problem, edit alternatives) => {
    expanded.push(problem)
    tangle.expand(problem, edit alternatives)
  }) catch Loop(_) {}

  expect expanded.sorted() == tangle.reachable().keys().sorted()
}
