// Narrows a choice among 100 projects, which has 710,016 subproblems, and times each step.

import recurrence { Condition, Solutions, forbid, insist }
import ./support/timing { timed }

// The next project and the money left. The label says whether the project is taken.
type Plans = Solutions<(Int, Int), Bool>

fn plans() -> Plans {
  recurrence.solve<(Int, Int), Bool>((0, 10_000), ((project, money), edit ways) => {
    if project == 100 { return ways.add(false, 0) }

    price = 20 + 137 * project % 400
    worth = price + 71 * project % 200
    ways.add(false, 0, [(project + 1, money)])
    if price <= money { ways.add(true, -worth, [(project + 1, money - price)]) }
  })
}

// The projects from `first` to `last`.
type Projects { first: Int, last: Int }

fn takes_one_of(projects: Projects, problem: (Int, Int), is_taken: Bool) -> Bool {
  is_taken and projects.first <= problem.0 <= projects.last
}

fn check(is_true: Bool, what: Str) {
  if not is_true { panic("wrong: {what}") }
}

fn main() {
  original = timed("solve", plans)
  check(original.problems().size == 710_016 and original.best_cost() == -17_416, "the original")
  check(timed("margin", () => original.margin()) == 4, "the margin")
  check(timed("runner-up", () => original.runner_up())?.cost() == -17_412, "the runner-up")

  insisted = List.filled_by(10, at => insist(Projects { first: at, last: at }))
  forbidden = List.filled_by(10, at => forbid(Projects { first: 10 + at, last: 10 + at }))
  limited = Condition { test: Projects { first: 20, last: 39 }, most: 3 }
  narrowed = timed("all 21", () => original.narrow(insisted + forbidden + [limited], takes_one_of))
  check("{timed("count", () => narrowed.count())}" == "1419642331750386800088", "the count")
  check(narrowed.best_cost() == -16_320 and "{narrowed.count_best()}" == "1", "the best cost")
  check(timed("narrowed margin", () => narrowed.margin()) == 4, "the narrowed margin")
  runner_up =
    timed("narrowed runner-up", () => narrowed.runner_up()) else panic("there's no runner-up")
  check(runner_up.cost() == -16_316, "the narrowed runner-up")
  for tree in timed("top 1000", () => narrowed.top(1000)) + [runner_up] {
    taken = tree.labels()
    check(taken[..10].all(is_taken => is_taken) and not taken[10..20].has(true), "a fixed project")
    check(taken[20..40].count(is_taken => is_taken) <= 3, "the limit")
  }

  _ = timed("forbid 10", () => original.narrow(forbidden, takes_one_of))
  unreachable = Condition { test: Projects { first: 0, last: 99 }, most: 1_000_000_000 }
  everything = timed("at most a billion", () => original.narrow([unreachable], takes_one_of))
  check(everything.best() == original.best(), "the best tree")
  check("{everything.count()}" == "{original.count()}", "the count within a billion")

  // Twenty separate limits would take 2^20 times as long if each were counted everywhere.
  rivals = List.filled_by(20, at => Condition {
    test: Projects { first: 2 * at, last: 2 * at + 1 },
    most: 1,
  })

  best = timed("20 pairs of rivals", () => original.narrow(rivals, takes_one_of)).best()
    else panic("there's no best")
  check(best.labels()[..40].chunks(2).all(pair => pair.has(false)), "a pair of rivals")
}
