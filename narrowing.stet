// Narrows a solved recurrence to the solutions that meet some conditions.

part of recurrence

// A closure can't be stored, and a stored function can't pass on a failure of any type. So `test`
// is any value of yours that says which choices are marked, and `narrow` is told how to run it.
pub data Condition<Test: Owned> { test: Test }

// No marked choice may be made.
pub fn forbid<Test: Owned>(take test: Test) -> Condition<Test> { Condition { test } }

// The solutions of a recurrence that meet some conditions.
pub type Narrowed<Problem: Key + Copy + Owned + Shown, Label: Key + Copy + Owned + Shown> {
  table: Frozen<Table<Problem, Label>>,
  refined: Refinement,
  // These two are about the nodes of `refined`.
  best_of: List<Cheapest?>,
  route_to: List<Route?>,
  // For each of the user's alternatives, the cheapest step that stands for it in any solution.
  best_steps: List<Step?>,
}

// Keeps the solutions that meet every condition. `marks` is given a condition's test, a subproblem
// and a label, and says whether the test marks that choice. Its failure is passed on.
pub fn Solutions.narrow<Problem: Key + Copy + Owned + Shown, Label: Key + Copy + Owned + Shown, Test: Owned, E>(
  self,
  conditions: [Condition<Test>],
  marks: fn(Test, Problem, Label) -> Bool fails E,
) -> Narrowed<Problem, Label> fails CostOverflow | E {
  var is_forbidden = List.filled(@table.labels.size, false)
  for condition in conditions {
    @table.mark(edit is_forbidden, (problem, label) => marks(condition.test, problem, label))
  }

  left = BinaryTable.of(@table.shape, @bottom_up, @best_of, users => users, is_forbidden)
  Narrowed<Problem, Label>.of(@table, Refinement.of(left, @table.shape.costs))
}

// Marks the alternatives that pass a test, and leaves the others as they were.
fn Table.mark<Problem: Key + Copy + Owned + Shown, Label: Key + Copy + Owned + Shown, E>(
  self,
  edit is_marked: List<Bool>,
  passes: fn(Problem, Label) -> Bool fails E,
) fails E {
  for number in 0..@shape.problem_count() {
    problem = @problems.key_at(number)
    for alternative in @shape.first_alternative(number)..@shape.alternatives_end(number) {
      if passes(problem, @labels[alternative]) { is_marked[alternative] = true }
    }
  }
}

fn Narrowed.of(
  take table: Frozen<Table<Problem, Label>>,
  take refined: Refinement,
) -> Narrowed<Problem, Label> fails CostOverflow {
  best_of = cheapest.find_all(
    refined.shape,
    refined.bottom_up,
    node => refined.first_origin(node) is not none,
  ) catch e {
    origin = refined.first_origin(e.problem) else panic("a helper's cost isn't refused")
    fail CostOverflow { problem: table.name_of(table.shape.owner_of(origin)) }
  }

  route_to = routes.find_all(refined.shape, best_of, refined.bottom_up)
  best_steps = refined.best_steps(best_of, route_to, table.labels.size)
  Narrowed { table, refined, best_of, route_to, best_steps }
}
