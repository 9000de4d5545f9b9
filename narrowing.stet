// Narrows a solved recurrence to the solutions that meet some conditions.

part of recurrence

// A solution has to make marked choices from `least` to `most` times, counting every occurrence.
//
// A closure can't be stored, and a stored function can't pass on a failure of any type. So `test`
// is any value of yours that says which choices are marked, and `narrow` is told how to run it.
pub data Condition<Test: Owned> { test: Test, least: Int = 0, most: Int? = none }

// No marked choice may be made.
pub fn forbid<Test: Owned>(take test: Test) -> Condition<Test> { Condition { test, most: 0 } }

// A marked choice has to be made at least once.
pub fn insist<Test: Owned>(take test: Test) -> Condition<Test> { Condition { test, least: 1 } }

// The condition at this position of the list, from 0, has a negative bound or a least above its
// most.
pub data InvalidBounds { condition: Int, least: Int, most: Int? }

InvalidBounds is Shown {
  fn text(self) -> Text {
    upper = if @most is some(most) { " and at most {most}" } else { "" }
    "condition {@condition} has invalid bounds: at least {@least}{upper}"
  }
}

// The solutions of a recurrence that meet some conditions.
pub type Narrowed<Problem: Key + Copy + Owned + Shown, Label: Key + Copy + Owned + Shown> {
  table: Frozen<Table<Problem, Label>>,
  refined: Refinement,
  // These two are about the nodes of `refined`.
  best_of: List<Cheapest?>,
  route_to: List<Route?>,
  // For each of the user's alternatives, the cheapest step that stands for it in any solution.
  best_steps: List<Step?>,
}

// Keeps the solutions that meet every condition. `marks` is given a condition's test, a subproblem
// and a label, and says whether the test marks that choice. Its failure is passed on.
pub fn Solutions.narrow<Problem: Key + Copy + Owned + Shown, Label: Key + Copy + Owned + Shown, Test: Owned, E>(
  self,
  conditions: [Condition<Test>],
  marks: fn(Test, Problem, Label) -> Bool fails E,
) -> Narrowed<Problem, Label> fails InvalidBounds | CostOverflow | E {
  // Rebuilding the table could change the order of ties.
  if conditions.is_empty() {
    return Narrowed<Problem, Label>.of(@table, Refinement.whole(@table.shape, @bottom_up))
  }

  rules = @table.rules_for(conditions, marks)
  origins = refinement.own_origins(@table.shape)
  allowed = BinaryTable.of(@table.shape, origins, @bottom_up, @best_of, rules.is_forbidden)
  Narrowed<Problem, Label>.of(@table, Refinement.of(rules.limit(allowed), @table.shape.costs))
}

// Keeps the solutions that meet these conditions too.
pub fn Narrowed.narrow<Problem: Key + Copy + Owned + Shown, Label: Key + Copy + Owned + Shown, Test: Owned, E>(
  self,
  conditions: [Condition<Test>],
  marks: fn(Test, Problem, Label) -> Bool fails E,
) -> Narrowed<Problem, Label> fails InvalidBounds | CostOverflow | E {
  if conditions.is_empty() { return self }

  rules = @table.rules_for(conditions, marks)
  allowed = BinaryTable.of(
    @refined.shape, @refined.origins, @refined.bottom_up, @best_of, rules.is_forbidden,
  )

  Narrowed<Problem, Label>.of(@table, Refinement.of(rules.limit(allowed), @table.shape.costs))
}

// Conditions, with their tests' answers for each of the user's alternatives. What's forbidden
// needn't be counted, so it all goes in one list.
type Rules { is_forbidden: List<Bool>, limits: List<Limit> }

fn Table.rules_for<Problem: Key + Copy + Owned + Shown, Label: Key + Copy + Owned + Shown, Test: Owned, E>(
  self,
  conditions: [Condition<Test>],
  marks: fn(Test, Problem, Label) -> Bool fails E,
) -> Rules fails InvalidBounds | E {
  check_bounds(conditions)
  var is_forbidden = List.filled(@labels.size, false), limits = List<Limit>()
  for condition in conditions {
    if condition.most == 0 {
      @mark(edit is_forbidden, (problem, label) => marks(condition.test, problem, label))
      continue
    }

    var is_marked = List.filled(@labels.size, false)
    @mark(edit is_marked, (problem, label) => marks(condition.test, problem, label))
    if condition.least > 0 {
      limits.push(Limit { is_marked, threshold: u64(condition.least), must_reach: true })
    }

    if condition.most is some(most) {
      limits.push(Limit { is_marked, threshold: u64(most) + 1, must_reach: false })
    }
  }

  // The small bounds go first, since they may put a large one out of reach, which makes it cheap.
  limits.sort_by(limit => limit.threshold)
  Rules { is_forbidden, limits }
}

fn check_bounds<Test: Owned>(conditions: [Condition<Test>]) fails InvalidBounds {
  claim succeeds == every condition in conditions { condition.is_valid() }
  claim if fails InvalidBounds(bad) {
    conditions.get(bad.condition) is some(named)
      and not named.is_valid()
      and every earlier in conditions[..bad.condition] { earlier.is_valid() }
  }

  for at, condition in conditions {
    if condition.least < 0 or (condition.most is some(most) and most < condition.least) {
      fail InvalidBounds { condition: at, least: condition.least, most: condition.most }
    }
  }
}

spec fn Condition.is_valid(self) -> Bool {
  @least >= 0 and if @most is some(most) { most >= 0 and @least <= most }
}

// Keeps the solutions that meet every limit.
fn Rules.limit(self, take allowed: BinaryTable) -> BinaryTable {
  for limit in @limits { allowed = limit.apply(allowed) }
  allowed
}

// Marks the alternatives that pass a test, and leaves the others as they were.
fn Table.mark<Problem: Key + Copy + Owned + Shown, Label: Key + Copy + Owned + Shown, E>(
  self,
  edit is_marked: List<Bool>,
  passes: fn(Problem, Label) -> Bool fails E,
) fails E {
  for number in 0..@shape.problem_count() {
    problem = @problems.key_at(number)
    for alternative in @shape.first_alternative(number)..@shape.alternatives_end(number) {
      if passes(problem, @labels[alternative]) { is_marked[alternative] = true }
    }
  }
}

fn Narrowed.of(
  take table: Frozen<Table<Problem, Label>>,
  take refined: Refinement,
) -> Narrowed<Problem, Label> fails CostOverflow {
  best_of = cheapest.find_all(
    refined.shape,
    refined.bottom_up,
    node => not refined.is_helper(node),
  ) catch e {
    origin = refined.first_origin(e.problem) else panic("a helper's cost isn't refused")
    fail CostOverflow { problem: "{table.problem_of(origin)}" }
  }

  route_to = routes.find_all(refined.shape, best_of, refined.bottom_up)
  best_steps = refined.best_steps(best_of, route_to, table.labels.size)
  Narrowed { table, refined, best_of, route_to, best_steps }
}
