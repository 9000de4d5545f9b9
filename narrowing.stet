// Narrows a solved recurrence to the solutions that meet some conditions.
//
// A list of conditions becomes a narrowed table in these steps:
// 1. `demands_of` runs each Condition's test on every alternative. The answers and the bounds make
//    a Demand, which is the same condition with none of the user's types in it.
// 2. Demands (core/demand.stet) collects those. It keeps one list of all that's forbidden, and a
//    Limit for each other bound, so a condition with a least and a most has two.
// 3. `Demands.apply` copies the table into a BinaryTable (core/binary.stet), without what's
//    forbidden. Helper nodes split up any alternative that has more than two needs.
// 4. Each Limit (core/limits.stet) makes another BinaryTable from the last, by splitting its nodes
//    by their counts of marked choices, and dropping the counts that break the bound.
// 5. The last one becomes a Refinement (core/refinement.stet). That's a Hypergraph again, so the
//    usual searches run on it, and it knows which of the user's alternatives each of its own is.
//
// Narrowing again takes the same steps, with the Refinement as the table that's copied.

part of recurrence

// A solution has to make marked choices from `least` to `most` times, counting every occurrence.
//
// A closure can't be stored, and a stored function can't pass on a failure of any type. So `test`
// is any value of yours that says which choices are marked, and `narrow` is told how to run it.
pub data Condition<Test: Owned> { test: Test, least: Int = 0, most: Int? = none }

// No marked choice may be made.
pub fn forbid<Test: Owned>(take test: Test) -> Condition<Test> { Condition { test, most: 0 } }

// A marked choice has to be made at least once.
pub fn insist<Test: Owned>(take test: Test) -> Condition<Test> { Condition { test, least: 1 } }

// Keeps the solutions that meet every condition. `marks` is given a condition's test, a subproblem
// and a label, and says whether the test marks that choice. Its failure is passed on.
pub fn Solutions.narrow<Problem: Key + Copy + Owned + Shown, Label: Key + Copy + Owned + Shown, Test: Owned, E>(
  self,
  conditions: [Condition<Test>],
  marks: fn(Test, Problem, Label) -> Bool fails E,
) -> Narrowed<Problem, Label> fails InvalidBounds | CostOverflow | E {
  claim if succeeds {
    identical(result.table, @table) and follow(result.demands, [], conditions)
  }

  wanted = demands_of(@table, conditions, marks)
  demands = wanted.added
  shape = @table.shape
  origins = refinement.own_origins(shape)

  // Rebuilding the table could change the order of ties, which an empty list mustn't do.
  refined = if conditions.is_empty() {
    Refinement { shape, bottom_up: @bottom_up, origins }
  } else {
    wanted.apply(shape, origins, @bottom_up, @best_of, shape.costs)
  }

  Narrowed<Problem, Label>.of(@table, refined, demands)
}

// Keeps the solutions that meet these conditions too.
pub fn Narrowed.narrow<Problem: Key + Copy + Owned + Shown, Label: Key + Copy + Owned + Shown, Test: Owned, E>(
  self,
  conditions: [Condition<Test>],
  marks: fn(Test, Problem, Label) -> Bool fails E,
) -> Narrowed<Problem, Label> fails InvalidBounds | CostOverflow | E {
  claim if succeeds {
    identical(result.table, @table) and follow(result.demands, @demands, conditions)
  }

  if conditions.is_empty() { return self }

  wanted = demands_of(@table, conditions, marks)
  demands: ProofOnly<List<Demand>> = proof_only(@demands + wanted.added)
  refined =
    wanted.apply(@refined.shape, @refined.origins, @refined.bottom_up, @best_of, @table.shape.costs)
  Narrowed<Problem, Label>.of(@table, refined, demands)
}

fn demands_of<Problem: Key + Copy + Owned + Shown, Label: Key + Copy + Owned + Shown, Test: Owned, E>(
  table: Table<Problem, Label>,
  conditions: [Condition<Test>],
  marks: fn(Test, Problem, Label) -> Bool fails E,
) -> Demands fails InvalidBounds | E {
  claim if succeeds { follow(result.added, [], conditions) }

  check_bounds(conditions)
  var wanted = Demands.new(table.labels.size)
  for condition in conditions {
    is_marked = table.marked_by((problem, label) => marks(condition.test, problem, label))
    wanted.add(Demand { is_marked, least: condition.least, most: condition.most })
  }

  wanted
}

fn check_bounds<Test: Owned>(conditions: [Condition<Test>]) fails InvalidBounds {
  claim succeeds == every condition in conditions { condition.is_valid() }
  claim if fails InvalidBounds(bad) {
    conditions.get(bad.condition) is some(named)
      and not named.is_valid()
      and every earlier in conditions[..bad.condition] { earlier.is_valid() }
  }

  for at, condition in conditions {
    if condition.least < 0 or (condition.most is some(most) and most < condition.least) {
      fail InvalidBounds { condition: at, least: condition.least, most: condition.most }
    }
  }
}

spec fn Condition.is_valid(self) -> Bool {
  @least >= 0 and if @most is some(most) { most >= 0 and @least <= most }
}

// Whether `demands` has the earlier ones, and then one with the bounds of each condition.
spec fn follow<Test: Owned>(
  demands: [Demand],
  earlier: [Demand],
  conditions: [Condition<Test>],
) -> Bool {
  demands.size == earlier.size + conditions.size
    and earlier.is_prefix_of(demands)
    and every at, condition in conditions {
      demands[earlier.size + at].least == condition.least
        and demands[earlier.size + at].most == condition.most
    }
}
