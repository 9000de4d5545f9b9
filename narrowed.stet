// A narrowed recurrence and its answers. Each means what it does for Solutions, among the solutions
// that are left, and is worked out by the same code in answers.stet.

part of recurrence

// The solutions of a recurrence that meet some conditions.
pub type Narrowed<Problem: Key + Copy + Owned + Shown, Label: Key + Copy + Owned + Shown> {
  table: Frozen<Table<Problem, Label>>,
  refined: Refinement,
  // These two are about the nodes of `refined`.
  best_of: List<Cheapest?>,
  route_to: List<Route?>,
  // For each of the user's alternatives, the cheapest step that stands for it in any solution.
  best_steps: List<Step?>,
  // Every condition that it has been narrowed by.
  demands: ProofOnly<List<Demand>>,
}
  // It has exactly those of the user's solutions that meet every condition, and none twice.
  claim every outline: Outline {
    @refined.has_solution(outline) == @table.allows(@demands, outline)
  }
  claim @refined.is_sound(@table.shape.costs)
  claim cheapest.is_optimal(@refined.shape, @best_of)
  claim routes.are_shortest(@refined.shape, @best_of, @route_to)

fn Narrowed.of(
  take table: Frozen<Table<Problem, Label>>,
  take refined: Refinement,
  take demands: ProofOnly<List<Demand>>,
) -> Narrowed<Problem, Label> fails CostOverflow {
  proved require refined.is_sound(table.shape.costs)
  proved require every outline: Outline {
    refined.has_solution(outline) == table.allows(demands, outline)
  }

  claim if succeeds {
    identical(result.table, old table) and identical(result.demands, old demands)
  }

  (best_of, route_to) = refined.solve() catch e {
    fail CostOverflow { problem: "{table.problem_of(e.origin)}" }
  }

  best_steps = refined.best_steps(best_of, route_to, table.labels.size)
  Narrowed { table, refined, best_of, route_to, best_steps, demands }
}

fn Narrowed.answers(self) -> Answers<Problem, Label> {
  Answers<Problem, Label> {
    table: @table,
    shape: @refined.shape,
    bottom_up: @refined.bottom_up,
    best_of: @best_of,
    route_to: @route_to,
    narrowed: self,
  }
}

// The lowest cost of any solution that's left, or none if none is.
pub fn Narrowed.best_cost(self) -> Int? {
  spec costs = @table.shape.costs
  claim every outline: Outline {
    if @table.allows(@demands, outline) { result is some(cost) and cost <= outline.cost(costs) }
  } by {
    if @refined.has_solution(outline) {
      outlines.none_is_cheaper(
        @refined.shape, @refined.origins, costs, @best_of, hypergraph.goal, outline,
      )
    }
  }

  claim if result is some(cost) {
    any outline: Outline {
      @table.allows(@demands, outline) and outline.cost(costs) == cost
    }
  } by {
    outlines.best_is_attained(
      @refined.shape, @refined.origins, costs, @best_of, @refined.bottom_up, hypergraph.goal,
    )
  }

  @answers().best_cost()
}

// The cheapest solution that's left. If the best before narrowing is left, it's that one.
pub fn Narrowed.best(self) -> Tree<Problem, Label>? { @answers().best() }

// The `limit` cheapest solutions, or all of them if there are fewer, in the order of `ranked`.
pub fn Narrowed.top(self, limit: Size) -> List<Tree<Problem, Label>> fails CostOverflow {
  @answers().top(limit)
}

// Every solution that's left once, from the cheapest up, starting with `best`. Each is only worked
// out when it's asked for.
pub fn Narrowed.ranked(self) -> NarrowedRanking<Problem, Label> {
  NarrowedRanking { ranking: @answers().ranked() }
}

// The cheapest solution that's left and costs strictly more than the narrowed best, or none if
// there's none. If several have that cost, it's the same one each time.
pub fn Narrowed.runner_up(self) -> Tree<Problem, Label>? fails CostOverflow {
  @answers().runner_up()
}

// How much more `runner_up` costs than the narrowed best, without building either.
pub fn Narrowed.margin(self) -> i128? {
  spec costs = @table.shape.costs
  claim if result is some(margin) {
    margin > 0 and @best_cost() is some(lowest) and any outline: Outline {
      @table.allows(@demands, outline) and outline.cost(costs) == lowest + margin
    }
  } by {
    if routes.runner_up_step(@refined.shape, @best_of, @route_to) is some(step) {
      routes.extra_is_attained(
        @refined.shape, @refined.origins, costs, @best_of, @route_to, @refined.bottom_up, step,
      )
    }
  }

  // Every solution that's left ties for best, or else costs at least the margin more.
  claim every outline: Outline {
    if @table.allows(@demands, outline) {
      cost = outline.cost(costs)
      @best_cost() is some(lowest)
        and (cost == lowest or (result is some(margin) and lowest + margin <= cost))
    }
  } by {
    step = routes.runner_up_step(@refined.shape, @best_of, @route_to)
    if @refined.has_solution(outline) {
      routes.no_outline_is_between(
        @refined.shape, @refined.origins, costs, @best_of, @route_to, step, hypergraph.goal,
        outline,
      )
    }
  }

  @answers().margin()
}

// The cheapest solution that's left and chooses `label` for `problem` at least once, or none if
// there's none. If `best` makes that choice, this is the same tree.
pub fn Narrowed.best_through(self, problem: Problem, label: Label) -> Tree<Problem, Label>?
    fails CostOverflow {
  @answers().best_through(problem, label)
}

// How much more than the narrowed best it costs to make this choice, or none if no solution that's
// left makes it.
pub fn Narrowed.extra_cost(self, problem: Problem, label: Label) -> i128? {
  @answers().extra_cost(problem, label)
}

// All of a subproblem's alternatives, even those that no remaining solution chooses.
pub fn Narrowed.choices(self, problem: Problem) -> List<Choice<Label>> {
  @answers().choices(problem)
}

// How many solutions are left, exactly.
pub fn Narrowed.count(self) -> Nat { @answers().count() }

// How many of them tie for the narrowed best cost.
pub fn Narrowed.count_best(self) -> Nat { @answers().count_best() }

// The sum of products that `Solutions.evaluate` describes, over the solutions that are left.
// `weigh` is only given alternatives that one of those chooses, but may be given them many times.
// A product that several of them share may be copied, so the values have to allow that.
pub fn Narrowed.evaluate<Problem: Key + Copy + Owned + Shown, Label: Key + Copy + Owned + Shown, Value: Owned + Copy, E>(
  self,
  weigh: fn(Problem, Label, Int) -> Value fails E,
  times: fn(take Value, Value) -> Value fails E,
  plus: fn(take Value, Value) -> Value fails E,
) -> Value? fails E {
  // Unlike the other answers, this has a version of its own. Only a refinement has helpers, which
  // may copy a value, and `Solutions.evaluate` has to accept values that can't be copied.
  answers = @answers()
  owners = @table.shape.owners()
  evaluation.evaluate<Value>(
    @refined.shape,
    @refined.bottom_up,
    step => answers.extra_cost_of(step) is not none,
    (step, edit values) => {
      needs = @refined.shape.needs_of(step.alternative)

      // A helper stands for none of the user's alternatives, so it has nothing to weigh.
      origin = @refined.origins[step.alternative] else return values.product(needs, times)
      problem = @table.problems.key_at(owners[origin])
      weight = weigh(problem, @table.labels[origin], @table.shape.costs[origin])
      values.multiply(weight, needs, times)
    },
    plus,
  )
}

// All of the original's subproblems, even those that no remaining solution has.
pub fn Narrowed.problems(self) -> List<Problem> { @table.problems.keys() }
