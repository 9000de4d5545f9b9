// A solved recurrence, what each of its answers means, and what's claimed of it. They're worked out
// in answers.stet, which Narrowed shares.

part of recurrence

// Every solution of a recurrence, held as the table of its subproblems.
pub type Solutions<Problem: Key + Copy + Owned + Shown, Label: Key + Copy + Owned + Shown> {
  table: Frozen<Table<Problem, Label>>,
  bottom_up: List<u32>,
  best_of: List<Cheapest?>,
  route_to: List<Route?>,
}
  claim @table.shape.is_bottom_up(@bottom_up)
  claim cheapest.is_optimal(@table.shape, @best_of)
  claim every entry in @best_of {
    if entry is some(best) { Int.of(best.cost) is not none }
  }
  claim routes.are_shortest(@table.shape, @best_of, @route_to)

fn Solutions.answers(self) -> Answers<Problem, Label> {
  Answers<Problem, Label> {
    table: @table,
    shape: @table.shape,
    bottom_up: @bottom_up,
    best_of: @best_of,
    route_to: @route_to,
    narrowed: none,
  }
}

// The lowest cost of any solution, or none if there's no solution.
pub fn Solutions.best_cost(self) -> Int? {
  claim every plan: Plan {
    if @table.shape.is_solved_by(hypergraph.goal, plan) {
      result is some(cost) and cost <= @table.shape.plan_cost(plan)
    }
  } by {
    cheapest.no_plan_is_cheaper(@table.shape, @best_of, hypergraph.goal, plan)
  }

  @answers().best_cost()
}

// The cheapest solution, or none if there's no solution. Where a subproblem's alternatives tie, it
// uses the one that was added first.
pub fn Solutions.best(self) -> Tree<Problem, Label>? {
  claim (result is none) == (@best_cost() is none)
  claim if result is some(best) { @table.has_solution(best) and best.cost() == @best_cost() }

  @answers().best()
}

// The `limit` cheapest solutions, or all of them if there are fewer, in the order of `ranked`.
pub fn Solutions.top(self, limit: Size) -> List<Tree<Problem, Label>> fails CostOverflow {
  claim if succeeds { result.size <= limit and @table.is_ranking(result) }
  claim if succeeds { @table.are_cheapest(result) }
  claim if succeeds and result.size < limit { @table.are_all(result) }

  @answers().top(limit)
}

// Every solution once, from the cheapest up, starting with `best`. Each is only worked out when
// it's asked for, so a loop can run until it finds one that it likes.
pub fn Solutions.ranked(self) -> Ranking<Problem, Label> {
  // So all of Ranking's claims apply to it, and are about this table.
  claim result.answers.narrowed is none and identical(result.answers.table, @table)

  @answers().ranked()
}

// The cheapest solution that costs strictly more than the best, or none if no solution does. If
// several have that cost, it's the same one each time.
pub fn Solutions.runner_up(self) -> Tree<Problem, Label>? fails CostOverflow {
  claim if succeeds and result is some(second) {
    @table.has_solution(second) and @best_cost() is some(lowest) and lowest < second.cost()
  }

  // Every solution ties for best, or else costs at least as much as this one.
  claim every plan: Plan {
    if succeeds and @table.shape.is_solved_by(hypergraph.goal, plan) {
      cost = @table.shape.plan_cost(plan)
      @best_cost() == cost or (result is some(second) and second.cost() <= cost)
    }
  } by {
    chosen = routes.runner_up_step(@table.shape, @best_of, @route_to)
    routes.no_plan_is_between(@table.shape, @best_of, @route_to, chosen, hypergraph.goal, plan)
  }

  claim if succeeds and @margin() returns margin {
    if result is some(second) {
      @best_cost() is some(lowest) and margin == second.cost() - lowest
    } else {
      margin is none
    }
  }

  @answers().runner_up()
}

// How much more `runner_up` costs than `best`, without building either. The gap between two costs
// may not fit in an Int.
pub fn Solutions.margin(self) -> i128? {
  // Some solution has that cost, even if `runner_up` can't build it.
  claim if result is some(margin) {
    margin > 0 and @best_cost() is some(lowest) and any outline: Outline {
      @table.allows([], outline) and outline.cost(@table.shape.costs) == lowest + margin
    }
  } by {
    shape = @table.shape
    if routes.runner_up_step(shape, @best_of, @route_to) is some(step) {
      origins = refinement.own_origins(shape)
      routes.extra_is_attained(shape, origins, shape.costs, @best_of, @route_to, @bottom_up, step)
    }
  }

  // Every solution ties for best, or else costs at least the margin more.
  claim every plan: Plan {
    if @table.shape.is_solved_by(hypergraph.goal, plan) {
      cost = @table.shape.plan_cost(plan)
      @best_cost() is some(lowest)
        and (cost == lowest or (result is some(margin) and lowest + margin <= cost))
    }
  } by {
    step = routes.runner_up_step(@table.shape, @best_of, @route_to)
    routes.no_plan_is_between(@table.shape, @best_of, @route_to, step, hypergraph.goal, plan)
  }

  @answers().margin()
}

// The cheapest solution that chooses `label` for `problem` at least once, or none if no solution
// does. If `best` makes that choice, this is the same tree.
pub fn Solutions.best_through(self, problem: Problem, label: Label) -> Tree<Problem, Label>?
    fails CostOverflow {
  // With the claim on `extra_cost`, no solution that makes the choice is cheaper than this one.
  claim if succeeds { (result is none) == (@extra_cost(problem, label) is none) }
  claim if succeeds and result is some(through) {
    @table.has_solution_through(through, problem, label)
      and @best_cost() is some(lowest)
      and @extra_cost(problem, label) == through.cost() - lowest
  }

  @answers().best_through(problem, label)
}

// How much more `best_through` costs than `best`, without building either. The gap between two
// costs may not fit in an Int.
pub fn Solutions.extra_cost(self, problem: Problem, label: Label) -> i128? {
  // No solution that makes the choice costs less extra.
  claim every plan: Plan {
    if @table.shape.is_solved_by(hypergraph.goal, plan)
        and @table.makes_choice(plan, problem, label) {
      result is some(extra)
        and @best_cost() is some(lowest)
        and lowest + extra <= @table.shape.plan_cost(plan)
    }
  } by {
    if @table.find_step(problem, label) is some(step) {
      routes.no_plan_through_is_cheaper(
        @table.shape, @best_of, @route_to, hypergraph.goal, plan, step,
      )
    }
  }

  @answers().extra_cost(problem, label)
}

// A subproblem's alternatives, in the order that they were added. It's empty for a subproblem that
// the goal can't reach.
pub fn Solutions.choices(self, problem: Problem) -> List<Choice<Label>> {
  claim every choice in result { choice.extra_cost == @extra_cost(problem, choice.label) }

  // They're all of the subproblem's alternatives, and no others.
  claim every label: Label {
    if @table.find_step(problem, label) is not none {
      any choice in result { choice.label == label }
    }
  }

  claim every choice in result {
    @table.find_step(problem, choice.label) is some(step)
      and choice.own_cost == @table.shape.own_cost(step.alternative)
  }

  @answers().choices(problem)
}

// How many solutions there are, exactly. The number's size can double with each level of a
// recurrence that branches, so for a huge one, use `evaluate` to count by a modulus.
pub fn Solutions.count(self) -> Nat { @answers().count() }

// How many solutions tie for the best cost.
pub fn Solutions.count_best(self) -> Nat { @answers().count_best() }

// Answers a question of your own. A solution's value is the product of its alternatives' weights,
// and this returns the sum of those values, or none if there's no solution.
//
// `weigh` is given an alternative's subproblem, label and own cost, once for each alternative that
// some solution chooses. Both operations have to be associative, `plus` has to be commutative, and
// `times` has to distribute over it. A product is taken in the order of `Tree.walk`.
pub fn Solutions.evaluate<Problem: Key + Copy + Owned + Shown, Label: Key + Copy + Owned + Shown, Value: Owned, E>(
  self,
  weigh: fn(Problem, Label, Int) -> Value fails E,
  times: fn(take Value, Value) -> Value fails E,
  plus: fn(take Value, Value) -> Value fails E,
) -> Value? fails E {
  // This isn't shared with `Narrowed.evaluate`, which needs values that can be copied.
  answers = @answers()
  evaluation.evaluate<Value>(
    @table.shape,
    @bottom_up,
    step => answers.extra_cost_of(step) is not none,
    (step, edit values) => {
      problem = @table.problems.key_at(step.problem)
      weight = weigh(problem, @table.labels[step.alternative], @table.shape.costs[step.alternative])
      values.multiply(weight, @table.shape.needs_of(step.alternative), times)
    },
    plus,
  )
}

// The subproblems in the order that they were expanded, which starts with the goal.
pub fn Solutions.problems(self) -> List<Problem> { @table.problems.keys() }
