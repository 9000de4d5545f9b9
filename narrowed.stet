// A narrowed recurrence's answers. Each means what it does for Solutions, among the solutions that
// are left.

part of recurrence

// The lowest cost of any solution that's left, or none if none is.
pub fn Narrowed.best_cost(self) -> Int? { Int((try @best_of[hypergraph.goal]).cost) }

// How much more than the narrowed best it costs to make this choice, or none if no solution that's
// left makes it.
pub fn Narrowed.extra_cost(self, problem: Problem, label: Label) -> i128? {
  step = try @table.find_step(problem, label)
  @extra_cost_of(try @best_steps[step.alternative])
}

// All of a subproblem's alternatives, even those that no remaining solution chooses.
pub fn Narrowed.choices(self, problem: Problem) -> List<Choice<Label>> {
  var choices = List<Choice<Label>>()
  number = @table.problems.position(problem) else return choices
  for alternative in @table.shape.first_alternative(number)..@table.shape.alternatives_end(number) {
    choices.push(Choice<Label> {
      label: @table.labels[alternative],
      own_cost: @table.shape.costs[alternative],
      extra_cost: if @best_steps[alternative] is some(step) { @extra_cost_of(step) } else { none },
    })
  }

  choices
}

fn Narrowed.extra_cost_of(self, step: Step) -> i128? {
  routes.through(@refined.shape, @best_of, @route_to, step)?.extra_cost
}

// How many solutions are left, exactly.
pub fn Narrowed.count(self) -> Nat {
  evaluation.count(@refined.shape, @refined.bottom_up, step => @extra_cost_of(step) is not none)
}

// How many of them tie for the narrowed best cost.
pub fn Narrowed.count_best(self) -> Nat {
  evaluation.count(@refined.shape, @refined.bottom_up, step => @extra_cost_of(step) == 0)
}

// All of the original's subproblems, even those that no remaining solution has.
pub fn Narrowed.problems(self) -> List<Problem> { @table.problems.keys() }
