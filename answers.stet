// Works out the answers that Solutions and Narrowed both give. Their public methods say what each
// one means and what's claimed of it.

part of recurrence

// What a Solutions or a Narrowed lends out to have a question answered. More is proved before
// narrowing than after, so many of the claims on its methods start with `if @narrowed is none`.
type Answers<Problem: Key + Copy + Owned + Shown, Label: Key + Copy + Owned + Shown> {
  table: read Table<Problem, Label>,
  // The shape that's searched, which is the table's own or a refinement's. The next three fields,
  // and every Step and Pick, are in its numbers.
  shape: read Hypergraph,
  bottom_up: [u32],
  best_of: [Cheapest?],
  route_to: [Route?],
  // After narrowing, this ties those numbers to the table's.
  narrowed: read Narrowed<Problem, Label>?,
}
  claim if @narrowed is none { identical(@shape, @table.shape) }
  claim cheapest.is_optimal(@shape, @best_of)
  claim routes.are_shortest(@shape, @best_of, @route_to)

fn Answers.best_cost(self) -> Int? { Int((try @best_of[hypergraph.goal]).cost) }

fn Answers.margin(self) -> i128? {
  @extra_cost_of(try routes.runner_up_step(@shape, @best_of, @route_to))
}

fn Answers.extra_cost(self, problem: Problem, label: Label) -> i128? {
  @extra_cost_of(try @step_for(try @table.find_step(problem, label)))
}

fn Answers.choices(self, problem: Problem) -> List<Choice<Label>> {
  var choices = List<Choice<Label>>()
  number = @table.problems.position(problem) else return choices
  for alternative in @table.shape.first_alternative(number)..@table.shape.alternatives_end(number) {
    step = @step_for(Step { problem: number, alternative })
    choices.push(Choice<Label> {
      label: @table.labels[alternative],
      own_cost: @table.shape.costs[alternative],
      extra_cost: if step is some(found) { @extra_cost_of(found) } else { none },
    })
  }

  choices
}

fn Answers.count(self) -> Nat {
  evaluation.count(@shape, @bottom_up, step => @extra_cost_of(step) is not none)
}

fn Answers.count_best(self) -> Nat {
  evaluation.count(@shape, @bottom_up, step => @extra_cost_of(step) == 0)
}

// The step to take for one of the table's own. Narrowing may have made many copies of it, of which
// this is the cheapest, or have left none.
fn Answers.step_for(self, own: Step) -> Step? {
  if @narrowed is some(narrowed) { narrowed.best_steps[own.alternative] } else { own }
}

// It's none if no solution takes the step.
fn Answers.extra_cost_of(self, step: Step) -> i128? {
  routes.through(@shape, @best_of, @route_to, step)?.extra_cost
}
