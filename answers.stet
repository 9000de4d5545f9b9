// Works out the answers that Solutions and Narrowed both give. Their public methods say what each
// one means and what's claimed of it.

part of recurrence

// What a Solutions or a Narrowed lends out to have a question answered. More is proved before
// narrowing than after, so many of the claims on its methods start with `if @narrowed is none`.
// Those that a user may call for every subproblem are inline, so that lending costs them nothing.
type Answers<Problem: Key + Copy + Owned + Shown, Label: Key + Copy + Owned + Shown> {
  table: read Table<Problem, Label>,
  // The shape that's searched, which is the table's own or a refinement's. The next three fields,
  // and what the searches find, are in its numbers.
  shape: read Hypergraph,
  bottom_up: [u32],
  best_of: [Cheapest?],
  route_to: [Route?],
  // After narrowing, this ties those numbers to the table's.
  narrowed: read Narrowed<Problem, Label>?,
}
  claim if @narrowed is none { identical(@shape, @table.shape) }
  claim cheapest.is_optimal(@shape, @best_of)
  claim routes.are_shortest(@shape, @best_of, @route_to)

fn Answers.best_cost(self) -> Int? { Int((try @best_of[hypergraph.goal]).cost) }

fn Answers.best(self) -> Tree<Problem, Label>? {
  claim (result is none) == (@best_cost() is none)
  claim if @narrowed is none and result is some(best) {
    @table.has_solution(best) and best.cost() == @best_cost()
  }

  if @best_cost() is none { return none }
  found = @assemble(0, :cheapest) catch _ {
    panic("solving or narrowing has checked that the best tree's costs fit")
  }

  proof if @narrowed is none {
    derivation.version_0_is_cheapest(@shape, @best_of, found.trace.subtrees, found.trace.root)
  }

  found.tree
}

fn Answers.top(self, limit: Size) -> List<Tree<Problem, Label>> fails CostOverflow {
  var trees = List<Tree<Problem, Label>>(), ranking = @ranked()
  while trees.size < limit and ranking.next() is some(next) {
    invariant identical(trees, ranking.given) and identical(ranking.answers, self)

    trees.push(next)
  }

  trees
}

fn Answers.ranked(self) -> Ranking<Problem, Label> {
  Ranking {
    answers: self,
    ranks: Ranks.new(),
    next_rank: 0,
    given: proof_only([]),
    traces: proof_only([]),
  }
}

fn Answers.runner_up(self) -> Tree<Problem, Label>? fails CostOverflow {
  @detour(try routes.runner_up_step(@shape, @best_of, @route_to))
}

fn Answers.margin(self) -> i128? {
  @extra_cost_of(try routes.runner_up_step(@shape, @best_of, @route_to))
}

inline fn Answers.best_through(self, problem: Problem, label: Label) -> Tree<Problem, Label>?
    fails CostOverflow {
  step = try @step_for(try @table.find_step(problem, label))
  if @extra_cost_of(step) is none { return none }
  @detour(step)
}

inline fn Answers.extra_cost(self, problem: Problem, label: Label) -> i128? {
  @extra_cost_of(try @step_for(try @table.find_step(problem, label)))
}

inline fn Answers.choices(self, problem: Problem) -> List<Choice<Label>> {
  var choices = List<Choice<Label>>()
  number = @table.problems.position(problem) else return choices
  for alternative in @table.shape.first_alternative(number)..@table.shape.alternatives_end(number) {
    step = @step_for(Step { problem: number, alternative })
    choices.push(Choice<Label> {
      label: @table.labels[alternative],
      own_cost: @table.shape.costs[alternative],
      extra_cost: if step is some(found) { @extra_cost_of(found) } else { none },
    })
  }

  choices
}

fn Answers.count(self) -> Nat {
  evaluation.count(@shape, @bottom_up, step => @extra_cost_of(step) is not none)
}

fn Answers.count_best(self) -> Nat {
  evaluation.count(@shape, @bottom_up, step => @extra_cost_of(step) == 0)
}

// The step to take for one of the table's own. Narrowing may have made many copies of it, of which
// this is the cheapest, or have left none.
inline fn Answers.step_for(self, own: Step) -> Step? {
  if @narrowed is some(narrowed) { narrowed.best_steps[own.alternative] } else { own }
}

// It's none if no solution takes the step.
inline fn Answers.extra_cost_of(self, step: Step) -> i128? {
  routes.through(@shape, @best_of, @route_to, step)?.extra_cost
}

// The cheapest solution that takes this step, which some solution has to take.
fn Answers.detour(self, step: Step) -> Tree<Problem, Label> fails CostOverflow {
  spec is_ready = @narrowed is none and @shape.offers(step.problem, step.alternative)
  claim if succeeds and is_ready {
    any plan: Plan {
      routes.reaches(@shape, @best_of, @route_to, step, hypergraph.goal, plan)
        and @table.spells(result, hypergraph.goal, plan)
    }
  }

  chain = routes.detour(@shape, @route_to, step)
  found = @assemble(routes.detour_version, :detour(chain))
  proof if is_ready {
    routes.detour_reaches_target(
      @shape, @best_of, @route_to, step, found.trace.subtrees, found.trace.root,
    )
  }

  found.tree
}
