// The user's recurrence, as `solve` has copied it. The searches in core/ only see its shape, and
// this turns their numbers back into subproblems and labels.

part of recurrence

type Table<Problem: Key + Copy + Owned + Shown, Label: Key + Copy + Owned + Shown> {
  // A subproblem's number is its position in this map.
  problems: Map<Problem, ()>,
  // The label of each alternative, by its number.
  labels: List<Label>,
  shape: Hypergraph,
}
  claim @labels.size == @shape.costs.size and @shape.is_between_problems()
  // A subproblem and a label name just one alternative.
  claim every problem in 0..@shape.size() {
    every later in 0..@labels.size {
      every earlier in 0..later {
        if @shape.offers(problem, earlier) and @shape.offers(problem, later) {
          @labels[earlier] != @labels[later]
        }
      }
    }
  }

// Gives the next subproblem these alternatives, and leaves them empty to be used again.
fn Table.add_problem(edit self, edit alternatives: Alternatives<Problem, Label>) {
  proved require are_distinct(alternatives.labels)
  claim @problems.size >= old @problems.size
  claim every known: Problem {
    if (old @problems).has(known) { @problems.position(known) == (old @problems).position(known) }
  }

  for added in alternatives.added {
    for need in alternatives.needs[added.needs_start..added.needs_end] {
      @shape.add_need(@problems.position_or_insert(need, ()))
    }

    @shape.end_alternative(added.cost)
  }

  @shape.end_problem()
  @labels.extend(alternatives.labels)
  alternatives.labels.clear()
  alternatives.added.clear()
  alternatives.needs.clear()
}

fn Table.bottom_up_order(self) -> List<u32> fails Loop {
  claim if succeeds { @shape.is_bottom_up(result) }

  // The subproblems that are shown really form a loop.
  claim if fails Loop(shown) {
    any numbers: List<u32> {
      @shape.is_loop(numbers)
        and shown.problems.size == numbers.size
        and every at, number in numbers {
          number < @problems.size and shown.problems[at] == @name_of(number)
        }
    }
  }

  @shape.bottom_up_order() catch cycle {
    fail Loop { problems: cycle.nodes.map(number => @name_of(number)) }
  }
}

fn Table.name_of(self, number: Size) -> Text { "{@problems.key_at(number)}" }

fn Table.find_step(self, problem: Problem, label: Label) -> Step? {
  claim every step: Step { @names(step, problem, label) == (result == step) }

  number = try @problems.position(problem)
  first = @shape.first_alternative(number)
  offset = try @labels[first..@shape.alternatives_end(number)].find(label)
  Step { problem: number, alternative: first + offset }
}

fn Table.problem_of(self, alternative: Size) -> read Problem {
  @problems.key_at(@shape.owner_of(alternative))
}

// Whether each alternative passes a test.
fn Table.marked_by<Problem: Key + Copy + Owned + Shown, Label: Key + Copy + Owned + Shown, E>(
  self,
  passes: fn(Problem, Label) -> Bool fails E,
) -> List<Bool> fails E {
  var is_marked = List.filled(@labels.size, false)
  for number in 0..@shape.problem_count() {
    problem = @problems.key_at(number)
    for alternative in @shape.first_alternative(number)..@shape.alternatives_end(number) {
      is_marked[alternative] = passes(problem, @labels[alternative])
    }
  }

  is_marked
}

// The definitions below are for claims, and are never compiled.

// Whether this step is the alternative that has this label, among those of this subproblem.
spec fn Table.names(self, step: Step, problem: Problem, label: Label) -> Bool {
  @shape.offers(step.problem, step.alternative)
    and step.problem < @problems.size
    and @problems.key_at(step.problem) == problem
    and @labels.get(step.alternative) == label
}

// Whether a plan for the goal chooses `label` for `problem` at least once.
spec fn Table.makes_choice(self, plan: Plan, problem: Problem, label: Label) -> Bool {
  any step: Step {
    @names(step, problem, label) and routes.takes(@shape, hypergraph.goal, plan, step)
  }
}

// Whether a tree shows this plan for the subproblem with this number, in the user's subproblems,
// labels and costs, all the way down.
spec fn Table.spells(self, shown: Tree<Problem, Label>, number: Int, plan: Plan) -> Bool {
  needs = @shape.need_list(plan.alternative)
  children = tree.children_of(shown)
  0 <= number < @problems.size
    and 0 <= plan.alternative < @labels.size
    and shown.problem() == @problems.key_at(number)
    and shown.label() == @labels[plan.alternative]
    and shown.own_cost() == @shape.own_cost(plan.alternative)
    and shown.cost() == @shape.plan_cost(plan)
    and children.size == needs.size
    and plan.parts.size == needs.size
    and every at, part in plan.parts { @spells(children[at], needs[at], part) }
}

// Whether a tree solves the goal, by the table's alternatives and at their cost.
spec fn Table.has_solution(self, shown: Tree<Problem, Label>) -> Bool {
  any plan: Plan {
    @shape.is_solved_by(hypergraph.goal, plan) and @spells(shown, hypergraph.goal, plan)
  }
}

// The same, of a solution that chooses `label` for `problem` at least once.
spec fn Table.has_solution_through(
  self,
  shown: Tree<Problem, Label>,
  problem: Problem,
  label: Label,
) -> Bool {
  any plan: Plan {
    @shape.is_solved_by(hypergraph.goal, plan)
      and @spells(shown, hypergraph.goal, plan)
      and @makes_choice(plan, problem, label)
  }
}

// Each of these trees is a solution, no two have the same tree of labels, and none is cheaper than
// an earlier one.
spec fn Table.is_ranking(self, trees: [Tree<Problem, Label>]) -> Bool {
  every at, later in trees {
    @has_solution(later) and every earlier in 0..at {
      not tree.look_alike(trees[earlier], later) and trees[earlier].cost() <= later.cost()
    }
  }
}

// No solution that's missing from these trees is cheaper than one of them.
spec fn Table.are_cheapest(self, trees: [Tree<Problem, Label>]) -> Bool {
  every plan: Plan {
    if @is_missing(plan, trees) {
      every listed in trees { listed.cost() <= @shape.plan_cost(plan) }
    }
  }
}

spec fn Table.are_all(self, trees: [Tree<Problem, Label>]) -> Bool {
  every plan: Plan { not @is_missing(plan, trees) }
}

// Whether the plan is a solution that none of these trees shows.
spec fn Table.is_missing(self, plan: Plan, trees: [Tree<Problem, Label>]) -> Bool {
  @shape.is_solved_by(hypergraph.goal, plan)
    and every listed in trees { not @spells(listed, hypergraph.goal, plan) }
}

// Whether this is one of the user's solutions, and meets these demands.
spec fn Table.allows(self, demands: [Demand], outline: Outline) -> Bool {
  outline.solves(@shape, refinement.own_origins(@shape), hypergraph.goal)
    and demand.are_met(demands, outline)
}
