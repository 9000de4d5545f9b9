// The shape of a recurrence, with numbers in place of the user's subproblems and labels.
//
// Subproblems are numbered in the order that they were found, and alternatives in the order that
// they were added. Everything is in flat lists, so a table of millions takes a few allocations.

part proofs/hypergraph

import graph { Graph }

// The number of the subproblem that the user asked about.
pub const goal = 0

pub type Hypergraph {
  // Subproblem p has the alternatives from alternative_starts[p] up to alternative_starts[p + 1].
  alternative_starts: List<Size>,
  pub readonly costs: List<Int>,
  // Alternative a needs the subproblems in needs[need_starts[a]..need_starts[a + 1]].
  need_starts: List<Size>,
  needs: List<Size>,
}
  claim @alternative_starts.size > 0
  claim every start in @alternative_starts { start <= @costs.size }

pub fn Hypergraph.new() -> Hypergraph {
  Hypergraph { alternative_starts: [0], costs: [], need_starts: [0], needs: [] }
}

// Adds a need to the alternative that's being built. It may be a subproblem that comes later.
pub fn Hypergraph.add_need(edit self, problem: Size) { @needs.push(problem) }

// Ends the alternative that's being built, and adds it to the subproblem that's being built.
pub fn Hypergraph.end_alternative(edit self, cost: Int) {
  @costs.push(cost)
  @need_starts.push(@needs.size)
}

// Adds a whole alternative to the subproblem that's being built.
pub fn Hypergraph.add_alternative(edit self, cost: Int, needs: [Size]) {
  claim if (old self).is_between_alternatives() {
    @is_between_alternatives()
      and @need_list(old @costs.size) == needs
      and every earlier in 0..old @costs.size {
        @need_list(earlier) == (old self).need_list(earlier)
      }
  }

  @needs.extend(needs)
  @end_alternative(cost)
}

pub fn Hypergraph.end_problem(edit self) { @alternative_starts.push(@costs.size) }

pub fn Hypergraph.problem_count(self) -> Size { @alternative_starts.size - 1 }

pub fn Hypergraph.first_alternative(self, problem: Size) -> Size { @alternative_starts[problem] }

// One past the subproblem's last alternative.
pub fn Hypergraph.alternatives_end(self, problem: Size) -> Size { @alternative_starts[problem + 1] }

// The subproblem that has this alternative.
pub fn Hypergraph.owner_of(self, alternative: Size) -> Size {
  @alternative_starts.partition_point(start => start <= alternative) - 1
}

// The `owner_of` each alternative, without a search for each.
pub fn Hypergraph.owners(self) -> List<Size> {
  var owners = List<Size>()
  for problem in 0..@problem_count() { owners.grow_to(@alternatives_end(problem), problem) }
  owners
}

pub fn Hypergraph.needs_of(self, alternative: Size) -> [Size] {
  claim result == @need_list(alternative)

  @needs[@need_starts[alternative]..@need_starts[alternative + 1]]
}

// Returns every subproblem, each after all that it needs.
pub fn Hypergraph.bottom_up_order(self) -> List<u32> fails graph.Cycle {
  claim if succeeds { @is_bottom_up(result) }
  claim if fails graph.Cycle(cycle) { @is_loop(cycle.nodes) }

  dependencies = @dependency_graph()
  order = dependencies.reverse_toposort() catch cycle {
    // The graph package doesn't prove its cycles.
    if not @confirms_loop(cycle.nodes) { panic("the loop isn't real") }
    fail cycle
  }

  proof toposort_is_bottom_up(self, dependencies, order)
  order
}

fn Hypergraph.dependency_graph(self) -> Graph {
  claim result.node_count == @size() and @has_edges_in(result)

  var edges = Graph.new()
  for problem in 0..@problem_count() {
    spec start = edges.targets.size
    for alternative in @first_alternative(problem)..@alternatives_end(problem) {
      invariant @has_needs_in(problem, alternative, edges.targets, start, edges.targets.size)

      edges.add_all(@needs_of(alternative))
    }

    edges.end_node()
  }

  edges
}

fn Hypergraph.confirms_loop(self, problems: [u32]) -> Bool {
  claim result == @is_loop(problems)

  for at, problem in problems {
    if not @has_need(problem, problems[(at + 1) % problems.size]) { return false }
  }

  problems.size > 0
}

fn Hypergraph.has_need(self, problem: Size, need: Size) -> Bool {
  claim result == @depends_on(problem, need)

  for alternative in @first_alternative(problem)..@alternatives_end(problem) {
    if @needs_of(alternative).has(need) { return true }
  }

  false
}

// The definitions below say what a solution is, for claims. They're never compiled.

// Any way to make choices: an alternative, and a plan for each of its needs.
pub spec data Plan { alternative: Int, parts: List<Plan> }

pub spec fn Hypergraph.is_solved_by(self, problem: Int, plan: Plan) -> Bool {
  needs = @need_list(plan.alternative)
  @offers(problem, plan.alternative)
    and plan.parts.size == needs.size
    and every at, part in plan.parts { @is_solved_by(needs[at], part) }
}

pub spec fn Hypergraph.plan_cost(self, plan: Plan) -> Int {
  @own_cost(plan.alternative) + plan.parts.sum(part => @plan_cost(part))
}

// The number of subproblems.
pub spec fn Hypergraph.size(self) -> Int { @alternative_starts.size - 1 }

// Whether every alternative so far has been given to a subproblem.
pub spec fn Hypergraph.is_between_problems(self) -> Bool {
  @alternative_starts.last() == @costs.size
}

// Whether every need so far has been given to an alternative.
pub spec fn Hypergraph.is_between_alternatives(self) -> Bool {
  @need_starts.size == @costs.size + 1
    and @need_starts.last() == @needs.size
    and every start in @need_starts { start <= @needs.size }
}

pub spec fn Hypergraph.offers(self, problem: Int, alternative: Int) -> Bool {
  0 <= problem < @alternative_starts.size - 1
    and @alternative_starts[problem] <= alternative < @alternative_starts[problem + 1]
}

// The same, but an alternative that has yet to be given to a subproblem belongs to the next one.
pub spec fn Hypergraph.will_offer(self, problem: Int, alternative: Int) -> Bool {
  @offers(problem, alternative)
    or (problem == @size() and @alternative_starts[problem] <= alternative < @costs.size)
}

pub spec fn Hypergraph.own_cost(self, alternative: Int) -> Int { @costs.get(alternative) else 0 }

pub spec fn Hypergraph.need_list(self, alternative: Int) -> [Size] {
  start = @need_starts.get(alternative) else return []
  end = @need_starts.get(alternative + 1) else return []
  if start <= end <= @needs.size { @needs[start..end] } else { [] }
}

pub spec fn Hypergraph.depends_on(self, problem: Int, need: Int) -> Bool {
  any alternative in 0..@costs.size {
    @offers(problem, alternative) and any each in @need_list(alternative) { each == need }
  }
}

// Each of these subproblems depends on the next, and the last on the first.
pub spec fn Hypergraph.is_loop(self, problems: [u32]) -> Bool {
  problems.size > 0
    and every at, problem in problems { @depends_on(problem, problems[(at + 1) % problems.size]) }
}

// The order has every subproblem once, after all that it needs.
pub spec fn Hypergraph.is_bottom_up(self, order: [u32]) -> Bool {
  (every at, problem in order { problem < @size() and place(order, problem) == at })
    and (every problem in 0..@size() { place(order, problem) < order.size })
    and every problem in 0..@size() {
      every alternative in 0..@costs.size {
        if @offers(problem, alternative) {
          every need in @need_list(alternative) { place(order, need) < place(order, problem) }
        }
      }
    }
}

// Where a subproblem first is in an order, or the order's size if it isn't there.
pub spec fn place(order: [u32], problem: Int) -> Int {
  claim 0 <= result <= order.size
  claim if result < order.size { order[result] == problem }
  claim every at in 0..result { order[at] != problem }

  order.find_where(each => each == problem) else order.size
}
