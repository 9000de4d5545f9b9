// Turns the user's description into a table, by expanding each subproblem that the goal can reach.

part of recurrence

// Collects the ways to solve one subproblem. If none is added, the subproblem has no solution.
pub type Alternatives<Problem: Copy + Owned, Label: Owned> {
  labels: List<Label>,
  added: List<Added>,
  needs: List<Problem>,
}
  claim @labels.size == @added.size

// An alternative whose needs are in Alternatives.needs[needs_start..needs_end].
type Added { cost: Int, needs_start: Size, needs_end: Size }

// Adds a way to solve the subproblem: pay `cost`, and solve each of `needs`. A subproblem that's
// listed twice is solved and paid for twice, and not always in the same way.
pub fn Alternatives.add(edit self, take label: Label, cost: Int, needs: [Problem] = []) {
  needs_start = @needs.size
  @needs.extend(needs)
  @labels.push(label)
  @added.push(Added { cost, needs_start, needs_end: @needs.size })
}

// The map of subproblems is also the queue of a breadth-first search, so there's no recursion, and
// a subproblem that many others need still has just one turn.
fn discover<Problem: Key + Copy + Owned + Shown, Label: Key + Copy + Owned + Shown, E>(
  goal: Problem,
  expand: fn(Problem, edit Alternatives<Problem, Label>) fails E,
) -> Table<Problem, Label> fails RepeatedLabel | E {
  claim if succeeds { result.problems.position(goal) == hypergraph.goal }
  claim before call_expand<Problem, Label>(current, _, _) {
    call_expand never failed
      and every call_expand<Problem, Label>(earlier, _, _) returned _ { earlier != current }
  }

  var table = Table<Problem, Label> { problems: Map(), labels: [], shape: Hypergraph.new() }
  var alternatives = Alternatives<Problem, Label> { labels: [], added: [], needs: [] }
  table.problems[goal] = ()

  var next = 0
  while next < table.problems.size {
    invariant every call_expand<Problem, Label>(done, _, _) returned _ {
      table.problems.position(done) is some(number) and number < next
    }

    problem = table.problems.key_at(next)
    call_expand(problem, edit alternatives, expand)
    if first_repeat(alternatives.labels) is some(label) {
      fail RepeatedLabel { problem: "{problem}", label: "{label}" }
    }

    table.add_problem(edit alternatives)
    next += 1
  }

  table
}

// A claim can't name a closure's calls, so every call of `expand` has to go through here.
fn call_expand<Problem: Copy + Owned, Label: Owned, E>(
  problem: Problem,
  edit alternatives: Alternatives<Problem, Label>,
  expand: fn(Problem, edit Alternatives<Problem, Label>) fails E,
) fails E {
  expand(problem, edit alternatives)
}

// Up to this many labels, comparing each pair is quicker than building a Set.
const few_labels = 16

fn first_repeat<Label: Key + Copy + Owned>(labels: [Label]) -> Label? {
  claim (result is none) == are_distinct(labels)
  claim if result is some(label) {
    any at in 0..labels.size { labels[at] == label and labels[..at].has(label) }
  }

  if labels.size <= few_labels {
    for at, label in labels {
      if labels[..at].has(label) { return label }
    }

    return none
  }

  var seen = Set<Label>()
  seen.reserve(labels.size)
  for at, label in labels {
    invariant every known in seen { labels[..at].has(known) }

    if not seen.add(label) { return label }
  }

  none
}

spec fn are_distinct<Label: Key + Copy + Owned>(labels: [Label]) -> Bool {
  every later in 0..labels.size {
    every earlier in 0..later { labels[earlier] != labels[later] }
  }
}
