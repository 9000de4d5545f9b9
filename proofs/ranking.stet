// The proof that ranked trees are in order, never repeat and skip nothing.

part of recurrence

// Whether these trees show versions 0, 1, 2 and so on of the goal.
spec fn are_first_versions<Problem: Key + Copy + Owned + Shown, Label: Key + Copy + Owned + Shown>(
  answers: Answers<Problem, Label>,
  ranks: Ranks,
  trees: [Tree<Problem, Label>],
  traces: [Trace],
) -> Bool {
  traces.size == trees.size and every version, trace in traces {
    trace.builds(answers.table.shape, version)
      and ranks.describes(answers.table.shape, answers.best_of, trace.subtrees)
      and answers.table.spells(trees[version], hypergraph.goal, trace.plan())
  }
}

// Different versions have different plans, and so different labels.
proof fn first_versions_are_ranking<Problem: Key + Copy + Owned + Shown, Label: Key + Copy + Owned + Shown>(
  answers: Answers<Problem, Label>,
  found: Ranks,
  trees: [Tree<Problem, Label>],
  traces: [Trace],
) {
  table = answers.table

  require answers.narrowed is none
  require found.is_sound(table.shape, answers.best_of),
    are_first_versions(answers, found, trees, traces)

  claim table.is_ranking(trees)

  prove every b in 0..trees.size {
    every a in 0..b { trees[a].cost() <= trees[b].cost() }
  } by {
    ranks.later_is_no_cheaper(
      found,
      table.shape,
      answers.best_of,
      traces[a].subtrees,
      traces[a].root,
      traces[b].subtrees,
      traces[b].root,
    )
  }

  prove every at in 0..trees.size {
    table.shape.is_solved_by(hypergraph.goal, traces[at].plan())
  } by {
    ranks.version_is_solution(
      found,
      table.shape,
      answers.best_of,
      traces[at].subtrees,
      traces[at].root,
    )
  }

  prove every b in 0..trees.size {
    every a in 0..b { not tree.look_alike(trees[a], trees[b]) }
  } by {
    if tree.look_alike(trees[a], trees[b]) {
      labels_decide_plan(
        table,
        hypergraph.goal,
        trees[a],
        traces[a].plan(),
        trees[b],
        traces[b].plan(),
      )
      ranks.plan_decides_version(
        found,
        table.shape,
        answers.best_of,
        traces[a].subtrees,
        traces[a].root,
        traces[b].subtrees,
        traces[b].root,
      )
    }
  }
}

// A solution that's missing has a later version, so there's none once the versions have run out.
proof fn first_versions_are_cheapest<Problem: Key + Copy + Owned + Shown, Label: Key + Copy + Owned + Shown>(
  answers: Answers<Problem, Label>,
  found: Ranks,
  trees: [Tree<Problem, Label>],
  traces: [Trace],
) {
  table = answers.table
  have_run_out = answers.best_of[hypergraph.goal] is none
    or (found.has_ended(hypergraph.goal) and found.found_count(hypergraph.goal) <= trees.size)

  require answers.narrowed is none
  require found.is_sound(table.shape, answers.best_of),
    are_first_versions(answers, found, trees, traces)

  claim table.are_cheapest(trees)
  claim if have_run_out { table.are_all(trees) }

  prove every plan: Plan {
    if table.is_missing(plan, trees) {
      not have_run_out and every listed in trees { listed.cost() <= table.shape.plan_cost(plan) }
    }
  } by {
    cheapest.no_plan_is_cheaper(table.shape, answers.best_of, hypergraph.goal, plan)
    ranks.first_versions_skip_nothing(found, table.shape, answers.best_of, traces, plan)
  }
}

// By induction on the plan: a label names just one of its subproblem's alternatives.
proof fn labels_decide_plan<Problem: Key + Copy + Owned + Shown, Label: Key + Copy + Owned + Shown>(
  table: Table<Problem, Label>,
  number: Int,
  left: Tree<Problem, Label>,
  a: Plan,
  right: Tree<Problem, Label>,
  b: Plan,
) {
  require table.shape.is_solved_by(number, a), table.spells(left, number, a)
  require table.shape.is_solved_by(number, b), table.spells(right, number, b)
  require tree.look_alike(left, right)
  claim identical(a, b)

  // The two roots have the same label.
  prove a.alternative == b.alternative

  needs = table.shape.need_list(a.alternative)
  prove every at in 0..needs.size { identical(a.parts[at], b.parts[at]) } by {
    labels_decide_plan(
      table,
      needs[at],
      tree.children_of(left)[at],
      a.parts[at],
      tree.children_of(right)[at],
      b.parts[at],
    )
  }
}
