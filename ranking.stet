// Lists solutions from the cheapest up, as trees.

part of recurrence

pub type Ranking<Problem: Key + Copy + Owned + Shown, Label: Key + Copy + Owned + Shown> {
  solutions: read Solutions<Problem, Label>,
  ranks: Ranks,
  next_rank: Size,
  // Every tree that `next` has returned, and how each was built.
  given: ProofOnly<List<Tree<Problem, Label>>>,
  traces: ProofOnly<List<Trace>>,
}
  claim @solutions.table.is_ranking(@given)
  claim @solutions.table.are_cheapest(@given)
  claim @ranks.is_sound(@solutions.table.shape, @solutions.best_of)
  claim @given.size == @next_rank and @solutions.are_first_versions(@ranks, @given, @traces)

pub Ranking<Problem, Label> is Iterator {
  // After a failure it stays where it was, so that no solution is skipped unnoticed.
  fn next(edit self) -> Tree<Problem, Label>? fails CostOverflow {
    claim identical(@solutions, old @solutions)
    claim identical(
      @given,
      if succeeds and result is some(next) { old @given + [next] } else { old @given },
    )

    // It only ends when it has given every solution.
    claim if succeeds and result is none { @solutions.table.are_all(@given) }

    shape = @solutions.table.shape
    best_of = @solutions.best_of
    if @solutions.best_cost() is none or not @ranks.reach(shape, best_of, @next_rank) {
      proof first_versions_are_cheapest(@solutions, @ranks, @given, @traces)
      return none
    }

    found = @solutions.answers().assemble(@next_rank, :ranked(@ranks))
    @next_rank += 1
    @given = proof_only(@given + [found.tree])
    @traces = proof_only(@traces + [found.trace])
    proof first_versions_are_ranking(@solutions, @ranks, @given, @traces)
    proof first_versions_are_cheapest(@solutions, @ranks, @given, @traces)
    found.tree
  }
}

pub type NarrowedRanking<Problem: Key + Copy + Owned + Shown, Label: Key + Copy + Owned + Shown> {
  narrowed: read Narrowed<Problem, Label>,
  ranks: Ranks,
  next_rank: Size,
}

pub NarrowedRanking<Problem, Label> is Iterator {
  // After a failure it stays where it was, so that no solution is skipped unnoticed.
  fn next(edit self) -> Tree<Problem, Label>? fails CostOverflow {
    if @narrowed.best_cost() is none { return none }
    if not @ranks.reach(@narrowed.refined.shape, @narrowed.best_of, @next_rank) { return none }

    found = @narrowed.answers().assemble(@next_rank, :ranked(@ranks))
    @next_rank += 1
    found.tree
  }
}
