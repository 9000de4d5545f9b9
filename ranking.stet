// Lists solutions from the cheapest up, as trees.

part of recurrence

// An iterator over every solution, from the cheapest up.
pub type Ranking<Problem: Key + Copy + Owned + Shown, Label: Key + Copy + Owned + Shown> {
  answers: Answers<Problem, Label>,
  ranks: Ranks,
  next_rank: Size,
  // Every tree that `next` has returned, and how each was built.
  given: ProofOnly<List<Tree<Problem, Label>>>,
  traces: ProofOnly<List<Trace>>,
}
  claim if @answers.narrowed is none { @answers.table.is_ranking(@given) }
  claim if @answers.narrowed is none { @answers.table.are_cheapest(@given) }
  claim @ranks.is_sound(@answers.shape, @answers.best_of)
  claim @given.size == @next_rank
  claim if @answers.narrowed is none { are_first_versions(@answers, @ranks, @given, @traces) }

pub Ranking<Problem, Label> is Iterator {
  // After a failure it stays where it was, so that no solution is skipped unnoticed.
  fn next(edit self) -> Tree<Problem, Label>? fails CostOverflow {
    claim identical(@answers, old @answers)
    claim identical(
      @given,
      if succeeds and result is some(next) { old @given + [next] } else { old @given },
    )

    // It only ends when it has given every solution.
    claim if succeeds and result is none and @answers.narrowed is none {
      @answers.table.are_all(@given)
    }

    if @answers.best_cost() is none
        or not @ranks.reach(@answers.shape, @answers.best_of, @next_rank) {
      proof if @answers.narrowed is none {
        first_versions_are_cheapest(@answers, @ranks, @given, @traces)
      }

      return none
    }

    found = @answers.assemble(@next_rank, :ranked(@ranks))
    @next_rank += 1
    @given = proof_only(@given + [found.tree])
    @traces = proof_only(@traces + [found.trace])
    proof if @answers.narrowed is none {
      first_versions_are_ranking(@answers, @ranks, @given, @traces)
      first_versions_are_cheapest(@answers, @ranks, @given, @traces)
    }

    found.tree
  }
}

// The same, after narrowing. It's a type of its own because less is proved of it.
pub type NarrowedRanking<Problem: Key + Copy + Owned + Shown, Label: Key + Copy + Owned + Shown> {
  ranking: Ranking<Problem, Label>,
}

pub NarrowedRanking<Problem, Label> is Iterator {
  fn next(edit self) -> Tree<Problem, Label>? fails CostOverflow { @ranking.next() }
}
