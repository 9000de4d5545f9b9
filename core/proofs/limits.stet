// The proof that a limit keeps just the solutions that meet it.

part of limits

spec fn Limit.capped(self, count: Int) -> Int { min(count, Int(@threshold)) }

spec fn Limit.sum_with(self, join: Join, a: Int, b: Int) -> Int {
  @capped(outlines.mark_of(join.origin, @is_marked) + a + b)
}

spec fn Span.has(self, count: Int) -> Bool { @low <= count <= @high }

// Whether `whole` spans the join's own choice together with any two counts from `a` and `b`.
spec fn Limit.spans(self, whole: Span, join: Join, a: Span, b: Span) -> Bool {
  whole.low <= @sum_with(join, a.low, b.low) and @sum_with(join, a.high, b.high) <= whole.high
}

spec fn Limit.are_inside(self, given: BinaryTable, inside: [Span]) -> Bool {
  inside.size == given.node_count
    and inside.get(no_need) == Span { low: 0, high: 0 }
    and (every span in inside { span.high <= @threshold })
    and every join in given.joins { @is_inside(inside, join) }
}

spec fn Limit.is_inside(self, inside: [Span], join: Join) -> Bool {
  max(join.node, max(join.left, join.right)) < inside.size
    and @spans(inside[join.node], join, inside[join.left], inside[join.right])
}

spec fn Limit.are_outside(
  self,
  given: BinaryTable,
  goal: Size,
  inside: [Span],
  outside: [Span?],
) -> Bool {
  outside.size == given.node_count
    and goal < outside.size
    and outside[goal] == Span { low: 0, high: 0 }
    and every join in given.joins { @is_outside(inside, outside, join) }
}

spec fn Limit.is_outside(self, inside: [Span], outside: [Span?], join: Join) -> Bool {
  max(join.node, max(join.left, join.right)) < outside.size
    and if outside[join.node] is some(above) {
      max(join.left, join.right) < inside.size
        and outside[join.left] is some(left)
        and outside[join.right] is some(right)
        and @spans(left, join, above, inside[join.right])
        and @spans(right, join, above, inside[join.left])
    }
}

spec fn start_with_no_need(shares: Map<Share, ()>) -> Bool {
  shares.size > 0
    and shares.key_at(no_need).old_node == no_need
    and shares.key_at(no_need).count == 0
    and every node in 1..shares.size { shares.key_at(node).old_node != no_need }
}

// The shares are in the order of their old nodes, and each join only needs earlier ones.
spec fn Split.is_tidy(self) -> Bool {
  start_with_no_need(@shares)
    and (every node in 0..@shares.size { @shares.key_at(node).old_node < @starts.size })
    and (every old_node, start in @starts {
      start <= @shares.size and every node in 0..@shares.size {
        (node >= start) == (@shares.key_at(node).old_node >= old_node)
      }
    })
    and every join in @joins {
      join.node < @shares.size and join.has_needs_before(join.node)
    }
}

// The count that's kept for an old join, if its needs are these two shares.
spec fn Survey.kept_for(self, join: Join, left: Share, right: Share) -> Int? {
  if left.old_node != join.left or right.old_node != join.right { return none }
  if join.node >= @inside.size or join.node >= @outside.size { return none }

  around = @outside[join.node] else return none
  total = @limit.sum_with(join, left.count, right.count)
  if not @limit.may_allow(total, around) { return none }
  if total + around.low < @limit.threshold <= total + around.high { return total }
  if @limit.must_reach { @inside[join.node].high } else { @inside[join.node].low }
}

// Whether the rest of a solution could make this count meet the limit.
spec fn Limit.may_allow(self, count: Int, around: Span) -> Bool {
  if @must_reach { count + around.high >= @threshold } else { count + around.low < @threshold }
}

// Whether two counts get the same verdict, whatever the rest of a solution adds.
spec fn Limit.are_alike(self, a: Int, b: Int, around: Span) -> Bool {
  a == b or min(a, b) + around.low >= @threshold or max(a, b) + around.high < @threshold
}

// Whether `made` is one of the joins that an old one is split into.
spec fn Survey.splits(self, join: Join, shares: Map<Share, ()>, made: Join) -> Bool {
  max(made.node, max(made.left, made.right)) < shares.size
    and made.origin == join.origin
    and shares.key_at(made.node).old_node == join.node
    and @kept_for(join, shares.key_at(made.left), shares.key_at(made.right)) is some(count)
    and shares.key_at(made.node).count == count
}

// Whether all the joins that an old one is split into are among `joins`.
spec fn Survey.covers(self, join: Join, shares: Map<Share, ()>, joins: [Join]) -> Bool {
  every left in 0..shares.size {
    every right in 0..shares.size { @covers_pair(join, shares, joins, left, right) }
  }
}

spec fn Survey.covers_pair(
  self,
  join: Join,
  shares: Map<Share, ()>,
  joins: [Join],
  left: Int,
  right: Int,
) -> Bool {
  if 0 <= left < shares.size
      and 0 <= right < shares.size
      and @kept_for(join, shares.key_at(left), shares.key_at(right)) is not none {
    any made in joins {
      made.left == left and made.right == right and @splits(join, shares, made)
    }
  }
}

// The new joins are all that the old ones are split into, and no others.
spec fn Survey.splits_all(self, given: [Join], shares: Map<Share, ()>, joins: [Join]) -> Bool {
  (every made in joins {
    any join in given { @splits(join, shares, made) }
  }) and every join in given { @covers(join, shares, joins) }
}

// Nothing has been added but shares of this join's node, and different joins that it's split into.
spec fn Survey.has_split_some(self, join: Join, earlier: Split, now: Split) -> Bool {
  now.is_tidy()
    and now.starts.size == join.node + 1
    and earlier.joins.is_prefix_of(now.joins)
    and earlier.shares.size <= now.shares.size
    and (every node in 0..earlier.shares.size {
      now.shares.key_at(node) == earlier.shares.key_at(node)
    })
    and (every node in earlier.shares.size..now.shares.size {
      now.shares.key_at(node).old_node == join.node
    })
    and every at in earlier.joins.size..now.joins.size {
      @splits(join, now.shares, now.joins[at])
        and every other in earlier.joins.size..at { now.joins[other] != now.joins[at] }
    }
}

// The join has been split for just the pairs of shares that come before this one.
spec fn Survey.has_split_before(
  self,
  join: Join,
  earlier: Split,
  now: Split,
  left: Int,
  right: Int,
) -> Bool {
  @has_split_some(join, earlier, now)
    and (every at in earlier.joins.size..now.joins.size {
      now.joins[at].left < left or (now.joins[at].left == left and now.joins[at].right < right)
    })
    and every a in 0..now.shares.size {
      every b in 0..now.shares.size {
        if a < left or (a == left and b < right) { @covers_pair(join, now.shares, now.joins, a, b) }
      }
    }
}

// All that's known once `given` has been split into `kept`.
spec fn Survey.has_split(
  self,
  given: BinaryTable,
  shares: Map<Share, ()>,
  kept: BinaryTable,
) -> Bool {
  given.is_ordered()
    and given.goal is some(goal)
    and @limit.are_inside(given, @inside)
    and @limit.are_outside(given, goal, @inside, @outside)
    and start_with_no_need(shares)
    and @splits_all(given.joins, shares, kept.joins)
}

proof fn count_is_inside(
  limit: Limit,
  given: BinaryTable,
  inside: [Span],
  node: Int,
  outline: Outline,
) {
  require limit.are_inside(given, inside), given.solves(node, outline)
  claim 0 <= node < inside.size and inside[node].has(limit.capped(outline.times(limit.is_marked)))

  if outline is :joined(_, left, right) {
    prove every join in given.joins {
      if given.fits(join, outline) and join.node == node {
        0 <= node < inside.size and inside[node].has(limit.capped(outline.times(limit.is_marked)))
      }
    } by {
      count_is_inside(limit, given, inside, join.left, left)
      count_is_inside(limit, given, inside, join.right, right)
    }
  }
}

// The outline solves the share's old node, and its true count is as good as the one that's kept.
spec fn Survey.belongs(self, given: BinaryTable, share: Share, outline: Outline) -> Bool {
  given.solves(share.old_node, outline)
    and share.old_node < min(@inside.size, @outside.size)
    and @inside[share.old_node].has(share.count)
    and if @outside[share.old_node] is some(around) and around.low <= around.high {
      @limit.are_alike(@limit.capped(outline.times(@limit.is_marked)), share.count, around)
        and (share.old_node == no_need or @limit.may_allow(share.count, around))
    }
}

// By induction on the outline: the counts of its two needs can be replaced one at a time.
proof fn solution_belongs(
  survey: Survey,
  given: BinaryTable,
  shares: Map<Share, ()>,
  kept: BinaryTable,
  node: Int,
  outline: Outline,
) {
  require survey.has_split(given, shares, kept), kept.solves(node, outline)
  claim 0 <= node < shares.size and survey.belongs(given, shares.key_at(node), outline)

  if outline is :joined(_, left, right) {
    prove every made in kept.joins {
      every join in given.joins {
        if made.node == node and kept.fits(made, outline) and survey.splits(join, shares, made) {
          survey.belongs(given, shares.key_at(node), outline)
        }
      }
    } by {
      solution_belongs(survey, given, shares, kept, made.left, left)
      solution_belongs(survey, given, shares, kept, made.right, right)

      // The true count of each need is within the span that the other was judged against.
      count_is_inside(survey.limit, given, survey.inside, join.left, left)
      count_is_inside(survey.limit, given, survey.inside, join.right, right)  // And the other way.
    }
  }
}

spec fn has_share_for(
  shares: Map<Share, ()>,
  kept: BinaryTable,
  old_node: Int,
  outline: Outline,
) -> Bool {
  any node in 0..shares.size {
    shares.key_at(node).old_node == old_node and kept.solves(node, outline)
  }
}

// By induction on the outline: if it may be part of an allowed solution, so may each of its needs.
proof fn solution_has_share(
  survey: Survey,
  given: BinaryTable,
  shares: Map<Share, ()>,
  kept: BinaryTable,
  old_node: Size,
  outline: Outline,
) {
  require survey.has_split(given, shares, kept), given.solves(old_node, outline)
  require old_node < survey.outside.size
    and survey.outside[old_node] is some(around)
    and around.low <= around.high
    and (outline is :empty
      or survey.limit.may_allow(survey.limit.capped(outline.times(survey.limit.is_marked)), around))
  claim has_share_for(shares, kept, old_node, outline)

  if outline is :joined(_, left, right) {
    prove every join in given.joins {
      if given.fits(join, outline) and join.node == old_node {
        has_share_for(shares, kept, old_node, outline)
      }
    } by {
      count_is_inside(survey.limit, given, survey.inside, join.left, left)
      count_is_inside(survey.limit, given, survey.inside, join.right, right)
      solution_has_share(survey, given, shares, kept, join.left, left)
      solution_has_share(survey, given, shares, kept, join.right, right)
      prove every a in 0..shares.size {
        every b in 0..shares.size {
          if shares.key_at(a).old_node == join.left
              and kept.solves(a, left)
              and shares.key_at(b).old_node == join.right
              and kept.solves(b, right) {
            has_share_for(shares, kept, old_node, outline)
          }
        }
      } by {
        solution_belongs(survey, given, shares, kept, a, left)
        solution_belongs(survey, given, shares, kept, b, right)
        prove survey.kept_for(join, shares.key_at(a), shares.key_at(b)) is not none
        prove survey.covers_pair(join, shares, kept.joins, a, b)
      }
    }
  }
}

// Nothing is outside the goal, so each of its counts is dropped or else merged into one share.
proof fn goal_keeps_just_allowed(
  survey: Survey,
  given: BinaryTable,
  shares: Map<Share, ()>,
  kept: BinaryTable,
  outline: Outline,
) {
  require survey.has_split(given, shares, kept)
  require given.goal is some(goal)
    and kept.goal == shares.position(Share {
      old_node: goal,
      count: if survey.limit.must_reach {
        survey.inside[goal].high
      } else {
        survey.inside[goal].low
      },
    })

  claim kept.has_solution(outline) == (given.has_solution(outline) and survey.limit.allows(outline))

  if kept.goal is some(node) and kept.solves(node, outline) {
    solution_belongs(survey, given, shares, kept, node, outline)
  }

  if given.goal is some(goal) and given.solves(goal, outline) and survey.limit.allows(outline) {
    solution_has_share(survey, given, shares, kept, goal, outline)
  }
}

// By induction on the outline: two joins that fit it were split from the same one, and for the same
// two shares.
proof fn joins_are_same(
  survey: Survey,
  given: BinaryTable,
  shares: Map<Share, ()>,
  kept: BinaryTable,
  a: Join,
  b: Join,
  outline: Outline,
) {
  require survey.has_split(given, shares, kept), given.has_no_repeat()
  require kept.joins.has(a), kept.joins.has(b), kept.fits(a, outline), kept.fits(b, outline)
  require a.node < shares.size,
    b.node < shares.size,
    shares.key_at(a.node).old_node == shares.key_at(b.node).old_node
  claim a == b

  if outline is :joined(_, left, right) {
    solution_belongs(survey, given, shares, kept, a.left, left)
    solution_belongs(survey, given, shares, kept, a.right, right)
    solution_belongs(survey, given, shares, kept, b.left, left)
    solution_belongs(survey, given, shares, kept, b.right, right)
    prove every x in given.joins {
      every y in given.joins {
        if survey.splits(x, shares, a) and survey.splits(y, shares, b) { x == y }
      }
    }

    prove every x in kept.joins {
      every y in kept.joins {
        if x.node == a.left and y.node == b.left and kept.fits(x, left) and kept.fits(y, left) {
          x == y
        }
      }
    } by {
      joins_are_same(survey, given, shares, kept, x, y, left)
    }

    prove every x in kept.joins {
      every y in kept.joins {
        if x.node == a.right and y.node == b.right and kept.fits(x, right) and kept.fits(y, right) {
          x == y
        }
      }
    } by {
      joins_are_same(survey, given, shares, kept, x, y, right)
    }

    prove a.left == b.left and a.right == b.right
    prove shares.key_at(a.node) == shares.key_at(b.node)
  }
}

proof fn nothing_is_repeated(
  survey: Survey,
  given: BinaryTable,
  shares: Map<Share, ()>,
  kept: BinaryTable,
) {
  require survey.has_split(given, shares, kept),
    given.has_no_repeat(),
    binary.are_distinct(kept.joins)
  claim kept.has_no_repeat()

  prove every outline: Outline {
    every a in kept.joins {
      every b in kept.joins {
        if a.node == b.node and kept.fits(a, outline) and kept.fits(b, outline) { a == b }
      }
    }
  } by {
    joins_are_same(survey, given, shares, kept, a, b, outline)
  }
}
