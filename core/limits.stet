// Keeps the solutions of a binary table that meet one bound on their marked choices.
//
// Each node is split into one for each count that its solutions have, so a solution belongs to just
// one. Counts that are sure to break the bound are dropped, and those that are sure to meet it are
// merged. So a node is only split where the rest of the solution could still tip the balance.

part proofs/limits

import ./binary { BinaryTable, Join, no_need }
import ./outline as outlines { Outline }

// A solution's count of marked choices has to reach the threshold, or else has to stay below it.
// `is_marked` is about the user's alternatives.
pub data Limit { is_marked: List<Bool>, threshold: u64, must_reach: Bool }

// The fewest and the most marked choices that some part of a solution can make. Like every count
// here, they stop at the threshold.
type Span { low: u64, high: u64 }

// For each node, the span of its own solutions, and that of all that's outside it in a solution of
// the goal. The second is none if no solution uses the node.
type Survey { limit: read Limit, inside: List<Span>, outside: List<Span?> }

// A new node has those solutions of an old one that are kept as this count.
type Share { old_node: Size, count: u64 }

// A new node's number is its position in `shares`, and those of an old node start at its entry in
// `starts`.
type Split { shares: Map<Share, ()>, starts: List<Size>, joins: List<Join> }

// If the tree that ties favor is left, they still favor it, since its joins are tried first.
pub fn Limit.apply(self, given: BinaryTable) -> BinaryTable {
  claim if given.is_ordered() { result.is_ordered() }

  // No solution that breaks the limit is left, none that meets it is missing, and none is repeated.
  claim every outline: Outline {
    if given.is_ordered() {
      result.has_solution(outline) == (given.has_solution(outline) and @allows(outline))
    }
  }

  claim if given.is_ordered() and given.has_no_repeat() { result.has_no_repeat() }

  goal = given.goal else return given
  inside = @spans_inside(given)
  outside = @spans_outside(given, goal, inside)
  survey = Survey { limit: self, inside, outside }
  Split { shares, joins, .. } = survey.split(given)
  kept = BinaryTable {
    joins,
    node_count: shares.size,
    goal: shares.position(Share { old_node: goal, count: @safest_count(survey.inside[goal]) }),
  }

  prove every outline: Outline {
    if given.is_ordered() {
      kept.has_solution(outline) == (given.has_solution(outline) and @allows(outline))
    }
  } by {
    goal_keeps_just_allowed(survey, given, shares, kept, outline)
  }

  proof if given.is_ordered() and given.has_no_repeat() {
    nothing_is_repeated(survey, given, shares, kept)
  }

  kept
}

fn Survey.split(self, given: BinaryTable) -> Split {
  claim if given.is_ordered() {
    result.is_tidy()
      and binary.are_in_order(result.joins)
      and @splits_all(given.joins, result.shares, result.joins)
      and if binary.are_distinct(given.joins) { binary.are_distinct(result.joins) }
  }

  var split = Split { shares: Map(), starts: [no_need], joins: [] }
  split.shares.reserve(given.node_count)
  split.joins.reserve(given.joins.size)
  split.shares[Share { old_node: no_need, count: 0 }] = ()
  for at, join in given.joins {
    invariant if given.is_ordered() {
      split.is_tidy()
        and (every later in at..given.joins.size {
          split.starts.size <= given.joins[later].node + 1
        })
        and (every done in 0..at { given.joins[done].node < split.starts.size })
        and (every made in split.joins {
          any done in 0..at { @splits(given.joins[done], split.shares, made) }
        })
        and every done in 0..at { @covers(given.joins[done], split.shares, split.joins) }
    }

    invariant if given.is_ordered() and binary.are_distinct(given.joins) {
      binary.are_distinct(split.joins)
    }

    @split_join(join, edit split)
  }

  spec unsorted = split.joins
  split.joins.sort_by_int(join => join.node)
  proof permutation_distinct(split.joins, unsorted, join => join)
  split
}

// Adds a join for each share of this one's left need and each of its right, if their count is kept.
fn Survey.split_join(self, join: Join, edit split: Split) {
  spec is_ready = (old split).is_tidy()
    and join.has_needs_before(join.node)
    and old split.starts.size <= join.node + 1
  claim if is_ready {
    @has_split_some(join, old split, split) and @covers(join, split.shares, split.joins)
  }

  while split.starts.size <= join.node {
    invariant if is_ready { split.is_tidy() and split.starts.size <= join.node + 1 }

    split.starts.push(split.shares.size)
  }

  around = @outside[join.node] else return
  for left in split.starts[join.left]..split.starts[join.left + 1] {
    invariant if is_ready { @has_split_before(join, old split, split, left, 0) }

    for right in split.starts[join.right]..split.starts[join.right + 1] {
      invariant if is_ready { @has_split_before(join, old split, split, left, right) }

      (a, b) = (split.shares.key_at(left).count, split.shares.key_at(right).count)
      count =
        @limit.kept_count(@limit.count_with(join, a, b), @inside[join.node], around) else continue
      node = split.shares.position_or_insert(Share { old_node: join.node, count }, ())
      split.joins.push(Join { node, origin: join.origin, left, right })
    }
  }
}

// What to remember of a count, or none if it can't be part of a solution that meets the limit.
// `own` is its node's span, and `around` is that of the rest of a solution.
fn Limit.kept_count(self, count: u64, own: Span, around: Span) -> u64? {
  may_reach = around.high >= @threshold - count
  may_stay_below = around.low < @threshold - count
  may_meet = if @must_reach { may_reach } else { may_stay_below }
  if not may_meet { return none }
  if may_reach and may_stay_below { count } else { @safest_count(own) }
}

fn Limit.safest_count(self, own: Span) -> u64 {
  if @must_reach { own.high } else { own.low }
}

// The count of a join's own choice, together with two other parts of a solution.
fn Limit.count_with(self, join: Join, a: u64, b: u64) -> u64 {
  is_marked = join.origin is some(users) and @is_marked[users]
  u64(min(i128(Int(is_marked)) + i128(a) + i128(b), i128(@threshold)))
}

fn Limit.span_with(self, join: Join, a: Span, b: Span) -> Span {
  Span { low: @count_with(join, a.low, b.low), high: @count_with(join, a.high, b.high) }
}

fn Limit.spans_inside(self, given: BinaryTable) -> List<Span> {
  claim if given.is_ordered() { @are_inside(given, result) }

  var spans = List.filled(given.node_count, Span { low: @threshold, high: 0 })
  spans[no_need] = Span { low: 0, high: 0 }
  for join in given.joins {
    spans[join.node] = @span_with(join, spans[join.left], spans[join.right]).hull(spans[join.node])
  }

  spans
}

fn Limit.spans_outside(self, given: BinaryTable, goal: Size, inside: [Span]) -> List<Span?> {
  claim if given.is_ordered() { @are_outside(given, goal, inside, result) }

  var spans = List<Span?>.filled(given.node_count, none)
  spans[goal] = Span { low: 0, high: 0 }
  for at, join in reverse given.joins {
    invariant if given.is_ordered() {
      spans[goal] == Span { low: 0, high: 0 }
        and (every node in goal + 1..spans.size { spans[node] is none })
        and every done in at..given.joins.size { @is_outside(inside, spans, given.joins[done]) }
    }

    above = spans[join.node] else continue
    spans[join.left] = @span_with(join, above, inside[join.right]).hull(spans[join.left])
    spans[join.right] = @span_with(join, above, inside[join.left]).hull(spans[join.right])
  }

  spans
}

fn Span.hull(self, known: Span?) -> Span {
  other = known else return self
  Span { low: min(@low, other.low), high: max(@high, other.high) }
}

// Whether a solution meets the limit.
pub spec fn Limit.allows(self, outline: Outline) -> Bool {
  (outline.times(@is_marked) >= @threshold) == @must_reach
}
