// Keeps the solutions of a binary table that meet one bound on their marked choices.
//
// Each node is split into one for each count that its solutions have, so a solution belongs to just
// one. Counts that are sure to break the bound are dropped, and those that are sure to meet it are
// merged. So a node is only split where the rest of the solution could still tip the balance.

import ./binary { BinaryTable, Join, no_need }

// A solution's count of marked choices has to reach the threshold, or else has to stay below it.
// `is_marked` is about the user's alternatives.
pub data Limit { is_marked: List<Bool>, threshold: u64, must_reach: Bool }

// The fewest and the most marked choices that some part of a solution can make. Like every count
// here, they stop at the threshold.
type Span { low: u64, high: u64 }

// A new node has those solutions of an old one that are kept as this count.
type Share { old_node: Size, count: u64 }

// If the tree that ties favor is left, they still favor it, since its joins are tried first.
pub fn Limit.apply(self, given: BinaryTable) -> BinaryTable {
  goal = given.goal else return given
  inside = @spans_inside(given)
  outside = @spans_outside(given, goal, inside)

  // A new node's number is its position in `shares`. Those of an old node start at its entry in
  // `starts`.
  var shares = Map<Share, ()>(), starts: List<Size> = [no_need], joins = List<Join>()
  shares.reserve(given.node_count)
  joins.reserve(given.joins.size)
  shares[Share { old_node: no_need, count: 0 }] = ()
  for join in given.joins {
    while starts.size <= join.node { starts.push(shares.size) }
    around = outside[join.node] else continue
    for left in starts[join.left]..starts[join.left + 1] {
      for right in starts[join.right]..starts[join.right + 1] {
        total = @count_with(join, shares.key_at(left).count, shares.key_at(right).count)
        count = @kept_count(total, inside[join.node], around) else continue
        node = shares.position_or_insert(Share { old_node: join.node, count }, ())
        joins.push(Join { node, origin: join.origin, left, right })
      }
    }
  }

  joins.sort_by_int(join => join.node)
  BinaryTable {
    joins,
    node_count: shares.size,
    goal: shares.position(Share { old_node: goal, count: @safest_count(inside[goal]) }),
  }
}

// What to remember of a count, or none if it can't be part of a solution that meets the limit.
// `own` is its node's span, and `around` is that of the rest of a solution.
fn Limit.kept_count(self, count: u64, own: Span, around: Span) -> u64? {
  may_reach = around.high >= @threshold - count
  may_stay_below = around.low < @threshold - count
  if may_reach and may_stay_below { return count }
  if may_reach == @must_reach { @safest_count(own) } else { none }
}

fn Limit.safest_count(self, own: Span) -> u64 {
  if @must_reach { own.high } else { own.low }
}

// The count of a join's own choice, together with two other parts of a solution.
fn Limit.count_with(self, join: Join, a: u64, b: u64) -> u64 {
  is_marked = join.origin is some(users) and @is_marked[users]
  u64(min(i128(Int(is_marked)) + i128(a) + i128(b), i128(@threshold)))
}

fn Limit.span_with(self, join: Join, a: Span, b: Span) -> Span {
  Span { low: @count_with(join, a.low, b.low), high: @count_with(join, a.high, b.high) }
}

// The span of each node's solutions.
fn Limit.spans_inside(self, given: BinaryTable) -> List<Span> {
  var spans = List.filled(given.node_count, Span { low: @threshold, high: 0 })
  spans[no_need] = Span { low: 0, high: 0 }
  for join in given.joins {
    spans[join.node] = @span_with(join, spans[join.left], spans[join.right]).hull(spans[join.node])
  }

  spans
}

// For each node, the span of all that's outside it in a solution, or none if no solution uses it.
fn Limit.spans_outside(self, given: BinaryTable, goal: Size, inside: [Span]) -> List<Span?> {
  var spans = List<Span?>.filled(given.node_count, none)
  spans[goal] = Span { low: 0, high: 0 }
  for join in reverse given.joins {
    above = spans[join.node] else continue
    spans[join.left] = @span_with(join, above, inside[join.right]).hull(spans[join.left])
    spans[join.right] = @span_with(join, above, inside[join.left]).hull(spans[join.right])
  }

  spans
}

fn Span.hull(self, known: Span?) -> Span {
  other = known else return self
  Span { low: min(@low, other.low), high: max(@high, other.high) }
}
