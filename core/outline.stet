// What a solution is, for the claims that have to hold in more than one table. None of this is
// compiled.
//
// A Plan is in the numbers and the shape of one table, and narrowing changes both, so the claims
// about narrowing can't use it. `Solutions.margin` uses an outline too, to claim that some solution
// has the runner-up's cost. It builds no tree whose Plan could show that, so it needs a lemma that
// constructs a solution, and with outlines the one that `Narrowed.margin` needs serves both.

part proofs/outline

import ./cheapest { Cheapest }
import ./hypergraph { Hypergraph }

// A solution, as a tree of the user's alternatives. It names no nodes, so it means the same in
// every table. An alternative's last need is on its right. The others are on its left, where a
// helper with no origin joins them if there are several.
pub spec type Outline = empty | joined(Size?, Outline, Outline)

// How many marked choices a solution makes, at every occurrence.
pub spec fn Outline.times(self, is_marked: [Bool]) -> Int {
  claim result >= 0

  match self {
    :empty => 0
    :joined(origin, left, right) =>
      mark_of(origin, is_marked) + left.times(is_marked) + right.times(is_marked)
  }
}

pub spec fn mark_of(origin: Size?, is_marked: [Bool]) -> Int {
  if origin is some(users) and is_marked.get(users) == true { 1 } else { 0 }
}

// `costs` are those of the user's alternatives.
pub spec fn Outline.cost(self, costs: [Int]) -> Int {
  match self {
    :empty => 0
    :joined(origin, left, right) => cost_of(origin, costs) + left.cost(costs) + right.cost(costs)
  }
}

pub spec fn cost_of(origin: Size?, costs: [Int]) -> Int {
  if origin is some(users) { costs.get(users) else 0 } else { 0 }
}

// Whether each alternative of a table costs what the one that it stands for does.
pub spec fn has_costs(shape: Hypergraph, origins: [Size?], costs: [Int]) -> Bool {
  origins.size == shape.costs.size and every alternative, origin in origins {
    shape.own_cost(alternative) == cost_of(origin, costs)
  }
}

// Whether the outline solves this subproblem, in a table whose alternatives have these origins.
pub spec fn Outline.solves(self, shape: Hypergraph, origins: [Size?], problem: Int) -> Bool {
  self is :joined(origin, left, right) and any alternative, own in origins {
    shape.offers(problem, alternative)
      and own == origin
      and meet_needs(left, right, shape, origins, shape.need_list(alternative))
  }
}

// The same, by this alternative.
pub spec fn Outline.starts_with(
  self,
  shape: Hypergraph,
  origins: [Size?],
  alternative: Int,
) -> Bool {
  self is :joined(origin, left, right)
    and 0 <= alternative < origins.size
    and origins[alternative] == origin
    and meet_needs(left, right, shape, origins, shape.need_list(alternative))
}

pub spec fn meet_needs(
  left: Outline,
  right: Outline,
  shape: Hypergraph,
  origins: [Size?],
  needs: [Size],
) -> Bool {
  last = needs.last() else return left is :empty and right is :empty
  right.solves(shape, origins, last) and match needs.size {
    1 => left is :empty
    2 => left.solves(shape, origins, needs[0])
    else => left is :joined(none, first, second)
      and meet_needs(first, second, shape, origins, needs[..needs.size - 1])
  }
}

// No subproblem has two ways to make the same solution.
pub spec fn has_no_repeat(shape: Hypergraph, origins: [Size?]) -> Bool {
  every outline: Outline {
    every problem in 0..shape.size() {
      every a in 0..origins.size {
        every b in 0..a {
          not (shape.offers(problem, a)
            and outline.starts_with(shape, origins, a)
            and shape.offers(problem, b)
            and outline.starts_with(shape, origins, b))
        }
      }
    }
  }
}
