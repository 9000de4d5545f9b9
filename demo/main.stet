// Finds the cheapest order in which to multiply a chain of matrices, and then asks the same
// recurrence three more questions.

import recurrence { Alternatives, Tree }

// Matrix i has sizes[i] rows and sizes[i + 1] columns.
const sizes: List<Int> = [30, 35, 15, 5, 10, 20, 25]
const names = "ABCDEF"

// The product of the matrices from `start` up to `end`.
data Span { start: Int, end: Int }

type Move = matrix | split_before(Int)

fn multiply(span: Span, edit ways: Alternatives<Span, Move>) {
  if span.end == span.start + 1 { ways.add(:matrix, 0) }
  for middle in span.start + 1..span.end {
    cost = sizes[span.start] * sizes[middle] * sizes[span.end]
    ways.add(:split_before(middle), cost, [
      Span { ..span, end: middle },
      Span { ..span, start: middle },
    ])
  }
}

// allow(may-not-terminate): each child is a shorter span. For a deep tree, use `walk`.
fn bracketed(tree: Tree<Span, Move>) -> Text {
  match tree.label() {
    :matrix => names[tree.problem().start..tree.problem().end]
    :split_before(_) => "({tree.children().map(bracketed).join(" ")})"
  }
}

fn main() {
  whole = Span { start: 0, end: names.size }
  solutions = recurrence.solve(whole, multiply)
  Console.print("There are {solutions.count()} orders. The cheapest are:")
  for tree in solutions.top(3) { Console.print("  {bracketed(tree)} costs {tree.cost()}") }

  if solutions.best_through(Span { start: 2, end: 4 }, :split_before(3)) is some(tree) {
    Console.print(
      "The best that multiplies C by D is {bracketed(tree)}, which costs {tree.cost()}."
    )
  }

  Console.print("The extra cost of each last step:")
  for choice in solutions.choices(whole) {
    if choice.label is :split_before(middle) and choice.extra_cost is some(extra) {
      Console.print("  {names[..middle]} by {names[middle..]}: {extra}")
    }
  }
}
