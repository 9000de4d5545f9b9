# recurrence
A Stet package that takes a dynamic programming recurrence, described once, and gives its best solution, its count of solutions, ranked runners-up and the best solution through any choice.

Add it with `stet add PATH/TO/THIS/FOLDER local/recurrence`. Then describe each subproblem as labeled alternatives, each with a cost and the subproblems that it needs:

```stet
import local/recurrence { Alternatives }

// The ways to pay an amount, one coin at a time. Each coin costs 1.
fn pay(amount: Int, edit ways: Alternatives<Int, Text>) {
  if amount == 0 { ways.add("done", 0) }
  for coin in [1, 3, 4] {
    if coin <= amount { ways.add("pay {coin}", 1, [amount - coin]) }
  }
}

fn main() {
  solutions = recurrence.solve(6, pay)
  Console.print("{solutions.count()} ways")  // 9 ways
  if solutions.best() is some(best) { Console.print("{best}") }  // pay 3(pay 3(done))
  Console.print("{solutions.top(3).map(tree => tree.cost())}")  // [2, 3, 3]

  if solutions.best_through(6, "pay 4") is some(tree) {
    Console.print(tree.labels().join(", "))  // pay 4, pay 1, pay 1, done
  }

  if solutions.extra_cost(6, "pay 4") is some(extra) { Console.print("{extra} more") }  // 1 more
}
```
To pass a closure, name the two types: `recurrence.solve<Int, Text>(6, (amount, edit ways) => …)`. demo/main.stet is a longer example, whose trees branch.

## Describing a recurrence
- Subproblems and labels are any values that can be map keys and can be shown, such as numbers, text, tuples, lists, variants and `data` records.
- A cost is an Int, and the lowest total wins. To maximize, negate the costs. For fractions, scale them.
- An alternative with no needs is a base case. A subproblem with no alternatives is a dead end, so you never need an "infinite" cost.
- A subproblem that's needed twice is solved and paid for twice.
- The goal has to reach finitely many subproblems. To set a limit of your own, fail in your function, and `solve` passes the failure on.

| `solve` fails with | When |
|-|-|
| `Loop` | A subproblem depends on itself. It reads "the recurrence depends on itself: 2 -> 3 -> 4 -> 2". |
| `RepeatedLabel` | Two alternatives of one subproblem have the same label. |
| `CostOverflow` | A subproblem's best cost doesn't fit in an Int. `ranked`, `top` and `best_through` also fail with it if the cost of their tree, or of a subtree, doesn't fit. |

## Asking about it
| `Solutions` | Returns |
|-|-|
| `best()`, `best_cost()` | The cheapest tree or its cost, or none if there's no solution |
| `count()`, `count_best()` | How many solutions there are, or how many tie for best, as an exact `big.Nat` |
| `ranked()`, `top(k)` | An iterator over all the trees, cheapest first and worked out on demand, or a list of the first k |
| `best_through(problem, label)` | The cheapest tree that makes that choice, or none if no solution does |
| `extra_cost(problem, label)` | How much more that tree costs than the best, as an i128 |
| `choices(problem)` | Each of a subproblem's alternatives, with its extra cost |
| `problems()` | Every subproblem that the goal reaches |
| `evaluate(weigh, times, plus)` | A sum of products of your own, such as a count by a modulus or a total probability |

A `Tree` has `problem()`, `label()`, `own_cost()`, `cost()` and `children()`, and can be compared and shown. `walk()` visits its subtrees, and `labels()` lists their labels. A subtree that occurs many times is stored once, but those two calls and the tree's text spell out every occurrence.

## Size and speed
Nothing recurses, so depth is no problem. `solve` takes time and memory in proportion to the table, and each tree roughly in proportion to its distinct subtrees. The `graph` package, which orders the table, numbers subproblems and needs in 32 bits. An exact count can be astronomically long where a recurrence branches at every level, so count those by a modulus.

test/large.stet gave these times on one core. A hand-written loop that finds only the best cost is about 100 times faster than `solve`.

| Recurrence | Subproblems | Alternatives | `solve` | `count` | `top` |
|-|-:|-:|-:|-:|-:|
| Edit distance, 1,000 by 1,000 | 1 million | 3 million | 0.5 s | 0.3 s | 0.4 s for 1,000 |
| A chain of 299 matrices | 45,000 | 4.5 million | 0.5 s | 0.5 s | 0.1 s for 1,000 |
| A path a million deep | 1 million | 2 million | 0.1 s | 0.1 s | 1 s and 1 GB for 3 |

## What's proved
- The search never expands a subproblem twice.
- In every tree and subtree, the cost is its alternative's own cost plus the costs of its children.
- No solution in the table is cheaper than `best_cost`, which is none only if there's no solution. Each subproblem's best cost is that of one of its alternatives, plus the best costs of what that one needs. This relies on the order of evaluation, which is checked on every call.

The proofs are about the recurrences that `solve` accepts. Those of generic code are checked for a few subproblem and label types, such as Int and the demo's.

## What's only tested
- These are compared with a list of every solution, on small random recurrences: that `solve` accepts them, that the table and the trees hold just the alternatives and costs that you gave, that `best` costs `best_cost`, that the ranking is complete, in order and never repeats, the counts, `evaluate`, `best_through` and the extra costs.
- On random recurrences, just the reachable subproblems are expanded, a loop is refused exactly when there is one, and the loop that's shown is real.
- Examples cover repeated labels, costs at the ends of an Int's range, trees with 2^100 leaves and recurrences a million deep.
