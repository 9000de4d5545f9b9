# recurrence
A Stet package that takes a dynamic programming recurrence, described once, and gives its best solution, its count of solutions, ranked runners-up and the best solution through any choice. It can also narrow those solutions by conditions.

Add it with `stet add PATH/TO/THIS/FOLDER local/recurrence`. Then describe each subproblem as labeled alternatives, each with a cost and the subproblems that it needs:

```stet
import local/recurrence { Alternatives }

// The ways to pay an amount, one coin at a time. Each coin costs 1.
fn pay(amount: Int, edit ways: Alternatives<Int, Text>) {
  if amount == 0 { ways.add("done", 0) }
  for coin in [1, 3, 4] {
    if coin <= amount { ways.add("pay {coin}", 1, [amount - coin]) }
  }
}

fn main() {
  solutions = recurrence.solve(6, pay)
  Console.print("{solutions.count()} ways")  // 9 ways
  if solutions.best() is some(best) { Console.print("{best}") }  // pay 3(pay 3(done))
  Console.print("{solutions.top(3).map(tree => tree.cost())}")  // [2, 3, 3]
  if solutions.margin() is some(margin) { Console.print("wins by {margin}") }  // wins by 1
  if solutions.runner_up() is some(second) { Console.print("{second.cost()} coins") }  // 3 coins

  if solutions.best_through(6, "pay 4") is some(tree) {
    Console.print(tree.labels().join(", "))  // pay 4, pay 1, pay 1, done
  }

  if solutions.extra_cost(6, "pay 4") is some(extra) { Console.print("{extra} more") }  // 1 more
}
```
To pass a closure, name the two types: `recurrence.solve<Int, Text>(6, (amount, edit ways) => …)`. demo/main.stet is a longer example, whose trees branch.

## Describing a recurrence
- Subproblems and labels are any values that can be map keys and can be shown, such as numbers, text, tuples, lists, variants and `data` records.
- A cost is an Int, and the lowest total wins. To maximize, negate the costs. For fractions, scale them.
- An alternative with no needs is a base case. A subproblem with no alternatives is a dead end, so you never need an "infinite" cost.
- A subproblem that's needed twice is solved and paid for twice.
- The goal has to reach finitely many subproblems. To set a limit of your own, fail in your function, and `solve` passes the failure on.

| `solve` fails with | When |
|-|-|
| `Loop` | A subproblem depends on itself. It reads "the recurrence depends on itself: 2 -> 3 -> 4 -> 2". |
| `RepeatedLabel` | Two alternatives of one subproblem have the same label. |
| `CostOverflow` | A subproblem's best cost doesn't fit in an Int. `ranked`, `top`, `runner_up` and `best_through` also fail with it if the cost of their tree, or of a subtree, doesn't fit. |

## Asking about it
| `Solutions` | Returns |
|-|-|
| `best()`, `best_cost()` | The cheapest tree or its cost, or none if there's no solution |
| `count()`, `count_best()` | How many solutions there are, or how many tie for best, as an exact `big.Nat` |
| `ranked()`, `top(k)` | An iterator over all the trees, cheapest first and worked out on demand, or a list of the first k |
| `runner_up()` | The cheapest tree that costs strictly more than the best, or none if there's no solution or they all tie. If several have that cost, it's the same one each time. |
| `margin()` | How much more that tree costs than the best, as an i128, without building it. It's none in the same cases. |
| `best_through(problem, label)` | The cheapest tree that makes that choice, or none if no solution does |
| `extra_cost(problem, label)` | How much more that tree costs than the best, as an i128 |
| `choices(problem)` | Each of a subproblem's alternatives, with its extra cost |
| `problems()` | Every subproblem that the goal reaches |
| `evaluate(weigh, times, plus)` | A sum of products of your own, such as a count by a modulus or a total probability |

A `Choice` has `label`, `own_cost` and `extra_cost`. It prints with its label as a tree shows it, as in `Choice { label: pay 1, own_cost: 1, extra_cost: some(1) }`.

A `Tree` has `problem()`, `label()`, `own_cost()`, `cost()` and `children()`, and can be compared and shown. `walk()` visits its subtrees, and `labels()` lists their labels. A subtree that occurs many times is stored once, but those two calls and the tree's text spell out every occurrence.

## Narrowing
`narrow` keeps the solutions that meet every one of a list of conditions. It leaves the original as it was, and never expands your recurrence again.

```stet
import local/recurrence { Alternatives, Condition, forbid, insist }

fn pay(amount: Int, edit ways: Alternatives<Int, Text>) {
  if amount == 0 { ways.add("done", 0) }
  for coin in [1, 3, 4] {
    if coin <= amount { ways.add("pay {coin}", 1, [amount - coin]) }
  }
}

// Says whether a condition's test marks a choice. Here a test is just a label.
fn is_labeled(test: Text, _amount: Int, label: Text) -> Bool { label == test }

fn main() {
  solutions = recurrence.solve(6, pay)
  narrowed = solutions.narrow([forbid("pay 3")], is_labeled)
  Console.print("{narrowed.top(9).map(tree => tree.cost())}")  // [3, 3, 3, 6]

  again = narrowed.narrow([insist("pay 4"), Condition { test: "pay 1", most: 2 }], is_labeled)
  Console.print("{again.count()} ways")  // 3 ways
}
```
A `Condition { test, least, most }` says how many times a solution may make the choices that its test marks, counting every occurrence in the tree. `least` is 0 and there's no `most` unless you give them. `forbid(test)` means never, and `insist(test)` means at least once.

A test is any value of yours, such as a label, a range of projects, or a variant if you have several kinds. The second argument of `narrow` runs it on a subproblem and a label, and may be a closure. Your program can't print a whole `Condition` whose test holds text or a list, but it can print the three fields.

The result is a `Narrowed`, which has all the methods of `Solutions`, including `narrow`, and gives the same type of `Tree`.
- The margin and extra costs are measured from the narrowed best. `problems` and `choices` stay whole, with no extra cost for an alternative that no remaining solution chooses.
- `evaluate` never weighs such an alternative, and may weigh the others many times. It needs values that can be copied.
- If the best tree meets the conditions, it's still the best. Other ties fall in a fixed but unspecified order, and an empty list changes nothing.
- A dearer solution stays even if its cost doesn't fit in an Int. It's counted, its margin and extra costs are exact, and its tree is only refused when you ask for it.
- If nothing meets the conditions, the count is 0 and there's no best.

| `narrow` fails with | When |
|-|-|
| `InvalidBounds` | A condition has a negative bound, or a least above its most. It gives that condition's position, from 0. |
| `CostOverflow` | The cost of the best tree that's left, or of one of its subtrees, doesn't fit in an Int. It may also fail if a subtree of any solution that's left costs more than a million times the largest Int. |
| Your own failure | Your test fails. |

### Which conditions are expensive
Each test is run once on each alternative. Beyond that:
- **Forbidding is cheap.** Any number of things together take about as long as `solve`.
- **Each other bound takes a pass over the table,** which is about half a `solve` if the table doesn't grow. That's all that a bound costs if no solution can reach it, or if every solution meets it.
- **A bound that's within reach splits the table.** A bound of k makes up to k + 1 copies of a subproblem, and up to (k + 1)² of an alternative for each need after its first. So on a large table even a bound of 10 can take a gigabyte, as the next section shows.
- **A bound that's within reach can also slow `evaluate` far more than that.** If an alternative has very many needs and your values grow, as text and lists do, the product so far is copied at each need where the count may change. So the time grows with the square of the needs. The shortest text of a plan with 300,000 items takes under 0.1 s before narrowing, and about 0.1 s after forbidding a choice or a bound that's out of reach. With at most one of all the items replaced, it takes a minute and a half.
- **Conditions that overlap multiply.** A subproblem is only split where marked choices can be made both inside it and outside it. So limits on separate stretches of a sequence are cheap, but insisting on 20 labels that can each occur anywhere makes up to 2^20 copies.

Bounds are applied from the smallest up. To apply a strict one first, narrow by it alone, and then narrow the result.

test/projects.stet chooses among 100 projects, with 710,016 subproblems. `solve` takes 0.4 s, forbidding ten projects 0.3 s, and that together with ten insisted on and at most three of another twenty 2.6 s.

### How much memory a bound takes
**Allow about 100 bytes for each alternative of your table, times k + 1 for a bound of k that's within reach.** That's roughly k + 1 times the memory of `solve`. It's less where only part of the table can reach the bound.

Aligning two random sequences of 600 letters, from an alphabet of four, has 1.1 million alternatives. Solving it takes about 0.1 GB.

| Replacements | By the rule | Measured peak |
|-|-:|-:|
| At most 10 | 1.2 GB | 1.2 GB |
| At most 30 | 3.4 GB | 3.0 GB |
| At most 100 | 11 GB | 7.1 GB |

Where bounds overlap, multiply by each one's k + 1. Where alternatives have several needs, count each of those as up to k + 1 alternatives for each need after its first. A chain of 100 matrices has 167,000 alternatives with two needs each, and takes 0.01 GB to solve, 0.4 GB with a bound of 10 and 1.6 GB with a bound of 20. `narrow` has no limit of its own, so try a small bound first.

## Size and speed
Nothing recurses, so depth is no problem. `solve` takes time and memory in proportion to the table, and each tree roughly in proportion to its distinct subtrees. The `graph` package, which orders the table, numbers subproblems and needs in 32 bits.

`margin` and `runner_up` each take one pass over the table, however many solutions tie, and `runner_up` then builds its tree.

A loop over `ranked()` keeps memory for every tree that it has passed, even if you keep none of them. Aligning two random sequences of 600 letters takes 0.5 GB by the 10,000th tree, and 5.3 GB by the 100,000th.

`extra_cost` and `best_through` look through the subproblem's labels one by one. To ask about all of them, use `choices`.

test/large.stet gave these times on one core. A hand-written loop that finds only the best cost is about 100 times faster than `solve`.

| Recurrence | Subproblems | Alternatives | `solve` | `count` | `margin` | `top` |
|-|-:|-:|-:|-:|-:|-:|
| Edit distance, 1,000 by 1,000 | 1 million | 3 million | 0.5 s | 0.3 s | 0.02 s | 0.4 s for 1,000 |
| A chain of 299 matrices | 45,000 | 4.5 million | 0.5 s | 0.5 s | 0.04 s | 0.1 s for 1,000 |
| A path a million deep | 1 million | 2 million | 0.1 s | 0.1 s | 0.01 s | 1 s and 1 GB for 3 |

### The memory of counts and sums of products
`count`, `count_best` and `evaluate` keep a subproblem's value until everything that needs it is done. They choose an order that holds few values at once, with or without narrowing. So a recurrence that goes stage by stage holds only a few stages, however you order its alternatives. Solving and counting 400,000 steps with a coupon that can be used once takes 0.2 GB.

These shapes still need much more than their table, if their values are large:
- **One subproblem needs very many.** A goal that may start anywhere needs every subproblem, so it keeps them all. On a chain of 200,000 with two ways at each link, that takes `count` from under 0.1 GB to 2.6 GB, and twice the length takes four times as much.
- **Values are needed again much later,** as when one chain draws on another in the opposite direction. At 200,000 links, that takes 2.6 GB too.
- **Several chains draw on a common one, and are out of step** whether you count from the goal or from the base cases. A lean order may exist and not be found, so there the order of your alternatives can still matter.
- **A value is huge by itself.** An exact count can be astronomically long where a recurrence branches at every level.

Count those by a modulus.

## What's proved
`solve` copies your recurrence into a table, and a *solution* here is a solution of that table. These are proved of `solve` and its `Solutions`, before any narrowing:
- The search starts at your goal, and never asks for a subproblem to be expanded twice.
- A table with a loop is never accepted, and nor is one in which a subproblem has two alternatives with the same label.
- In every tree and subtree, the cost is its alternative's own cost plus the costs of its children.
- Each tree from `best`, `ranked`, `top`, `runner_up` and `best_through` is a solution. All the way down, it has the table's subproblems, labels and costs, and a child for each need.
- No solution is cheaper than `best_cost`, and `best` costs exactly that. Both are none just when there's no solution.
- No two trees of one ranking, or of one call of `top`, have the same tree of labels, and none is cheaper than one before it.
- The ranking skips nothing. No solution that it has yet to give is cheaper than one that it has given, and it only ends when it has given them all. `top(k)` gives the k cheapest, or all of them if there are fewer.
- `margin` is the gap between the best cost and the next higher cost that a solution has, and `runner_up` costs exactly that much more than the best. Both are none just when no solution costs more than the best.
- `best_through` makes its choice, and no solution that makes it is cheaper. It costs exactly `extra_cost` more than the best, and is none just when no solution makes the choice.
- `choices` has all of a subproblem's alternatives and no others, each with its own cost and its `extra_cost`.

`narrow` runs your tests, and builds a second table from their answers. Less is proved of a `Narrowed`:
- Its table has exactly those of your solutions that meet every condition, however many times it has been narrowed: none that breaks one, none missing and none twice.
- Its `best_cost` is the lowest cost among the solutions that are left. It's none just when no solution is left.
- Its `margin` is the gap between that cost and the next higher one among them. It's none just when they have no higher cost.
- The check for `InvalidBounds` refuses a list just when a condition has bad bounds, and names the first such condition. That `narrow` runs this check is only tested.

### Where the proofs stop
- They're about the calls that return. They don't show that a call ends, that it doesn't panic, or that it fails only when it should.
- They can't see the calls of your own functions. So it's only tested that each expansion calls your function just once, that the table holds what it gave, and that a condition marks the choices that your test says it does.
- `count`, `count_best` and `evaluate` are only tested, with or without narrowing.
- After narrowing, `best`, `ranked`, `top`, `runner_up`, `best_through`, `extra_cost` and `choices` are only tested. So it isn't proved that a tree you're given meets your conditions.
- Where `best_through` fails with `CostOverflow`, `extra_cost` is only proved not to be too high.
- They rely on what Stet's standard library claims, and on the `graph` package, which orders the table.
- They're checked for a few types of subproblem and label, such as Int and the demo's, and not for every type.

## What's checked at run time
Before a loop is shown, each of its links is looked up in the table, and `solve` would panic rather than show a false one. That check is proved, and so is that the `Loop` names the subproblems that were checked. The search that finds the loop isn't.

## What's only tested
- These are compared with a list of every solution, on small random recurrences: that `solve` accepts them, that the table holds just the alternatives and costs that you gave, that the ranking starts with `best`, that `top` gives its start, that `best_through` is `best` where that makes the choice, that `runner_up` gives the same tree again, the counts, the order of `choices`, `walk`, when two trees are equal, and what `evaluate` returns and weighs.
- So are recurrences with costs at the ends of an Int's range. Each best cost, count, rank, margin and extra cost is exact, and `CostOverflow` only comes from a cost that really doesn't fit.
- Wider recurrences, with too many solutions to list, are compared with a tally of their solutions by cost.
- Random conditions, given at once or in turns, are compared with a filtered list of every solution, with ordinary costs, extreme ones and last resorts. That covers `best`, the ranking, `runner_up`, `margin`, `best_through`, the counts, the extra costs, `choices`, `evaluate`, that the best tree is kept, and that `narrow` only fails with `CostOverflow` for a cheapest solution that's left, and never if the best before it is left. On wider recurrences, the narrowed count is compared with a tally.
- On random recurrences that run in a few lanes, with their alternatives shuffled, `evaluate` holds a number of values that doesn't depend on their length, narrowed or not. test/coupon.stet measures the memory of the counts.
- On random recurrences with wide alternatives, forbidding or a bound that's out of reach makes `evaluate` allocate at most four times as much. test/long_text.stet times it on 300,000 needs.
- On random recurrences, just the reachable subproblems are expanded, once each, and `solve` fails with `Loop` exactly when there is one.
- Examples cover ties, the failure for a repeated label, a tree's text and `labels`, that `evaluate` frees its values as it goes, trees with 2^100 leaves, a runner-up behind 2^200 ties and recurrences a million deep. For narrowing, they cover bounds up to the largest Int, the limit of a million times that on a subtree's cost, a depth of 100,000 and an alternative with 50,000 needs. The two examples above are run in a program that imports the package, and so is the printing of choices with many kinds of label.
