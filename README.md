# recurrence
Whoever writes a dynamic program soon needs a second version of it, to count the answers or recover the choices. With this Stet package you describe the recurrence once. It then gives you the best solution, the count of solutions, the ranked runners-up and the best solution through any choice. It can also narrow the solutions by conditions.

## Getting started
In your project, run `stet add PATH/TO/THIS/FOLDER local/recurrence`. Save this as src/main.stet, and run `stet run src/main.stet`. It prints what its comments say.

```stet
import local/recurrence { Alternatives }

// The ways to pay an amount, one coin at a time. Each coin costs 1.
fn pay(amount: Int, edit ways: Alternatives<Int, Text>) {
  if amount == 0 { ways.add("done", 0) }
  for coin in [1, 3, 4] {
    if coin <= amount { ways.add("pay {coin}", 1, [amount - coin]) }
  }
}

fn main() {
  solutions = recurrence.solve(6, pay)
  Console.print("{solutions.count()} ways")  // 9 ways
  if solutions.best() is some(best) { Console.print("{best}") }  // pay 3(pay 3(done))
  Console.print("{solutions.top(3).map(tree => tree.cost())}")  // [2, 3, 3]
  if solutions.margin() is some(margin) { Console.print("wins by {margin}") }  // wins by 1
  if solutions.runner_up() is some(second) { Console.print("{second.cost()} coins") }  // 3 coins

  if solutions.best_through(6, "pay 4") is some(tree) {
    Console.print(tree.labels().join(", "))  // pay 4, pay 1, pay 1, done
  }

  if solutions.extra_cost(6, "pay 4") is some(extra) { Console.print("{extra} more") }  // 1 more
}
```
To pass a closure, name the two types, as in `recurrence.solve<Int, Text>(6, (amount, edit ways) => …)`. demo/main.stet is a longer example, whose trees branch.

## Describing a recurrence
Your function is given a subproblem, and adds its alternatives. Each has a label, a cost and the subproblems that it needs. Subproblems and labels can be any values that work as map keys and can be shown.

A cost is an Int, and the lowest total wins, so negate your costs to maximize, and scale any fractions. An alternative with no needs is a base case. A subproblem with no alternatives is a dead end, so you never need an "infinite" cost. A subproblem that's needed twice is solved and paid for twice.

The goal has to reach finitely many subproblems. To set a limit, fail in your function, and `solve` passes the failure on. It also has three failures of its own:
- `Loop` shows a subproblem that depends on itself, as in "the recurrence depends on itself: 2 -> 3 -> 4 -> 2".
- `RepeatedLabel` means that two alternatives of one subproblem have the same label.
- `CostOverflow` means that a subproblem's best cost doesn't fit in an Int. You also get it if you ask for a dearer tree whose cost, or a subtree's, doesn't fit.

## Asking about it
| `Solutions` | Returns |
|-|-|
| `best()`, `best_cost()` | The cheapest tree or its cost, or none if there's no solution |
| `count()`, `count_best()` | How many solutions there are, or how many tie for best, as an exact `big.Nat` |
| `ranked()`, `top(k)` | An iterator that works out the trees on demand, from `best` upward, or a list of the first k |
| `runner_up()` | The cheapest tree that costs strictly more than the best, or none. It's the same one each time. |
| `best_through(problem, label)` | The cheapest tree that makes that choice, or none. It's `best` if that makes the choice. |
| `margin()`, `extra_cost(problem, label)` | How much more those two trees cost than the best, as an i128, without building them |
| `choices(problem)` | A `Choice` for each alternative, with its `label`, `own_cost` and `extra_cost` |
| `problems()` | Every subproblem that the goal reaches |
| `evaluate(weigh, times, plus)` | A sum of products of your own, such as a count by a modulus or a total probability |

A `Tree` has `problem()`, `label()`, `own_cost()`, `cost()` and `children()`, and can be compared and printed. `walk()` visits its subtrees, and `labels()` lists their labels. A subtree that occurs many times is stored once, but those two calls and the tree's text spell out every occurrence. A `Choice` prints with its label as a tree shows it.

## Narrowing
`narrow` keeps the solutions that meet all of a list of conditions. It leaves the original as it was, and never expands your recurrence again.

```stet
import local/recurrence { Alternatives, Condition, forbid, insist }

fn pay(amount: Int, edit ways: Alternatives<Int, Text>) {
  if amount == 0 { ways.add("done", 0) }
  for coin in [1, 3, 4] {
    if coin <= amount { ways.add("pay {coin}", 1, [amount - coin]) }
  }
}

// Says whether a condition's test marks a choice. Here a test is just a label.
fn is_labeled(test: Text, _amount: Int, label: Text) -> Bool { label == test }

fn main() {
  solutions = recurrence.solve(6, pay)
  narrowed = solutions.narrow([forbid("pay 3")], is_labeled)
  Console.print("{narrowed.top(9).map(tree => tree.cost())}")  // [3, 3, 3, 6]

  again = narrowed.narrow([insist("pay 4"), Condition { test: "pay 1", most: 2 }], is_labeled)
  Console.print("{again.count()} ways")  // 3 ways
}
```
A `Condition { test, least, most }` says how many times a solution may make the choices that its test marks, counting every occurrence. By default `least` is 0 and there's no `most`. `forbid` means never, and `insist` means at least once. A test is any value of yours. The second argument of `narrow`, which may be a closure, runs it once on each alternative. Your program can't print a whole `Condition` whose test holds text or a list, but it can print its fields.

The result is a `Narrowed`, which has all the methods of `Solutions` and gives the same type of `Tree`. If nothing meets the conditions, its count is 0 and it has no best. If the best tree meets them, it's still the best. Other ties fall in a fixed but unspecified order, and an empty list changes nothing.

The margin and extra costs are measured from the narrowed best. `problems` and `choices` stay whole, but an alternative that no remaining solution chooses has no extra cost. `evaluate` never weighs such an alternative, may weigh the others many times, and needs values that can be copied.

`narrow` passes on your test's failure, and has two of its own:
- `InvalidBounds` gives the position, from 0, of the first condition with a negative bound or a least above its most.
- `CostOverflow` means that the cost of the best tree that's left, or of one of its subtrees, doesn't fit in an Int. You may also get it if a subtree of any solution that's left costs more than a million times the largest Int. Short of that, a dearer solution is counted, the margin and extra costs are exact, and its tree is only refused when you ask for it.

## What's proved
`solve` copies your recurrence into a table, and a solution here is a solution of that table. Before narrowing, these are proved:
- The search starts at your goal and never asks for a subproblem twice. A table with a loop or a repeated label is never accepted.
- Every tree that you're given is a solution, and each of its subtrees costs the sum of its alternatives.
- No solution is cheaper than `best_cost`, and `best` costs exactly that.
- The ranking and `top` go from the cheapest up, and never repeat or skip a solution.
- `margin` is the gap to the next higher cost that a solution has, and `runner_up` costs that much more than the best.
- `best_through` is a cheapest solution that makes its choice, and costs `extra_cost` more than the best. Where it fails with `CostOverflow`, `extra_cost` is only proved not to be too high.
- `choices` lists just the subproblem's alternatives, with their own and extra costs.
- Each of those answers is none only when there's no such solution.

Less is proved after narrowing. The narrowed table has exactly those solutions that meet every condition, once each, however often you narrow it. Its `best_cost` and `margin` are right for those solutions. The check for `InvalidBounds` refuses just the lists with bad bounds, and names the first bad condition.

The proofs are about calls that return, so they don't show that a call ends, doesn't panic, or fails only when it should. They rely on Stet's standard library and its `graph` package, and are checked for a few types of subproblem and label, not for every type. The search for a loop isn't proved, but each loop is checked against the table before it's shown.

## What's only tested
- The proofs can't see your functions. So it's only tested that each expansion calls yours once, that the table holds what it gave, and that a condition marks what your test says.
- `count`, `count_best` and `evaluate` are only tested.
- After narrowing, every tree, `extra_cost` and `choices` are only tested. So it isn't proved that a tree you're given meets your conditions.
- It's only tested that `narrow` checks the bounds, and that `Loop` and `CostOverflow` come only when they should.
- The order of ties and of `choices`, the walking, comparing and printing of trees, and all that's said below about depth, time and memory are only tested or measured.

The tests compare the answers with a list of every solution, on small random recurrences with ordinary and extreme costs, and with a tally on wider ones. They also run both examples above from a program that imports the package.

## Time and limits
Nothing recurses, so depth is no problem. Subproblems and needs are numbered in 32 bits. `solve` takes time and memory in proportion to the table, and a tree roughly in proportion to its distinct subtrees. `margin` and `runner_up` each take one pass over the table, however many solutions tie. `extra_cost` and `best_through` look through a subproblem's labels one by one, so use `choices` to ask about them all.

test/large.stet gave these times on one core. A hand-written loop that finds only the best cost is about 100 times faster than `solve`.

| Recurrence | Subproblems | Alternatives | `solve` | `count` | `margin` | `top` |
|-|-:|-:|-:|-:|-:|-:|
| Edit distance, 1,000 by 1,000 | 1 million | 3 million | 0.5 s | 0.3 s | 0.02 s | 0.4 s for 1,000 |
| A chain of 299 matrices | 45,000 | 4.5 million | 0.5 s | 0.5 s | 0.04 s | 0.1 s for 1,000 |
| A path a million deep | 1 million | 2 million | 0.1 s | 0.1 s | 0.01 s | 1 s and 1 GB for 3 |

Forbidding any number of choices takes about as long as `solve`. Each other bound takes about half that again, if no solution can reach it or every solution meets it. A bound that's within reach splits the table, and costs much more. Bounds are applied from the smallest up, so to apply a strict one first, narrow by it alone.

Such a bound can also slow `evaluate` greatly, if an alternative has very many needs and your values grow, as text does. The time then grows with the square of the needs. The shortest text of a plan with 300,000 items takes about 0.1 s, but a minute and a half if at most one item may be replaced.

## Memory
### Bounds
**Allow about 100 bytes for each alternative, times k + 1 for a bound of k that's within reach.** It's less where only part of the table can reach the bound. `narrow` has no limit of its own, so try a small bound first.

Aligning two random sequences of 600 letters has 1.1 million alternatives, and takes 0.1 GB to solve. Allowing at most 10 replacements takes 1.2 GB, at most 30 takes 3.0 GB, and at most 100 takes 7.1 GB.

An alternative with several needs counts as up to k + 1 alternatives for each need after its first. So a chain of 100 matrices, with 167,000 alternatives of two needs each, takes 0.01 GB to solve, 0.4 GB with a bound of 10 and 1.6 GB with a bound of 20.

Where bounds overlap, multiply by each one's k + 1. A subproblem is only split where marked choices can be made both inside and outside it. So limits on separate stretches of a sequence are cheap, but insisting on 20 labels that can each occur anywhere makes up to 2^20 copies.

### Rankings
A loop over `ranked()` keeps memory for every tree that it has passed, even if you keep none of them. Aligning two random sequences of 600 letters takes 0.5 GB by the 10,000th tree, and 5.3 GB by the 100,000th.

### Counts and sums of products
`count`, `count_best` and `evaluate` keep a subproblem's value until its last use, and choose an order that holds few values at once. A recurrence that goes stage by stage holds only a few stages, however you order its alternatives, so counting 400,000 steps with a one-time coupon takes 0.2 GB. Four shapes still need much more if their values are large, so count them by a modulus:
- One subproblem needs very many, as a goal that may start anywhere does. On a chain of 200,000 with two ways at each link, `count` takes 2.6 GB, and twice the length takes four times as much.
- Values are needed again much later, as when one chain draws on another in the opposite direction. That also takes 2.6 GB at 200,000 links.
- Several chains draw on a common one, and are out of step from both ends. There the order of your alternatives can still matter.
- A value is huge by itself, as an exact count can be where a recurrence branches at every level.

## Working on the package
Start at recurrence.stet, which has `solve`. solutions.stet and narrowed.stet declare the answers and their claims, answers.stet works them out for both, and narrowing.stet explains how conditions are applied. The searches in core/ work on numbers alone. NOTES.md has the rules to keep. To check a change, run `stet prove --thorough` and then `stet test --thorough --scripts`.
