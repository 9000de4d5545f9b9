# Notes

## Open questions about the spec
- **What is a cost, and which is best?** SPEC.md doesn't say. A cost is an Int, which may be negative, and the lowest total is best. Floats are left out, since a tree's cost has to equal its sum exactly.
- **May two alternatives of one subproblem share a label?** They're refused. Otherwise two ranked trees of labels could look the same, and a label wouldn't name one choice.
- **Does "count of solutions" mean all of them, or only the best?** `count` counts all of them, and `count_best` those that tie for best.
- **Should a cost that overflows be refused even where the best solution doesn't need it?** It is. So an alternative that costs `Int.max_value()` to mean "never" can make `solve` fail, though the goal has a cheap solution. The other way is to fail only for an answer that needs that cost, which takes wider costs in the table.
- **Does an exact count have to fit in memory whenever the table does?** It may not, if the goal needs every subproblem of a long chain (README.md, Size and speed). Adding up such a goal's alternatives early would mend that shape, though not every shape, and would change the order in which `evaluate` adds.

## Rules that must always hold
1. No subproblem is expanded twice, and only those that the goal can reach are expanded at all.
2. A returned tree solves my recurrence, and its cost is the sum of its alternatives.
3. No solution is cheaper than the best one, and none that makes a given choice is cheaper than the best one through that choice.
4. The ranking has every solution once, cheapest first, and the count is exactly how many there are.
5. A recurrence that depends on itself is refused, and the loop that I'm shown is really in it.
6. However deep my recurrence or its trees go, nothing overflows the stack.
7. A number that's too large is never wrapped or clamped into a wrong answer.

## Other rules
- Where a subproblem's alternatives tie, `best` uses the one that was added first. The ranking starts with that tree, and later ties come in a fixed but unspecified order.
- `best_through` makes its choice at least once, and not everywhere that the subproblem occurs. If `best` makes the choice already, it returns that tree.
- An unknown subproblem or label isn't an error. No solution goes through it, so the answer is none, or an empty list of choices.
- A loop or an overflowing best cost is refused wherever the goal can reach it, even if no solution could use that part.
- If there are several loops, one is shown, and it may not be the shortest.
- An alternative whose total is too high for an Int just loses to a cheaper one.
- A ranking that has failed with `CostOverflow` fails again if it's asked again. It doesn't skip that solution.
