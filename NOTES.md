# Notes

## Open questions about the spec
None.

## Rules that must always hold
1. No subproblem is expanded twice, and only those that the goal can reach are expanded at all.
2. A returned tree solves my recurrence, and its cost is the sum of its alternatives.
3. No solution is cheaper than the best one, and none that makes a given choice is cheaper than the best one through that choice.
4. The ranking has every solution once, cheapest first, and the count is exactly how many there are.
5. The runner-up costs more than the best by exactly the margin, and no solution's cost lies between the two. The runner-up and the margin are none just when there's no solution, or every solution ties for best.
6. A recurrence that depends on itself is refused, and the loop that I'm shown is really in it.
7. However deep my recurrence or its trees go, nothing overflows the stack.
8. A number that's too large is never wrapped or clamped into a wrong answer.
9. A narrowed recurrence has exactly those of my solutions that meet every condition: none that breaks one, none missing and none twice. The other rules hold among those solutions.
10. A last resort that no cheapest solution uses doesn't make narrowing fail, within README.md's limit.

## Other rules
- Where a subproblem's alternatives tie, `best` uses the one that was added first. Later ties in the ranking come in a fixed but unspecified order.
- `best_through` makes its choice at least once, and not everywhere that the subproblem occurs.
- An unknown subproblem or label isn't an error. No solution goes through it, so the answer is none, or an empty list of choices.
- `solve` refuses a loop or an overflowing best cost wherever the goal can reach it, even if no solution could use that part. If there are several loops, one is shown, and it may not be the shortest.
- An alternative whose total is too high for an Int just loses to a cheaper one.
- A ranking that has failed with `CostOverflow` fails again if it's asked again. It doesn't skip that solution.
- If the runner-up or the narrowed best has a cost that doesn't fit in an Int, as a whole or in a subtree, `runner_up` or `narrow` is refused even if another solution of that cost would fit. A refused runner-up still has its margin.
- Narrowing solves a subproblem once for each combination of counts that it has to tell apart. The limit of a million times the largest Int is on the best cost of each of those that a remaining solution uses.
- `evaluate` weighs the subproblems in an unspecified order. So if your functions could fail in several places, any of those failures may be the one that's passed on.
- All bounds are checked before any test runs. A test is then asked even about an alternative that no solution chooses, or that an earlier condition has ruled out.
