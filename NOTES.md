# Notes

## Open questions about the spec
- **May a narrowed sum of products ask for values that can be copied?** It does. `times` uses up its left value, and narrowing shares a product of some of an alternative's needs among several longer ones. `Solutions.evaluate` still takes any value, which is why the result is a type of its own, `Narrowed`.

## Rules that must always hold
1. No subproblem is expanded twice, and only those that the goal can reach are expanded at all.
2. A returned tree solves my recurrence, and its cost is the sum of its alternatives.
3. No solution is cheaper than the best one, and none that makes a given choice is cheaper than the best one through that choice.
4. The ranking has every solution once, cheapest first, and the count is exactly how many there are.
5. A recurrence that depends on itself is refused, and the loop that I'm shown is really in it.
6. However deep my recurrence or its trees go, nothing overflows the stack.
7. A number that's too large is never wrapped or clamped into a wrong answer.
8. A narrowed recurrence has exactly those of my solutions that meet every condition: none that breaks one, none missing and none twice. The rules above hold among those solutions.

## Other rules
- Where a subproblem's alternatives tie, `best` uses the one that was added first. The ranking starts with that tree, and later ties come in a fixed but unspecified order.
- `best_through` makes its choice at least once, and not everywhere that the subproblem occurs. If `best` makes the choice already, it returns that tree.
- An unknown subproblem or label isn't an error. No solution goes through it, so the answer is none, or an empty list of choices.
- A loop or an overflowing best cost is refused wherever the goal can reach it, even if no solution could use that part.
- If there are several loops, one is shown, and it may not be the shortest.
- An alternative whose total is too high for an Int just loses to a cheaper one.
- A ranking that has failed with `CostOverflow` fails again if it's asked again. It doesn't skip that solution.
- Narrowing solves a subproblem once for each combination of counts that it has to tell apart. It refuses a best cost that overflows for any of them that a remaining solution uses, even if the narrowed best doesn't.
- All bounds are checked before any test runs, and the first bad condition is the one that's named.
- A condition's test is asked once about each alternative of the original, even one that no solution chooses or that an earlier condition has ruled out.
