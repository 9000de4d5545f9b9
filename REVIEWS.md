# Reviews

## 2027-01-07, after the runner-up and the margin (5a7cc13)
**No bug found.** Everything was tried from a program that imports the package.

### What I tried
- **Known answers.** 60,000 random recurrences with many ties and up to six needs, each narrowed up to three times in turn by bounds built around one of its solutions. I compared the counts, the whole ranking, the runner-up, the margin, each choice's best tree and extra cost, and the order of `evaluate`'s products with a list of every solution. All agreed, and a best tree that met the conditions stayed best.
- **Sizes.** 500,000 needs in one alternative, a million alternatives, a depth of 500,000, 2^10,000 leaves, a loop of two million, a million ranked trees, a tour of 18 cities, 500 things forbidden, 1,000 limits on separate stretches, and 20 narrowings in turn. Nothing panicked. `margin` and `runner_up` each took under a second every time.
- **Odd input.** Records, lists and recursive variants as subproblems, labels that are empty or hold brackets and newlines, a `solve` inside an expansion, bounds at the ends of an Int, narrowing what has no solution left, and comparing trees inside lists and records.

### For the owner to decide
README.md or NOTES.md allows each of these, but they could hurt a user. MAX is the largest Int.

1. **A bound of 100 can take gigabytes.** Aligning two random sequences of 600 letters takes 0.2 s to solve. Narrowing to at most 10 replacements takes 2 s and 1.1 GB, at most 30 takes 5 s and 2.8 GB, and at most 100 takes 14 s and 6.8 GB. That fits README.md's "k + 1 copies", but its warning is about "a bound in the thousands", and gives no memory. A caller can limit `solve` by failing in their function, but can't limit `narrow`. Overlapping conditions are alike: on 31 subproblems with 20 labels each, insisting on 12 labels takes 0.15 GB, and on 15 takes 1 GB.
2. **`narrow` can refuse a condition that the best tree meets.** Steps 3, 2 and 1 each have "walk" at cost 1 and "taxi" at MAX, and need the step below. Step 0 is free. With "taxi" at most 0 or at most 3 times, the best cost is 3. With at most 1 or 2 it's 3 as well, but `narrow` fails with `CostOverflow` at subproblem 2, so there are no answers at all. This would meet anyone who gives a last resort a huge cost.
3. **`runner_up` can fail where a runner-up fits.** The goal's "both" costs 0 and needs 1 and 2. 1 has "fee" at MAX, which needs 3, and 2 has "refund" at -MAX, which needs 4. 3 and 4 each have "free" at 0 and "paid" at 1. The best costs 0 and the margin is 1, but `runner_up` fails with `CostOverflow` at subproblem 1. `best_through(4, "paid")` returns both(fee(free), refund(paid)), which costs 1 and would do.

The other named gaps behaved as they're described: the memory of `count` where a goal may start anywhere (2.4 GB at 200,000), the search of labels in `extra_cost`, a ranking that stays failed, and a loop or an overflow in a part that no solution uses.
