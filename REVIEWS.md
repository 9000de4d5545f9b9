# Reviews

## 2027-01-07, after the runner-up and the margin (5a7cc13)
**No bug found.** Everything was tried from a program that imports the package.

### What I tried
- **Known answers.** 60,000 random recurrences with many ties and up to six needs, each narrowed up to three times in turn by bounds built around one of its solutions. I compared the counts, the whole ranking, the runner-up, the margin, each choice's best tree and extra cost, and the order of `evaluate`'s products with a list of every solution. All agreed, and a best tree that met the conditions stayed best.
- **Sizes.** 500,000 needs in one alternative, a million alternatives, a depth of 500,000, 2^10,000 leaves, a loop of two million, a million ranked trees, a tour of 18 cities, 500 things forbidden, 1,000 limits on separate stretches, and 20 narrowings in turn. Nothing panicked. `margin` and `runner_up` each took under a second every time.
- **Odd input.** Records, lists and recursive variants as subproblems, labels that are empty or hold brackets and newlines, a `solve` inside an expansion, bounds at the ends of an Int, narrowing what has no solution left, and comparing trees inside lists and records.

### For the owner to decide
README.md or NOTES.md allows each of these, but they could hurt a user. MAX is the largest Int.

1. **A bound of 100 can take gigabytes.** Aligning two random sequences of 600 letters takes 0.2 s to solve. Narrowing to at most 10 replacements takes 2 s and 1.1 GB, at most 30 takes 5 s and 2.8 GB, and at most 100 takes 14 s and 6.8 GB. That fits README.md's "k + 1 copies", but its warning is about "a bound in the thousands", and gives no memory. A caller can limit `solve` by failing in their function, but can't limit `narrow`. Overlapping conditions are alike: on 31 subproblems with 20 labels each, insisting on 12 labels takes 0.15 GB, and on 15 takes 1 GB.
2. **`narrow` can refuse a condition that the best tree meets.** Steps 3, 2 and 1 each have "walk" at cost 1 and "taxi" at MAX, and need the step below. Step 0 is free. With "taxi" at most 0 or at most 3 times, the best cost is 3. With at most 1 or 2 it's 3 as well, but `narrow` fails with `CostOverflow` at subproblem 2, so there are no answers at all. This would meet anyone who gives a last resort a huge cost.
3. **`runner_up` can fail where a runner-up fits.** The goal's "both" costs 0 and needs 1 and 2. 1 has "fee" at MAX, which needs 3, and 2 has "refund" at -MAX, which needs 4. 3 and 4 each have "free" at 0 and "paid" at 1. The best costs 0 and the margin is 1, but `runner_up` fails with `CostOverflow` at subproblem 1. `best_through(4, "paid")` returns both(fee(free), refund(paid)), which costs 1 and would do.

The other named gaps behaved as they're described: the memory of `count` where a goal may start anywhere (2.4 GB at 200,000), the search of labels in `extra_cost`, a ranking that stays failed, and a loop or an overflow in a part that no solution uses.

## 2027-01-07, a second look (ec65b1c)
**One bug, of speed. No wrong answer found.** Everything was tried from a program that imports the package.

### The bug
**A narrowed `evaluate` takes a minute and a half where the original takes 0.03 s.** It needs an alternative with very many needs, and a value that grows, such as text or a list.

- **Input.** The goal's one alternative, "all", costs 0 and needs items 0 to n - 1. Each item has "keep" at cost 0 and "replace" at 1, with no needs. Narrow it by forbidding "replace" for item 0 alone. Then ask both for the shortest text of a plan, by `evaluate(line, join, shorter)`:
  ```stet
  fn line(item: Int, label: Text, _cost: Int) -> Text { "item {item}: {label}\n" }
  fn join(take a: Text, b: Text) -> Text { var all = take a; all.add(b); all }
  fn shorter(take a: Text, b: Text) -> Text { if (b.size, b[..]) < (a.size, a[..]) { b } else { a } }
  ```
- **The right answer** is the same text from both, in about the same time. Forbidding splits nothing, and README.md calls it cheap. The ticket lets a narrowed `evaluate` ask for values that can be copied, but nothing warns of a time that grows with the square of the needs.
- **What it did.** The text was right, in these times. With Ints as the values, the narrowed call takes 0.06 s at 300,000.

  | n | `evaluate` | `narrow` | Narrowed `evaluate` |
  |-:|-:|-:|-:|
  | 50,000 | 0.006 s | 0.02 s | 0.8 s |
  | 100,000 | 0.01 s | 0.03 s | 7 s |
  | 300,000 | 0.03 s | 0.07 s | 88 s |

  Joining lists of Ints is alike: with 500,000 needs, it takes 0.05 s before narrowing and 173 s after.

### What else I tried
- **Narrowing where the solutions can't be listed.** 400 random recurrences of 200 to 1,500 subproblems, with many ties and two conditions, at once or in turn. The counts, the best cost, the margin and the costs of the top 200 agreed with a tally of my own. Every tree from `top`, `runner_up` and `best_through` met the conditions, and none was ranked twice. The best tree stayed best in all 111 where it met them, and `best_through` gave it for each of its own choices.
- **Other types.** Text that isn't ASCII, u8, i128, a ranged Int, arrays, Chars and Durations as subproblems or labels, different values that are shown alike, and optionals as `evaluate`'s values. A million subproblems that differ only in their high bits were about as fast as any.
- **Other ways to call it.** 64 tasks narrowing one `Solutions`, an expansion that sleeps, a `solve` in a constant, a ranking copied part way, an `evaluate` that fails part way, and a release of the importer. As JavaScript and as Wasm, costs at the ends of an Int and a depth of 50,000 came out right.

### For the owner to decide
These follow on from the first review's three. README.md doesn't rule them out, but doesn't lead a user to expect them.

4. **A loop over `ranked()` keeps memory for every tree that it has passed,** even if the caller keeps none. Aligning two random sequences of 600 letters takes 0.1 GB for the first tree, 0.5 GB by the 10,000th and 5.5 GB by the 100,000th, which comes after 25 s. The comment on `ranked` suggests looping "until it finds one that it likes", and README.md's "Size and speed" doesn't list this among the uses that cost more than the table suggests.
5. **The order of the alternatives can take `count` from 0.25 GB to 10 GB.** A subproblem is the steps left, from 400,000, and whether a coupon has been used. Each step has "a" and "b", and also "coupon" if it's unused, which uses it. All three need the next step. With "coupon" added last, `count` takes 0.25 GB, and with it added first, 10 GB. README.md's example of this cost is a goal that may start anywhere. This goal doesn't, and nothing says that the order matters.
