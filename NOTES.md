# Notes

## Open questions
None.

## Rules that must always hold
1. Every order has each of my tests exactly once.
2. A test never runs on an item until its prerequisites have passed that item, even if the item is sampled. A prerequisite has to pass, and not only to run first.
3. If my tests have no side effects, an item passes exactly when all of them pass it, whatever the order and whether or not it's sampled.
4. The order only changes to one that costs less on the sampled window, by at least the saving that I asked for. That's 5% unless I say otherwise.
5. No test runs twice on one item, and an item that isn't sampled stops at its first rejection.
6. If a test fails, the call fails, even on a sampled item that's already rejected. A failure is never hidden.
7. A chain with no shared test scores each test with just the prerequisites that it waits for, and pays nothing for the groups below. Nor does an item that isn't sampled.
8. Unless I request samples, overhead never exceeds the budget by more than the overhead of one item.
9. Work and overhead always add up to exactly what my tests cost, even with the largest costs allowed. With timed calls, that's the time that they took, failures included.
10. Neither a budget nor a quick start changes which items pass, or lets the order change without the saving that I asked for.
11. A chain with no budget and no quick start behaves as if neither option existed, and is no slower.
12. If my tests have no side effects, handing over an order never changes which items pass.
13. Handing over an order leaves the chain exactly as it was if the list is refused, or if the call says that the order didn't change.
14. A chain that's never handed an order behaves as if that call didn't exist, and is no slower.
15. A quick start of N never makes the chain begin to sample more than N items that weren't drawn or requested, however many calls fail.
16. The limit on growing groups never depends on the clock, and never affects a chain that has at most 100 tests, or at most three shared ones.

## Other rules
- The first order is the user's list, except that a test waits until its prerequisites are in.
- A test is *shared* if it's declared as a prerequisite of two or more different tests. A repeated declaration doesn't make it shared, and nor do tests that only need it through another.
- Whenever a review chooses the next test, each shared test that's waiting is scored by a group that grows:
  1. The group starts as the shared test and the prerequisites that it waits for.
  2. The candidates are the waiting tests outside the group that need the shared test, directly or through others. Each is scored with its waiting prerequisites that aren't in the group, on the samples that survive both the placed tests and the group.
  3. The best candidate, or the earliest in the current order of those that tie, joins with those prerequisites if that raises what the group rejects for its cost. Each test is paid for once, and each rejected sample counts once.
  4. This repeats until the best candidate wouldn't raise the score, or none is left.
- A shared test's group doesn't grow while the limit in README.md holds it back. Its relatives are counted over the whole chain, whether or not they've been placed.
- A group is only a way to score. Tests are placed one at a time, so another test may come between its members.
- Tests that the window can't tell apart keep their current order. That includes those that reject none of the survivors, whatever they cost.
- A saving of exactly `min_saving_percent` is enough, but a saving of nothing never is.
- Items are sampled at random and not at a fixed interval, so a stream that repeats can't hide a phase. The same seed draws the same items, with or without a budget or a quick start. Each call of `passes` or `passes_timed` uses up one draw, even in the quick start or over budget, and a call of `sample` uses none.
- The *budget* is a whole percentage from 0 to 100, and by default there's none. Only a chain with a budget has figures, which cover its whole life:
  - *Items* is how many it has been given, by any call.
  - *Work* is what each item's tests cost, as they ran, up to and including its first rejection.
  - *Overhead* is what the tests cost that ran after an item's first rejection.
  - *Held back* is how many items weren't sampled because of the budget.
- The chain is over budget when overhead is more than that percentage of work. Exactly that much isn't over, and unspent budget carries forward without limit. An overspend is never forgiven.
- An item that the chain would sample is held back if the chain is over budget as it arrives. It runs like any item that isn't sampled, and isn't made up for. An item that's sampled on request is never held back, but counts in the figures.
- A sample that has begun is always finished, and an item's own verdicts never decide whether it's sampled.
- A call that fails adds no sample, but counts in the figures. The tests that gave a verdict count at their cost, and in a timed call the one that failed counts the time that it took. That's overhead if the item was already rejected, and otherwise work. In the other calls it counts nothing.
- With a budget, a timed call times every test that it runs. Without one, only sampled items read the clock.
- The *quick start* is a number of samples, 0 by default. Until it's used up, the chain would sample every item, subject to the budget. Each item that the chain begins to sample uses up one, on request or not, and even if its call fails. An item that's held back uses none.
- A call that fails brings no review. The sample that ends the quick start brings one, or if its call fails, the next sample that's added does, once. So does every `review_every`th sample that's added, counting from the first of all. If both fall on one sample, there's one review.
- A review uses whatever the window holds, even if it isn't full. Switching doesn't empty it.
- An order that's handed over is judged at once, by rule 4, on whatever the window holds, so a chain with no samples takes none. If it's taken, that's one switch, and the next item meets the tests in that order. If it isn't, as the current order never is, that's no error, and it isn't kept for later.
- A list that's handed over is refused if it has a name that isn't a test, repeats a test, leaves one out or puts one before a prerequisite, whatever it would save. The error gives one of its faults, and names the test, or both tests of a declared prerequisite. A prerequisite that isn't in the list counts as left out.
- Handing over an order isn't an item, a sample or a review, runs no test and uses no draw. It only changes the order and the count of switches. Later reviews treat that order like any other.
- Names are compared with `==`, so NaN is never a repeat, and neither a prerequisite nor a list that's handed over can name it.
- A prerequisite may be declared twice. A test that's its own prerequisite is a cycle.
