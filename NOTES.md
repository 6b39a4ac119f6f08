# Notes

## Open questions
None.

## Rules that must always hold
1. Every order has each of my tests exactly once.
2. A test never runs on an item until its prerequisites have passed that item, even if the item is sampled. A prerequisite has to pass, and not only to run first.
3. If my tests have no side effects, an item passes exactly when all of them pass it, whatever the order and whether or not it's sampled.
4. The order only changes to one that costs less on the sampled window, by at least the saving that I asked for. That's 5% unless I say otherwise.
5. No test runs twice on one item, and an item that isn't sampled stops at its first rejection.
6. If a test fails, the call fails, even on a sampled item that's already rejected. A failure is never hidden.
7. A chain with no shared test scores each test with just the prerequisites that it waits for, and pays nothing for the groups below. Nor does an item that isn't sampled.

## Other rules
- The first order is the user's list, except that a test waits until its prerequisites are in.
- A test is *shared* if it's declared as a prerequisite of two or more different tests. A repeated declaration doesn't make it shared, and nor do tests that only need it through another.
- Whenever a review chooses the next test, each shared test that's waiting is scored by a group that grows:
  1. The group starts as the shared test and the prerequisites that it waits for.
  2. The candidates are the waiting tests outside the group that need the shared test, directly or through others. Each is scored with its waiting prerequisites that aren't in the group, on the samples that survive both the placed tests and the group.
  3. The best candidate, or the earliest in the current order of those that tie, joins with those prerequisites if that raises what the group rejects for its cost. Each test is paid for once, and each rejected sample counts once.
  4. This repeats until the best candidate wouldn't raise the score, or none is left.
- A group is only a way to score. Tests are placed one at a time, so another test may come between its members.
- Tests that the window can't tell apart keep their current order. That includes those that reject none of the survivors, whatever they cost.
- A saving of exactly `min_saving_percent` is enough, but a saving of nothing never is.
- Items are sampled at random and not at a fixed interval, so a stream that repeats can't hide a phase. The same seed samples the same items.
- A review uses whatever the window holds, even if it isn't full. Switching doesn't empty it.
- Names are compared with `==`, so NaN is never a repeat, and no prerequisite can name it.
- A prerequisite may be declared twice. A test that's its own prerequisite is a cycle.
