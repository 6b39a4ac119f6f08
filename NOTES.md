# Notes

## Open questions
None.

## Rules that must always hold
1. Every order has each of my tests exactly once.
2. A test never runs on an item until its prerequisites have passed that item, even if the item is sampled. A prerequisite has to pass, and not only to run first.
3. If my tests have no side effects, an item passes exactly when all of them pass it. The order, sampling, a budget, a quick start and the orders that I hand over make no difference to that.
4. Whatever the options, and whether a review proposes it or I hand it over, the order only changes to one that costs less on the sampled window, by at least the saving that I asked for.
5. No test runs twice on one item, and an item that isn't sampled stops at its first rejection.
6. If a test fails, the call fails, even on a sampled item that's already rejected. A failure is never hidden.
7. Unless I request samples, overhead never exceeds the budget by more than the overhead of one item.
8. Work and overhead always add up to exactly what my tests cost, even with the largest costs allowed. With timed calls, that's the time that they took, failures included.
9. Handing over an order leaves the chain exactly as it was if the list is refused, or if the call says that the order didn't change.
10. A quick start of N never makes the chain begin to sample more than N items that weren't drawn or requested, however many calls fail.
11. The limit on growing groups never depends on the clock, and never affects a chain that has at most 100 tests, or at most three shared ones.

## Other rules
- The first order is the user's list, except that a test waits until its prerequisites are in.
- A prerequisite may be declared twice, which doesn't make it shared. A test that's its own prerequisite is a cycle.
- Names are compared with `==`, so NaN is never a repeat, and neither a prerequisite nor a list that's handed over can name it.
- Each call of `passes` or `passes_timed` uses up one draw, even in the quick start or over budget, and a call of `sample` uses none. An item's own verdicts never decide whether it's sampled.
- Every `review_every`th sample that's added brings a review, counting from the first of all. If the quick start's review falls on the same sample, there's one review.
- A review or an offer uses whatever the window holds, even if it isn't full. Switching doesn't empty it.
- Tests that the window can't tell apart keep their current order. That includes those that reject none of the survivors, whatever they cost.
- For the limit on groups, a shared test's relatives are counted over the whole chain, whether or not they've been placed.
- If a list that's handed over has a test but not its prerequisite, the prerequisite counts as left out, and not as out of order.
