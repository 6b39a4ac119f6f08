# Notes

## Open questions
- **Does a prerequisite have to pass, or only to run first?** SPEC.md speaks of "runnable" verdicts without defining them. Here it has to pass, so that one test can guard another, as "has a body" guards "the body is valid". A sampled item skips the tests whose prerequisites didn't pass.
- **How much is "a worthwhile saving"?** Here it's 5% of what the current order costs on the window. The user can change that.
- **Should tests that share a prerequisite be scored together?** Here each has to repay the prerequisite alone, as SPEC.md ranks tests "by what each rejects". Say that a parser costs 100, and unlocks ten tests that cost 1 and each reject a different tenth. Beside ten others that cost 100 and each reject 15%, the chain paid 429 an item, where the parser first would pay 106. Scoring them together would find that, with a slower review.
- **Should a test's failure count on an item that's already been rejected?** Here any failure fails the call. A sampled item goes on after a rejection, so it can fail where an unsampled one would get false, and the window never learns from it. The alternative is to answer false, which would hide the failure.

## Rules that must always hold
1. Every order has each of my tests exactly once.
2. A test never runs on an item until its prerequisites have passed that item, even if the item is sampled.
3. If my tests have no side effects, an item passes exactly when all of them pass it, whatever the order and whether or not it's sampled.
4. The order only changes to one that costs less on the sampled window, by at least the saving that I asked for.
5. No test runs twice on one item, and an item that isn't sampled stops at its first rejection.

## Other rules
- The first order is the user's list, except that a test waits until its prerequisites are in.
- Tests that the window can't tell apart keep their current order. That includes those that reject none of the survivors, whatever they cost.
- A saving of exactly `min_saving_percent` is enough, but a saving of nothing never is.
- Items are sampled at random and not at a fixed interval, so a stream that repeats can't hide a phase. The same seed samples the same items.
- A review uses whatever the window holds, even if it isn't full. Switching doesn't empty it.
- Names are compared with `==`, so NaN is never a repeat, and no prerequisite can name it.
- A prerequisite may be declared twice. A test that's its own prerequisite is a cycle.
