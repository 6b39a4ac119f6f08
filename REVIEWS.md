# Reviews

## 2027-01-07, at 85f4267
One bug, of speed. I found no wrong answer, no broken order and no panic on valid input.

### What I tried
All of it went through built programs that add the package as README.md says.
- About 3,400 random streams of 250 calls, against a model written afresh in Python. They mixed `passes`, `sample`, good and bad offers, failing tests, budgets and quick starts, with 0 to 130 Text names, many ties and costs up to the largest Int. Every answer, sequence of tests, order, count and figure agreed.
- Which items are drawn, over 2 million items at each of seven rates, with and without a budget and a quick start.
- A planted best order that reverses halfway, timed tests of under a microsecond, odd names (empty text, NaN, the ends of Int, cases that hold values), and options and costs out of range.
- README.md's two programs and the demo, which print what it says.
- The times of reviews and offers, with 200 and 1,000 tests in many shapes of prerequisites.

### Bug: with nested shared prerequisites, a review stalls one item for over a minute
**Input.** The tests are the Ints 0 to 999, listed in order, with the default options. Each test declares the two before it as prerequisites. Every test costs 1, and item `i` is rejected by test `i * 101 % 1000` alone. Give `passes` items 0 to 2,999, which brings one review.

**The right answer** is the order as listed, in well under a second. No other order is allowed. If each test declares just the one before it, which rules out exactly the same orders, the whole run takes 5 ms. The ticket for shared tests (351beb1) lets a review take longer, "but keep it quick".

**What it did.** One call of `passes` took 86 s, and the order stayed as it was. I stopped a run of 20,000 items after 580 s, where the single line takes 40 ms.

It doesn't take a redundant declaration, or 1,000 tests. With the same items, costs and options:

| Prerequisites | Tests | Items | Whole run | As a single line |
|-|-|-|-|-|
| Stages of 10, where each test needs all of the stage before | 1,000 | 3,000 | 80 s | 5 ms |
| The same | 200 | 100,000 | 9 s, and up to 0.35 s for one item | 20 ms |
| Each test in the first half needs the two before it | 1,000 | 20,000 | 51 s | 40 ms |

README.md warns that such a review can take "over 10 s", and says to raise `review_every`. That makes the stalls rarer, but no shorter.

### For the owner to decide
Both are documented, so I don't count them as bugs.
1. **A valid order that you hand over may not be taken.** A new chain was handed the best order, which another chain had learned, and which costs under a fifth as much as its own. It returned false, even with `min_saving_percent: 0`, since it had no samples. The ticket reads as if any valid list is taken, while SPEC.md asks for a saving on the window. This is the open question in NOTES.md.
2. **Under a budget, one very dear sample can stop the chain from learning for millions of items.** I used tests a and b, a 5% budget and a quick start of 1. On the first item, a rejects, and b then costs 30,000,000, as a 30 s timeout would in microseconds. After that, a costs 100 and passes, and b costs 1 and rejects. A million items later there was still one sample, and each item cost 101 where 1 would do. Only `held_back` shows it. The budget's rule asks for this. Should an old overspend ever be forgiven?

### Smaller things
- README.md says that an offer takes under 1 ms with 1,000 tests. That held with Int names and few prerequisites. It took 1.5 ms with Text names, and 20 ms where each test needs all of the earlier ones.
- No claim ties a chain's shared tests to the function that finds them. In a scratch copy where `Chain.new` handed that function only each test's first prerequisite, every claim still proved.

## 2027-01-07, a second review, at 8e24224
The code is the same as above. One more bug of speed, in a shape that README.md doesn't warn of. I found no wrong answer, no broken order and no panic on valid input.

### What I tried
I looked where the first review didn't, again through built programs that add the package.
- About 7,200 random streams against a copy of the chain in plain.tests, at larger sizes: windows of 8,100 to 17,100 samples, 131 to 300 tests, and streams of 300,000 items. They mixed timed calls on a fake clock with the other calls, failures, offers, budgets, quick starts and copying the chain midway. Every answer, sequence of tests, order, count and figure agreed.
- 200,000 chains of 3 to 9 tests, half of them with drawn prerequisites, against the best order on the window by an exact search. One review found the best in over 99% of them, and the worst cost 1.28 times as much. Checks that need two parsers also moved up as they should.
- `stet release` of five programs that use the package, with Text and variant names, and tests that fail, count their runs or read files. All were released and ran, and `stet prove deps` passes in a user's project.
- Eight tasks that share one chain, u64 and look-alike Text names, and `Cost.of` and the like on numbers out of range.
- The time of `Chain.new`, which was under a second with 100,000 tests, or with 500,000 prerequisites. The times of reviews where no shared test is behind another.

### Bug: many shared prerequisites side by side also stall reviews, for minutes in all
**Input.** The tests are the Ints 0 to 999, listed in order, with the default options. Tests 0 to 99 need nothing, cost 1,000 and reject nothing, like steps that each load one field. Each of the other 900 declares all 100 as prerequisites, and costs 1. Item `i` is rejected by test `100 + i * 101 % 900` alone. Give `passes` items 0 to 19,999, which brings nine reviews.

**The right answer** is the order as listed, in about a second. That's how long it takes with one more test as a gate, which is free, passes everything, needs the 100 and is all that the 900 need. The gate allows the same orders of the other tests, and the items cost exactly the same in all. The ticket for shared tests (351beb1) says to keep a review quick. README.md only warns of seconds for shared tests that are "behind one another", and here none is.

**What it did.** The run took 71 s, one call of `passes` took 12 s, and the order never changed. With other numbers of shared tests, and the rest rejecting items in the same way:

| Shared tests | All tests | Items | Whole run | Slowest item | Whole run with a gate |
|-|-|-|-|-|-|
| 50 | 1,000 | 20,000 | 16 s | 2.8 s | 0.5 s |
| 100 | 1,000 | 20,000 | 71 s | 12 s | 0.9 s |
| 200 | 1,000 | 20,000 | 319 s | 55 s | 1.7 s |
| 50 | 200 | 100,000 | 10 s | 0.2 s | 0.3 s |

It takes dense prerequisites, so fewer users will meet it than the first review's bug. Where each test needs 3 of 200 shared ones, the slowest item took 48 ms, and with 20 of 200 it took 0.4 s. A fix for the nested case should be timed on this one too.

### For the owner to decide
Both follow from rules in NOTES.md, so I don't count them as bugs. Both come up when a late test is down, as a remote service may be.
1. **A failing test keeps a quick start from ending, and then every call fails.** A screen rejects 99% of 100,000 items, and the test after it always fails. With the default options 2,578 calls fail. With `quick_start: 32` all 100,000 do, with or without a budget, since each item is sampled and a call that fails isn't a sample. Should failed calls use up the quick start?
2. **The budget doesn't limit a test that times out and fails.** In `passes_timed`, on a fake clock and with a 5% budget, a screen takes 1 ms and rejects all of 100,000 items, and the test after it takes 30 s. If that test returns false, it runs once, and the stream takes 130 s. If it fails, it runs 1,592 times, and the stream takes 13 hours, or 35 days with `quick_start: 32`. The figures show overhead 0 and held back 0, since a test that fails counts nothing. Should a timed call count the time that it took to fail?
