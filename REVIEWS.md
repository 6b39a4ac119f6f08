# Reviews

## 2027-01-07, at 85f4267
One bug, of speed. I found no wrong answer, no broken order and no panic on valid input.

### What I tried
All of it went through built programs that add the package as README.md says.
- About 3,400 random streams of 250 calls, against a model written afresh in Python. They mixed `passes`, `sample`, good and bad offers, failing tests, budgets and quick starts, with 0 to 130 Text names, many ties and costs up to the largest Int. Every answer, sequence of tests, order, count and figure agreed.
- Which items are drawn, over 2 million items at each of seven rates, with and without a budget and a quick start.
- A planted best order that reverses halfway, timed tests of under a microsecond, odd names (empty text, NaN, the ends of Int, cases that hold values), and options and costs out of range.
- README.md's two programs and the demo, which print what it says.
- The times of reviews and offers, with 200 and 1,000 tests in many shapes of prerequisites.

### Bug: with nested shared prerequisites, a review stalls one item for over a minute
**Input.** The tests are the Ints 0 to 999, listed in order, with the default options. Each test declares the two before it as prerequisites. Every test costs 1, and item `i` is rejected by test `i * 101 % 1000` alone. Give `passes` items 0 to 2,999, which brings one review.

**The right answer** is the order as listed, in well under a second. No other order is allowed. If each test declares just the one before it, which rules out exactly the same orders, the whole run takes 5 ms. The ticket for shared tests (351beb1) lets a review take longer, "but keep it quick".

**What it did.** One call of `passes` took 86 s, and the order stayed as it was. I stopped a run of 20,000 items after 580 s, where the single line takes 40 ms.

It doesn't take a redundant declaration, or 1,000 tests. With the same items, costs and options:

| Prerequisites | Tests | Items | Whole run | As a single line |
|-|-|-|-|-|
| Stages of 10, where each test needs all of the stage before | 1,000 | 3,000 | 80 s | 5 ms |
| The same | 200 | 100,000 | 9 s, and up to 0.35 s for one item | 20 ms |
| Each test in the first half needs the two before it | 1,000 | 20,000 | 51 s | 40 ms |

README.md warns that such a review can take "over 10 s", and says to raise `review_every`. That makes the stalls rarer, but no shorter.

### For the owner to decide
Both are documented, so I don't count them as bugs.
1. **A valid order that you hand over may not be taken.** A new chain was handed the best order, which another chain had learned, and which costs under a fifth as much as its own. It returned false, even with `min_saving_percent: 0`, since it had no samples. The ticket reads as if any valid list is taken, while SPEC.md asks for a saving on the window. This is the open question in NOTES.md.
2. **Under a budget, one very dear sample can stop the chain from learning for millions of items.** I used tests a and b, a 5% budget and a quick start of 1. On the first item, a rejects, and b then costs 30,000,000, as a 30 s timeout would in microseconds. After that, a costs 100 and passes, and b costs 1 and rejects. A million items later there was still one sample, and each item cost 101 where 1 would do. Only `held_back` shows it. The budget's rule asks for this. Should an old overspend ever be forgiven?

### Smaller things
- README.md says that an offer takes under 1 ms with 1,000 tests. That held with Int names and few prerequisites. It took 1.5 ms with Text names, and 20 ms where each test needs all of the earlier ones.
- No claim ties a chain's shared tests to the function that finds them. In a scratch copy where `Chain.new` handed that function only each test's first prerequisite, every claim still proved.
