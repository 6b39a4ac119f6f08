# filterorder
When every item has to pass several tests, the order of those tests decides how much work is wasted. This Stet package finds a good order as items go by, and changes it when the costs or the rejection rates do. It notices tests that reject the same items, and keeps to the prerequisites that you declare.

## Try it
Make a project, and add the package to it.

```sh
stet new addresses tool empty
cd addresses
stet add PATH/TO/filterorder local/filterorder
```

Put this in src/main.stet. It checks e-mail addresses with three tests, one of which can only run after another has passed.

```stet
import local/filterorder { Chain, Prerequisite, Verdict }

table Check | cost: Int {
  has_at      | 2
  is_dot_org  | 5
  is_short    | 1
}

fn Check.accepts(self, address: Str) -> Bool {
  match self {
    :has_at => address.has('@')
    :is_dot_org => address.split('@').list()[1].ends_with(".org")  // This needs the @.
    :is_short => address.size <= 20
  }
}

fn main() {
  var chain = Chain<Check>.new(Check.all, [Prerequisite { first: :has_at, then: :is_dot_org }])
  var kept = 0
  for _ in 0..10_000 {
    for address in ["ann@example.org", "nobody", "a.very.long.name@example.org"] {
      if chain.passes(check => Verdict { passed: check.accepts(address), cost: check.cost }) {
        kept += 1
      }
    }
  }

  Console.print("{kept} {chain.order()}")
}
```

`stet run src/main.stet` prints how many addresses passed, and the order that the chain has settled on. The cheap test of length has moved to the front.

```text
10000 [is_short, has_at, is_dot_org]
```

**Declare every prerequisite.** Any test may be moved ahead of any other, and a few items go on to further tests after they've been rejected. So if one test relies on another having passed, say so.

For a larger example, run `stet run demo/main.stet` in this package's folder. It screens a day of comments whose abuse keeps changing, at under a third of the cost of the order that its tests were written in.

## How it works
A *chain* holds your tests and their current order. You call `passes` for each item, with a function that runs one test and returns its verdict and its cost. Most items stop at their first rejection.

About one item in 64 is *drawn*, which means that it's picked at random to be *sampled*. A sampled item meets every test whose prerequisites pass, even after a rejection, so the chain learns what each test rejects and what it costs. The chain keeps the latest 256 samples, which are called the *window*.

After every 32 samples comes a *review*. The chain works out a new order from the window, and switches to it if that would have cost at least 5% less on those samples. So the first review comes after about 2,000 items, and the window spans about 16,000. Options can change all of these numbers.

You may not need these, which are described further down:
- A *quick start* samples the first items without waiting for them to be drawn, and then brings a review.
- A *budget* limits what sampling may cost. An item's *work* is what its tests cost up to and including its first rejection, and its *overhead* is what any later ones cost. The chain keeps totals of both, among its *figures*, and *holds back* from sampling while overhead is too large a share of work.
- An *offer* hands the chain an order of your own, with `offer_order`.
- You can time the tests with `passes_timed` in place of giving their costs, or *request* that an item is sampled with `sample`.

## What's proved, and what's only tested
The compiler proves that every order keeps your prerequisites, that reordering never changes which items pass if the tests have no side effects, and that the order only changes to one that costs less on the window. That the chain finds a good order, and does so quickly, is only tested. To check all of it, run `stet prove --thorough` and then `stet test --thorough --scripts`.

### What's proved
**Starting a chain**
- `Chain.new` accepts every list that has no repeated name, no unknown name and no cycle, and never panics. If it refuses a list, the fault that it names is really there. The chain has your prerequisites and no others.

**Running an item,** with `passes`, `passes_timed` or `sample`
- A test only runs on an item after its prerequisites have passed it, and never twice, even while sampling. An item that isn't sampled stops at its first rejection.
- An item passes only if every test ran and passed it, and is rejected only if a test rejected it. The call only fails if a test did.
- If the tests have no side effects, an item passes exactly when all of them pass it. The order, the options, sampling and offers make no difference to that. But if a test can fail, they may decide whether another item is rejected or its call fails.

**Sampling**
- `passes` and `passes_timed` sample an item exactly when it's drawn at random or comes in the quick start, and the chain isn't over budget as it arrives. `sample` always does.
- Each sample that's begun, on request or not, uses up one of the quick start, even if its call fails, and nothing else does. So however many calls fail, a quick start of N begins at most N samples that weren't drawn or requested.
- A sampled item's verdicts and costs become the window's newest sample, and the window holds exactly the latest `window_size` samples. An item that isn't sampled, or a call that fails, leaves the window and the order alone.
- A sample only skips a test if a prerequisite didn't pass. Skipping it never changes what a valid order would cost on that item.

**The order**
- Every order is valid: it has each test exactly once, after its prerequisites. That covers the first order, and every one that a review or an offer brings.
- The order only changes to one that costs less on the window, by at least `min_saving_percent`. An order's cost is what each sample would pay, up to and including its first rejection.
- `offer_order` refuses a list exactly when it isn't a valid order, and the fault that it names is really there.
- It takes a valid list exactly when that saves enough. Then `order()` is that list, there's one more switch, and nothing else has changed. If it refuses the list or returns false, nothing has changed at all.
- The function that finds *shared* tests, which a review scores in a special way, finds exactly those that two or more different tests declare as a prerequisite. That the chain gives it your prerequisites, and what a review does with its answer, are only tested.

**The budget**
- A chain has figures exactly when it has a budget. They start at 0. Each item adds exactly itself, its work, its overhead and whether it was held back, even if its call fails. So work and overhead add up to the costs of the tests that gave a verdict, plus what was charged for a failure. Only a timed call that fails is charged for one, which is overhead if the item was already rejected, and otherwise work. That such a call is charged the time that the test took is only tested.
- Unless you request samples, overhead never exceeds the budget by more than the overhead of one item, the latest that had any.

### Where the proofs stop
- They're for chains whose tests are named by Ints, with any verdicts and costs. Other kinds of name are only tested.
- Apart from `Chain.new`, they cover the calls that don't panic. That a stream never makes the chain panic is only tested.
- They don't say that the chain ever finds a better order. One whose reviews changed nothing would satisfy them all, and so would one that drew no items for sampling, or all of them.
- They say nothing about how long a call takes.

### What's only tested
Examples, a model and a plain version of the whole chain are used to test:
- what the first order is, which order a review proposes, including how it scores shared tests, and that a worthwhile one is adopted at the next review
- when reviews come, including the one that ends a quick start
- that an item meets its tests in the sequence that `order()` shows, and how reviews count in `switch_count`
- which items are drawn and how often, and that neither a budget nor a quick start changes that
- that the cost which `passes_timed` records and counts in the figures is the time that the test took, even if it failed, and when it reads the clock
- how the time of a review grows with no shared test or with one, and that none stalls with 1,000 tests in the shapes that are listed under "Speed and memory"

### What's checked at run time
A negative cost or an option out of range panics where it's written, and `Cost.of`, `Count.of`, `SampleCount.of` and `Percent.of` check a number from outside. An index or a sum that isn't proved to fit is checked, and would panic sooner than give a wrong answer.

## Calls and options
| Call | What it does |
|-|-|
| `Chain.new(tests, prerequisites, options)` | Starts a chain. A test's name can be a variant's case, a Text or a whole number. It fails on a duplicate name, an unknown name or a cycle. |
| `passes(run)` | Says whether an item passes. `run` applies the named test, and returns its verdict and its cost, a whole number of 0 or more in any unit. |
| `passes_timed(() => Clock.monotonic(), run)` | Does the same, but `run` returns a Bool and the cost is the time taken. Only sampled items read the clock, unless there's a budget, when every test is timed. It counts microseconds, so for quicker tests give `passes` an estimate. It panics if your clock goes backward. |
| `sample(run)` | Runs an item as `passes` does, but always samples it, even over budget. Use it to train a chain on known items, or if you run most items yourself in `order()`. |
| `order()` | Returns the current order. |
| `offer_order(names)` | Hands the chain an order, which it takes at once if that saves `min_saving_percent` on the window. Says whether the order changed. It fails on a list that isn't a valid order. |
| `figures()` | Returns what the chain has spent, or none if it has no budget. |
| `tests`, `sample_count`, `switch_count` | These fields hold your list, how many samples were added, and how many times the order changed. |

| Option | Default | Meaning |
|-|-|-|
| `sample_one_in` | 64 | On average, one item in this many is sampled. |
| `window_size` | 256 | The window keeps this many of the latest samples. |
| `review_every` | 32 | A review comes each time that this many samples have been added. |
| `min_saving_percent` | 5 | A new order has to cost this much less on the window. |
| `seed` | 0 | This decides which items are drawn. |
| `quick_start` | 0 | Every item is sampled until this many samples have been begun, and then the order is reviewed. |
| `budget_percent` | none | Sampling waits while overhead is more than this percentage of work. It can be from 0 to 100. |

For a few slow items, use a quick start, or lower `sample_one_in` and `review_every`.

**If `run` fails, the call fails.** So a test that can fail may do so on a sampled item that has already been rejected, or on one that another order would simply have rejected.

## A budget and a quick start
**Use a quick start when a run is short,** or when your list may be in a poor order and the first 2,000 items matter. With `quick_start: 32`, the first review comes after 32 items. Samples on request count toward it, and the usual reviews come when they would anyway. A sampled item whose call fails uses one up too, so a test that's down can't keep a quick start going. Such a call adds no sample and brings no review, so if it's the one that ends the quick start, that review comes with the next sample that's added.

**Use a budget when some tests cost far more than others.** A sampled item runs the dear tests that the cheap ones exist to avoid. Without a budget, the chain below pays about 170 an item, where its order alone costs about 11. With one, it pays 13.

```stet
import local/filterorder { Chain, Options, Verdict }
import random

table Test | cost: Int | rejects: F64 {
  quick    | 1         | 0.99
  careful  | 3         | 0.9
  dear     | 10_000    | 0.3
}

fn main() {
  options = Options { budget_percent: 5, quick_start: 32 }
  var chain = Chain<Test>.new(Test.all, [], options), rng = random.new(1)
  for _ in 0..100_000 {
    _ = chain.passes(test => Verdict { passed: not rng.chance(test.rejects), cost: test.cost })
  }

  if chain.figures() is some(figures) {
    // Figures { items: 100000, work: 1212934, overhead: 70021, held_back: 99993 }
    Console.print("{figures}")
  }
}
```

| Figure | What it counts, over the chain's whole life |
|-|-|
| `items` | The items that the chain has been given, by any call. |
| `work` | What each item's tests cost, up to and including its first rejection. It's an i128. |
| `overhead` | What the tests cost that ran after an item's first rejection. It's an i128 too. |
| `held_back` | The items that weren't sampled because of the budget. |

An item that would be sampled is held back if, as it arrives, overhead is more than that percentage of work. It then runs like any other, and isn't made up for. A sample that has begun is always finished, so overhead can exceed the budget by one item's, as it does above. Unspent budget carries forward.

**If a test can time out and fail, use `passes_timed`.** A call that fails still counts in the figures, and in a timed call so does the time that the test took to fail. That's overhead if the item was already rejected, and otherwise work. In `passes` and `sample` a failure reports no cost, so it counts nothing, and the budget can't limit it.

**A tight budget notices a change later,** since the window fills more slowly and reviews are further apart. The chain above could afford 7 samples in 100,000 items, so it's still in its quick start, which is why every other item counts as held back. It hasn't had a review yet. At 0%, sampling ends for good with the first overhead, except on request.

**An overspend is never forgiven.** One very dear item, such as one that waits for a 30 s timeout, holds sampling back until the work has paid for it. At 5%, that takes 10 minutes of work. You can still sample on request.

Neither option shifts the random choice. Past the quick start, the chain would sample the items that the same seed samples without them.

## Handing over an order
**Use `offer_order` when you know of a better order than the chain has found.** A review is greedy, and can miss one. And if several workers each have a chain, one can pass its `order()` to the others, so that they needn't wait for their next review. Unlike starting a new chain, this keeps the samples, the counts and the figures.

```stet
import local/filterorder { Chain, Verdict }

fn main() {
  var chain = Chain<Text>.new(["dear", "screen"])
  _ = chain.sample(name => Verdict { passed: name == "dear", cost: 10 })
  changed = chain.offer_order(["screen", "dear"])
  Console.print("{changed} {chain.switch_count}")  // true 1
}
```

**The order has to save `min_saving_percent` on this chain's window,** as one from a review does. If it does, the next item meets the tests in that order, and that counts as one switch. If not, the call returns false and changes nothing. So a chain with no samples takes no order. Give it some with a quick start or `sample`, or pass the order to `Chain.new` as its list.

A list that isn't a valid order fails with an `OrderError` for one of its faults, and changes nothing:

| Error | The list |
|-|-|
| `:unknown(name)` | has a name that isn't one of the tests |
| `:duplicate(name)` | repeats a test |
| `:missing(name)` | leaves a test out |
| `:out_of_order(Prerequisite { first, then })` | puts `then` before its prerequisite `first` |

The call runs no test, and isn't an item, a sample or a review. It doesn't change which items are drawn, the quick start or the count toward the next review. The order isn't pinned, so a later review may replace it.

## How it chooses
At a review, the first test is the one that rejects the most of the window for its cost. The second is chosen the same way from the samples that survive the first, and so on. A test is scored together with the prerequisites that it still waits for, so a parser that rejects nothing moves up if one of the tests that it unlocks is worth it. This is greedy, and needn't find the best order.

A test is shared if two or more different tests declare it as a prerequisite, as checks on a record's fields do with its parser. Those can repay it together. Each time that the next test is chosen, a shared test that's waiting is scored by a group that grows:
1. The group starts as the shared test and the prerequisites that it waits for.
2. The candidates are the waiting tests outside the group that need the shared test, directly or through others. Each is scored with its waiting prerequisites that aren't in the group, on the samples that survive both the placed tests and the group.
3. The best candidate joins, with those prerequisites, if that raises what the group rejects for its cost. Each test is paid for once, and each rejected sample counts once. Of candidates that tie, the best is the earliest in the current order.
4. This repeats until the best candidate wouldn't raise the score, or none is left.

So checks that reject different items add up, those that reject the same items don't, and a dear check doesn't hold the others back. A group is only a way to score. Tests are still placed one at a time, so another may come between its members.

**In a large chain, only so many overlapping groups grow at a time.** A shared test's *relatives* are the tests that need it, directly or through others, and all of their prerequisites, including itself. If it has r of them, its limit is 1,000,000 / r², rounded down, and at least 3. While that many of its relatives are shared tests that wait ahead of it in the current order, its group doesn't grow, and it's scored like a test that isn't shared. So if 900 checks each need the same 100 loaders, the first three loaders that are waiting grow their groups. This never affects a chain with at most 100 tests, or with at most three shared ones.

## Speed and memory
bench/main.stet runs two streams whose tests take about 3 ns each. On one core of a recent Xeon, 100 million records through 12 tests take about 2.6 s, and 10 million through 200 about 1 s. Most of that is the tests themselves, and the branches on their verdicts. Samples and reviews are about an eighth of the first, and a quarter of the second.

A quick start costs nothing once it's over. A budget adds about 8 ns an item with six quick tests, and in `passes_timed` two readings of the clock for each test that runs.

With 1,000 tests and the default window, an offer takes about 1 ms or less if there are few prerequisites, and 10 to 20 ms if each test needs all of the earlier ones.

The window takes a byte for each test and sample while every cost is under 128, and another byte for each further 7 bits of the largest cost so far. So 200 tests take 50 KB. Reviews slow down in step with those bytes, so don't report costs in a finer unit than you need. Choosing the items to sample is quickest if `sample_one_in` is a power of two.

A review stops as soon as its order can't save enough. With no shared test, one that runs to the end grows with the square of the number of tests, or with the cube if many of them have several prerequisites. With 1,000 tests, 500 of them in a line, a review takes about 2 to 7 ms.

Shared tests only slow the reviews, and a chain with none pays nothing for groups. Growing a group takes up to the square of the number of tests behind it, and it's done again whenever a relative, or a test that rejects a survivor, is placed ahead of it, so a review with one parser grows at worst with the cube. A group is given up once it can't beat a test that's earlier in the current order, so that's mostly seen when a parser has to move back. bench/review.stet times whole reviews, with the default window:

| The parser | 200 tests, 100 behind one parser | 1,000 tests, 500 behind one parser |
|-|-|-|
| moves to the front | 0.3 ms | 3 ms |
| stays at the back | 0.3 ms | 3 ms |
| moves from the front to the back | 6 ms | 15 ms |

Shared tests that are behind one another, or that the same tests need, each grow a group over the same tests, up to the limit above. bench/shapes.stet times one whole review of a full default window, for 30 shapes under 40 mixes of costs and rejections. These are the slowest of those, and the item that brings a review waits for it:

| Prerequisites | 200 tests | 1,000 tests |
|-|-|-|
| Stages of ten, where each test needs all of the stage before | 30 ms | 60 ms |
| Each test needs the two before it, or all before it | 20 ms | 50 ms |
| Trees, grids and graphs drawn at random | 0.2 s | 0.4 s |
| Stages of 100 | 0.2 s | 0.6 s |
| Up to half are loaders, and the others need some or all of them | 0.2 s | 1 s |
| A quarter are loaders that all the others need, and half are also in stages | 0.2 s | 1.3 s |
| The same, but that half need one another at random | 0.2 s | 3.0 to 5.2 s |

The last is the worst that was found, and its time varies from run to run. bench/shapes.stet fails if a review takes over 5 s, so that shape can make a full run fail. With 100 tests, none took over 30 ms. More tests or a larger window take longer.
