// The quick start and the budget, from outside. The numbered cases are the owner's examples.
import filterorder { Chain, Figures, Options, Percent, SampleCount, Verdict }
import random
import ./stopwatch { FakeStopwatch, Stopwatch }

with Stopwatch = FakeStopwatch {}

data Broken {}

// Screen rejects every item, dear passes every item, and broken fails on every item.
table Test | cost: Size {
  screen   | 10
  dear     | 100
  broken   | 1000
}

fn Test.verdict(self) -> Verdict {
  if self is :broken { fail Broken {} }
  Verdict { passed: self is :dear, cost: @cost }
}

const seldom = 1_000_000

// Puts the items from 1 to `last` through the chain, and returns those that were sampled.
fn sampled_items(edit chain: Chain<Test>, last: Int, requested: [Int] = []) -> List<Int> {
  var sampled = List<Int>()
  for item in 1..=last {
    before = chain.sample_count
    _ = if requested.has(item) {
      chain.sample(test => test.verdict())
    } else {
      chain.passes(test => test.verdict())
    }

    if chain.sample_count > before { sampled.push(item) }
  }

  sampled
}

// Puts one item through the chain, and returns the tests that it met.
fn tests_met(edit chain: Chain<Test>) -> List<Test> {
  var met = List<Test>()
  _ = chain.passes(test => {
    met.push(test)
    test.verdict()
  })

  met
}

test "case 5: a quick start samples the first items, and ends with a review" {
  var chain =
    Chain<Test>.new([:dear, :screen], [], Options { sample_one_in: seldom, quick_start: 5 })
  requested: List<Int> = each([], [1, 2])
  expect sampled_items(edit chain, 4, requested) == [1, 2, 3, 4]
  expect chain.order() == [:dear, :screen]
  expect tests_met(edit chain) == [:dear, :screen] and chain.sample_count == 5
  expect chain.order() == [:screen, :dear]
  expect tests_met(edit chain) == [:screen] and chain.sample_count == 5
  expect chain.figures() is none
}

test "a sample on request can complete a quick start that's longer than the window" {
  options = Options { sample_one_in: seldom, window_size: 2, quick_start: 5 }
  var chain = Chain<Test>.new([:dear, :screen], [], options)
  expect sampled_items(edit chain, 20, requested: [5]) == [1, 2, 3, 4, 5]
  expect chain.order() == [:screen, :dear]
}

test "a call that fails counts toward the quick start" {
  var chain =
    Chain<Test>.new([:screen, :dear], [], Options { sample_one_in: seldom, quick_start: 2 })
  expect chain.passes(_ => Test.broken.verdict()) fails Broken {}
  expect sampled_items(edit chain, 10) == [1]
}

// This is long enough for the draws to be made in batches.
test "past the quick start, a seed samples the items that it would without one" {
  set_time_limit(120s)
  options = Options { sample_one_in: each(50, 64), seed: 3 }
  var usual = Chain<Test>.new([:screen, :dear], [], options)
  var quick = Chain<Test>.new([:screen, :dear], [], Options { ..options, quick_start: 300 })
  later = sampled_items(edit usual, 60_000).filter(item => item > 300)
  expect sampled_items(edit quick, 60_000) == List.filled_by(300, at => at + 1) + later
}

test "without a budget, the clock is only read for the quick start's samples" {
  options = Options { sample_one_in: seldom, quick_start: 3 }
  var chain = Chain<Test>.new([:screen, :dear], [], options), readings = 0
  for _ in 0..20 {
    _ = chain.passes_timed(
      () => {
        readings += 1
        Stopwatch.now()
      },
      test => test.verdict().passed,
    )
  }

  expect readings == 3 * 2 * 2
}

test "a quick start can be any number from 0 up" {
  expect SampleCount.of(-1) is none and SampleCount.of(0) == 0
  options = Options { sample_one_in: seldom, quick_start: Int.max_value() }
  var chain = Chain<Test>.new([:screen, :dear], [], options)
  expect sampled_items(edit chain, 3) == [1, 2, 3]
}

const half = Options { sample_one_in: 1, budget_percent: 50 }

test "case 1: items are held back until the work has paid for the overhead" {
  var chain = Chain<Test>.new([:screen, :dear], [], half), met_dear = List<Int>()
  expect chain.figures() == Figures { items: 0, work: 0, overhead: 0, held_back: 0 }
  for item in 1..=50 {
    if item == 21 {
      expect chain.figures() == Figures { items: 20, work: 200, overhead: 100, held_back: 19 }
    }

    if tests_met(edit chain).has(:dear) { met_dear.push(item) }
  }

  expect met_dear == [1, 21, 41] and chain.sample_count == 3
  expect chain.figures() == Figures { items: 50, work: 500, overhead: 300, held_back: 47 }
}

test "case 1, with timed calls" {
  var chain = Chain<Test>.new([:screen, :dear], [], half), met_dear = List<Int>()
  for item in 1..=50 {
    _ = chain.passes_timed(
      () => Stopwatch.now(),
      test => {
        if test is :dear { met_dear.push(item) }
        Stopwatch.advance(test.cost * 1us)
        test.verdict().passed
      },
    )
  }

  expect met_dear == [1, 21, 41] and chain.sample_count == 3
  expect chain.figures() == Figures { items: 50, work: 500, overhead: 300, held_back: 47 }
}

test "case 2: a budget of nothing allows samples until one has overhead" {
  var chain = Chain<Test>.new([:screen, :dear], [], Options { ..half, budget_percent: 0 })
  for item in 1..=10 {
    _ = chain.passes(test => Verdict { passed: test is :dear or item <= 3, cost: test.cost })
    expect chain.sample_count == min(item, 4)
  }

  expect chain.figures() == Figures { items: 10, work: 400, overhead: 100, held_back: 6 }
}

test "case 3: a sample on request is never held back, but is counted" {
  var chain = Chain<Test>.new([:screen, :dear], [], half)
  expect sampled_items(edit chain, 45, requested: [1, 2]) == [1, 2, 41]
  expect chain.figures() == Figures { items: 45, work: 450, overhead: 300, held_back: 42 }
}

test "case 4: a call that fails is counted, apart from the test that failed" {
  var chain = Chain.new(Test.all, [], half)
  expect chain.passes(test => test.verdict()) fails Broken {}
  expect not chain.passes(test => test.verdict()) and chain.sample_count == 0
  expect chain.figures() == Figures { items: 2, work: 20, overhead: 100, held_back: 1 }
}

test "case 6: the budget holds the quick start back" {
  options = Options { ..half, sample_one_in: seldom, quick_start: 3 }
  var chain = Chain<Test>.new([:screen, :dear], [], options)
  expect sampled_items(edit chain, 100) == [1, 21, 41]
  expect chain.figures() == Figures { items: 100, work: 1000, overhead: 300, held_back: 38 }
}

test "case 7: the figures are exact with the largest costs" {
  var chain = Chain<Test>.new([:screen, :dear], [], Options { ..half, budget_percent: 99 })
  for count in [1, 1, 2, 3] {
    _ = chain.passes(test => Verdict { passed: test is :dear, cost: 9_223_372_036_854_775_807 })
    expect chain.sample_count == count
  }

  expect chain.figures() == Figures {
    items: 4,
    work: 36_893_488_147_419_103_228,
    overhead: 27_670_116_110_564_327_421,
    held_back: 1,
  }
}

// Each test has a cost and a rate at which it rejects. Returns what the whole stream cost.
fn spent_on(tests: [(Size, F64)], item_count: Int, seed: Int) -> i128 {
  options = Options { budget_percent: 5, quick_start: 32 }
  var chain = Chain<Int>.new([0, 1, 2], [], options), rng = random.new(seed)
  for _ in 0..item_count {
    _ = chain.passes(test => {
      (cost, rate) = tests[test]
      Verdict { passed: not rng.chance(rate), cost }
    })
  }

  figures = chain.figures() else panic("there's a budget")
  figures.work + figures.overhead
}

test "case 8: the same options suit a dear test and a short run" {
  set_time_limit(120s)
  seed = each(0..5)
  expect spent_on([(1, 0.99), (3, 0.9), (10_000, 0.3)], 100_000, seed) < 18 * 100_000
  expect spent_on([(200, 0.05), (12, 0.5), (10, 0.8)], 1500, seed) < 80 * 1500
}

test "a budget only takes samples away, and moves none" {
  set_time_limit(120s)
  options = Options { sample_one_in: 64, seed: 3 }
  var usual = Chain<Test>.new([:screen, :dear], [], options)
  var tight = Chain<Test>.new([:screen, :dear], [], Options { ..options, budget_percent: 5 })
  (drawn, sampled) = (sampled_items(edit usual, 60_000), sampled_items(edit tight, 60_000))
  expect sampled.size == 300 and sampled.all(item => drawn.has(item))
  expect tight.figures()?.held_back == drawn.size - sampled.size
}

test "budget that isn't spent is kept for later" {
  var chain = Chain<Test>.new([:screen, :dear], [], half)
  for _ in 0..100 {
    _ = chain.passes(test => Verdict { passed: true, cost: test.cost })
  }

  // Those earned 5,500, and each of the next spends 100 and earns 5.
  expect sampled_items(edit chain, 59).size == 58
}

test "a budget is a percentage from 0 to 100" {
  expect Percent.of(-1) is none and Percent.of(101) is none
  var chain = Chain<Test>.new([:screen, :dear], [], Options { ..half, budget_percent: 100 })
  expect sampled_items(edit chain, 25) == [1, 11, 21]
}
