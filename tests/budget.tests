// The budget and its figures, from outside.
import filterorder { Chain, Figures, Options, Percent, Prerequisite, Verdict }
import random
import ../plain { PlainChain }
import ./screen_and_dear { Down, Test, failed_items, sampled_items, seldom, tests_met }
import ./stopwatch { FakeStopwatch, Stopwatch }

with Stopwatch = FakeStopwatch {}

const half = Options { sample_one_in: 1, budget_percent: 50 }

test "items are held back until the work has paid for the overhead" {
  var chain = Chain.new(Test.all, [], half), met_dear = List<Int>()
  expect chain.figures() == Figures { items: 0, work: 0, overhead: 0, held_back: 0 }
  for item in 1..=50 {
    if item == 21 {
      expect chain.figures() == Figures { items: 20, work: 200, overhead: 100, held_back: 19 }
    }

    if tests_met(edit chain).has(:dear) { met_dear.push(item) }
  }

  expect met_dear == [1, 21, 41] and chain.sample_count == 3
  expect chain.figures() == Figures { items: 50, work: 500, overhead: 300, held_back: 47 }
}

test "timed items are held back until their time has paid for the overhead" {
  var chain = Chain.new(Test.all, [], half), met_dear = List<Int>()
  for item in 1..=50 {
    _ = chain.passes_timed(
      () => Stopwatch.now(),
      test => {
        if test is :dear { met_dear.push(item) }
        Stopwatch.advance(test.cost * 1us)
        test.verdict().passed
      },
    )
  }

  expect met_dear == [1, 21, 41] and chain.sample_count == 3
  expect chain.figures() == Figures { items: 50, work: 500, overhead: 300, held_back: 47 }
}

test "a budget of nothing allows samples until one has overhead" {
  var chain = Chain.new(Test.all, [], Options { ..half, budget_percent: 0 })
  for item in 1..=10 {
    _ = chain.passes(test => Verdict { passed: test is :dear or item <= 3, cost: test.cost })
    expect chain.sample_count == min(item, 4)
  }

  expect chain.figures() == Figures { items: 10, work: 400, overhead: 100, held_back: 6 }
}

test "a sample on request is never held back, but is counted" {
  var chain = Chain.new(Test.all, [], half)
  expect sampled_items(edit chain, 45, requested: [1, 2]) == [1, 2, 41]
  expect chain.figures() == Figures { items: 45, work: 450, overhead: 300, held_back: 42 }
}

test "the budget holds the quick start back" {
  options = Options { ..half, sample_one_in: seldom, quick_start: 3 }
  var chain = Chain.new(Test.all, [], options)
  expect sampled_items(edit chain, 100) == [1, 21, 41]
  expect chain.figures() == Figures { items: 100, work: 1000, overhead: 300, held_back: 38 }
}

test "the figures are exact with the largest costs" {
  var chain = Chain.new(Test.all, [], Options { ..half, budget_percent: 99 })
  for count in [1, 1, 2, 3] {
    _ = chain.passes(test => Verdict { passed: test is :dear, cost: 9_223_372_036_854_775_807 })
    expect chain.sample_count == count
  }

  expect chain.figures() == Figures {
    items: 4,
    work: 36_893_488_147_419_103_228,
    overhead: 27_670_116_110_564_327_421,
    held_back: 1,
  }
}

// Each test has a cost and a rate at which it rejects. Returns what the whole stream cost.
fn spent_on(tests: [(Size, F64)], item_count: Int, seed: Int) -> i128 {
  options = Options { budget_percent: 5, quick_start: 32 }
  var chain = Chain<Int>.new([0, 1, 2], [], options), rng = random.new(seed)
  for _ in 0..item_count {
    _ = chain.passes(test => {
      (cost, rate) = tests[test]
      Verdict { passed: not rng.chance(rate), cost }
    })
  }

  figures = chain.figures() else panic("there's a budget")
  figures.work + figures.overhead
}

test "the same options suit a dear test and a short run" {
  set_time_limit(120s)
  seed = each(0..5)
  expect spent_on([(1, 0.99), (3, 0.9), (10_000, 0.3)], 100_000, seed) < 18 * 100_000
  expect spent_on([(200, 0.05), (12, 0.5), (10, 0.8)], 1500, seed) < 80 * 1500
}

test "a budget only takes samples away, and moves none" {
  set_time_limit(120s)
  options = Options { sample_one_in: 64, seed: 3 }
  var usual = Chain.new(Test.all, [], options)
  var tight = Chain.new(Test.all, [], Options { ..options, budget_percent: 5 })
  (drawn, sampled) = (sampled_items(edit usual, 60_000), sampled_items(edit tight, 60_000))
  expect sampled.size == 300 and sampled.all(item => drawn.has(item))
  expect tight.figures()?.held_back == drawn.size - sampled.size
}

test "budget that isn't spent is kept for later" {
  var chain = Chain.new(Test.all, [], half)
  for _ in 0..100 {
    _ = chain.passes(test => Verdict { passed: true, cost: test.cost })
  }

  // Those earned 5,500, and each of the next spends 100 and earns 5.
  expect sampled_items(edit chain, 59).size == 58
}

test "a budget is a percentage from 0 to 100" {
  expect Percent.of(-1) is none and Percent.of(101) is none
  var chain = Chain.new(Test.all, [], Options { ..half, budget_percent: 100 })
  expect sampled_items(edit chain, 25) == [1, 11, 21]
}

test "an untimed call that fails still counts the tests that gave a verdict" {
  var chain = Chain<Text>.new(["screen", "dear", "broken"], [], half)
  expect chain.passes(verdict_of) fails Down {}
  expect not chain.passes(verdict_of) and chain.sample_count == 0
  expect chain.figures() == Figures { items: 2, work: 20, overhead: 100, held_back: 1 }
}

// Any test but screen and dear fails.
fn verdict_of(name: Text) -> Verdict {
  test = Test.from_name(name) else fail Down {}
  test.verdict()
}

test "in an untimed call, the test that failed counts nothing" {
  var chain = Chain.new(Test.all, [], half)
  expect failed_items(50, _ => chain.passes(test => test.verdict(is_down: true))).size == 50
  expect chain.figures() == Figures { items: 50, work: 500, overhead: 0, held_back: 0 }
}

// Puts one item through the chain with a timed call, while dear is down.
fn call_timed(
  edit chain: Chain<Test>,
  screen_time: Duration,
  dear_time: Duration,
  screen_passes: Bool = false,
) -> Bool {
  chain.passes_timed(
    () => Stopwatch.now(),
    test => {
      Stopwatch.advance(if test is :screen { screen_time } else { dear_time })
      if test is :dear { fail Down {} }
      screen_passes
    },
  )
}

test "the time that a test takes to fail on a rejected item is overhead" {
  var chain = Chain.new(Test.all, [], half)
  expect failed_items(50, _ => call_timed(edit chain, 10us, 100us)) == [1, 21, 41]
  expect chain.sample_count == 0
  expect chain.figures() == Figures { items: 50, work: 500, overhead: 300, held_back: 47 }
}

test "the time that a test takes to fail on any other item is work, sampled or not" {
  var chain = Chain.new(Test.all, [], Options { ..half, sample_one_in: each(seldom, 1) })
  expect failed_items(50, _ => call_timed(edit chain, 10us, 100us, screen_passes: true)).size == 50
  expect chain.figures() == Figures { items: 50, work: 5500, overhead: 0, held_back: 0 }
}

test "a test that times out spends the budget" {
  (quick_start, failed, held_back) = each((0, 71, 1591), (32, 1, 99_999))
  var chain = Chain.new(Test.all, [], Options { budget_percent: 5, quick_start })
  calls = failed_items(100_000, _ => call_timed(edit chain, 1ms, 30s))
  expect chain.figures()
    == Figures { items: 100_000, work: 100_000_000, overhead: 30_000_000, held_back }
  expect calls == [failed]
}

test "an item that's held back uses none of the quick start, even when every sample fails" {
  var chain = Chain.new(Test.all, [], Options { ..half, sample_one_in: seldom, quick_start: 3 })
  expect failed_items(100, _ => call_timed(edit chain, 10us, 100us)) == [1, 21, 41]
  expect chain.sample_count == 0
  expect chain.figures() == Figures { items: 100, work: 1000, overhead: 300, held_back: 38 }
}

test "one chain counts all three kinds of call" {
  var chain = Chain.new(Test.all, [], half)
  expect call_timed(edit chain, 10us, 100us) fails Down {}
  expect chain.sample(test => test.verdict(is_down: true)) fails Down {}
  expect tests_met(edit chain) == [:screen]
  expect not chain.sample(test => test.verdict())
  expect not call_timed(edit chain, 10us, 100us)  // It would fail if dear ran.
  expect chain.sample_count == 1
  expect chain.figures() == Figures { items: 5, work: 50, overhead: 200, held_back: 2 }
}

table Step | time: Duration {
  a        | 1us
  b        | 10us
  c        | 100us
  d        | 1000us
}

test "a test that's skipped counts nothing, and a failure after it still counts" {
  rules = [Step.a, :b].map(first => Prerequisite<Step> { first, then: :c })
  var chain = Chain.new(Step.all, rules, half), ran = List<Step>()
  expect chain.passes_timed(
    () => Stopwatch.now(),
    step => {
      ran.push(step)
      Stopwatch.advance(step.time)
      if step is :d { fail Down {} }
      step is not :b
    },
  ) fails Down {}

  expect ran == [:a, :b, :d] and chain.sample_count == 0
  expect chain.figures() == Figures { items: 1, work: 11, overhead: 1000, held_back: 0 }
}

// What one test does with one item. If it's down, it fails once the time is up.
data Outcome { passed: Bool, micros: Size, is_down: Bool }

fn Outcome.verdict(self) -> Verdict {
  if @is_down { fail Down {} }
  Verdict { passed: @passed, cost: @micros }
}

test "timed calls account for all of the tests' time, and keep to the budget" (seed: Int) {
  var rng = random.new(seed)
  percent = rng.between(0, 100)
  options = Options {
    sample_one_in: rng.between(1, 4),
    review_every: rng.between(1, 8),
    seed,
    quick_start: rng.below(10),
    budget_percent: percent,
  }

  tests = List.filled_by(rng.between(1, 5), test => Size(test))
  failure_rates = tests.map(_ => rng.choice([0.0, 0.0, 0.2, 1.0]) else 0.0)
  var chain = Chain.new(tests, [], options), latest_waste = 0, wasted = 0
  var plain = PlainChain.new(tests, List.filled(tests.size, List<Size>()), options)
  start = Stopwatch.now()
  for _ in 0..100 {
    item = failure_rates.map(rate => {
      is_down = rng.chance(rate)
      Outcome {
        passed: rng.chance(0.6),
        micros: rng.below(if is_down { 300 } else { 30 }),
        is_down,
      }
    })

    var is_rejected = false, waste = 0, time_to_fail: Size? = none
    passed: Bool? = chain.passes_timed(
      () => Stopwatch.now(),
      test => {
        Stopwatch.advance(item[test].micros * 1us)
        if is_rejected { waste += item[test].micros }
        if item[test].is_down { time_to_fail = item[test].micros }
        if not item[test].verdict().passed { is_rejected = true }
        item[test].passed
      },
    ) catch _ {
      none
    }

    expect (passed is none) == (time_to_fail is not none)

    wasted += waste
    if waste > 0 { latest_waste = waste }
    worked = (Stopwatch.now() - start).micros() - wasted
    expect chain.figures() is some(figures)
      and figures.work == worked
      and figures.overhead == wasted
    expect 100 * (wasted - latest_waste) <= percent * worked

    _ = plain.passes(test => item[test].verdict()) catch _ { false }
    if time_to_fail is some(micros) { plain.count_time_to_fail(micros) }
    expect chain.figures() == plain.figures()
    expect chain.order() == plain.order and chain.sample_count == plain.sample_count
  }
}
