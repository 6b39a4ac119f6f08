// What a test that's down does to the quick start and the budget. The numbered cases are the
// owner's examples.
import filterorder { Chain, Figures, Options, Percent, Verdict }
import random
import ../plain { PlainChain }
import ./stopwatch { FakeStopwatch, Stopwatch }

with Stopwatch = FakeStopwatch {}

data Down {}

table Test | cost: Size {
  screen   | 10
  dear     | 100
}

// Screen rejects the item, and dear passes it unless it's down.
fn Test.verdict(self, is_down: Bool = false) -> Verdict {
  if self is :dear and is_down { fail Down {} }
  Verdict { passed: self is :dear, cost: @cost }
}

const seldom = 1_000_000

// Makes a call for each item from 1 to `last`, and returns the items whose calls failed.
fn failed_items(last: Int, call: fn(Int) -> Bool fails Down) -> List<Int> {
  var failed = List<Int>()
  for item in 1..=last {
    _ = call(item) catch _ { failed.push(item) }
  }

  failed
}

// Screen passes every hundredth item, and dear is always down.
fn failed_behind_screen(options: Options) -> List<Int> {
  var chain = Chain.new(Test.all, [], options)
  failed = failed_items(100_000, item => chain.passes(test => {
    Verdict { ..test.verdict(is_down: true), passed: item % 100 == 0 }
  }))

  expect chain.sample_count == 0
  failed
}

test "case 1: a quick start ends even if every one of its calls fails" {
  usual = failed_behind_screen(Options {})
  quick = failed_behind_screen(Options { quick_start: 32, budget_percent: each(none, 5) })
  expect usual.size == 2578
  expect quick.size == 2610
  expect quick == List.filled_by(32, at => at + 1) + usual
}

test "case 2: a call that fails uses up one of the quick start, but adds no sample" {
  var chain =
    Chain<Test>.new([:dear, :screen], [], Options { sample_one_in: seldom, quick_start: 5 })
  is_requested = each(false, true)
  _ = chain.passes(test => test.verdict())
  for _ in 2..=3 {
    if is_requested {
      expect chain.sample(test => test.verdict(is_down: true)) fails Down {}
    } else {
      expect chain.passes(test => test.verdict(is_down: true)) fails Down {}
    }
  }

  _ = chain.passes(test => test.verdict())
  expect chain.sample_count == 2 and chain.order() == [:dear, :screen]
  _ = chain.passes(test => test.verdict())
  expect chain.sample_count == 3 and chain.order() == [:screen, :dear]
  _ = chain.passes(test => test.verdict())
  expect chain.sample_count == 3
}

test "case 3: if the quick start's last call fails, the next sample brings its review, once" {
  var chain =
    Chain<Test>.new([:dear, :screen], [], Options { sample_one_in: seldom, quick_start: 3 })
  expect failed_items(4, item => chain.passes(test => test.verdict(is_down: item == 3))) == [3]
  expect chain.sample_count == 2 and chain.order() == [:dear, :screen]
  _ = chain.sample(test => test.verdict())
  expect chain.order() == [:screen, :dear]

  // A review would now put dear first again.
  _ = chain.sample(test => match test {
    :screen => Verdict { passed: true, cost: 1000 }
    :dear => Verdict { passed: false, cost: test.cost }
  })

  expect chain.sample_count == 4 and chain.switch_count == 1
}

// Both tests reject every item, so whichever comes second only runs on an item that's sampled.
test "a quick start of N begins at most N samples that weren't drawn or requested" (seed: Int) {
  var rng = random.new(seed)
  options = Options {
    sample_one_in: rng.between(2, 20),
    review_every: rng.between(1, 8),
    seed: rng.below(1000),
    quick_start: rng.below(20),
    budget_percent: Percent.of(rng.between(-100, 100)),
  }

  failure_rate = rng.choice([0.0, 0.3, 0.9, 1.0]) else 0.0
  var chain = Chain.new(Test.all, [], options), draws = random.new(options.seed), unasked = 0
  for _ in 0..200 {
    (is_requested, is_down) = (rng.chance(0.05), rng.chance(failure_rate))
    var runs = 0
    _ = {
      if is_requested {
        chain.sample(test => test.reject(edit runs, is_down))
      } else {
        chain.passes(test => test.reject(edit runs, is_down))
      }
    } catch _ {
      false
    }

    is_asked_for = is_requested or draws.below(options.sample_one_in) == 0
    unasked += Int(runs == 2 and not is_asked_for)
  }

  expect unasked <= options.quick_start
}

fn Test.reject(self, edit runs: Int, is_second_down: Bool) -> Verdict {
  runs += 1
  if runs == 2 and is_second_down { fail Down {} }
  Verdict { passed: false, cost: @cost }
}

// Puts one item through the chain with a timed call, while dear is down.
fn call_timed(
  edit chain: Chain<Test>,
  screen_time: Duration,
  dear_time: Duration,
  screen_passes: Bool = false,
) -> Bool {
  chain.passes_timed(
    () => Stopwatch.now(),
    test => {
      Stopwatch.advance(if test is :screen { screen_time } else { dear_time })
      if test is :dear { fail Down {} }
      screen_passes
    },
  )
}

const half = Options { sample_one_in: 1, budget_percent: 50 }

test "case 4: the time that a test takes to fail on a rejected item is overhead" {
  var chain = Chain.new(Test.all, [], half)
  expect failed_items(50, _ => call_timed(edit chain, 10us, 100us)) == [1, 21, 41]
  expect chain.sample_count == 0
  expect chain.figures() == Figures { items: 50, work: 500, overhead: 300, held_back: 47 }
}

test "case 4: on any other item it's work, whether or not the item is sampled" {
  var chain = Chain.new(Test.all, [], Options { ..half, sample_one_in: each(seldom, 1) })
  expect failed_items(50, _ => call_timed(edit chain, 10us, 100us, screen_passes: true)).size == 50
  expect chain.figures() == Figures { items: 50, work: 5500, overhead: 0, held_back: 0 }
}

test "case 4: in a call that isn't timed, a failure counts nothing" {
  var chain = Chain.new(Test.all, [], half)
  expect failed_items(50, _ => chain.passes(test => test.verdict(is_down: true))).size == 50
  expect chain.figures() == Figures { items: 50, work: 500, overhead: 0, held_back: 0 }
}

test "case 5: a test that times out spends the budget" {
  (quick_start, failed, held_back) = each((0, 71, 1591), (32, 1, 99_999))
  var chain = Chain.new(Test.all, [], Options { budget_percent: 5, quick_start })
  calls = failed_items(100_000, _ => call_timed(edit chain, 1ms, 30s))
  expect chain.figures()
    == Figures { items: 100_000, work: 100_000_000, overhead: 30_000_000, held_back }
  expect calls == [failed]
}

// What one test does with one item. If it's down, it fails once the time is up.
data Outcome { passed: Bool, micros: Size, is_down: Bool }

fn Outcome.verdict(self) -> Verdict {
  if @is_down { fail Down {} }
  Verdict { passed: @passed, cost: @micros }
}

test "timed calls account for all of the tests' time, and keep to the budget" (seed: Int) {
  var rng = random.new(seed)
  percent = rng.between(0, 100)
  options = Options {
    sample_one_in: rng.between(1, 4),
    review_every: rng.between(1, 8),
    seed,
    quick_start: rng.below(10),
    budget_percent: percent,
  }

  tests = List.filled_by(rng.between(1, 5), test => Size(test))
  failure_rates = tests.map(_ => rng.choice([0.0, 0.0, 0.2, 1.0]) else 0.0)
  var chain = Chain.new(tests, [], options), latest_waste = 0, wasted = 0
  var plain = PlainChain.new(tests, List.filled(tests.size, List<Size>()), options)
  start = Stopwatch.now()
  for _ in 0..100 {
    item = failure_rates.map(rate => {
      is_down = rng.chance(rate)
      Outcome {
        passed: rng.chance(0.6),
        micros: rng.below(if is_down { 300 } else { 30 }),
        is_down,
      }
    })

    var is_rejected = false, waste = 0, time_to_fail: Size? = none
    passed: Bool? = chain.passes_timed(
      () => Stopwatch.now(),
      test => {
        Stopwatch.advance(item[test].micros * 1us)
        if is_rejected { waste += item[test].micros }
        if item[test].is_down { time_to_fail = item[test].micros }
        if not item[test].verdict().passed { is_rejected = true }
        item[test].passed
      },
    ) catch _ {
      none
    }

    expect (passed is none) == (time_to_fail is not none)

    wasted += waste
    if waste > 0 { latest_waste = waste }
    worked = (Stopwatch.now() - start).micros() - wasted
    expect chain.figures() is some(figures)
      and figures.work == worked
      and figures.overhead == wasted
    expect 100 * (wasted - latest_waste) <= percent * worked

    _ = plain.passes(test => item[test].verdict()) catch _ { false }
    if time_to_fail is some(micros) { plain.count_time_to_fail(micros) }
    expect chain.figures() == plain.figures()
    expect chain.order() == plain.order and chain.sample_count == plain.sample_count
  }
}
