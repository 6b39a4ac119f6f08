// The quick start, from outside.
import filterorder { Chain, Options, Percent, SampleCount, Verdict }
import random
import ./screen_and_dear { Down, Test, failed_items, sampled_items, seldom, tests_met }
import ./stopwatch { FakeStopwatch, Stopwatch }

with Stopwatch = FakeStopwatch {}

test "a quick start samples the first items, and ends with a review" {
  var chain =
    Chain<Test>.new([:dear, :screen], [], Options { sample_one_in: seldom, quick_start: 5 })
  requested: List<Int> = each([], [1, 2])
  expect sampled_items(edit chain, 4, requested) == [1, 2, 3, 4]
  expect chain.order() == [:dear, :screen]
  expect tests_met(edit chain) == [:dear, :screen] and chain.sample_count == 5
  expect chain.order() == [:screen, :dear]
  expect tests_met(edit chain) == [:screen] and chain.sample_count == 5
  expect chain.figures() is none
}

test "a sample on request can complete a quick start that's longer than the window" {
  options = Options { sample_one_in: seldom, window_size: 2, quick_start: 5 }
  var chain = Chain<Test>.new([:dear, :screen], [], options)
  expect sampled_items(edit chain, 20, requested: [5]) == [1, 2, 3, 4, 5]
  expect chain.order() == [:screen, :dear]
}

// This is long enough for the draws to be made in batches.
test "past the quick start, a seed samples the items that it would without one" {
  set_time_limit(120s)
  options = Options { sample_one_in: each(50, 64), seed: 3 }
  var usual = Chain.new(Test.all, [], options)
  var quick = Chain.new(Test.all, [], Options { ..options, quick_start: 300 })
  later = sampled_items(edit usual, 60_000).filter(item => item > 300)
  expect sampled_items(edit quick, 60_000) == List.filled_by(300, at => at + 1) + later
}

test "without a budget, the clock is only read for the quick start's samples" {
  options = Options { sample_one_in: seldom, quick_start: 3 }
  var chain = Chain.new(Test.all, [], options), readings = 0
  for _ in 0..20 {
    _ = chain.passes_timed(
      () => {
        readings += 1
        Stopwatch.now()
      },
      test => test.verdict().passed,
    )
  }

  expect readings == 3 * 2 * 2
}

test "a quick start can be any number from 0 up" {
  expect SampleCount.of(-1) is none and SampleCount.of(0) == 0
  options = Options { sample_one_in: seldom, quick_start: Int.max_value() }
  var chain = Chain.new(Test.all, [], options)
  expect sampled_items(edit chain, 3) == [1, 2, 3]
}

test "a call whose first test fails uses up one of the quick start" {
  var chain = Chain.new(Test.all, [], Options { sample_one_in: seldom, quick_start: 2 })
  expect chain.passes(_ => Test.dear.verdict(is_down: true)) fails Down {}
  expect sampled_items(edit chain, 10) == [1]
}

test "a call that fails uses up one of the quick start, but adds no sample" {
  var chain =
    Chain<Test>.new([:dear, :screen], [], Options { sample_one_in: seldom, quick_start: 5 })
  is_requested = each(false, true)
  _ = chain.passes(test => test.verdict())
  for _ in 2..=3 {
    if is_requested {
      expect chain.sample(test => test.verdict(is_down: true)) fails Down {}
    } else {
      expect chain.passes(test => test.verdict(is_down: true)) fails Down {}
    }
  }

  _ = chain.passes(test => test.verdict())
  expect chain.sample_count == 2 and chain.order() == [:dear, :screen]
  _ = chain.passes(test => test.verdict())
  expect chain.sample_count == 3 and chain.order() == [:screen, :dear]
  _ = chain.passes(test => test.verdict())
  expect chain.sample_count == 3
}

test "if the quick start's last call fails, the next sample brings its review, once" {
  var chain =
    Chain<Test>.new([:dear, :screen], [], Options { sample_one_in: seldom, quick_start: 3 })
  expect failed_items(4, item => chain.passes(test => test.verdict(is_down: item == 3))) == [3]
  expect chain.sample_count == 2 and chain.order() == [:dear, :screen]
  _ = chain.sample(test => test.verdict())
  expect chain.order() == [:screen, :dear]

  // A review would now put dear first again.
  _ = chain.sample(test => test.reversed_verdict())
  expect chain.sample_count == 4 and chain.switch_count == 1
}

test "an offer doesn't cancel a review that's owed" {
  var chain =
    Chain<Test>.new([:dear, :screen], [], Options { sample_one_in: seldom, quick_start: 3 })
  expect failed_items(3, item => chain.passes(test => test.verdict(is_down: item == 3))) == [3]
  expect chain.offer_order([:screen, :dear])
  _ = chain.sample(test => test.reversed_verdict())
  expect chain.order() == [:dear, :screen] and chain.sample_count == 3 and chain.switch_count == 2
}

// On this item, dear belongs first.
fn Test.reversed_verdict(self) -> Verdict {
  match self {
    :screen => Verdict { passed: true, cost: 1000 }
    :dear => Verdict { passed: false, cost: @cost }
  }
}

// Screen passes every hundredth item, and dear is always down.
fn failed_behind_screen(options: Options) -> List<Int> {
  var chain = Chain.new(Test.all, [], options)
  failed = failed_items(100_000, item => chain.passes(test => {
    Verdict { ..test.verdict(is_down: true), passed: item % 100 == 0 }
  }))

  expect chain.sample_count == 0
  failed
}

test "a quick start ends even if every one of its calls fails" {
  usual = failed_behind_screen(Options {})
  quick = failed_behind_screen(Options { quick_start: 32, budget_percent: each(none, 5) })
  expect usual.size == 2578
  expect quick.size == 2610
  expect quick == List.filled_by(32, at => at + 1) + usual
}

// Both tests reject every item, so whichever comes second only runs on an item that's sampled.
test "a quick start of N begins at most N samples that weren't drawn or requested" (seed: Int) {
  var rng = random.new(seed)
  options = Options {
    sample_one_in: rng.between(2, 20),
    review_every: rng.between(1, 8),
    seed: rng.below(1000),
    quick_start: rng.below(20),
    budget_percent: Percent.of(rng.between(-100, 100)),
  }

  failure_rate = rng.choice([0.0, 0.3, 0.9, 1.0]) else 0.0
  var chain = Chain.new(Test.all, [], options), draws = random.new(options.seed), unasked = 0
  for _ in 0..200 {
    (is_requested, is_down) = (rng.chance(0.05), rng.chance(failure_rate))
    var runs = 0
    _ = {
      if is_requested {
        chain.sample(test => test.reject(edit runs, is_down))
      } else {
        chain.passes(test => test.reject(edit runs, is_down))
      }
    } catch _ {
      false
    }

    is_asked_for = is_requested or draws.below(options.sample_one_in) == 0
    unasked += Int(runs == 2 and not is_asked_for)
  }

  expect unasked <= options.quick_start
}

fn Test.reject(self, edit runs: Int, is_second_down: Bool) -> Verdict {
  runs += 1
  if runs == 2 and is_second_down { fail Down {} }
  Verdict { passed: false, cost: @cost }
}
