// The quick start, from outside. A test that's named for a case is the owner's worked example.
import filterorder { Chain, Options, SampleCount, Verdict }

data Broken {}

// Screen rejects every item, dear passes every item, and broken fails on every item.
table Test | cost: Size {
  screen   | 10
  dear     | 100
  broken   | 1000
}

fn Test.verdict(self) -> Verdict {
  if self is :broken { fail Broken {} }
  Verdict { passed: self is :dear, cost: @cost }
}

const seldom = 1_000_000

// Puts the items from 1 to `last` through the chain, and returns those that were sampled.
fn sampled_items(edit chain: Chain<Test>, last: Int, requested: [Int] = []) -> List<Int> {
  var sampled = List<Int>()
  for item in 1..=last {
    before = chain.sample_count
    _ = if requested.has(item) {
      chain.sample(test => test.verdict())
    } else {
      chain.passes(test => test.verdict())
    }

    if chain.sample_count > before { sampled.push(item) }
  }

  sampled
}

// Puts one item through the chain, and returns the tests that it met.
fn tests_met(edit chain: Chain<Test>) -> List<Test> {
  var met = List<Test>()
  _ = chain.passes(test => {
    met.push(test)
    test.verdict()
  })

  met
}

test "case 5: a quick start samples the first items, and ends with a review" {
  var chain =
    Chain<Test>.new([:dear, :screen], [], Options { sample_one_in: seldom, quick_start: 5 })
  requested: List<Int> = each([], [1, 2])
  expect sampled_items(edit chain, 4, requested) == [1, 2, 3, 4]
  expect chain.order() == [:dear, :screen]
  expect tests_met(edit chain) == [:dear, :screen] and chain.sample_count == 5
  expect chain.order() == [:screen, :dear]
  expect tests_met(edit chain) == [:screen] and chain.sample_count == 5
}

test "a sample on request can complete a quick start that's longer than the window" {
  options = Options { sample_one_in: seldom, window_size: 2, quick_start: 5 }
  var chain = Chain<Test>.new([:dear, :screen], [], options)
  expect sampled_items(edit chain, 20, requested: [5]) == [1, 2, 3, 4, 5]
  expect chain.order() == [:screen, :dear]
}

test "a call that fails doesn't count toward the quick start" {
  var chain =
    Chain<Test>.new([:screen, :dear], [], Options { sample_one_in: seldom, quick_start: 2 })
  expect chain.passes(_ => Test.broken.verdict()) fails Broken {}
  expect sampled_items(edit chain, 10) == [1, 2]
}

// This is long enough for the draws to be made in batches.
test "past the quick start, a seed samples the items that it would without one" {
  set_time_limit(120s)
  options = Options { sample_one_in: each(50, 64), seed: 3 }
  var usual = Chain<Test>.new([:screen, :dear], [], options)
  var quick = Chain<Test>.new([:screen, :dear], [], Options { ..options, quick_start: 300 })
  later = sampled_items(edit usual, 60_000).filter(item => item > 300)
  expect sampled_items(edit quick, 60_000) == List.filled_by(300, at => at + 1) + later
}

test "a quick start can be any number from 0 up" {
  expect SampleCount.of(-1) is none and SampleCount.of(0) == 0
  options = Options { sample_one_in: seldom, quick_start: Int.max_value() }
  var chain = Chain<Test>.new([:screen, :dear], [], options)
  expect sampled_items(edit chain, 3) == [1, 2, 3]
}
