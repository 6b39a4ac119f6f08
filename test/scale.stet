// Runs long streams and long chains through a built program, and prints how long they take.
import filterorder { Chain, Options, Prerequisite, Verdict }

// Only the last test rejects anything, so it has to move to the front, behind its prerequisites.
// With `is_linked`, each test in the second half needs the one before it.
fn run(test_count: Size, item_count: Int, is_linked: Bool, options: Options = Options {}) {
  tests = List.filled_by(test_count, test => Int(test))
  last = test_count - 1
  leader = if is_linked { test_count / 2 } else { last }
  rules = tests[leader..last].map(first => Prerequisite { first, then: first + 1 })
  start = Clock.monotonic()
  var chain = Chain.new(tests, rules, options), passed = 0
  for item in 0..item_count {
    passed += Int(chain.passes(test => Verdict { passed: test != last or item % 10 == 0, cost: 1 }))
  }

  if passed != item_count / 10 { panic("{passed} items passed") }
  if chain.order()[0] != leader { panic("the order didn't adapt") }
  Console.print(
    "{test_count} tests, {rules.size} prerequisites, {item_count} items: {Clock.monotonic() - start}"
  )
}

// Each test needs the one before it and rejects one item, so the further that a group reaches along
// the line, the better it scores. The last item brings on a review, which runs to the end.
fn review_line(test_count: Size) {
  tests = List.filled_by(test_count, test => Int(test))
  rules = tests[1..].map(then => Prerequisite { first: then - 1, then })
  options = Options { window_size: test_count, review_every: test_count, min_saving_percent: 0 }
  var chain = Chain.new(tests, rules, options)
  start = Clock.monotonic()
  for item in tests {
    _ = chain.sample(test => Verdict { passed: test != item, cost: 1 })
  }

  // Unoptimized, this takes under a second, or about a minute if it grows with the cube.
  took = Clock.monotonic() - start
  if took > 10s { panic("reviewing a line of {test_count} tests took {took}") }
  Console.print("{test_count} tests in a line, one review: {took}")
}

// Half of the tests are behind a parser that's listed first but belongs after all of the others, so
// its group has to grow in full before each of those is placed.
fn review_parser(test_count: Size) {
  tests = List.filled_by(test_count, test => Int(test))
  checks_end = test_count / 2
  rules = tests[1..checks_end].map(then => Prerequisite { first: 0, then })
  options = Options { window_size: test_count, review_every: test_count }
  var chain = Chain.new(tests, rules, options)
  start = Clock.monotonic()
  for item in tests {
    _ = chain.sample(test => {
      Verdict { passed: test == 0 or test != item, cost: if test == 0 { 10_000 } else { 1 } }
    })
  }

  // Unoptimized, this takes about 0.2 s.
  took = Clock.monotonic() - start
  if chain.order() != tests[checks_end..] + tests[..checks_end] { panic("the parser didn't move") }
  if took > 10s {
    panic("reviewing a parser among {test_count} tests took {took}")
  }

  Console.print("{test_count} tests, half behind one parser, one review: {took}")
}

// Every test has the largest cost, and the first rejects every item.
fn spend(test_count: Size, item_count: Int) {
  tests = List.filled_by(test_count, test => Int(test))
  options = Options { sample_one_in: 1, quick_start: 32, budget_percent: 99 }
  var chain = Chain.new(tests, [], options)
  start = Clock.monotonic()
  for _ in 0..item_count {
    _ = chain.passes(test => Verdict { passed: test != 0, cost: Int.max_value() })
  }

  figures = chain.figures() else panic("there's a budget")
  one_sample = i128(Int.max_value()) * (test_count - 1)
  if figures.work != i128(Int.max_value()) * item_count
      or figures.overhead != one_sample * chain.sample_count
      or figures.held_back != item_count - chain.sample_count
      or (100 * figures.overhead - 99 * figures.work).abs() > 100 * one_sample {
    panic("the figures are {figures}")
  }

  Console.print("{test_count} tests, a budget, {item_count} items: {Clock.monotonic() - start}")
}

// Only the last test rejects anything, and no review comes, so only an offer can move it up. Each
// test in the second half needs the one before it.
fn offer(test_count: Size) {
  tests = List.filled_by(test_count, test => Int(test))
  half = test_count / 2
  rules = tests[half + 1..].map(then => Prerequisite { first: then - 1, then })
  var chain = Chain.new(tests, rules, Options { review_every: Int.max_value() })
  for _ in 0..256 {
    _ = chain.sample(test => Verdict { passed: test != test_count - 1, cost: Int.max_value() })
  }

  better = tests[half..] + tests[..half]
  start = Clock.monotonic()
  changed = chain.offer_order(better)
  took = Clock.monotonic() - start
  if not changed or chain.order() != better { panic("the offer wasn't taken") }
  Console.print("{test_count} tests, one offer: {took}")
}

fn main() {
  offer(1000)
  spend(1000, 2_000_000)
  review_line(2000)
  review_parser(300)
  run(10, 10_000_000, false)
  run(100, 1_000_000, true)
  run(1000, 20_000, false)
  run(1000, 20_000, true)
  run(10, 1_000_000, false, Options {
    sample_one_in: 1,
    window_size: 500_000,
    review_every: 250_000,
  })
}
