// Checks the package from outside, against a model that's written from SPEC.md.
import filterorder { Chain, Options, Percent, Prerequisite, Verdict }
import random
import ./habits { Habit, random_habits, random_verdicts }
import ./stopwatch { FakeStopwatch, Stopwatch }

// What each test would say about the item, including tests that the chain may not run.
type Item = List<Verdict>

// The model adds costs up in an Int, and also uses them as times.
const cost_limit = 19

fn cost_of(order: [Int], items: [Item]) -> Int {
  var total = 0
  for item in items {
    for test in order {
      total += item[test].cost
      if not item[test].passed { break }
    }
  }

  total
}

// The tests that should run on an item, in order.
fn expected_runs(
  order: [Int],
  rules: [Prerequisite<Int>],
  item: Item,
  is_sampled: Bool,
) -> List<Int> {
  var ran = List<Int>()
  for test in order {
    if rules.any(
      rule => rule.then == test and not (ran.has(rule.first) and item[rule.first].passed)
    ) {
      continue
    }

    ran.push(test)
    if not is_sampled and not item[test].passed { break }
  }

  ran
}

// A rule always goes from a lower number to a higher one, so there's no cycle.
fn random_rules(edit rng: random.Rng, test_count: Int) -> List<Prerequisite<Int>> {
  var rules = List<Prerequisite<Int>>()
  density = rng.float() / 2.0
  for then in 0..test_count {
    for first in 0..then {
      if rng.chance(density) { rules.push(Prerequisite { first, then }) }
    }
  }

  rules
}

test "the first order always takes the earliest listed test that isn't waiting" (seed: Int) {
  var rng = random.new(seed), tests = List.filled_by(rng.below(12), test => Int(test))
  rng.shuffle(edit tests)
  rules = random_rules(edit rng, tests.size)
  order = Chain.new(tests, rules).order()
  expect order.size == tests.size
  for at, test in order {
    done = order[..at]
    ready = tests.filter(other => {
      not done.has(other) and rules.all(rule => rule.then != other or done.has(rule.first))
    })

    expect ready.first() == test
  }
}

test "the defaults are those in the README" {
  expect Options {} == Options {
    sample_one_in: 64,
    window_size: 256,
    review_every: 32,
    min_saving_percent: 5,
    seed: 0,
    quick_start: 0,
    budget_percent: none,
  }
}

fn random_options(edit rng: random.Rng, seed: Int) -> Options {
  Options {
    sample_one_in: rng.between(1, 3),
    window_size: rng.between(1, 12),
    review_every: rng.between(1, 5),
    min_saving_percent: rng.below(3) * 10,
    seed,
  }
}

// The same, with a quick start and usually a budget.
fn with_sampling_options(edit rng: random.Rng, options: Options) -> Options {
  budget_percent = Percent.of(rng.between(-30, 100))
  Options { ..options, quick_start: rng.below(20), budget_percent }
}

test "every rule holds on a stream that keeps changing" (seed: Int) {
  var rng = random.new(seed), tests = List.filled_by(rng.between(1, 7), test => Int(test))
  rng.shuffle(edit tests)
  rules = random_rules(edit rng, tests.size)
  var options = random_options(edit rng, seed)
  if each(false, true) { options = with_sampling_options(edit rng, options) }
  var chain = Chain.new(tests, rules, options), window = List<Item>()
  var habits = List<Habit>(), switches = 0
  for at in 0..100 {
    if at % 25 == 0 { habits = random_habits(edit rng, tests.size, cost_limit) }
    item = random_verdicts(edit rng, habits)
    before = chain.order()
    samples_before = chain.sample_count
    var ran = List<Int>()
    passed = chain.passes(test => {
      ran.push(test)
      item[test]
    })

    is_sampled = chain.sample_count > samples_before
    expect passed == item.all(verdict => verdict.passed)
    expect ran == expected_runs(before, rules, item, is_sampled)
    if is_sampled { window.push(item) }

    after = chain.order()
    expect after.sorted() == tests.sorted()
    expect rules.all(rule => (after.find(rule.first) else 99) < (after.find(rule.then) else -1))
    if after != before {
      switches += 1
      old_cost = cost_of(before, window.last_items(options.window_size))
      saving = old_cost - cost_of(after, window.last_items(options.window_size))
      expect saving > 0 and 100 * saving >= options.min_saving_percent * old_cost
      expect is_sampled
      expect chain.sample_count % options.review_every == 0
        or chain.sample_count == options.quick_start
    }
  }

  expect chain.switch_count == switches
}

data Broken {}

with Stopwatch = FakeStopwatch {}

// The chains differ in their kind of name too, which no proof covers.
test "timed tests run just as they would if they reported their times as costs" (seed: Int) {
  var rng = random.new(seed), tests = List.filled_by(rng.between(1, 7), test => Int(test))
  rng.shuffle(edit tests)
  rules = random_rules(edit rng, tests.size)
  var options = random_options(edit rng, seed)
  if each(false, true) { options = with_sampling_options(edit rng, options) }
  var costed = Chain.new(tests, rules, options)
  var timed = Chain<Text>.new(
    tests.map(test => "{test}"),
    rules.map(rule => Prerequisite<Text> { first: "{rule.first}", then: "{rule.then}" }),
    options,
  ) catch error {
    panic("{error}")
  }

  habits = random_habits(edit rng, tests.size, cost_limit)
  for _ in 0..40 {
    item = random_verdicts(edit rng, habits)
    breaks = rng.below(10 * tests.size)
    var costed_ran = List<Int>(), timed_ran = List<Int>()
    costed_passed: Bool? = costed.passes(test => {
      costed_ran.push(test)
      if test == breaks { fail Broken {} }
      item[test]
    }) catch _ {
      none
    }

    timed_passed: Bool? = timed.passes_timed(
      () => Stopwatch.now(),
      name => {
        test = name.to_int() else panic("each name is a number")
        timed_ran.push(test)

        // A budget would count a failure's time, which the other chain has no way to report.
        if test != breaks or options.budget_percent is none {
          Stopwatch.advance(item[test].cost * 1us)
        }

        if test == breaks { fail Broken {} }
        item[test].passed
      },
    ) catch _ {
      none
    }

    expect timed_passed == costed_passed and timed_ran == costed_ran
    expect timed.order() == costed.order().map(test => "{test}")
    expect timed.sample_count == costed.sample_count and timed.switch_count == costed.switch_count
    expect timed.figures() == costed.figures()
  }
}

fn all_orders(tests: [Int]) -> List<List<Int>> {
  if tests.is_empty() { return [[]] }
  tests.flat_map(
    first => all_orders(tests.filter(test => test != first)).map(rest => [first] + rest)
  )
}

// Babu and others proved this bound for the greedy rule, in "Adaptive Ordering of Pipelined Stream
// Filters" (2004). Costs here differ widely enough that a poor order breaks it.
test "with fixed costs and no prerequisites, it's within four times the best order" (seed: Int) {
  var rng = random.new(seed)
  tests: List<Int> = [0, 1, 2, 3]
  costs = tests.map(_ => 1 << rng.below(12))
  habits = random_habits(edit rng, tests.size, cost_limit)
  items = List.filled_by(20, _ => {
    item = random_verdicts(edit rng, habits)
    tests.map(test => Verdict { passed: item[test].passed, cost: costs[test] })
  })

  var chain = Chain.new(tests, options: Options { review_every: 20, min_saving_percent: 0 })
  for item in items { _ = chain.sample(test => item[test]) }
  expect all_orders(tests).all(order => cost_of(chain.order(), items) <= 4 * cost_of(order, items))
}

test "a steady stream of interchangeable tests seldom changes the order" {
  var rng = random.new(1), chain = Chain<Int>.new([0, 1, 2, 3])
  for _ in 0..32 * 100 {
    _ = chain.sample(_ => Verdict { passed: rng.chance(0.7), cost: 1 })
  }

  expect chain.switch_count <= 10  // That's out of 100 reviews.
}
