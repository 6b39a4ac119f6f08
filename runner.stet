// Runs the user's tests on one item.

import ./budget { Budget, charge, charge_failure, failure_cost, has_charged, is_between_items }
import ./precedence { is_allowed }
import ./sample { Cost, Sample, Verdict, is_blocked, skipped }

// Every test is run through here, so that claims can say when one may run. `_test` is its position
// in the user's list, and is only there for them. If `now` gives a time, the test's cost is how
// long it took, and a budget is charged that even if the test fails.
pub inline fn ask<Name, E>(
  _test: Size,
  name: Name,
  edit budget: Budget?,
  now: fn() -> MonotonicTime?,
  run: fn(Name) -> Verdict fails E,
) -> Verdict fails E {
  claim begin_test.calls.size == 1
  claim if succeeds { charge(verdict: result) called }
  claim if fails and budget is not none {
    last time_since returned time and failure_cost() == (time else 0)
  }

  start = begin_test(now)
  var verdict = run(name) catch error {
    if budget is not none and time_since(start, now) is some(cost) {
      charge_failure(edit budget, cost)
    }

    fail error
  }

  if time_since(start, now) is some(cost) { verdict.cost = cost }
  charge(edit budget, verdict)
  verdict
}

// The clock for tests that aren't timed. It gives no time, so `ask` keeps the costs that they
// report.
pub inline fn no_clock() -> MonotonicTime? { none }

// The verdict of a test that's timed. `ask` replaces this cost with the time that the test took,
// unless the item is neither sampled nor charged, when nothing reads it.
pub inline fn to_be_timed(passed: Bool) -> Verdict { Verdict { passed, cost: 0 } }

// A claim can't count an `ask` that's still running, so it counts these.
inline fn begin_test(now: fn() -> MonotonicTime?) -> MonotonicTime? { now() }

inline fn time_since(start: MonotonicTime?, now: fn() -> MonotonicTime?) -> Cost? {
  before = try start
  after = try now()
  (after - before).micros()
}

spec fn asks_by_name<Name>(order: [Size], names: [Name]) -> Bool {
  (every ask<Name>(test, name) returned _ { is_named(order, names, test, name) })
    and every ask<Name>(test, name) failed _ { is_named(order, names, test, name) }
}

spec fn is_named<Name>(order: [Size], names: [Name], test: Size, name: Name) -> Bool {
  any at, listed in order {
    listed == test and at < names.size and identical(name, names[at])
  }
}

// Each of the test's prerequisites has run, and has passed the item.
pub spec fn is_unlocked<Name>(test: Size, needs: [List<Size>]) -> Bool {
  test < needs.size and every needed in needs[test] {
    any ask<Name>(asked) returned verdict { asked == needed and verdict.passed }
  }
}

// The item's verdicts, in the order that they were given. A test that failed has none.
pub spec fn verdicts_given<Name>() -> [Verdict] { ask<Name>.calls.filter_map(call => call.result) }

// An item passes only if every test ran and passed it, and is rejected only if one rejected it.
pub spec fn is_what_tests_said<Name>(passed: Bool, test_count: Size) -> Bool {
  passed == (every ask<Name> returned verdict { verdict.passed })
    and (not passed or every test in 0..test_count {
      any ask<Name>(asked) returned _ { asked == test }
    })
}

// A claim that uses this only covers tests that have no side effects. A failure isn't a pass.
pub spec fn all_pass<Name, E>(names: [Name], run: fn(Name) -> Verdict fails E) -> Bool {
  names.all(name => run(name).passed catch _ { false })
}

// The sample has what each test said. It only skips a test if a prerequisite didn't pass.
pub spec fn is_record_of_item<Name>(sample: [Verdict], needs: [List<Size>]) -> Bool {
  sample.size == needs.size
    and (every ask<Name>(test) returned verdict { test < sample.size and sample[test] == verdict })
    and every test in 0..needs.size {
      (any ask<Name>(asked) returned verdict { asked == test and verdict == sample[test] })
        or (sample[test] == skipped and is_blocked(test, sample, needs))
    }
}

// Runs the tests in order until one rejects the item, and returns whether none did. `names` has
// their names in that same order, and is all that the built loop reads.
pub inline fn until_rejected<Name, E>(
  order: [Size],
  names: [Name],
  needs: [List<Size>],
  edit budget: Budget?,
  now: fn() -> MonotonicTime?,
  run: fn(Name) -> Verdict fails E,
) -> Bool fails E {
  proved require is_allowed(order, needs) and is_between_items(budget)
  require names.size == order.size
  claim asks_by_name(order, names)
  claim budget?.percent == (old budget)?.percent
  claim has_charged(old budget, budget, verdicts_given<Name>(), failure_cost())
  claim fails or charge_failure never called
  claim fails == ask<Name> failed _
  claim before ask<Name>(test) { is_unlocked<Name>(test, needs) }
  claim before ask<Name>(test) { ask<Name>(test) never called }

  claim before ask<Name> {
    every ask<Name> returned verdict { verdict.passed }
  }

  claim if succeeds { is_what_tests_said<Name>(result, needs.size) }
  claim (succeeds and result) == all_pass(names, run)
  claim budget?.figures.overhead == (old budget)?.figures.overhead

  if names.is_empty() { return true }

  // Each name is read one test early, so it's at hand when a verdict was mispredicted.
  var name: read Name = names[0]
  for at in 1..names.size {
    invariant is_between_items(budget)
      and budget?.figures.overhead == (old budget)?.figures.overhead
    invariant has_charged(old budget, budget, verdicts_given<Name>(), 0)
    invariant charge_failure never called
    invariant identical(name, names[at - 1])  // That's the test which this pass runs.
    invariant every ask<Name>(asked) returned _ { order[..at - 1].has(asked) }
    invariant every done in order[..at - 1] {
      any ask<Name>(asked) returned verdict { asked == done and verdict.passed }
    }

    next = names[at]
    if not ask(order[at - 1], name, edit budget, now, run).passed { return false }
    name = next
  }

  ask(order[order.size - 1], name, edit budget, now, run).passed
}

// Runs every test whose prerequisites pass, even after a rejection. Returns whether they all
// passed, and leaves what each said in `sample`.
pub inline fn all_runnable<Name, E>(
  order: [Size],
  names: [Name],
  needs: [List<Size>],
  edit sample: Sample,
  edit budget: Budget?,
  now: fn() -> MonotonicTime?,
  run: fn(Name) -> Verdict fails E,
) -> Bool fails E {
  proved require is_allowed(order, needs) and sample.bytes.size == needs.size
  proved require is_between_items(budget)
  require names.size == order.size
  claim sample.bytes.size == needs.size
  claim asks_by_name(order, names)
  claim budget?.percent == (old budget)?.percent
  claim has_charged(old budget, budget, verdicts_given<Name>(), failure_cost())
  claim fails or charge_failure never called
  claim fails == ask<Name> failed _
  claim before ask<Name>(test) { is_unlocked<Name>(test, needs) }
  claim before ask<Name>(test) {
    every ask<Name>(earlier) returned _ { earlier != test }
  }

  claim if succeeds { is_record_of_item<Name>(sample.verdicts(), needs) }
  claim if succeeds { is_what_tests_said<Name>(result, needs.size) }
  claim (succeeds and result) == all_pass(names, run)

  sample.clear()
  var passed = true
  for at, test in order {
    invariant sample.bytes.size == needs.size
    invariant has_charged(old budget, budget, verdicts_given<Name>(), 0)
    invariant charge_failure never called
    invariant every ask<Name>(asked) returned verdict {
      asked < needs.size and order[..at].has(asked) and sample.verdict(asked) == verdict
    }

    invariant every known in 0..needs.size {
      sample.verdict(known) == skipped or any ask<Name>(asked) returned answer {
        asked == known and answer == sample.verdict(known)
      }
    }

    invariant every done in order[..at] {
      (any ask<Name>(asked) returned answer { asked == done and answer == sample.verdict(done) })
        or any needed in needs[done] { order[..at].has(needed) and not sample.passed(needed) }
    }

    invariant if passed {
      every done in order[..at] { sample.passed(done) }
    }

    // Few tests have several prerequisites, and a loop for the others is slower.
    is_runnable = match needs[test] {
      [] => true
      [only] => sample.passed(only)
      else => needs[test].all(needed => sample.passed(needed))
    }

    if is_runnable {
      name = names[at]
      verdict = ask(test, name, edit budget, now, run)
      sample.set(test, verdict)
      passed = passed & verdict.passed
    }
  }

  passed
}
