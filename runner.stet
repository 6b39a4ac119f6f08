// Runs the user's tests on one item.

import ./precedence { is_allowed }
import ./sample { Sample, Verdict, skipped }

// Every test is run through here, so that claims can say when one may run.
pub fn ask<E>(test: Size, run: fn(Size) -> Verdict fails E) -> Verdict fails E { run(test) }

// Runs the tests in order until one rejects the item, and returns whether none did. `names` has
// their names in that same order, and is all that the built loop reads.
pub inline fn until_rejected<Name, E>(
  order: [Size],
  names: [Name],
  needs: [List<Size>],
  run: fn(Name) -> Verdict fails E,
) -> Bool fails E {
  proved require is_allowed(order, needs)
  require names.size == order.size
  claim before ask(test, _) {
    every needed in needs[test] {
      any ask(asked, _) returned verdict { asked == needed and verdict.passed }
    }
  }

  claim before ask(test, _) { ask(test, _) never called }
  claim before ask(_, _) {
    every ask(_, _) returned verdict { verdict.passed }
  }

  claim if succeeds and result {
    every test in 0..needs.size {
      any ask(asked, _) returned _ { asked == test }
    }
  }

  if names.is_empty() { return true }

  // Each name is read one test early, so it's at hand when a verdict was mispredicted.
  var name: read Name = names[0]
  for at in 1..names.size {
    invariant identical(name, names[at - 1])  // That's the test which this pass runs.
    invariant every done in order[..at - 1] {
      any ask(asked, _) returned _ { asked == done }
    }

    next = names[at]
    if not ask(order[at - 1], _ => run(name)).passed { return false }
    name = next
  }

  ask(order[order.size - 1], _ => run(name)).passed
}

// Runs every test whose prerequisites pass, even after a rejection. Returns whether they all
// passed, and what each said.
pub inline fn all_runnable<Name, E>(
  order: [Size],
  names: [Name],
  needs: [List<Size>],
  run: fn(Name) -> Verdict fails E,
) -> (Bool, Sample) fails E {
  proved require is_allowed(order, needs)
  require names.size == order.size
  claim before ask(test, _) {
    every needed in needs[test] {
      any ask(asked, _) returned verdict { asked == needed and verdict.passed }
    }
  }

  claim before ask(test, _) {
    every ask(earlier, _) returned _ { earlier != test }
  }

  claim if succeeds {
    result.1.bytes.size == needs.size and every ask(test, _) returned verdict {
      test < needs.size and result.1.verdict(test) == verdict
    }
  }

  claim if succeeds {
    every test in 0..needs.size {
      (any ask(asked, _) returned answer { asked == test and answer == result.1.verdict(test) })
        or (result.1.verdict(test) == skipped
          and any needed in needs[test] { not result.1.passed(needed) })
    }
  }

  claim if succeeds {
    result.0 == every ask(_, _) returned verdict { verdict.passed }
  }

  claim if succeeds and result.0 {
    every test in 0..needs.size {
      any ask(asked, _) returned _ { asked == test }
    }
  }

  var sample = Sample.new(needs.size), passed = true
  for at, test in order {
    invariant every ask(asked, _) returned verdict {
      asked < needs.size and order[..at].has(asked) and sample.verdict(asked) == verdict
    }

    invariant every known in 0..needs.size {
      sample.verdict(known) == skipped
        or any ask(asked, _) returned answer { asked == known and answer == sample.verdict(known) }
    }

    invariant every done in order[..at] {
      (any ask(asked, _) returned answer { asked == done and answer == sample.verdict(done) })
        or any needed in needs[done] { order[..at].has(needed) and not sample.passed(needed) }
    }

    invariant if passed {
      every done in order[..at] { sample.passed(done) }
    }

    // Few tests have several prerequisites, and a loop for the others is slower.
    is_runnable = match needs[test] {
      [] => true
      [only] => sample.passed(only)
      else => needs[test].all(needed => sample.passed(needed))
    }

    if is_runnable {
      name = names[at]
      verdict = ask(test, _ => run(name))
      sample.set(test, verdict)
      passed = passed & verdict.passed
    }
  }

  (passed, sample)
}
