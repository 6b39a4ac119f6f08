// Runs the user's tests on one item.

import ./precedence { is_allowed }

// A test's cost on one item, in any unit that all of the tests share.
pub type Cost = Int where it >= 0

pub data Verdict { passed: Bool, cost: Cost }

// Stands for a test that couldn't run, because a prerequisite didn't pass. Every allowed order has
// rejected the item before it gets to that test, so this never affects what an order costs.
pub const skipped = Verdict { passed: false, cost: 0 }

// Every test is run through here, so that claims can say when one may run.
pub fn ask<E>(test: Size, run: fn(Size) -> Verdict fails E) -> Verdict fails E { run(test) }

// Runs the tests in order until one rejects the item, and returns whether none did. `names` has
// their names in that same order, and is all that the built loop reads.
pub inline fn until_rejected<Name, E>(
  order: [Size],
  names: [Name],
  needs: [List<Size>],
  run: fn(Name) -> Verdict fails E,
) -> Bool fails E {
  proved require is_allowed(order, needs)
  require names.size == order.size
  claim before ask(test, _) {
    every needed in needs[test] {
      any ask(asked, _) returned verdict { asked == needed and verdict.passed }
    }
  }

  claim before ask(test, _) { ask(test, _) never called }
  claim before ask(_, _) {
    every ask(_, _) returned verdict { verdict.passed }
  }

  claim if succeeds and result {
    every test in 0..needs.size {
      any ask(asked, _) returned _ { asked == test }
    }
  }

  for at, test in order {
    invariant every done in order[..at] {
      any ask(asked, _) returned _ { asked == done }
    }

    name = names[at]
    if not ask(test, _ => run(name)).passed { return false }
  }

  true
}

// Runs every test whose prerequisites pass, even after a rejection. Returns a verdict for each
// test, by its position in the user's list.
pub fn all_runnable<E>(
  order: [Size],
  needs: [List<Size>],
  run: fn(Size) -> Verdict fails E,
) -> List<Verdict> fails E {
  proved require is_allowed(order, needs)
  claim before ask(test, _) {
    every needed in needs[test] {
      any ask(asked, _) returned verdict { asked == needed and verdict.passed }
    }
  }

  claim before ask(test, _) {
    every ask(earlier, _) returned _ { earlier != test }
  }

  claim if succeeds {
    result.size == needs.size
      and every ask(test, _) returned verdict { test < result.size and result[test] == verdict }
  }

  claim if succeeds {
    every test, verdict in result {
      (any ask(asked, _) returned answer { asked == test and answer == verdict })
        or (verdict == skipped and any needed in needs[test] { not result[needed].passed })
    }
  }

  claim if succeeds {
    result.all(verdict => verdict.passed) == every ask(_, _) returned verdict { verdict.passed }
  }

  var verdicts = List.filled(needs.size, skipped)
  for at, test in order {
    invariant verdicts.size == needs.size
    invariant every ask(asked, _) returned verdict {
      asked < verdicts.size and order[..at].has(asked) and verdicts[asked] == verdict
    }

    invariant every known, verdict in verdicts {
      verdict == skipped
        or any ask(asked, _) returned answer { asked == known and answer == verdict }
    }

    invariant every done in order[..at] {
      (any ask(asked, _) returned answer { asked == done and answer == verdicts[done] })
        or any needed in needs[done] { order[..at].has(needed) and not verdicts[needed].passed }
    }

    invariant if every ask(_, _) returned verdict { verdict.passed } {
      every done in order[..at] { verdicts[done].passed }
    }

    if needs[test].all(needed => verdicts[needed].passed) { verdicts[test] = ask(test, run) }
  }

  verdicts
}
