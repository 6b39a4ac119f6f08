// Runs the user's tests on one item.

import ./precedence { is_allowed }

// A test's cost on one item, in any unit that all of the tests share.
pub type Cost = Int where it >= 0

pub data Verdict { passed: Bool, cost: Cost }

// Every test is run through here, so that claims can say when one may run.
fn ask<E>(test: Size, run: fn(Size) -> Verdict fails E) -> Verdict fails E { run(test) }

// Runs the tests in order until one rejects the item, and returns whether none did.
pub fn until_rejected<E>(
  order: [Size],
  needs: [List<Size>],
  run: fn(Size) -> Verdict fails E,
) -> Bool fails E {
  proved require is_allowed(order, needs)
  claim before ask(test, _) {
    every needed in needs[test] {
      any ask(asked, _) returned verdict { asked == needed and verdict.passed }
    }
  }

  claim before ask(test, _) { ask(test, _) never called }
  claim before ask(_, _) {
    every ask(_, _) returned verdict { verdict.passed }
  }

  for test in order {
    if not ask(test, run).passed { return false }
  }

  true
}
