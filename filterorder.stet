// Reorders a chain of tests as their costs and rejection rates change.

pub module

import ./precedence { is_allowed }
import ./runner

// A test's cost on one item, in any unit that all of the tests share. It can't be negative.
pub type Cost = runner.Cost

// What one test said about one item, and what it cost to find out.
pub type Verdict = runner.Verdict

// The test `then` only runs on an item that `first` has passed.
pub data Prerequisite<Name> { first: Name, then: Name }

pub type SetupError<Name> =
  | duplicate(Name)
  | unknown(Name)      // A prerequisite names a test that isn't in the list.
  | cycle(List<Name>)  // Each has to come before the next, and the last before the first.

SetupError<Name: Shown> is Shown {
  fn text(self) -> Text {
    match self {
      :duplicate(name) => "the test {name} is listed twice"
      :unknown(name) => "a prerequisite names {name}, which isn't one of the tests"
      :cycle(names) => {
        steps = names.map(name => "{name}").join(" before ")
        "the prerequisites form a cycle: {steps} before the first again"
      }
    }
  }
}

// The tests that every item has to pass, and the order to run them in. A Name is usually a variant
// with a case for each test, or a Text.
pub type Chain<Name: Equal + Copy + Owned> {
  names: List<Name>,
  needs: List<List<Size>>,
  current: List<Size>,
}
  claim @needs.size == @names.size and is_allowed(@current, @needs)

// Starts with the tests in the order given, except that each waits for its prerequisites.
pub fn Chain.new(tests: [Name], prerequisites: [Prerequisite<Name>] = []) -> Chain<Name>
    fails SetupError<Name> {
  for at, name in tests {
    if tests[..at].has(name) { fail :duplicate(name) }
  }

  needs = needs_by_position(tests, prerequisites)
  current = precedence.first_order(needs) catch cycle {
    fail :cycle(cycle.tests.map(test => tests[test]))
  }

  Chain { names: copy tests, needs, current }
}

fn needs_by_position<Name: Equal + Copy + Owned>(
  tests: [Name],
  prerequisites: [Prerequisite<Name>],
) -> List<List<Size>> fails SetupError<Name> {
  var needs = List.filled(tests.size, List<Size>())
  for rule in prerequisites {
    first = tests.find(rule.first) else fail :unknown(rule.first)
    then = tests.find(rule.then) else fail :unknown(rule.then)
    needs[then].push(first)
  }

  needs
}

// Returns the tests in the order that the next item will meet them.
pub fn Chain.order(self) -> List<Name> { @current.map(test => @names[test]) }

// Returns whether one item passes every test. `run` applies the named test to that item. If it
// fails, so does this call.
pub fn Chain.passes<Name: Equal + Copy + Owned, E>(self, run: fn(Name) -> Verdict fails E) -> Bool
    fails E {
  runner.until_rejected(@current, @needs, test => run(@names[test]))
}
