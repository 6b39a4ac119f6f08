// A cheap test and a dear one, with ways to put items through a chain of them. The tests of the
// quick start and of the budget share these.
import filterorder { Chain, Verdict }

pub data Down {}

pub table Test | cost: Size {
  screen       | 10
  dear         | 100
}

// Screen rejects the item, and dear passes it unless it's down.
pub fn Test.verdict(self, is_down: Bool = false) -> Verdict {
  if self is :dear and is_down { fail Down {} }
  Verdict { passed: self is :dear, cost: @cost }
}

// At this rate, none of a test's items is drawn.
pub const seldom = 1_000_000

// Puts the items from 1 to `last` through the chain, and returns those that were sampled.
pub fn sampled_items(edit chain: Chain<Test>, last: Int, requested: [Int] = []) -> List<Int> {
  var sampled = List<Int>()
  for item in 1..=last {
    before = chain.sample_count
    _ = if requested.has(item) {
      chain.sample(test => test.verdict())
    } else {
      chain.passes(test => test.verdict())
    }

    if chain.sample_count > before { sampled.push(item) }
  }

  sampled
}

// Puts one item through the chain, and returns the tests that it met.
pub fn tests_met(edit chain: Chain<Test>) -> List<Test> {
  var met = List<Test>()
  _ = chain.passes(test => {
    met.push(test)
    test.verdict()
  })

  met
}

// Makes a call for each item from 1 to `last`, and returns the items whose calls failed.
pub fn failed_items(last: Int, call: fn(Int) -> Bool fails Down) -> List<Int> {
  var failed = List<Int>()
  for item in 1..=last {
    _ = call(item) catch _ { failed.push(item) }
  }

  failed
}
