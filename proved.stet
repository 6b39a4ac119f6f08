// This file is only here for its proofs. It has no "pub module" line, so users can't import it.
import ./filterorder { Chain, Options, Prerequisite, Verdict }
import ./runner

// A test without side effects always gives an item the same verdict, so a table stands for any set
// of them. A test that isn't in the table fails.
pub type Item { verdicts: Map<Int, Verdict> }
pub data TestFailed {}

fn Item.verdict(self, name: Int) -> Verdict { @verdicts.get(name) else fail TestFailed {} }

spec fn Item.passes(self, name: Int) -> Bool {
  @verdicts.get(name) is some(verdict) and verdict.passed
}

// Each test that ran said what the table does. Only the code that hands the closure on can show
// this, so the proofs below unfold it.
spec fn follows_table(item: Item) -> Bool {
  (every runner.ask<Int>(_, name) returned verdict { verdict.passed == item.passes(name) })
    and every runner.ask<Int>(_, name) failed _ { not item.passes(name) }
}

// The last claim's right side doesn't mention the order, the window or whether the item is sampled.
// The others lead up to it.
pub fn passes_if_every_test_does(edit chain: Chain<Int>, item: Item) -> Bool {
  claim follows_table(item) by {
    unfold Chain.passes
    unfold Chain.judge
    unfold Chain.judge_sample
    unfold runner.all_runnable
    unfold runner.until_rejected
  }

  claim every runner.ask<Int>(test) returned verdict {
    test < (old chain.tests).size and verdict.passed == item.passes((old chain.tests)[test])
  }

  claim (succeeds and result) == (old chain.tests).all(name => item.passes(name))

  chain.passes(name => item.verdict(name))
}

// The same goes for timed tests, whatever the clock says.
pub fn passes_timed_if_every_test_does(edit chain: Chain<Int>, item: Item) -> Bool {
  claim follows_table(item) by {
    unfold Chain.passes_timed
    unfold Chain.judge
    unfold Chain.judge_sample
    unfold runner.all_runnable
    unfold runner.until_rejected
  }

  claim every runner.ask<Int>(test) returned verdict {
    test < (old chain.tests).size and verdict.passed == item.passes((old chain.tests)[test])
  }

  claim (succeeds and result) == (old chain.tests).all(name => item.passes(name))

  chain.passes_timed(() => Clock.monotonic(), name => item.verdict(name).passed)
}

// And for an item that the user chooses to sample.
pub fn sample_passes_if_every_test_does(edit chain: Chain<Int>, item: Item) -> Bool {
  claim follows_table(item) by {
    unfold Chain.sample
    unfold Chain.judge
    unfold Chain.judge_sample
    unfold runner.all_runnable
  }

  claim every runner.ask<Int>(test) returned verdict {
    test < (old chain.tests).size and verdict.passed == item.passes((old chain.tests)[test])
  }

  claim (succeeds and result) == (old chain.tests).all(name => item.passes(name))

  chain.sample(name => item.verdict(name))
}

// Whatever items a chain has seen, its order has the tests and the rules that the user declared.
pub fn order_after(
  tests: [Int],
  prerequisites: [Prerequisite<Int>],
  options: Options,
  items: [Item],
) -> List<Int> {
  claim if succeeds {
    result.size == tests.size and result.all_distinct(name => name)
  }

  claim if succeeds {
    every name in tests { result.has(name) }
  }

  claim if succeeds {
    every rule in prerequisites {
      every at, name in result {
        if name == rule.then { result[..at].has(rule.first) }
      }
    }
  }

  var chain = Chain.new(tests, prerequisites, options)
  for item in items {
    _ = chain.passes(name => item.verdict(name)) catch _ { continue }
  }

  chain.order()
}
