// This file is only here for its proofs. It has no "pub module" line, so users can't import it.
import ./filterorder { Chain, Verdict }
import ./runner

// A test without side effects always gives an item the same verdict, so a table stands for any set
// of them. A test that isn't in the table fails.
pub type Item { verdicts: Map<Int, Verdict> }
pub data TestFailed {}

fn Item.verdict(self, name: Int) -> Verdict { @verdicts.get(name) else fail TestFailed {} }

spec fn Item.passes(self, name: Int) -> Bool {
  @verdicts.get(name) is some(verdict) and verdict.passed
}

// The right side doesn't mention the order, the window or whether the item is sampled.
pub fn passes_if_every_test_does(edit chain: Chain<Int>, item: Item) -> Bool {
  claim every runner.ask(test, _) returned verdict {
    test < (old chain.tests).size and verdict.passed == item.passes((old chain.tests)[test])
  }

  claim (succeeds and result) == (old chain.tests).all(name => item.passes(name))

  chain.passes(name => item.verdict(name))
}
