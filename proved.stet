// This file is only here for its proofs. It has no "pub module" line, so users can't import it.
//
// Tests without side effects are functions from a name to a verdict, so a table stands for any of
// them.
import ./filterorder { Chain, Verdict }

pub type Item { verdicts: Map<Int, Verdict>, other: Verdict }

fn Item.verdict(self, name: Int) -> Verdict { @verdicts.get(name) else @other }

pub fn passes_if_every_test_does(edit chain: Chain<Int>, item: Item) -> Bool {
  claim result == (old chain).order().all(name => item.verdict(name).passed)

  chain.passes(name => item.verdict(name))
}
