// Describes each test's prerequisites, with theirs too, so that their costs are quick to add up.
//
// In a long chain, nearly all of them come through one direct prerequisite, whose own total is
// already known. And tests that are side by side often have exactly the same ones.

import bitset { BitSet }

pub type Lineage =
  | nothing
  | through(Size)  // They all come through this one.
  | joined(Join)

pub data Join {
  base: Size,    // The direct prerequisite that has the most of its own.
  rest: BitSet,  // Those that don't come through it.
  family: Size,  // The first test that has this same lineage.
}

// `ancestors` has each test's prerequisites, with theirs too.
pub fn find_lineages(needs: [List<Size>], ancestors: [BitSet]) -> List<Lineage> {
  counts = ancestors.map(set => set.count())
  var lineages = List<Lineage>(), families = Map<List<u64>, Size>()
  for test, direct in needs {
    lineages.push(match direct.max_by(needed => counts[needed]) {
      none => :nothing
      some(base) if counts[test] == counts[base] + 1 => :through(base)
      some(base) => {
        var rest = copy ancestors[test]
        rest.remove_all(ancestors[base])
        rest.remove(base)
        :joined(Join { base, rest, family: families.get_or_insert(ancestors[test].key(), test) })
      }
    })
  }

  lineages
}
