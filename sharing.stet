// Finds the tests that are shared, which two or more different tests declare as a prerequisite.

import bitset { BitSet }

pub data Shared {
  test: Size,

  // Every test that could be in its group: those that need it, directly or through others, and all
  // of their prerequisites.
  relatives: BitSet,
}

// Returns the shared tests by their position in the user's list. `ancestors` has each test's
// prerequisites, with theirs too.
pub fn find_shared(needs: [List<Size>], ancestors: [BitSet]) -> List<Shared> {
  proved require ancestors.size == needs.size

  var needed = BitSet.new(), needed_again = BitSet.new()
  for direct in needs {
    for test in direct {
      if needed.has(test) { needed_again.add(test) }
    }

    for test in direct { needed.add(test) }
  }

  needed_again.list().map(test => Shared { test, relatives: relatives_of(test, ancestors) })
}

fn relatives_of(shared: Size, ancestors: [BitSet]) -> BitSet {
  var relatives = BitSet.new()
  for test, above in ancestors {
    if above.has(shared) {
      relatives.add(test)
      relatives.add_all(above)
    }
  }

  relatives
}
