// Finds the tests that are shared, which two or more different tests declare as a prerequisite.

import bitset { BitSet }

// Returns each shared test's relatives, and none for the other tests. `ancestors` has each test's
// prerequisites, with theirs too.
pub fn find_relatives(needs: [List<Size>], ancestors: [BitSet]) -> List<BitSet?> {
  var needed = BitSet.new(), needed_again = BitSet.new()
  for direct in needs {
    for test in direct {
      if needed.has(test) { needed_again.add(test) }
    }

    for test in direct { needed.add(test) }
  }

  List.filled_by(needs.size, test => {
    if needed_again.has(test) { relatives_of(test, ancestors) } else { none }
  })
}

// Every test that could be in the shared test's group: those that need it, directly or through
// others, and all of their prerequisites.
fn relatives_of(shared: Size, ancestors: [BitSet]) -> BitSet {
  var relatives = BitSet.new()
  for test, above in ancestors {
    if above.has(shared) {
      relatives.add(test)
      relatives.add_all(above)
    }
  }

  relatives
}
