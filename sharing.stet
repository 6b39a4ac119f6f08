// Finds the tests that are shared, which two or more different tests declare as a prerequisite.

import bitset { BitSet }

// How many different tests declare this one as a prerequisite.
spec fn times_needed(test: Int, needs: [List<Size>]) -> Int {
  needs.count(direct => direct.has(test))
}

// Returns each shared test's relatives, and none for the other tests. `ancestors` has each test's
// prerequisites, with theirs too.
pub fn find_relatives(needs: [List<Size>], ancestors: [BitSet]) -> List<BitSet?> {
  claim result.size == needs.size
  claim every test, relatives in result {
    (relatives is not none) == (times_needed(test, needs) >= 2)
  }

  var needed = BitSet.new(), needed_again = BitSet.new()
  for at, direct in needs {
    invariant every test: Size { needed.has(test) == (times_needed(test, needs[..at]) >= 1) }
    invariant every test: Size {
      needed_again.has(test) == (times_needed(test, needs[..at]) >= 2)
    }

    spec before = needed_again
    for count, test in direct {
      invariant every other: Size {
        needed_again.has(other)
          == (before.has(other) or (needed.has(other) and direct[..count].has(other)))
      }

      if needed.has(test) { needed_again.add(test) }
    }

    for test in direct { needed.add(test) }
  }

  List.filled_by(needs.size, test => {
    if needed_again.has(test) { relatives_of(test, ancestors) } else { none }
  })
}

// Every test that could be in the shared test's group: those that need it, directly or through
// others, and all of their prerequisites.
fn relatives_of(shared: Size, ancestors: [BitSet]) -> BitSet {
  var relatives = BitSet.new()
  for test, above in ancestors {
    if above.has(shared) {
      relatives.add(test)
      relatives.add_all(above)
    }
  }

  relatives
}
