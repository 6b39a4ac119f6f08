// Finds the tests that are shared, which two or more different tests declare as a prerequisite.

import bitset { BitSet }

// A shared test comes with its relatives, which are all of the tests that could be in its group.
pub type Sharing = unshared | shared(BitSet)

// How many different tests declare this one as a prerequisite.
spec fn times_needed(test: Int, needs: [List<Size>]) -> Int {
  needs.count(direct => direct.has(test))
}

// `ancestors` has each test's prerequisites, with theirs too.
pub fn find_sharing(needs: [List<Size>], ancestors: [BitSet]) -> List<Sharing> {
  claim result.size == needs.size
  claim every test, sharing in result {
    (sharing is :shared(_)) == (times_needed(test, needs) >= 2)
  }

  var needed = BitSet.new(), needed_again = BitSet.new()
  for at, direct in needs {
    invariant every test: Size { needed.has(test) == (times_needed(test, needs[..at]) >= 1) }
    invariant every test: Size {
      needed_again.has(test) == (times_needed(test, needs[..at]) >= 2)
    }

    spec before = needed_again
    for count, test in direct {
      invariant every other: Size {
        needed_again.has(other)
          == (before.has(other) or (needed.has(other) and direct[..count].has(other)))
      }

      if needed.has(test) { needed_again.add(test) }
    }

    for test in direct { needed.add(test) }
  }

  List.filled_by(needs.size, test => {
    if needed_again.has(test) { Sharing.shared(relatives_of(test, ancestors)) } else { :unshared }
  })
}

// The tests that need this one, directly or through others, and all of their prerequisites.
fn relatives_of(shared: Size, ancestors: [BitSet]) -> BitSet {
  var relatives = BitSet.new()
  for test, above in ancestors {
    if above.has(shared) {
      relatives.add(test)
      relatives.add_all(above)
    }
  }

  relatives
}
