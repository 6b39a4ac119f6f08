// A chain's prerequisites, in each of the forms that its reviews need. They're worked out once.

import bitset { BitSet }
import ./lineage { Lineage, find_lineages }
import ./precedence { is_allowed }
import ./sharing { Sharing, find_sharing }

// Each list has an entry for each test.
pub type Graph {
  pub readonly needs: List<List<Size>>,  // The prerequisites that it declares.
  pub readonly ancestors: List<BitSet>,  // Those, with theirs too.
  pub readonly lineages: List<Lineage>,  // The same, in a form whose costs are quick to add up.
  pub readonly sharing: List<Sharing>,
  pub readonly has_shared_test: Bool,
}
  claim are_ancestors(@ancestors, @needs)

// `order` is any order that's allowed, which shows that there's no cycle.
pub fn Graph.new(take needs: List<List<Size>>, order: [Size]) -> Graph {
  proved require is_allowed(order, needs)
  claim result.needs == old needs

  ancestors = all_prerequisites(order, needs)
  lineages = find_lineages(needs, ancestors)
  sharing = find_sharing(needs, ancestors)
  has_shared_test = sharing.any(test => test is :shared(_))
  Graph { needs, ancestors, lineages, sharing, has_shared_test }
}

pub inline fn Graph.is_shared(self, test: Size) -> Bool { @sharing[test] is :shared(_) }

pub inline fn Graph.relatives(self, shared: Size) -> read BitSet {
  :shared(relatives) = @sharing[shared] else panic("only a shared test has relatives")
  relatives
}

// Each test's set has its direct prerequisites and what their sets have, and nothing else.
spec fn are_ancestors(sets: [BitSet], needs: [List<Size>]) -> Bool {
  sets.size == needs.size and every test in 0..needs.size { has_ancestors(sets, test, needs[test]) }
}

spec fn has_ancestors(sets: [BitSet], test: Int, direct: [Size]) -> Bool {
  require 0 <= test < sets.size

  (every needed in direct { needed < sets.size and sets[test].has(needed) }) and every other: Size {
    sets[test].has(other) == any needed in direct { needed == other or sets[needed].has(other) }
  }
}

// Returns each test's prerequisites, with theirs too, and so on.
fn all_prerequisites(order: [Size], needs: [List<Size>]) -> List<BitSet> {
  proved require is_allowed(order, needs)
  claim are_ancestors(result, needs)

  var sets = List.filled(needs.size, BitSet.new())
  for at, test in order {
    invariant every done in order[..at] {
      done < needs.size and has_ancestors(sets, done, needs[done])
    }

    var set = BitSet.of(needs[test])
    for count, needed in needs[test] {
      invariant every other: Size {
        set.has(other)
          == (needs[test].has(other) or any done in needs[test][..count] { sets[done].has(other) })
      }

      set.add_all(sets[needed])
    }

    prove every done in order[..at] { done != test and not needs[done].has(test) }
    sets[test] = set
  }

  sets
}
