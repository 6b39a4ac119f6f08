// Proposes an order from a window of samples.
//
// The next test is the one that rejects the most for its cost, counting only the samples that the
// earlier tests let through. So a test gets no credit for items that another has already rejected.
//
// A prerequisite such as a parser may reject nothing itself, and would come last on its own merits,
// holding back the tests that need it. So a test is scored together with the prerequisites that it
// still waits for, and if that group is the best, one of those goes next.

import bitset { BitSet }
import ./precedence { Draft, is_allowed }
import ./window { Sample }

// What a test, or a group of them, did to the surviving samples.
type Score { stopped: Int = 0, cost: i128 = 0 }

// Compares `stopped / cost` exactly. Stopping nothing is worst, even if it's free.
fn Score.beats(self, other: Score) -> Bool {
  if other.stopped == 0 { return @stopped > 0 }
  i128(@stopped) * other.cost > i128(other.stopped) * @cost
}

// The samples that every test placed so far has passed, and each test's score on them. A test's
// `stopped` includes the samples on which it was skipped, since one of its group rejected those.
type Survivors { samples: [Sample], is_alive: List<Bool>, scores: List<Score> }

fn Survivors.new(samples: [Sample], test_count: Size) -> Survivors {
  var scores = List.filled(test_count, Score {})
  for sample in samples { tally(edit scores, sample, 1) }
  Survivors { samples, is_alive: List.filled(samples.size, true), scores }
}

fn Survivors.keep_passed_by(edit self, test: Size) {
  for at, sample in @samples {
    if @is_alive[at] and not sample[test].passed {
      @is_alive[at] = false
      tally(edit @scores, sample, -1)
    }
  }
}

// Adds a sample to the scores, or takes it away if the sign is -1.
fn tally(edit scores: [Score], sample: Sample, sign: Int) {
  for test, verdict in sample {
    scores[test].stopped += sign * Int(not verdict.passed)
    scores[test].cost += sign * verdict.cost
  }
}

// Scores a test together with the others that would have to run first.
fn Survivors.group_score(self, test: Size, others: BitSet) -> Score {
  var score = @scores[test]
  for other in others.iter() { score.cost += @scores[other].cost }
  score
}

// Returns each test's prerequisites, with theirs too, and so on.
fn all_prerequisites(order: [Size], needs: [List<Size>]) -> List<BitSet> {
  claim result.size == needs.size
  claim every test in order {
    every needed in needs[test] { result[test].has(needed) }
  }

  var sets = List.filled(needs.size, BitSet.new())
  for at, test in order {
    invariant sets.size == needs.size
    invariant every done in order[..at] {
      done < needs.size and every needed in needs[done] { sets[done].has(needed) }
    }

    var set = BitSet.of(needs[test])
    for needed in needs[test] { set.add_all(sets[needed]) }
    sets[test] = set
  }

  sets
}

// Takes a test that has been placed out of every group.
fn forget(edit waits_for: [BitSet], placed: Size) {
  claim every test, group in old waits_for {
    every other: Size {
      if other != placed and group.has(other) { waits_for[test].has(other) }
    }
  }

  for edit group in waits_for { group.remove(placed) }
}

// Returns the position of the best score that's eligible, or of the first of those that tie.
fn find_best(scores: [Score], is_eligible: fn(Int) -> Bool) -> Int? {
  var best: Int? = none
  for at, score in scores {
    if not is_eligible(at) { continue }
    if best is some(leader) and not score.beats(scores[leader]) { continue }
    best = at
  }

  best
}

// Returns the position in `waiting` of the test to place next. It narrows the choice to the best
// group, then to the best group inside that one, and so on until it reaches a test that's ready.
fn find_next(waiting: [Size], waits_for: [BitSet], survivors: Survivors) -> Int {
  claim 0 <= result < waiting.size
  claim every earlier in waiting[..result] { not waits_for[waiting[result]].has(earlier) }

  scores = waiting.map(test => survivors.group_score(test, waits_for[test]))
  var best = find_best(scores, _ => true) else panic("a test is waiting")

  // A test's prerequisites are all ahead of it in `waiting`.
  while find_best(scores[..best], at => waits_for[waiting[best]].has(waiting[at])) is some(inner) {
    decreases best

    best = inner
  }

  best
}

// Tests keep their current order where the samples can't tell them apart.
pub fn propose(current: [Size], needs: [List<Size>], samples: [Sample]) -> List<Size> {
  proved require is_allowed(current, needs)
  claim is_allowed(result, needs)

  var draft = Draft.new(needs), waiting = copy current
  var waits_for = all_prerequisites(current, needs), survivors = Survivors.new(samples, needs.size)
  while not waiting.is_empty() {
    invariant draft.needs == needs and waits_for.size == needs.size
    invariant draft.order.size + waiting.size == needs.size
    invariant waiting.all_distinct(test => test)
    invariant every test in waiting { test < needs.size and not draft.order.has(test) }
    invariant every at, test in waiting {
      every needed in needs[test] {
        draft.order.has(needed) or (waiting[..at].has(needed) and waits_for[test].has(needed))
      }
    }

    decreases waiting.size

    test = waiting.remove(find_next(waiting, waits_for, survivors))
    draft.place(test)
    survivors.keep_passed_by(test)
    forget(edit waits_for, test)
  }

  draft.finish()
}
