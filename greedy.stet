// Proposes an order from a window of samples.
//
// The next test is the one that rejects the most for its cost, counting only the samples that the
// earlier tests let through. So a test gets no credit for items that another has already rejected.
//
// A prerequisite such as a parser may reject nothing itself, and would come last on its own merits,
// holding back the tests that need it. So a test is scored together with the prerequisites that it
// still waits for, and if that group is the best, one of those goes next.
//
// This is the search for the next test. The scores come from tally.stet, and from groups.stet for
// the tests that are shared.

import bitset { BitSet }
import ./graph { Graph }
import ./groups { Groups, growth_allowance }
import ./precedence { is_allowed, moving_up_is_allowed }
import ./tally { Tally, beats }
import ./window { Score, Selection, Window }

// Returns the position of the best group that's eligible, or of the first of those that tie.
//
// If that group contains the one that it overtook, that's the best inside it, so this returns that
// one instead, and so on. A line of prerequisites is thus narrowed in one pass, not one for each.
//
// `score_of` is given a test and the score to beat. It only has to be exact for a test that does.
fn find_best(
  waiting: [Size],
  ancestors: [BitSet],
  score_of: fn(Size, Score) -> Score,
  is_eligible: fn(Size) -> Bool,
) -> Int? {
  var best: Int? = none, leader: Size = 0, to_beat = Score {}
  for at, test in waiting {
    if not is_eligible(test) { continue }
    score = score_of(test, to_beat)
    if best is none or beats(score, to_beat) {
      if best is none or not ancestors[test].has(leader) { best = at }
      (leader, to_beat) = (test, score)
    }
  }

  best
}

// Returns the position in `waiting` of the test to place next. It narrows the choice to the best
// group, then to the best group inside that one, and so on until it reaches a test that's ready.
fn find_next(waiting: [Size], ancestors: [BitSet], score_of: fn(Size, Score) -> Score) -> Int {
  claim 0 <= result < waiting.size
  claim every earlier in waiting[..result] { not ancestors[waiting[result]].has(earlier) }

  var best = find_best(waiting, ancestors, score_of, _ => true) else panic("a test is waiting")
  while not ancestors[waiting[best]].is_empty() {
    decreases best

    group = ancestors[waiting[best]]
    best = find_best(waiting[..best], ancestors, score_of, test => group.has(test)) else break
  }

  best
}

// Returns the greedy order, or none as soon as that's sure to cost more than `limit` on the window.
// `accepted` is the samples that pass every test. Tests keep their current order where the samples
// can't tell them apart.
//
// Only the package's own tests set `allowance`, to bring the limit on groups within reach of a
// small chain.
pub simd fn propose(
  current: [Size],
  graph: Graph,
  window: Window,
  take accepted: Selection,
  limit: i128,
  allowance: Size = growth_allowance,
) -> List<Size>? {
  proved require is_allowed(current, graph.needs)
  claim if result is some(proposed) { is_allowed(proposed, graph.needs) }

  // Every order pays the same for the accepted samples. The rest is added as the tests are placed.
  var least_cost = window.replay(current, edit accepted)
  if least_cost > limit { return none }

  var order = List<Size>(), waiting = copy current, tally = Tally.new(window)
  var groups = Groups.new(current, graph, allowance)

  // Once no test stops a survivor, the rest all tie.
  while waiting.any(test => tally.own_score(test).stopped > 0) {
    invariant is_allowed(order + waiting, graph.needs)  // So it can stop after any test.
    decreases waiting.size

    tally.add_up_prerequisites(waiting, graph.lineages)

    // With no shared test waiting, the search has a copy of its own, which never looks for one.
    at = if groups.is_empty() {
      find_next(waiting, graph.ancestors, (test, _) => tally.score(test))
    } else {
      find_next(waiting, graph.ancestors, (test, to_beat) => {
        groups.score(test, to_beat, tally, waiting, graph, window)
      })
    }

    proof moving_up_is_allowed(order, waiting, at, graph.needs)
    next = waiting.remove(at)
    least_cost += tally.own_score(next).cost - window.score(next, accepted).cost
    if least_cost > limit { return none }

    order.push(next)
    tally.place(next)
    tally.drop_stopped(window, next, waiting)
    groups.place(next, tally.has_lost_survivors(), graph)
  }

  order + waiting
}
