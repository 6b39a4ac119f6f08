// Scores the tests that are shared, during a review.
//
// Several tests may only repay a prerequisite between them. So a shared test is scored by a group,
// which takes in the tests that need it for as long as that raises its score. Where many large
// groups overlap, only the first few grow at a time, or a review could take minutes.

import bitset { BitSet }
import ./graph { Graph }
import ./tally { Tally, beats }
import ./window { Score, Window }

// The most survivors that this shared test's group could stop. Each test that needs it counts the
// samples that it stops too, so those are only added once.
inline fn most_stopped(tally: Tally, shared: Size, relatives: BitSet, ancestors: [BitSet]) -> Int {
  own = tally.own_score(shared).stopped
  var most = own
  relatives.each_in(0, ancestors.size, test => {
    if ancestors[test].has(shared) { most += tally.own_score(test).stopped - own }
  })

  min(most, tally.survivor_count())
}

// With fewer relatives than this, looking for the useless ones takes longer than scoring them.
const many_relatives = 32

// A candidate can only join if it stops a survivor that the shared test doesn't. This keeps those
// that do, with the shared test and all of their prerequisites.
inline fn drop_useless(tally: Tally, shared: Size, edit tests: List<Size>, ancestors: [BitSet]) {
  own = tally.own_score(shared).stopped
  var kept = BitSet.new()
  for test in reverse tests {
    is_useful = tally.own_score(test).stopped > own and ancestors[test].has(shared)
    if (is_useful or test == shared) and kept.add(test) { kept.add_all(ancestors[test]) }
  }

  tests.retain(test => kept.has(test))
}

// What's known of the score that a shared test's group grows to.
type Growth = unknown | at_most(Score) | exactly(Score)

// Finds a shared test's score. Its group starts with the prerequisites that it waits for, and the
// best of the tests that need it keep joining, each with its own, while that raises the score.
//
// Once it's sure not to beat `to_beat`, it gives up.
simd fn grow_group(
  tally: Tally,
  shared: Size,
  to_beat: Score,
  waiting: [Size],
  graph: Graph,
  window: Window,
) -> Growth {
  relatives = graph.relatives(shared)
  ancestors = graph.ancestors[..]
  var score = tally.score(shared)

  // A group's cost never falls as it grows, so at best it stops the most for what it costs now.
  var bound = Score { stopped: most_stopped(tally, shared, relatives, ancestors), cost: score.cost }
  if not beats(bound, to_beat) { return :at_most(bound) }

  // The members are placed in a copy of the tally, so no test or sample can count twice.
  var trial = copy tally, outside = waiting.filter(test => relatives.has(test)), joiner = shared
  if outside.size >= many_relatives { drop_useless(tally, shared, edit outside, ancestors) }
  loop {
    needed = ancestors[joiner]
    outside.retain(test => {
      joins = test == joiner or needed.has(test)
      if joins { trial.place(test) }
      not joins
    })

    // A test is skipped on the samples that its prerequisites stop, so this drops theirs too.
    trial.drop_stopped(window, joiner, outside)
    trial.add_up_prerequisites(outside, graph.lineages)

    var gain = Score {}
    for test in outside {
      candidate = trial.score(test)
      if beats(candidate, gain) and ancestors[test].has(shared) {
        (joiner, gain) = (test, candidate)
      }
    }

    joined = Score { stopped: score.stopped + gain.stopped, cost: score.cost + gain.cost }
    if not beats(joined, score) { return :exactly(score) }
    score = joined
    bound.cost = score.cost
    if not beats(bound, to_beat) { return :at_most(bound) }
  }
}

// Returns a shared test's score if it beats `to_beat`, and otherwise any score that doesn't. A
// search may ask many times, so a group that's needed again after it gave up is grown to the end.
inline fn Growth.score(edit self, to_beat: Score, grow: fn(Score) -> Growth) -> Score {
  loop {
    match self {
      :unknown => self = grow(to_beat)
      :at_most(bound) if beats(bound, to_beat) => self = grow(Score {})
      :at_most(score) | :exactly(score) => return score
    }
  }
}

// Growing a group takes up to the square of the number of its relatives, and the groups that
// overlap share this much. It's enough for 100 groups of 100 tests.
pub const growth_allowance = 1_000_000

// This many of them may grow however large they are.
const fewest_groups = 3

// The limit in README.md. A shared test's group doesn't grow while this many of its relatives are
// shared tests that wait ahead of it.
fn group_limit(relative_count: Size, allowance: Size) -> Int {
  max(fewest_groups, allowance / relative_count.pow(2))
}

// Keeps a shared test's group from growing, until enough of those ahead of it have been placed.
type Crowding { shared_relatives_ahead: Int = 0, limit: Int = 0 }

fn Crowding.is_at_limit(self) -> Bool { @shared_relatives_ahead >= @limit }

type Group { growth: Growth = :unknown, crowding: Crowding = Crowding {} }

pub type Groups {
  waiting: List<Size> = [],   // The shared tests that haven't been placed, in the current order.
  by_test: List<Group> = [],  // Only the entries for those are used.
}

pub inline fn Groups.new(current: [Size], graph: Graph, allowance: Size) -> Groups {
  if not graph.has_shared_test { return Groups {} }
  var groups = Groups { by_test: List.filled(current.size, Group {}) }, ahead = BitSet.new()
  for test in current {
    :shared(relatives) = graph.sharing[test] else continue
    groups.by_test[test].crowding = Crowding {
      shared_relatives_ahead: relatives.count_shared(ahead),
      limit: group_limit(relatives.count(), allowance),
    }

    groups.waiting.push(test)
    ahead.add(test)
  }

  groups
}

// Whether no shared test is waiting.
pub inline fn Groups.is_empty(self) -> Bool { @waiting.is_empty() }

// Returns a waiting test's score, which is its group's if it's shared and that may grow. It's only
// exact if it beats `to_beat`.
pub inline fn Groups.score(
  edit self,
  test: Size,
  to_beat: Score,
  tally: Tally,
  waiting: [Size],
  graph: Graph,
  window: Window,
) -> Score {
  if not graph.is_shared(test) { return tally.score(test) }
  edit group = @by_test[test]
  if group.crowding.is_at_limit() { return tally.score(test) }
  group.growth.score(to_beat, target => grow_group(tally, test, target, waiting, graph, window))
}

// Follows the placing of any test, whether or not it's shared.
pub inline fn Groups.place(edit self, placed: Size, has_lost_survivors: Bool, graph: Graph) {
  if @is_empty() { return }
  if graph.is_shared(placed) { @stop_waiting(placed, graph) }

  // A group would grow the same way again, unless it has lost a survivor or a relative.
  for test in @waiting {
    if has_lost_survivors or graph.relatives(test).has(placed) { @by_test[test].growth = :unknown }
  }
}

// Each shared test behind this one that has it as a relative now has one fewer ahead.
inline fn Groups.stop_waiting(edit self, placed: Size, graph: Graph) {
  at = @waiting.find(placed) else panic("a test is only placed once")
  _ = @waiting.remove(at)
  for behind in @waiting[at..] {
    if graph.relatives(behind).has(placed) { @by_test[behind].crowding.shared_relatives_ahead -= 1 }
  }
}
