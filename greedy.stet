// Proposes an order from a window of samples.
//
// The next test is the one that rejects the most for its cost, counting only the samples that the
// earlier tests let through. So a test gets no credit for items that another has already rejected.
//
// A prerequisite such as a parser may reject nothing itself, and would come last on its own merits,
// holding back the tests that need it. So a test is scored together with the prerequisites that it
// still waits for, and if that group is the best, one of those goes next.
//
// Several tests may only repay a prerequisite between them. So the group of a test that's shared
// goes on to take in the tests that need it, for as long as that raises its score. Where many large
// groups overlap, only the first few grow at a time, or a review could take minutes.

import bitset { BitSet }
import masks
import ./graph { Graph }
import ./lineage { Lineage }
import ./precedence { is_allowed, moving_up_is_allowed }
import ./window { Score, Selection, Window }

// Compares `stopped / cost` exactly. Stopping nothing is worst, even if it's free.
fn beats(score: Score, other: Score) -> Bool {
  if other.stopped == 0 { return score.stopped > 0 }
  i128(score.stopped) * other.cost > i128(other.stopped) * score.cost
}

// A test's score on the survivors, and what it costs with the prerequisites that it waits for. All
// of these are 0 once it's placed, so that no group pays for it again.
type Standing { own: Score = Score {}, group_cost: i128 = 0 }

fn Standing.group(self) -> Score { Score { stopped: @own.stopped, cost: @group_cost } }

// How the tests do on the samples that survive those placed so far.
type Tally {
  standings: List<Standing>,
  survivors: Selection,
  placed: BitSet = BitSet.new(),
  stopped: Selection = Selection.new(),  // Those that the latest test took from the survivors.
}

inline fn Tally.new(window: Window) -> Tally {
  survivors = window.select_all()
  var standings = List.filled(window.test_count, Standing {})
  for test, edit standing in standings { standing.own = window.score(test, survivors) }
  Tally { standings, survivors }
}

fn Tally.place(edit self, test: Size) {
  @placed.add(test)
  @standings[test] = Standing {}
}

// Takes the samples that `stopper` didn't pass out of the survivors and the waiting tests' scores.
inline fn Tally.drop_stopped(edit self, window: Window, stopper: Size, waiting: [Size]) {
  window.split(stopper, edit @survivors, edit @stopped)
  if @stopped.is_empty() { return }
  edit standings = @standings[..]
  for test in waiting {
    lost = window.score(test, @stopped)
    standings[test].own.stopped -= lost.stopped
    standings[test].own.cost -= lost.cost
  }
}

// A test's prerequisites are all ahead of it in `waiting`, so their group costs are known in time.
inline fn Tally.add_up_groups(edit self, waiting: [Size], lineages: [Lineage]) {
  edit standings = @standings[..]
  var family: Size? = none, family_cost: i128 = 0
  for test in waiting {
    var cost = standings[test].own.cost
    match lineages[test] {
      :nothing => {}
      :through(base) => cost += standings[base].group_cost
      :joined(join) => {
        if family != join.family {
          family = join.family
          family_cost = standings[join.base].group_cost + own_costs(standings, join.rest, @placed)
        }

        cost += family_cost
      }
    }

    standings[test].group_cost = cost
  }
}

// What these tests cost themselves. Those that are placed cost nothing, so they're skipped.
inline fn own_costs(standings: [Standing], tests: BitSet, placed: BitSet) -> i128 {
  placed_words = placed.key()
  var cost: i128 = 0
  for at, word in tests.key() {
    var bits = if at < placed_words.size { word & ~placed_words[at] } else { word }
    while bits != 0 {
      cost += standings[64 * at + masks.first_set_bit(bits)].own.cost
      bits = masks.clear_first_set_bit(bits)
    }
  }

  cost
}

// The most survivors that this shared test's group could stop. Each test that needs it counts the
// samples that it stops too, so those are only added once.
inline fn Tally.most_stopped(self, shared: Size, relatives: BitSet, ancestors: [BitSet]) -> Int {
  own = @standings[shared].own.stopped
  var most = own
  relatives.each_in(0, @standings.size, test => {
    if ancestors[test].has(shared) { most += @standings[test].own.stopped - own }
  })

  min(most, @survivors.count())
}

// With fewer relatives than this, looking for the useless ones takes longer than scoring them.
const many_relatives = 32

// A candidate can only join if it stops a survivor that the shared test doesn't. This keeps those
// that do, with the shared test and all of their prerequisites.
inline fn Tally.drop_useless(self, shared: Size, edit tests: List<Size>, ancestors: [BitSet]) {
  own = @standings[shared].own.stopped
  var kept = BitSet.new()
  for test in reverse tests {
    is_useful = @standings[test].own.stopped > own and ancestors[test].has(shared)
    if (is_useful or test == shared) and kept.add(test) { kept.add_all(ancestors[test]) }
  }

  tests.retain(test => kept.has(test))
}

// What's known of the score that a shared test's group grows to.
type Growth =
  | crowded(Size)  // It can't grow until this many more of the shared relatives ahead are placed.
  | unknown
  | at_most(Score)
  | exactly(Score)

// Finds a shared test's score. Its group starts with the prerequisites that it waits for, and the
// best of the tests that need it keep joining, each with its own, while that raises the score.
//
// Once it's sure not to beat `to_beat`, it gives up.
simd fn Tally.grow_group(
  self,
  shared: Size,
  to_beat: Score,
  waiting: [Size],
  graph: Graph,
  window: Window,
) -> Growth {
  relatives = graph.relatives(shared)
  ancestors = graph.ancestors[..]
  var score = @standings[shared].group()

  // A group's cost never falls as it grows, so at best it stops the most for what it costs now.
  var bound = Score { stopped: @most_stopped(shared, relatives, ancestors), cost: score.cost }
  if not beats(bound, to_beat) { return :at_most(bound) }

  // The members are placed in a copy of the tally, so no test or sample can count twice.
  var trial = copy self, outside = waiting.filter(test => relatives.has(test)), joiner = shared
  if outside.size >= many_relatives { @drop_useless(shared, edit outside, ancestors) }
  loop {
    needed = ancestors[joiner]
    outside.retain(test => {
      joins = test == joiner or needed.has(test)
      if joins { trial.place(test) }
      not joins
    })

    // A test is skipped on the samples that its prerequisites stop, so this drops theirs too.
    trial.drop_stopped(window, joiner, outside)
    trial.add_up_groups(outside, graph.lineages)

    var gain = Score {}
    for test in outside {
      candidate = trial.standings[test].group()
      if beats(candidate, gain) and ancestors[test].has(shared) {
        (joiner, gain) = (test, candidate)
      }
    }

    joined = Score { stopped: score.stopped + gain.stopped, cost: score.cost + gain.cost }
    if not beats(joined, score) { return :exactly(score) }
    score = joined
    bound.cost = score.cost
    if not beats(bound, to_beat) { return :at_most(bound) }
  }
}

// Returns a shared test's score if it beats `to_beat`, and otherwise any score that doesn't. A
// search may ask many times, so a group that's needed again after it gave up is grown to the end.
//
// It returns none if the group may not grow yet.
inline fn Growth.score(edit self, to_beat: Score, grow: fn(Score) -> Growth) -> Score? {
  loop {
    match self {
      :crowded(_) => return none
      :unknown => self = grow(to_beat)
      :at_most(bound) if beats(bound, to_beat) => self = grow(Score {})
      :at_most(score) | :exactly(score) => return score
    }
  }
}

// Growing a group takes up to the square of the number of its relatives, and the groups that
// overlap share this much. It's enough for 100 groups of 100 tests.
const growth_allowance = 1_000_000

// This many of them may grow however large they are.
const fewest_groups = 3

// The shared tests that are waiting, in the current order, and what's known of each one's group.
type Groups { waiting: List<Size> = [], growths: List<Growth> = [] }

inline fn Groups.new(current: [Size], graph: Graph, allowance: Size) -> Groups {
  var groups = Groups { growths: List.filled(current.size, Growth.unknown) }, ahead = BitSet.new()
  for test in current {
    :shared(set) = graph.sharing[test] else continue
    excess = set.count_shared(ahead) + 1 - max(fewest_groups, allowance / set.count().pow(2))
    if excess > 0 { groups.growths[test] = :crowded(excess) }
    groups.waiting.push(test)
    ahead.add(test)
  }

  groups
}

inline fn Groups.place(edit self, placed: Size, has_lost_survivors: Bool, graph: Graph) {
  var is_behind = false
  for test in @waiting {
    set = graph.relatives(test)
    match @growths[test] {
      :crowded(excess) => if is_behind and set.has(placed) {
        @growths[test] = if excess == 1 { :unknown } else { :crowded(excess - 1) }
      }

      // A group would grow the same way again, unless it has lost a survivor or a relative.
      else => if has_lost_survivors or set.has(placed) { @growths[test] = :unknown }
    }

    if test == placed { is_behind = true }
  }

  if is_behind { @waiting.retain(test => test != placed) }
}

// Returns the position of the best group that's eligible, or of the first of those that tie.
//
// If that group contains the one that it overtook, that's the best inside it, so this returns that
// one instead, and so on. A line of prerequisites is thus narrowed in one pass, not one for each.
//
// `score_of` is given a test and the score to beat. It only has to be exact for a test that does.
fn find_best(
  waiting: [Size],
  ancestors: [BitSet],
  score_of: fn(Size, Score) -> Score,
  is_eligible: fn(Size) -> Bool,
) -> Int? {
  var best: Int? = none, leader: Size = 0, to_beat = Score {}
  for at, test in waiting {
    if not is_eligible(test) { continue }
    score = score_of(test, to_beat)
    if best is none or beats(score, to_beat) {
      if best is none or not ancestors[test].has(leader) { best = at }
      (leader, to_beat) = (test, score)
    }
  }

  best
}

// Returns the position in `waiting` of the test to place next. It narrows the choice to the best
// group, then to the best group inside that one, and so on until it reaches a test that's ready.
fn find_next(waiting: [Size], ancestors: [BitSet], score_of: fn(Size, Score) -> Score) -> Int {
  claim 0 <= result < waiting.size
  claim every earlier in waiting[..result] { not ancestors[waiting[result]].has(earlier) }

  var best = find_best(waiting, ancestors, score_of, _ => true) else panic("a test is waiting")
  while not ancestors[waiting[best]].is_empty() {
    decreases best

    group = ancestors[waiting[best]]
    best = find_best(waiting[..best], ancestors, score_of, test => group.has(test)) else break
  }

  best
}

// Returns the greedy order, or none as soon as that's sure to cost more than `limit` on the window.
// `accepted` is the samples that pass every test. Tests keep their current order where the samples
// can't tell them apart.
pub simd fn propose(
  current: [Size],
  graph: Graph,
  window: Window,
  take accepted: Selection,
  limit: i128,
  allowance: Size = growth_allowance,
) -> List<Size>? {
  proved require is_allowed(current, graph.needs)
  claim if result is some(proposed) { is_allowed(proposed, graph.needs) }

  // Every order pays the same for the accepted samples. The rest is added as the tests are placed.
  var least_cost = window.replay(current, edit accepted)
  if least_cost > limit { return none }

  var order = List<Size>(), waiting = copy current, tally = Tally.new(window)
  has_shared = graph.has_shared_test()
  var groups = if has_shared { Groups.new(current, graph, allowance) } else { Groups {} }

  // Once no test stops a survivor, the rest all tie.
  while waiting.any(test => tally.standings[test].own.stopped > 0) {
    invariant is_allowed(order + waiting, graph.needs)  // So it can stop after any test.
    decreases waiting.size

    tally.add_up_groups(waiting, graph.lineages)

    // A chain with no shared test gets its own copy of the search, which never looks for one.
    at = if has_shared {
      find_next(waiting, graph.ancestors, (test, to_beat) => {
        if not graph.is_shared(test) { return tally.standings[test].group() }
        grown = groups.growths[test].score(to_beat, target => {
          tally.grow_group(test, target, waiting, graph, window)
        })

        grown else tally.standings[test].group()
      })
    } else {
      find_next(waiting, graph.ancestors, (test, _) => tally.standings[test].group())
    }

    proof moving_up_is_allowed(order, waiting, at, graph.needs)
    next = waiting.remove(at)
    least_cost += tally.standings[next].own.cost - window.score(next, accepted).cost
    if least_cost > limit { return none }

    order.push(next)
    tally.place(next)
    tally.drop_stopped(window, next, waiting)
    groups.place(next, not tally.stopped.is_empty(), graph)
  }

  order + waiting
}
