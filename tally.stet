// Keeps each test's score during a review, as tests are placed and stop some of the samples.

import bitset { BitSet }
import masks
import ./lineage { Lineage }
import ./window { Score, Selection, Window }

// Compares `stopped / cost` exactly. Stopping nothing is worst, even if it's free.
pub fn beats(score: Score, other: Score) -> Bool {
  if other.stopped == 0 { return score.stopped > 0 }
  i128(score.stopped) * other.cost > i128(other.stopped) * score.cost
}

// A test's score on the survivors, and what it costs with the prerequisites that it waits for. All
// of these are 0 once it's placed, so that no other test pays for it again.
type Standing { own: Score = Score {}, total_cost: i128 = 0 }

// How the tests do on the samples that survive those placed so far.
pub type Tally {
  standings: List<Standing>,
  survivors: Selection,
  placed: BitSet = BitSet.new(),
  stopped: Selection = Selection.new(),  // Those that the latest test took from the survivors.
}

pub inline fn Tally.new(window: Window) -> Tally {
  survivors = window.select_all()
  var standings = List.filled(window.test_count, Standing {})
  for test, edit standing in standings { standing.own = window.score(test, survivors) }
  Tally { standings, survivors }
}

// What the test rejects of the survivors, and what it costs on them by itself.
pub inline fn Tally.own_score(self, test: Size) -> Score { @standings[test].own }

// The same, but with the cost of the prerequisites that it waits for.
pub inline fn Tally.score(self, test: Size) -> Score {
  Score { stopped: @standings[test].own.stopped, cost: @standings[test].total_cost }
}

pub inline fn Tally.survivor_count(self) -> Int { @survivors.count() }

// Whether the latest `drop_stopped` took any samples away.
pub inline fn Tally.has_lost_survivors(self) -> Bool { not @stopped.is_empty() }

pub fn Tally.place(edit self, test: Size) {
  @placed.add(test)
  @standings[test] = Standing {}
}

// Takes the samples that `stopper` didn't pass out of the survivors and the waiting tests' scores.
pub inline fn Tally.drop_stopped(edit self, window: Window, stopper: Size, waiting: [Size]) {
  window.split(stopper, edit @survivors, edit @stopped)
  if @stopped.is_empty() { return }
  edit standings = @standings[..]
  for test in waiting {
    lost = window.score(test, @stopped)
    standings[test].own.stopped -= lost.stopped
    standings[test].own.cost -= lost.cost
  }
}

// Brings each waiting test's `score` up to date. Its prerequisites are all ahead of it in
// `waiting`, so their totals are known in time.
pub inline fn Tally.add_up_prerequisites(edit self, waiting: [Size], lineages: [Lineage]) {
  edit standings = @standings[..]
  var family: Size? = none, family_cost: i128 = 0
  for test in waiting {
    var cost = standings[test].own.cost
    match lineages[test] {
      :nothing => {}
      :through(base) => cost += standings[base].total_cost
      :joined(join) => {
        if family != join.family {
          family = join.family
          family_cost = standings[join.base].total_cost + own_costs(standings, join.rest, @placed)
        }

        cost += family_cost
      }
    }

    standings[test].total_cost = cost
  }
}

// What these tests cost themselves. Those that are placed cost nothing, so they're skipped.
inline fn own_costs(standings: [Standing], tests: BitSet, placed: BitSet) -> i128 {
  placed_words = placed.key()
  var cost: i128 = 0
  for at, word in tests.key() {
    var bits = if at < placed_words.size { word & ~placed_words[at] } else { word }
    while bits != 0 {
      cost += standings[64 * at + masks.first_set_bit(bits)].own.cost
      bits = masks.clear_first_set_bit(bits)
    }
  }

  cost
}
