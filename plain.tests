// The plain version of the chain, which the tuned one has to match in every answer. It keeps each
// sample as a list of verdicts, draws a number for each item, and finishes every proposal.
//
// It shares no logic with the package, and shouldn't be made to.
import bitset { BitSet }
import random
import ./filterorder { Figures, Options, OrderError, Prerequisite, Verdict }

// The tests are numbered from 0, and needs[test] lists those that come directly before it.
pub type PlainChain {
  needs: List<List<Size>>,
  options: Options,
  rng: random.Rng,
  samples: List<List<Verdict>> = [],
  pub readonly order: List<Size>,
  pub readonly sample_count: Int = 0,
  pub readonly switch_count: Int = 0,
  quick_start_left: Int,
  has_reviewed_quick_start: Bool = false,

  // The verdicts that each item was given, in the order that its tests ran.
  history: List<List<Verdict>> = [],
  held_back: Int = 0,
}

pub fn PlainChain.new(first_order: [Size], needs: [List<Size>], options: Options) -> PlainChain {
  PlainChain {
    needs,
    options,
    rng: random.new(options.seed),
    order: first_order,
    quick_start_left: options.quick_start,
  }
}

pub fn PlainChain.passes<E>(edit self, run: fn(Size) -> Verdict fails E) -> Bool fails E {
  is_drawn = @rng.below(@options.sample_one_in) == 0
  if is_drawn or @quick_start_left > 0 {
    if not @is_over_budget() { return @sample(run) }
    @held_back += 1
  }

  @history.push([])
  for test in @order {
    verdict = run(test)
    @history[@history.size - 1].push(verdict)
    if not verdict.passed { return false }
  }

  true
}

// This follows a timed call that failed.
pub fn PlainChain.count_time_to_fail(edit self, micros: Size) {
  @history[@history.size - 1].push(Verdict { passed: false, cost: micros })
}

fn PlainChain.is_over_budget(self) -> Bool {
  percent = @options.budget_percent else return false
  figures = @figures() else panic("there's a budget")
  100 * figures.overhead > percent * figures.work
}

pub fn PlainChain.figures(self) -> Figures? {
  if @options.budget_percent is none { return none }
  var figures = Figures { items: @history.size, held_back: @held_back }
  for verdicts in @history {
    first_rejection = verdicts.find_where(verdict => not verdict.passed) else verdicts.size
    for at, verdict in verdicts {
      if at <= first_rejection {
        figures.work += verdict.cost
      } else {
        figures.overhead += verdict.cost
      }
    }
  }

  figures
}

pub fn PlainChain.sample<E>(edit self, run: fn(Size) -> Verdict fails E) -> Bool fails E {
  var verdicts = List.filled(@needs.size, Verdict { passed: false, cost: 0 })
  @history.push([])
  if @quick_start_left > 0 { @quick_start_left -= 1 }
  for test in @order {
    if @needs[test].all(needed => verdicts[needed].passed) {
      verdicts[test] = run(test)
      @history[@history.size - 1].push(verdicts[test])
    }
  }

  if @samples.size == @options.window_size { _ = @samples.remove(0) }
  @samples.push(verdicts)
  @sample_count += 1
  if @options.quick_start > 0 and @quick_start_left == 0 and not @has_reviewed_quick_start {
    @has_reviewed_quick_start = true
    @review()
  } else if @sample_count % @options.review_every == 0 {
    @review()
  }

  verdicts.all(verdict => verdict.passed)
}

fn PlainChain.review(edit self) { _ = @offer_order(plain_propose(@order, @needs, @samples)) }

// The order has to have no faults.
pub fn PlainChain.offer_order(edit self, order: [Size]) -> Bool {
  before = plain_cost(@order, @samples)
  saving = before - plain_cost(order, @samples)
  is_taken = saving > 0 and saving * 100 >= before * @options.min_saving_percent
  if is_taken {
    @order = order
    @switch_count += 1
  }

  is_taken
}

// Every reason that this list could be refused for.
pub fn PlainChain.faults_in(self, list: [Size]) -> List<OrderError<Size>> {
  var faults = List<OrderError<Size>>()
  for at, name in list {
    if name >= @needs.size {
      faults.push(:unknown(name))
    } else {
      for first in @needs[name].filter(needed => list[at + 1..].has(needed)) {
        faults.push(:out_of_order(Prerequisite { first, then: name }))
      }
    }
  }

  for test in 0..@needs.size {
    times = list.count(name => name == test)
    if times == 0 { faults.push(:missing(test)) }
    if times > 1 { faults.push(:duplicate(test)) }
  }

  faults
}

pub fn plain_cost(order: [Size], samples: [List<Verdict>]) -> i128 {
  var total: i128 = 0
  for sample in samples {
    for test in order {
      total += sample[test].cost
      if not sample[test].passed { break }
    }
  }

  total
}

type Score { stopped: Int = 0, cost: i128 = 0 }

fn Score.beats(self, other: Score) -> Bool {
  if other.stopped == 0 { return @stopped > 0 }
  i128(@stopped) * other.cost > i128(other.stopped) * @cost
}

fn tally(edit scores: [Score], sample: [Verdict], sign: Int) {
  for test, verdict in sample {
    scores[test].stopped += sign * Int(not verdict.passed)
    scores[test].cost += sign * verdict.cost
  }
}

// Returns the position of the best score that's eligible, or of the first of those that tie.
fn find_best(scores: [Score], is_eligible: fn(Int) -> Bool) -> Int? {
  var best: Int? = none
  for at, score in scores {
    if not is_eligible(at) { continue }
    if best is some(leader) and not score.beats(scores[leader]) { continue }
    best = at
  }

  best
}

// What these tests reject between them, and what they all cost, on these samples.
fn score_of(tests: [Size], samples: [List<Verdict>]) -> Score {
  var score = Score {}
  for sample in samples {
    score.stopped += Int(tests.any(test => not sample[test].passed))
    for test in tests { score.cost += sample[test].cost }
  }

  score
}

// A shared test's score, by the four steps in README.md. `alive` survived the placed tests.
fn grown_score(
  shared: Size,
  waiting: [Size],
  waits_for: [BitSet],
  alive: [List<Verdict>],
) -> Score {
  var group = [shared] + waits_for[shared].list(), score = score_of(group, alive)
  loop {
    left = alive.filter(sample => group.all(test => sample[test].passed))
    candidates = waiting
      .filter(test => not group.has(test) and waits_for[test].has(shared))
      .map(test => ([test] + waits_for[test].list()).filter(other => not group.has(other)))
    scores = candidates.map(tests => score_of(tests, left))
    best = find_best(scores, _ => true) else return score
    joined = Score {
      stopped: score.stopped + scores[best].stopped,
      cost: score.cost + scores[best].cost,
    }

    if not joined.beats(score) { return score }
    group.extend(candidates[best])
    score = joined
  }
}

// The tests that need this one, directly or through others, and all of their prerequisites.
fn relatives_of(shared: Size, ancestors: [BitSet]) -> Set<Size> {
  var relatives = Set<Size>()
  for test in 0..ancestors.size {
    if ancestors[test].has(shared) { relatives.extend(ancestors[test].list() + [test]) }
  }

  relatives
}

pub fn plain_propose(
  current: [Size],
  needs: [List<Size>],
  samples: [List<Verdict>],
  allowance: Size = 1_000_000,
) -> List<Size> {
  var waits_for = List.filled(needs.size, BitSet.new())
  for test in current {
    var set = BitSet.of(needs[test])
    for needed in needs[test] { set.add_all(waits_for[needed]) }
    waits_for[test] = set
  }

  relatives = List.filled_by(needs.size, test => relatives_of(test, waits_for))
  shared_tests = Set.of(current.filter(test => needs.count(direct => direct.has(test)) >= 2))

  var scores = List.filled(needs.size, Score {}), is_alive = List.filled(samples.size, true)
  for sample in samples { tally(edit scores, sample, 1) }

  var order = List<Size>(), waiting = copy current
  while not waiting.is_empty() {
    alive = samples.filter(sample => order.all(test => sample[test].passed))
    groups = List.filled_by(waiting.size, at => {
      test = waiting[at]
      if shared_tests.has(test) {
        ahead = waiting[..at].count(other => shared_tests.has(other) and relatives[test].has(other))
        if ahead < 3 or (ahead + 1) * relatives[test].size.pow(2) <= allowance {
          return grown_score(test, waiting, waits_for, alive)
        }
      }

      var group = scores[test]
      for other in waits_for[test].iter() { group.cost += scores[other].cost }
      group
    })

    var best = find_best(groups, _ => true) else panic("a test is waiting")
    while find_best(groups, at => waits_for[waiting[best]].has(waiting[at])) is some(inner) {
      best = inner
    }

    test = waiting.remove(best)
    order.push(test)
    for edit set in waits_for { set.remove(test) }
    for at, sample in samples {
      if is_alive[at] and not sample[test].passed {
        is_alive[at] = false
        tally(edit scores, sample, -1)
      }
    }
  }

  order
}
