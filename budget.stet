// Counts what a chain's tests cost, and says when its sampling has cost too much.

import ./sample { Cost, Verdict }

pub type Percent = Int where 0 <= it <= 100

// The costs are i128s, since each test's may be as large as any Int.
pub data Figures {
  // How many items the chain has been given, by any call.
  items: Int = 0,

  // What each item's tests cost, up to and including its first rejection.
  work: i128 = 0,

  // What the tests cost that ran after an item's first rejection.
  overhead: i128 = 0,

  // How many items weren't sampled because of the budget.
  held_back: Int = 0,
}

pub type Budget {
  pub readonly percent: Percent,
  pub readonly figures: Figures = Figures {},
  pub readonly is_rejected: Bool = false,  // Whether a test has rejected the latest item.
}

// What an item's verdicts cost, up to and including its first rejection.
pub spec fn work_of(verdicts: [Verdict]) -> Int {
  claim 0 <= result <= cost_of(verdicts)
  claim if verdicts.all(verdict => verdict.passed) { result == cost_of(verdicts) }

  last = verdicts.last() else return 0
  earlier = verdicts[..verdicts.size - 1]
  work_of(earlier) + if earlier.all(verdict => verdict.passed) { last.cost } else { 0 }
}

pub spec fn cost_of(verdicts: [Verdict]) -> Int { verdicts.sum(verdict => verdict.cost) }

// A failure comes after all of the item's verdicts, so it's work unless one was a rejection.
pub spec fn work_with_failure(verdicts: [Verdict], failure: Int) -> Int {
  work_of(verdicts) + if verdicts.all(verdict => verdict.passed) { failure } else { 0 }
}

// What this call has been charged for a test that failed, or else 0.
pub spec fn failure_cost() -> Int {
  if last charge_failure returned cost { cost } else { 0 }
}

// These are all of the verdicts that an item has had since it began, with the cost of any failure,
// and nothing else has changed.
pub spec fn has_charged(
  before: Budget?,
  after: Budget?,
  verdicts: [Verdict],
  failure: Int,
) -> Bool {
  start = before else return after is none
  work = work_with_failure(verdicts, failure)
  after is some(end)
    and end.percent == start.percent
    and end.figures.items == start.figures.items
    and end.figures.held_back == start.figures.held_back
    and end.figures.work == start.figures.work + work
    and end.figures.overhead == start.figures.overhead + cost_of(verdicts) + failure - work
    and end.is_rejected == not verdicts.all(verdict => verdict.passed)
}

// The latest item's rejection has been forgotten, so the next verdict counts as work.
pub spec fn is_between_items(budget: Budget?) -> Bool { budget?.is_rejected != true }

pub fn Budget.new(percent: Percent) -> Budget { Budget { percent } }

// Whether the chain would sample an item. Only one that's wanted can be held back.
pub type Demand = unwanted | wanted | requested

// Counts an item as it arrives, and returns whether to sample it.
pub inline fn Budget.admit(edit self, demand: Demand) -> Bool {
  @figures.items += 1
  @is_rejected = false
  if demand is :wanted and @is_over() {
    @figures.held_back += 1
    return false
  }

  demand is not :unwanted
}

fn Budget.is_over(self) -> Bool { @figures.overhead * 100 > @figures.work * @percent }

// Counts one of the latest item's verdicts, if there's a budget. Each is counted as soon as it's
// given, so none is lost if a later test fails.
pub inline fn charge(edit budget: Budget?, verdict: Verdict) {
  edit kept = budget else return
  kept.spend(verdict.cost)
  kept.is_rejected = kept.is_rejected or not verdict.passed
}

// Counts the time that a test took to fail on the latest item, if there's a budget. It returns that
// cost, which is only there for the claims.
pub fn charge_failure(edit budget: Budget?, cost: Cost) -> ignorable Cost {
  if edit budget is some(kept) { kept.spend(cost) }
  cost
}

inline fn Budget.spend(edit self, cost: Cost) {
  if @is_rejected { @figures.overhead += cost } else { @figures.work += cost }
}
