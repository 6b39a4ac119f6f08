// Reorders a chain of tests as their costs and rejection rates change.
//
//     var chain = Chain.new(Check.all, [Prerequisite { first: :has_at, then: :short_domain }])
//     is_good = chain.passes(check => Verdict { passed: check.accepts(item), cost: check.cost })
//
// A few items are sampled, which runs all of their runnable tests. From the latest samples, the
// chain ranks each test by what it rejects among the survivors of the earlier ones.
//
// This file has the public types and calls. Their private steps, and the terms that their claims
// use, are in chain/.

pub module

part chain/item, chain/lists, chain/review, chain/terms, proofs/setup

import ./budget {
  Budget, Demand, charge_failure, cost_of, failure_cost, has_charged, is_between_items,
  work_with_failure,
}
import ./graph { Graph }
import ./greedy
import ./precedence { is_allowed }
import ./quick_start { QuickStart }
import ./runner { all_pass, ask, is_what_tests_said, no_clock, to_be_timed, verdicts_given }
import ./sample { Sample }
import ./schedule { Schedule }
import ./window { Window, cost_on_samples, latest }

// A test's cost on one item, in any unit that all of the tests share. It can't be negative.
pub type Cost = sample.Cost

// What one test said about one item, and what it cost to find out.
pub type Verdict = sample.Verdict

// What a chain with a budget has spent in its whole life.
pub type Figures = budget.Figures

// The test `then` only runs on an item that `first` has passed.
pub data Prerequisite<Name> { first: Name, then: Name }

pub type Count = Int where it >= 1
pub type SampleCount = Int where it >= 0
pub type Percent = budget.Percent

pub data Options {
  // On average, one item in this many is sampled.
  sample_one_in: Count = 64,

  // How many of the latest samples are kept. More give steadier orders, and fewer adapt sooner.
  window_size: Count = 256,

  // The order is reconsidered each time that this many more items have been sampled.
  review_every: Count = 32,

  // A new order has to save this much of what the current one costs on the window. Even at 0, it
  // has to save something.
  min_saving_percent: Percent = 5,

  // Decides which items are sampled, so a run can be repeated.
  seed: Int = 0,

  // Every item is sampled until this many samples have been begun, even if their calls failed, and
  // then the order is reviewed.
  quick_start: SampleCount = 0,

  // No item is sampled, except on request, while the overhead is more than this much of the work.
  // See `Chain.figures`.
  budget_percent: Percent? = none,
}

pub type SetupError<Name> =
  | duplicate(Name)
  | unknown(Name)      // A prerequisite names a test that isn't in the list.
  | cycle(List<Name>)  // Each has to come before the next, and the last before the first.

SetupError<Name: Shown + Copy> is Shown {
  fn text(self) -> Text {
    match self {
      :duplicate(name) => "the test {name} is listed twice"
      :unknown(name) => "a prerequisite names {name}, which isn't one of the tests"
      :cycle(names) => {
        steps = (names + names.first_items(1)).map(name => "{name}").join(" before ")
        "the prerequisites form a cycle: {steps}"
      }
    }
  }
}

// Why a list that was offered isn't an order of the chain's tests.
pub type OrderError<Name> =
  | unknown(Name)
  | duplicate(Name)
  | missing(Name)
  | out_of_order(Prerequisite<Name>)  // The list has `then` before `first`.

OrderError<Name: Shown + Copy> is Shown {
  fn text(self) -> Text {
    match self {
      :unknown(name) => "the order names {name}, which isn't one of the tests"
      :duplicate(name) => "the order repeats {name}"
      :missing(name) => "the order leaves out {name}"
      :out_of_order(rule) => "the order puts {rule.then} before its prerequisite {rule.first}"
    }
  }
}

// The tests that every item has to pass, and the order to run them in. A Name is usually a variant
// with a case for each test, or a Text.
pub type Chain<Name: Equal + Copy + Owned> {
  pub readonly tests: List<Name>,  // These stay as the user listed them.
  graph: Graph,
  current: List<Size>,
  current_names: List<Name>,  // Looking each one up as an item runs would take 8% longer.
  options: Options,
  window: Window,
  scratch: Sample,  // Each sample is gathered here, which saves allocating one.
  schedule: Schedule,
  quick_start: QuickStart,
  budget: Budget?,

  // This many of the next items weren't drawn, and have no budget or quick start to see to. The
  // schedule has already moved past them. `admit` says why they're counted here.
  plain_items: Size = 0,

  // How many samples have been added, including those that have left the window.
  pub readonly sample_count: Int = 0,

  // How many times the order has changed.
  pub readonly switch_count: Int = 0,
}
  claim @graph.needs.size == @tests.size and is_allowed(@current, @graph.needs)
  claim @current_names.size == @current.size
  claim every at, test in @current { @current_names[at] == @tests[test] }
  claim @tests.all_distinct(name => name)
  claim @scratch.bytes.size == @tests.size
  claim @budget?.percent == @options.budget_percent
  claim @plain_items == 0 or (@budget is none and @quick_start.left() == 0)
  claim @window.capacity == @options.window_size and @window.test_count == @tests.size
  claim every pub method {
    @tests == old @tests and @graph.needs == old @graph.needs and @options == old @options
  }
  claim every pub method { @keeps_or_improves(old self) }
  claim every pub method except [offer_order] {
    (succeeds and @has_recorded_item(old self)) or @has_learned_nothing(old self)
  }
  claim every pub method {
    fails or Chain.admit never returned :sampled or @has_recorded_item(old self)
  }

// Starts with the tests in the order given, except that each waits for its prerequisites.
pub fn Chain.new(
  tests: [Name],
  prerequisites: [Prerequisite<Name>] = [],
  options: Options = Options {},
) -> Chain<Name> fails SetupError<Name> {
  claim if succeeds { result.tests == tests and result.options == options }
  claim if succeeds {
    result.window.samples().is_empty() and result.sample_count == 0
  }

  claim if succeeds { result.quick_start_left() == options.quick_start }
  claim if succeeds and options.budget_percent is not none { result.figures() == Figures {} }

  // It has the user's prerequisites, and no others.
  claim if succeeds {
    every rule: Prerequisite<Name> { result.has_rule(rule) == prerequisites.has(rule) }
  }

  // A list is only refused for a fault that it really has, and never if some order would do.
  claim if fails error { is_real_fault(error, tests, prerequisites) }
  claim every order: List<Name> {
    if is_valid_setup(tests, prerequisites, order) { succeeds }
  } by {
    if fails error {
      a_fault_rules_out_every_order(error, tests, prerequisites, order)
    }
  }

  claim never panics

  for at, name in tests {
    if tests[..at].has(name) { fail :duplicate(name) }
  }

  needs = needs_by_position(tests, prerequisites)
  current = precedence.first_order(needs) catch cycle {
    fail :cycle(cycle.tests.map(test => tests[test]))
  }

  window = Window.new(options.window_size, tests.size)
  Chain {
    tests: copy tests,
    graph: Graph.new(needs, current),
    current_names: current.map(test => tests[test]),
    current,
    scratch: Sample.new(tests.size),
    options,
    window,
    schedule: Schedule.new(options.sample_one_in, options.seed),
    quick_start: QuickStart.new(options.quick_start),
    budget: options.budget_percent.map(percent => Budget.new(percent)),
  }
}

// Returns the tests in the order that the next item will meet them.
pub fn Chain.order(self) -> List<Name> {
  claim result == @current_names
  claim result.size == @tests.size and result.all_distinct(name => name)
  claim every name in @tests { result.has(name) }
  claim every at, then in result {
    every first: Name {
      if @has_rule(Prerequisite { first, then }) { result[..at].has(first) }
    }
  }

  @current.map(test => @tests[test])
}

// Switches to this order at once, and returns whether the order changed. Like one that a review
// proposes, it has to save `min_saving_percent` on the window. Later reviews may replace it.
pub fn Chain.offer_order(edit self, names: [Name]) -> Bool fails OrderError<Name> {
  claim if fails error { is_fault_of_order(error, names, @tests, @graph.needs) }
  claim succeeds == is_valid_order(names, @tests, @graph.needs) by {
    if fails error {
      a_fault_makes_an_order_invalid(error, names, @tests, @graph.needs)
    }
  }

  // A valid list is taken exactly when it saves enough.
  claim if succeeds {
    order = names.map(name => Size(@tests.find(name) else 0))
    result == saves_enough(old @current, order, old @window, @options.min_saving_percent)
  }

  claim if succeeds and result { @order() == names and @switch_count == old @switch_count + 1 }
  claim if fails or not result { identical(self, old self) }
  claim identical(self, Chain {
    ..old self,
    current: @current,
    current_names: @current_names,
    switch_count: @switch_count,
  })

  @switch_if_worthwhile(order_by_position(names, @tests, @graph.needs))
}

// Returns what the chain has spent so far, or none if it has no budget.
pub fn Chain.figures(self) -> Figures? {
  claim (result is none) == (@options.budget_percent is none)

  @budget?.figures
}

// Returns whether one item passes every test. `run` applies the named test to that item. If it
// fails, so does this call.
//
// Most items stop at their first rejection, but a few are sampled.
pub inline fn Chain.passes<Name: Equal + Copy + Owned, E>(
  edit self,
  run: fn(Name) -> Verdict fails E,
) -> Bool fails E {
  claim is_judged_once(old @tests, if succeeds { result } else { none })
  claim (succeeds and result) == all_pass(@tests, run)
  claim never uses ask except [Chain.judge]
  claim before Chain<Name>.judge(_, route) { (route is :sampled) == (old self).samples_item() }
  claim @has_admitted_item(old self)
  claim charge_failure never called

  route = @admit()
  @judge(route, no_clock, run)
}

// Like `passes`, but a test's cost is the time that it takes, in microseconds. Pass
// `() => Clock.monotonic()` for `now`, which is only called for sampled items unless there's a
// budget. A budget also counts the time that a test takes to fail.
pub inline fn Chain.passes_timed<Name: Equal + Copy + Owned, E>(
  edit self,
  now: fn() -> MonotonicTime,
  run: fn(Name) -> Bool fails E,
) -> Bool fails E {
  claim is_judged_once(old @tests, if succeeds { result } else { none })
  claim (succeeds and result) == @tests.all(name => run(name) catch _ { false })
  claim never uses ask except [Chain.judge]
  claim before Chain<Name>.judge(_, route) { (route is :sampled) == (old self).samples_item() }
  claim @has_admitted_item(old self)
  claim fails or charge_failure never called

  route = @admit()
  @judge(route, () => now(), name => to_be_timed(run(name)))
}

// Like `passes`, but always samples the item: every test whose prerequisites pass is run, and the
// verdicts go in the window. So a test that fails may fail this call where `passes` would have
// rejected the item before it got there. Then no sample is added.
pub fn Chain.sample<Name: Equal + Copy + Owned, E>(
  edit self,
  run: fn(Name) -> Verdict fails E,
) -> Bool fails E {
  claim is_judged_once(old @tests, if succeeds { result } else { none })
  claim (succeeds and result) == all_pass(@tests, run)
  claim never uses ask except [Chain.judge]
  claim if succeeds { @has_recorded_item(old self) }
  claim @has_used_quick_start(old self, true)
  claim @has_counted_item(old self, false)
  claim charge_failure never called

  route = @admit_request()
  @judge(route, no_clock, run)
}
