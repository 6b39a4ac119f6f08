// Reorders a chain of tests as their costs and rejection rates change.
//
//     var chain = Chain.new(Check.all, [Prerequisite { first: :has_at, then: :short_domain }])
//     is_good = chain.passes(check => Verdict { passed: check.accepts(item), cost: check.cost })
//
// A few items are sampled, which runs all of their runnable tests. From the latest samples, the
// chain ranks each test by what it rejects among the survivors of the earlier ones.

pub module

part proofs/setup

import ./budget {
  Budget, charge_failure, cost_of, failure_cost, has_charged, is_between_items, work_with_failure,
}
import ./graph { Graph }
import ./greedy
import ./precedence { is_allowed }
import ./runner { all_pass, ask, is_what_tests_said, verdicts_given }
import ./sample { Sample }
import ./schedule { Schedule }
import ./window { Window, cost_on_samples, latest }

// A test's cost on one item, in any unit that all of the tests share. It can't be negative.
pub type Cost = sample.Cost

// What one test said about one item, and what it cost to find out.
pub type Verdict = sample.Verdict

// What a chain with a budget has spent in its whole life.
pub type Figures = budget.Figures

// The test `then` only runs on an item that `first` has passed.
pub data Prerequisite<Name> { first: Name, then: Name }

pub type Count = Int where it >= 1
pub type SampleCount = Int where it >= 0
pub type Percent = budget.Percent

pub data Options {
  // On average, one item in this many is sampled.
  sample_one_in: Count = 64,

  // How many of the latest samples are kept. More give steadier orders, and fewer adapt sooner.
  window_size: Count = 256,

  // The order is reconsidered each time that this many more items have been sampled.
  review_every: Count = 32,

  // A new order has to save this much of what the current one costs on the window. Even at 0, it
  // has to save something.
  min_saving_percent: Percent = 5,

  // Decides which items are sampled, so a run can be repeated.
  seed: Int = 0,

  // Every item is sampled until this many samples have been begun, even if their calls failed, and
  // then the order is reviewed.
  quick_start: SampleCount = 0,

  // No item is sampled, except on request, while the overhead is more than this much of the work.
  // See `Chain.figures`.
  budget_percent: Percent? = none,
}

pub type SetupError<Name> =
  | duplicate(Name)
  | unknown(Name)      // A prerequisite names a test that isn't in the list.
  | cycle(List<Name>)  // Each has to come before the next, and the last before the first.

SetupError<Name: Shown + Copy> is Shown {
  fn text(self) -> Text {
    match self {
      :duplicate(name) => "the test {name} is listed twice"
      :unknown(name) => "a prerequisite names {name}, which isn't one of the tests"
      :cycle(names) => {
        steps = (names + names.first_items(1)).map(name => "{name}").join(" before ")
        "the prerequisites form a cycle: {steps}"
      }
    }
  }
}

// Why a list that was offered isn't an order of the chain's tests.
pub type OrderError<Name> =
  | unknown(Name)
  | duplicate(Name)
  | missing(Name)
  | out_of_order(Prerequisite<Name>)  // The list has `then` before `first`.

OrderError<Name: Shown + Copy> is Shown {
  fn text(self) -> Text {
    match self {
      :unknown(name) => "the order names {name}, which isn't one of the tests"
      :duplicate(name) => "the order repeats {name}"
      :missing(name) => "the order leaves out {name}"
      :out_of_order(rule) => "the order puts {rule.then} before its prerequisite {rule.first}"
    }
  }
}

// The tests that every item has to pass, and the order to run them in. A Name is usually a variant
// with a case for each test, or a Text.
pub type Chain<Name: Equal + Copy + Owned> {
  pub readonly tests: List<Name>,  // These stay as the user listed them.
  graph: Graph,
  current: List<Size>,
  current_names: List<Name>,  // Looking each one up as an item runs would take 8% longer.
  options: Options,
  window: Window,
  scratch: Sample,  // Each sample is gathered here, which saves allocating one.
  schedule: Schedule,
  budget: Budget?,

  // This many of the next items weren't drawn, and have no budget or quick start to see to.
  plain_items: Size = 0,

  // How many items the chain has begun to sample, including those whose calls failed.
  samples_begun: Int = 0,

  // The quick start has been used up, and its review waits for a sample to be added.
  owes_review: Bool = false,

  // How many samples have been added, including those that have left the window.
  pub readonly sample_count: Int = 0,

  // How many times the order has changed.
  pub readonly switch_count: Int = 0,
}
  claim @graph.needs.size == @tests.size and is_allowed(@current, @graph.needs)
  claim @current_names.size == @current.size
  claim every at, test in @current { @current_names[at] == @tests[test] }
  claim @tests.all_distinct(name => name)
  claim @scratch.bytes.size == @tests.size
  claim @budget?.percent == @options.budget_percent
  claim @plain_items == 0 or (@budget is none and @samples_begun >= @options.quick_start)
  claim @window.capacity == @options.window_size and @window.test_count == @tests.size
  claim every pub method {
    @tests == old @tests and @graph.needs == old @graph.needs and @options == old @options
  }
  claim every pub method { @keeps_or_improves(old self) }
  claim every pub method except [offer_order] {
    (succeeds and @has_recorded_item(old self)) or @has_learned_nothing(old self)
  }
  claim every pub method {
    fails or Chain.admit never returned :sampled or @has_recorded_item(old self)
  }

// Whether this is one of the chain's prerequisites, which are kept by position.
pub spec fn Chain.has_rule(self, rule: Prerequisite<Name>) -> Bool {
  lists_rule(@tests, @graph.needs, rule)
}

// How many items the chain has begun to sample, whether or not their calls failed.
pub spec fn Chain.begun_count(self) -> Int { @samples_begun }

spec fn lists_rule<Name: Equal + Copy + Owned>(
  tests: [Name],
  needs: [List<Size>],
  rule: Prerequisite<Name>,
) -> Bool {
  tests.find(rule.first) is some(first)
    and tests.find(rule.then) is some(then)
    and then < needs.size
    and needs[then].has(first)
}

// In the claims, a call of `ask` is a run of one test. Each is given the name at that position.
spec fn asks_by_name<Name: Equal + Copy + Owned>(tests: [Name]) -> Bool {
  (every ask<Name>(test, name) returned _ { test < tests.size and name == tests[test] })
    and every ask<Name>(test, name) failed _ { test < tests.size and name == tests[test] }
}

// The window's newest sample is this call's item, and the others are the latest that it had before.
spec fn Chain.has_recorded_item(self, earlier: Chain<Name>) -> Bool {
  @window.samples().last() is some(newest)
    and runner.is_record_of_item<Name>(newest, @graph.needs)
    and @window.samples() == latest(earlier.window.samples() + [newest], @options.window_size)
    and @sample_count == earlier.sample_count + 1
}

// This call's item was drawn, or came in the quick start.
spec fn Chain.would_sample(self) -> Bool {
  Schedule.advance returned true or @samples_begun < @options.quick_start
}

// Such an item is sampled, or else held back if the chain is over budget as it arrives.
spec fn Chain.samples_item(self) -> Bool { @would_sample() and not @is_over_budget() }
spec fn Chain.holds_item_back(self) -> Bool { @would_sample() and @is_over_budget() }

spec fn Chain.is_over_budget(self) -> Bool {
  @options.budget_percent is some(percent)
    and @figures() is some(figures)
    and 100 * figures.overhead > percent * figures.work
}

// If there are figures, they've gained this call's item and exactly what its tests cost.
spec fn Chain.has_counted_item(self, earlier: Chain<Name>, is_held_back: Bool) -> Bool {
  verdicts = verdicts_given<Name>()
  if earlier.figures() is some(before) {
    @figures() is some(after)
      and after.items == before.items + 1
      and after.work == before.work + work_with_failure(verdicts, failure_cost())
      and after.work + after.overhead
        == before.work + before.overhead + cost_of(verdicts) + failure_cost()
      and after.held_back == before.held_back + Int(is_held_back)
  } else {
    @figures() is none
  }
}

// Nothing has changed but the countdown to the next sample, the quick start, the figures and the
// scratch space.
spec fn Chain.has_learned_nothing(self, earlier: Chain<Name>) -> Bool {
  identical(self, Chain {
    ..earlier,
    schedule: @schedule,
    plain_items: @plain_items,
    samples_begun: @samples_begun,
    owes_review: @owes_review,
    scratch: @scratch,
    budget: @budget,
  })
}

// If the order has changed, it costs less on the window than the earlier one, and by enough.
spec fn Chain.keeps_or_improves(self, earlier: Chain<Name>) -> Bool {
  opaque

  before = cost_on_samples(earlier.current, @window.samples())
  after = cost_on_samples(@current, @window.samples())
  @current == earlier.current
    or (after < before and 100 * after <= (100 - earlier.options.min_saving_percent) * before)
}

spec fn Chain.would_save_enough(self, order: [Size]) -> Bool {
  before = cost_on_samples(@current, @window.samples())
  after = cost_on_samples(order, @window.samples())
  after < before and 100 * after <= (100 - @options.min_saving_percent) * before
}

// No name is listed twice, each rule names two of the tests, and this order keeps all of the rules.
spec fn is_valid_setup<Name: Equal + Copy + Owned>(
  tests: [Name],
  rules: [Prerequisite<Name>],
  order: [Name],
) -> Bool {
  tests.all_distinct(name => name) and every rule in rules {
    tests.has(rule.first)
      and tests.has(rule.then)
      and order.find(rule.first) is some(first)
      and order.find(rule.then) is some(then)
      and first < then
  }
}

spec fn is_real_fault<Name: Equal + Copy + Owned>(
  error: SetupError<Name>,
  tests: [Name],
  rules: [Prerequisite<Name>],
) -> Bool {
  match error {
    :duplicate(name) => any at, listed in tests { listed == name and tests[..at].has(name) }
    :unknown(name) => not tests.has(name)
      and any rule in rules { rule.first == name or rule.then == name }
    :cycle(names) => not names.is_empty()
      and (every at in 1..names.size {
        rules.has(Prerequisite { first: names[at - 1], then: names[at] })
      })
      and rules.has(Prerequisite { first: names[names.size - 1], then: names[0] })
  }
}

// Starts with the tests in the order given, except that each waits for its prerequisites.
pub fn Chain.new(
  tests: [Name],
  prerequisites: [Prerequisite<Name>] = [],
  options: Options = Options {},
) -> Chain<Name> fails SetupError<Name> {
  claim if succeeds { result.tests == tests and result.options == options }
  claim if succeeds {
    result.window.samples().is_empty() and result.sample_count == 0 and result.samples_begun == 0
  }

  claim if succeeds and options.budget_percent is not none { result.figures() == Figures {} }

  // It has the user's prerequisites, and no others.
  claim if succeeds {
    every rule: Prerequisite<Name> { result.has_rule(rule) == prerequisites.has(rule) }
  }

  // A list is only refused for a fault that it really has, and never if some order would do.
  claim if fails error { is_real_fault(error, tests, prerequisites) }
  claim every order: List<Name> {
    if is_valid_setup(tests, prerequisites, order) { succeeds }
  } by {
    if fails error {
      a_fault_rules_out_every_order(error, tests, prerequisites, order)
    }
  }

  claim never panics

  for at, name in tests {
    if tests[..at].has(name) { fail :duplicate(name) }
  }

  needs = needs_by_position(tests, prerequisites)
  current = precedence.first_order(needs) catch cycle {
    fail :cycle(cycle.tests.map(test => tests[test]))
  }

  window = Window.new(options.window_size, tests.size)
  Chain {
    tests: copy tests,
    graph: Graph.new(needs, current),
    current_names: current.map(test => tests[test]),
    current,
    scratch: Sample.new(tests.size),
    options,
    window,
    schedule: Schedule.new(options.sample_one_in, options.seed),
    budget: options.budget_percent.map(percent => Budget.new(percent)),
  }
}

fn needs_by_position<Name: Equal + Copy + Owned>(
  tests: [Name],
  prerequisites: [Prerequisite<Name>],
) -> List<List<Size>> fails SetupError<Name> {
  claim if succeeds { result.size == tests.size }
  claim if succeeds {
    every rule: Prerequisite<Name> { lists_rule(tests, result, rule) == prerequisites.has(rule) }
  }

  claim if succeeds { precedence.are_all_known(result) }
  claim if fails error { is_real_fault(error, tests, prerequisites) }

  var needs = List.filled(tests.size, List<Size>())
  for rule in prerequisites {
    first = tests.find(rule.first) else fail :unknown(rule.first)
    then = tests.find(rule.then) else fail :unknown(rule.then)
    needs[then].push_unique(first)
  }

  needs
}

// Returns the tests in the order that the next item will meet them.
pub fn Chain.order(self) -> List<Name> {
  claim result == @current_names
  claim result.size == @tests.size and result.all_distinct(name => name)
  claim every name in @tests { result.has(name) }
  claim every at, then in result {
    every first: Name {
      if @has_rule(Prerequisite { first, then }) { result[..at].has(first) }
    }
  }

  @current.map(test => @tests[test])
}

// The list has each test once and nothing else, and each comes after its prerequisites.
spec fn is_valid_order<Name: Equal + Copy + Owned>(
  names: [Name],
  tests: [Name],
  needs: [List<Size>],
) -> Bool {
  names.all_distinct(name => name)
    and (every name in names { tests.has(name) })
    and (every name in tests { names.has(name) })
    and every at, then in names {
      every first in tests {
        if lists_rule(tests, needs, Prerequisite { first, then }) { names[..at].has(first) }
      }
    }
}

spec fn is_fault_of_order<Name: Equal + Copy + Owned>(
  error: OrderError<Name>,
  names: [Name],
  tests: [Name],
  needs: [List<Size>],
) -> Bool {
  match error {
    :unknown(name) => names.has(name) and not tests.has(name)
    :duplicate(name) => any at, listed in names { listed == name and names[..at].has(name) }
    :missing(name) => tests.has(name) and not names.has(name)
    :out_of_order(rule) => lists_rule(tests, needs, rule)
      and names.find(rule.first) is some(first)
      and names.find(rule.then) is some(then)
      and then < first
  }
}

// Switches to this order at once, and returns whether the order changed. Like one that a review
// proposes, it has to save `min_saving_percent` on the window. Later reviews may replace it.
pub fn Chain.offer_order(edit self, names: [Name]) -> Bool fails OrderError<Name> {
  claim if fails error { is_fault_of_order(error, names, @tests, @graph.needs) }
  claim succeeds == is_valid_order(names, @tests, @graph.needs) by {
    if fails error {
      a_fault_makes_an_order_invalid(error, names, @tests, @graph.needs)
    }
  }

  // A valid list is taken exactly when it saves enough.
  claim if succeeds {
    result == (old self).would_save_enough(names.map(name => Size(@tests.find(name) else 0)))
  }

  claim if succeeds and result { @order() == names and @switch_count == old @switch_count + 1 }
  claim if fails or not result { identical(self, old self) }
  claim identical(self, Chain {
    ..old self,
    current: @current,
    current_names: @current_names,
    switch_count: @switch_count,
  })

  @switch_if_worthwhile(order_by_position(names, @tests, @graph.needs))
}

fn order_by_position<Name: Equal + Copy + Owned>(
  names: [Name],
  tests: [Name],
  needs: [List<Size>],
) -> List<Size> fails OrderError<Name> {
  proved require tests.all_distinct(name => name) and needs.size == tests.size
  proved require precedence.are_all_known(needs)
  proved require every test, direct in needs { not direct.has(test) }
  claim if fails error { is_fault_of_order(error, names, tests, needs) }
  claim if succeeds { is_valid_order(names, tests, needs) }
  claim if succeeds { is_allowed(result, needs) and result.size == names.size }
  claim if succeeds {
    every at, test in result { names[at] == tests[test] }
  }

  claim never panics

  var order = List<Size>()
  for at, name in names {
    invariant order.size == at and order.all_distinct(test => test)
    invariant every done, test in order { test < tests.size and names[done] == tests[test] }

    test = tests.find(name) else fail :unknown(name)
    if order.has(test) { fail :duplicate(name) }
    order.push(test)
  }

  for test, name in tests {
    if not order.has(test) { fail :missing(name) }
  }

  proof pigeonhole_in_range(order, test => test, 0, tests.size)
  proof pigeonhole(tests, name => name, names)
  for at, test in order {
    if needs[test].first_where(needed => not order[..at].has(needed)) is some(late) {
      fail :out_of_order(Prerequisite { first: tests[late], then: tests[test] })
    }
  }

  order
}

// Returns what the chain has spent so far, or none if it has no budget.
pub fn Chain.figures(self) -> Figures? {
  claim (result is none) == (@options.budget_percent is none)

  @budget?.figures
}

// Returns whether one item passes every test. `run` applies the named test to that item. If it
// fails, so does this call.
//
// Most items stop at their first rejection, but a few are sampled.
pub inline fn Chain.passes<Name: Equal + Copy + Owned, E>(
  edit self,
  run: fn(Name) -> Verdict fails E,
) -> Bool fails E {
  claim asks_by_name(old @tests) and fails == ask<Name> failed _
  claim if succeeds { is_what_tests_said<Name>(result, @tests.size) }
  claim (succeeds and result) == all_pass(@tests, run)
  claim never uses ask except [Chain.judge]
  claim Chain.judge.calls.size <= 1
  claim before Chain<Name>.judge(_, route) { (route is :sampled) == (old self).samples_item() }
  claim @samples_begun == old @samples_begun + Int((old self).samples_item())
  claim @has_counted_item(old self, (old self).holds_item_back())
  claim if (old self).is_over_budget() { @figures()?.overhead == (old self).figures()?.overhead }
  claim charge_failure never called

  route = @admit()
  @judge(route, () => none, run)
}

// Like `passes`, but a test's cost is the time that it takes, in microseconds. Pass
// `() => Clock.monotonic()` for `now`, which is only called for sampled items unless there's a
// budget. A budget also counts the time that a test takes to fail.
pub inline fn Chain.passes_timed<Name: Equal + Copy + Owned, E>(
  edit self,
  now: fn() -> MonotonicTime,
  run: fn(Name) -> Bool fails E,
) -> Bool fails E {
  claim asks_by_name(old @tests) and fails == ask<Name> failed _
  claim if succeeds { is_what_tests_said<Name>(result, @tests.size) }
  claim (succeeds and result) == @tests.all(name => run(name) catch _ { false })
  claim never uses ask except [Chain.judge]
  claim Chain.judge.calls.size <= 1
  claim before Chain<Name>.judge(_, route) { (route is :sampled) == (old self).samples_item() }
  claim @samples_begun == old @samples_begun + Int((old self).samples_item())
  claim @has_counted_item(old self, (old self).holds_item_back())
  claim if (old self).is_over_budget() { @figures()?.overhead == (old self).figures()?.overhead }
  claim fails or charge_failure never called

  route = @admit()
  @judge(route, () => now(), name => Verdict { passed: run(name), cost: 0 })
}

// Gives the same answer as `passes`, but always samples the item: every test whose prerequisites
// pass is run, and the verdicts go in the window. If `run` fails, no sample is added.
pub fn Chain.sample<Name: Equal + Copy + Owned, E>(
  edit self,
  run: fn(Name) -> Verdict fails E,
) -> Bool fails E {
  claim asks_by_name(old @tests) and fails == ask<Name> failed _
  claim if succeeds { is_what_tests_said<Name>(result, @tests.size) }
  claim (succeeds and result) == all_pass(@tests, run)
  claim if succeeds { @has_recorded_item(old self) }
  claim never uses ask except [Chain.judge]
  claim Chain.judge.calls.size <= 1
  claim @samples_begun == old @samples_begun + 1
  claim @has_counted_item(old self, false)
  claim charge_failure never called

  if edit @budget is some(kept) { kept.begin_item() }
  @judge(:sampled, () => none, run)
}

// How an item is run. One that's `charged` isn't sampled, but counts toward a budget.
type Route = plain | charged | sampled

// Moves on by one item. Most only count down, so they pay nothing for the options.
inline fn Chain.admit(edit self) -> Route {
  if @plain_items == 0 { return @choose_route() }
  @plain_items -= 1
  :plain
}

// Every item has its draw, so that neither the quick start nor the budget changes which of the
// later ones are drawn. `simd` keeps this from being inlined into the caller's loop.
simd fn Chain.choose_route(edit self) -> Route {
  is_drawn = @schedule.advance()
  is_starting = @samples_begun < @options.quick_start
  if edit @budget is some(kept) {
    return if kept.admit(is_drawn or is_starting) { :sampled } else { :charged }
  }

  if is_starting { return :sampled }
  @plain_items = @schedule.skip_gap()
  if is_drawn { :sampled } else { :plain }
}

// Every item comes through here. Each caller claims to call this once, and to run tests in no other
// way, so that the rules below hold for the whole of the user's call.
inline fn Chain.judge<Name: Equal + Copy + Owned, E>(
  edit self,
  route: Route,
  now: fn() -> MonotonicTime?,
  run: fn(Name) -> Verdict fails E,
) -> Bool fails E {
  proved require is_between_items(@budget) and (route is not :plain or @budget is none)
  claim asks_by_name(old @tests) and fails == ask<Name> failed _
  claim if succeeds { is_what_tests_said<Name>(result, @tests.size) }
  claim (succeeds and result) == all_pass(@tests, run)

  // A test only runs after its prerequisites have passed, and never runs twice.
  claim before ask<Name>(test) { runner.is_unlocked<Name>(test, old @graph.needs) }

  claim before ask<Name>(test) {
    every ask<Name>(earlier) returned _ { earlier != test }
  }

  // Only a sampled item goes on after a rejection.
  claim before ask<Name> {
    route is :sampled or every ask<Name> returned verdict { verdict.passed }
  }

  claim if fails or route is not :sampled { @has_learned_nothing(old self) }
  claim if succeeds and route is :sampled { @has_recorded_item(old self) }
  claim @samples_begun == old @samples_begun + Int(route is :sampled)
  claim route is :sampled or @owes_review == old @owes_review
  claim @keeps_or_improves(old self)
  claim has_charged(old @budget, @budget, verdicts_given<Name>(), failure_cost())
  claim route is :sampled or @figures()?.overhead == (old self).figures()?.overhead

  prove all_pass(@current_names, run) == all_pass(@tests, run)
  match route {
    :plain => {
      var no_budget: Budget? = none  // Unlike the field, this needn't be tested as the item runs.
      runner.until_rejected(@current, @current_names, @graph.needs, edit no_budget, () => none, run)
    }
    :charged => @judge_charged(now, run)
    :sampled => @judge_sample(now, run)
  }
}

// `simd` keeps this from being inlined into the caller's loop, which would slow the plain items.
simd fn Chain.judge_charged<Name: Equal + Copy + Owned, E>(
  edit self,
  now: fn() -> MonotonicTime?,
  run: fn(Name) -> Verdict fails E,
) -> Bool fails E {
  proved require is_between_items(@budget)

  runner.until_rejected(@current, @current_names, @graph.needs, edit @budget, now, run)
}

// `simd` keeps this from being inlined into the caller's loop, which would slow the other items.
simd fn Chain.judge_sample<Name: Equal + Copy + Owned, E>(
  edit self,
  now: fn() -> MonotonicTime?,
  run: fn(Name) -> Verdict fails E,
) -> Bool fails E {
  proved require is_between_items(@budget)
  claim asks_by_name(old @tests) and fails == ask<Name> failed _
  claim if succeeds { is_what_tests_said<Name>(result, @tests.size) }
  claim (succeeds and result) == all_pass(old @current_names, run)
  claim if fails { @has_learned_nothing(old self) } else { @has_recorded_item(old self) }
  claim @samples_begun == old @samples_begun + 1
  claim has_charged(old @budget, @budget, verdicts_given<Name>(), failure_cost())

  @begin_sample()
  passed = if @budget is none {
    var no_budget: Budget? = none  // As in `judge`, this saves a test for each verdict.
    runner.all_runnable(
      @current,
      @current_names,
      @graph.needs,
      edit @scratch,
      edit no_budget,
      now,
      run,
    )
  } else {
    runner.all_runnable(
      @current,
      @current_names,
      @graph.needs,
      edit @scratch,
      edit @budget,
      now,
      run,
    )
  }

  @record()
  passed
}

// This comes before the item's tests, so that a sample uses up the quick start even if one fails.
fn Chain.begin_sample(edit self) {
  @samples_begun += 1
  if @samples_begun == @options.quick_start { @owes_review = true }
}

fn Chain.record(edit self) {
  claim @window.samples()
    == latest((old @window).samples() + [@scratch.verdicts()], @options.window_size)
  claim @sample_count == old @sample_count + 1 and @keeps_or_improves(old self)

  @window.add(@scratch)
  @sample_count += 1
  if @sample_count % @options.review_every == 0 or @owes_review {
    @owes_review = false
    @review()
  }
}

fn Chain.review(edit self) {
  claim @keeps_or_improves(old self)

  // Most proposals wouldn't save enough, and the limit ends those after their first few tests.
  var accepted = @window.select_all()
  limit = @window.replay(@current, edit accepted) * (100 - @options.min_saving_percent) / 100
  proposed = greedy.propose(@current, @graph, @window, accepted, limit) else return
  _ = @switch_if_worthwhile(proposed)
}

// This is the only way that the order changes. Returns whether it did.
fn Chain.switch_if_worthwhile(edit self, take order: List<Size>) -> Bool {
  proved require is_allowed(order, @graph.needs)

  if not is_worthwhile(@window.cost(@current), @window.cost(order), @options.min_saving_percent) {
    return false
  }

  @current = order
  @current_names = @current.map(test => @tests[test])
  @switch_count += 1
  true
}

fn is_worthwhile(current_cost: i128, proposed_cost: i128, min_saving_percent: Percent) -> Bool {
  saving = current_cost - proposed_cost
  saving > 0 and saving * 100 >= current_cost * min_saving_percent
}
