// One item's path. `admit` chooses its route, or `admit_request` does for a sample on request, and
// then `judge` runs its tests by that route.
part of filterorder

// How an item is run. One that's `charged` isn't sampled, but counts toward a budget.
type Route = plain | charged | sampled

// Moves on by one item.
//
// If there's no budget or quick start to see to, `choose_route` moves the schedule's countdown into
// `plain_items`, so that most items only test this one number. Counting down in the schedule would
// mean testing for both options on every item, which takes 10% more instructions with 12 tests.
inline fn Chain.admit(edit self) -> Route {
  if @plain_items == 0 { return @choose_route() }
  @plain_items -= 1
  :plain
}

// Every item has its draw, so that neither the quick start nor the budget changes which of the
// later ones are drawn. `simd` keeps this from being inlined into the caller's loop.
simd fn Chain.choose_route(edit self) -> Route {
  is_drawn = @schedule.advance()
  is_starting = @quick_start is :under_way(_)
  if edit @budget is some(kept) {
    demand: Demand = if is_drawn or is_starting { :wanted } else { :unwanted }
    return if kept.admit(demand) { :sampled } else { :charged }
  }

  if is_starting { return :sampled }
  @plain_items = @schedule.skip_gap()
  if is_drawn { :sampled } else { :plain }
}

// A sample on request uses no draw, and a budget counts it but never holds it back.
inline fn Chain.admit_request(edit self) -> Route {
  if edit @budget is some(kept) { _ = kept.admit(:requested) }
  :sampled
}

// Every item comes through here. Each caller claims to call this once, and to run tests in no other
// way, so that the rules below hold for the whole of the user's call.
inline fn Chain.judge<Name: Equal + Copy + Owned, E>(
  edit self,
  route: Route,
  now: fn() -> MonotonicTime?,
  run: fn(Name) -> Verdict fails E,
) -> Bool fails E {
  proved require is_between_items(@budget) and (route is not :plain or @budget is none)
  claim asks_by_name(old @tests) and fails == ask<Name> failed _
  claim if succeeds { is_what_tests_said<Name>(result, @tests.size) }
  claim (succeeds and result) == all_pass(@tests, run)

  // A test only runs after its prerequisites have passed, and never runs twice.
  claim before ask<Name>(test) { runner.is_unlocked<Name>(test, old @graph.needs) }

  claim before ask<Name>(test) {
    every ask<Name>(earlier) returned _ { earlier != test }
  }

  // Only a sampled item goes on after a rejection.
  claim before ask<Name> {
    route is :sampled or every ask<Name> returned verdict { verdict.passed }
  }

  claim if fails or route is not :sampled { @has_learned_nothing(old self) }
  claim if succeeds and route is :sampled { @has_recorded_item(old self) }
  claim @has_used_quick_start(old self, route is :sampled)
  claim @keeps_or_improves(old self)
  claim has_charged(old @budget, @budget, verdicts_given<Name>(), failure_cost())
  claim fails or charge_failure never called
  claim route is :sampled or @figures()?.overhead == (old self).figures()?.overhead

  prove all_pass(@current_names, run) == all_pass(@tests, run)
  match route {
    :plain => {
      // The compiler can see that this stand-in stays none. It would test the chain's own field at
      // each verdict, which takes up to 7% more instructions. A helper can't hide it, since
      // `passes` can't prove that it charges for no failure if the runner is called in a closure.
      var no_budget: Budget? = none
      runner.until_rejected(@current, @current_names, @graph.needs, edit no_budget, no_clock, run)
    }
    :charged => @judge_charged(now, run)
    :sampled => @judge_sample(now, run)
  }
}

// `simd` keeps this from being inlined into the caller's loop, which would slow the plain items.
simd fn Chain.judge_charged<Name: Equal + Copy + Owned, E>(
  edit self,
  now: fn() -> MonotonicTime?,
  run: fn(Name) -> Verdict fails E,
) -> Bool fails E {
  proved require is_between_items(@budget)

  runner.until_rejected(@current, @current_names, @graph.needs, edit @budget, now, run)
}

// `simd` keeps this from being inlined into the caller's loop, which would slow the other items.
simd fn Chain.judge_sample<Name: Equal + Copy + Owned, E>(
  edit self,
  now: fn() -> MonotonicTime?,
  run: fn(Name) -> Verdict fails E,
) -> Bool fails E {
  proved require is_between_items(@budget)
  claim asks_by_name(old @tests) and fails == ask<Name> failed _
  claim if succeeds { is_what_tests_said<Name>(result, @tests.size) }
  claim (succeeds and result) == all_pass(old @current_names, run)
  claim if fails { @has_learned_nothing(old self) } else { @has_recorded_item(old self) }
  claim @has_used_quick_start(old self, true)
  claim has_charged(old @budget, @budget, verdicts_given<Name>(), failure_cost())
  claim fails or charge_failure never called

  // Testing this here saves every later sample from writing the quick start back.
  if @quick_start is :under_way(_) { @quick_start.begin_sample() }
  needs = @graph.needs
  passed = if @budget is none {
    var no_budget: Budget? = none  // As in `judge`. It saves 3% of a sample's instructions.
    runner.all_runnable(@current, @current_names, needs, edit @scratch, edit no_budget, now, run)
  } else {
    runner.all_runnable(@current, @current_names, needs, edit @scratch, edit @budget, now, run)
  }

  @record()
  passed
}
