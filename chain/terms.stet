// The terms that the chain's claims are written in. None of this is built.
part of filterorder

// Whether this is one of the chain's prerequisites, which are kept by position.
pub spec fn Chain.has_rule(self, rule: Prerequisite<Name>) -> Bool {
  lists_rule(@tests, @graph.needs, rule)
}

// How many more samples have to be begun before the quick start is used up.
pub spec fn Chain.quick_start_left(self) -> Int { @quick_start.left() }

// A sample that's begun uses up one of what's left, whether or not its call fails. Any other item
// leaves the quick start alone, along with a review that it owes.
spec fn Chain.has_used_quick_start(self, earlier: Chain<Name>, is_sampled: Bool) -> Bool {
  if is_sampled {
    @quick_start_left() == max(0, earlier.quick_start_left() - 1)
  } else {
    @quick_start == earlier.quick_start
  }
}

spec fn lists_rule<Name: Equal + Copy + Owned>(
  tests: [Name],
  needs: [List<Size>],
  rule: Prerequisite<Name>,
) -> Bool {
  tests.find(rule.first) is some(first)
    and tests.find(rule.then) is some(then)
    and then < needs.size
    and needs[then].has(first)
}

// In the claims, a call of `ask` is a run of one test. Each is given the name at that position.
spec fn asks_by_name<Name: Equal + Copy + Owned>(tests: [Name]) -> Bool {
  (every ask<Name>(test, name) returned _ { test < tests.size and name == tests[test] })
    and every ask<Name>(test, name) failed _ { test < tests.size and name == tests[test] }
}

// The item went through `judge` at most once, and the call's answer is what the tests said. It has
// none exactly when one of them failed.
spec fn is_judged_once<Name: Equal + Copy + Owned>(tests: [Name], answer: Bool?) -> Bool {
  asks_by_name(tests)
    and Chain.judge.calls.size <= 1
    and (answer is none) == ask<Name> failed _
    and if answer is some(passed) { is_what_tests_said<Name>(passed, tests.size) }
}

// The window's newest sample is this call's item, and the others are the latest that it had before.
spec fn Chain.has_recorded_item(self, earlier: Chain<Name>) -> Bool {
  @window.samples().last() is some(newest)
    and runner.is_record_of_item<Name>(newest, @graph.needs)
    and @window.samples() == latest(earlier.window.samples() + [newest], @options.window_size)
    and @sample_count == earlier.sample_count + 1
}

// This call's item was drawn, or came in the quick start.
spec fn Chain.would_sample(self) -> Bool {
  Schedule.advance returned true or @quick_start_left() > 0
}

// Such an item is sampled, or else held back if the chain is over budget as it arrives.
spec fn Chain.samples_item(self) -> Bool { @would_sample() and not @is_over_budget() }
spec fn Chain.holds_item_back(self) -> Bool { @would_sample() and @is_over_budget() }

spec fn Chain.is_over_budget(self) -> Bool {
  @options.budget_percent is some(percent)
    and @figures() is some(figures)
    and 100 * figures.overhead > percent * figures.work
}

// If there are figures, they've gained this call's item and exactly what its tests cost.
spec fn Chain.has_counted_item(self, earlier: Chain<Name>, is_held_back: Bool) -> Bool {
  verdicts = verdicts_given<Name>()
  if earlier.figures() is some(before) {
    @figures() is some(after)
      and after.items == before.items + 1
      and after.work == before.work + work_with_failure(verdicts, failure_cost())
      and after.work + after.overhead
        == before.work + before.overhead + cost_of(verdicts) + failure_cost()
      and after.held_back == before.held_back + Int(is_held_back)
  } else {
    @figures() is none
  }
}

// The quick start and the budget have followed this call's item, which wasn't requested.
spec fn Chain.has_admitted_item(self, earlier: Chain<Name>) -> Bool {
  @has_used_quick_start(earlier, earlier.samples_item())
    and @has_counted_item(earlier, earlier.holds_item_back())
    and if earlier.is_over_budget() { @figures()?.overhead == earlier.figures()?.overhead }
}

// Nothing has changed but the countdown to the next sample, the quick start, the figures and the
// scratch space.
spec fn Chain.has_learned_nothing(self, earlier: Chain<Name>) -> Bool {
  identical(self, Chain {
    ..earlier,
    schedule: @schedule,
    plain_items: @plain_items,
    quick_start: @quick_start,
    scratch: @scratch,
    budget: @budget,
  })
}

// If the order has changed, it costs less on the window than the earlier one, and by enough.
spec fn Chain.keeps_or_improves(self, earlier: Chain<Name>) -> Bool {
  opaque

  @current == earlier.current
    or saves_enough(earlier.current, @current, @window, earlier.options.min_saving_percent)
}

// The proposed order costs less on the window, by at least this much. `is_worthwhile` is the code
// that this checks, so the two are kept apart.
spec fn saves_enough(current: [Size], proposed: [Size], window: Window, percent: Int) -> Bool {
  before = cost_on_samples(current, window.samples())
  after = cost_on_samples(proposed, window.samples())
  after < before and 100 * after <= (100 - percent) * before
}

// No name is listed twice, each rule names two of the tests, and this order keeps all of the rules.
spec fn is_valid_setup<Name: Equal + Copy + Owned>(
  tests: [Name],
  rules: [Prerequisite<Name>],
  order: [Name],
) -> Bool {
  tests.all_distinct(name => name) and every rule in rules {
    tests.has(rule.first)
      and tests.has(rule.then)
      and order.find(rule.first) is some(first)
      and order.find(rule.then) is some(then)
      and first < then
  }
}

spec fn is_real_fault<Name: Equal + Copy + Owned>(
  error: SetupError<Name>,
  tests: [Name],
  rules: [Prerequisite<Name>],
) -> Bool {
  match error {
    :duplicate(name) => any at, listed in tests { listed == name and tests[..at].has(name) }
    :unknown(name) => not tests.has(name)
      and any rule in rules { rule.first == name or rule.then == name }
    :cycle(names) => not names.is_empty()
      and (every at in 1..names.size {
        rules.has(Prerequisite { first: names[at - 1], then: names[at] })
      })
      and rules.has(Prerequisite { first: names[names.size - 1], then: names[0] })
  }
}

// The list has each test once and nothing else, and each comes after its prerequisites.
spec fn is_valid_order<Name: Equal + Copy + Owned>(
  names: [Name],
  tests: [Name],
  needs: [List<Size>],
) -> Bool {
  names.all_distinct(name => name)
    and (every name in names { tests.has(name) })
    and (every name in tests { names.has(name) })
    and every at, then in names {
      every first in tests {
        if lists_rule(tests, needs, Prerequisite { first, then }) { names[..at].has(first) }
      }
    }
}

spec fn is_fault_of_order<Name: Equal + Copy + Owned>(
  error: OrderError<Name>,
  names: [Name],
  tests: [Name],
  needs: [List<Size>],
) -> Bool {
  match error {
    :unknown(name) => names.has(name) and not tests.has(name)
    :duplicate(name) => any at, listed in names { listed == name and names[..at].has(name) }
    :missing(name) => tests.has(name) and not names.has(name)
    :out_of_order(rule) => lists_rule(tests, needs, rule)
      and names.find(rule.first) is some(first)
      and names.find(rule.then) is some(then)
      and then < first
  }
}
