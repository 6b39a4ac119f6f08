// This file is only here for its proofs. It has no "pub module" line, so users can't import it.
import ./budget { charge }
import ./filterorder { Chain, Figures, Options, Prerequisite, Verdict }
import ./precedence { is_allowed }
import ./runner
import ./sample { is_blocked }
import ./schedule { Schedule }
import ./window { cost_on_item, cost_on_samples }

// A test without side effects always gives an item the same verdict, so a table stands for any set
// of them. A test that isn't in the table fails.
pub type Item { verdicts: Map<Int, Verdict> }
pub data TestFailed {}

fn Item.verdict(self, name: Int) -> Verdict { @verdicts.get(name) else fail TestFailed {} }

spec fn Item.passes(self, name: Int) -> Bool {
  @verdicts.get(name) is some(verdict) and verdict.passed
}

// The user's function only runs once in each `ask`, so the claims on those count all of its runs.
spec fn is_being_asked() -> Bool { runner.begin_test.calls.size == Item.verdict.calls.size + 1 }

// The last claim's right side doesn't mention the order, the window, the options or whether the
// item is sampled. An `ask` returns the verdict that it charges, so the rule before it says that
// the samples and the figures have the costs that the tests gave.
pub fn passes_if_every_test_does(edit chain: Chain<Int>, item: Item) -> Bool {
  claim before Item.verdict { is_being_asked() }
  claim never uses runner.begin_test except [runner.ask]
  claim before charge(_, verdict) { last Item.verdict returned verdict }
  claim (succeeds and result) == (old chain.tests).all(name => item.passes(name))

  chain.passes(name => item.verdict(name))
}

// The same goes for timed tests, however long they take.
pub fn passes_timed_if_every_test_does(edit chain: Chain<Int>, item: Item) -> Bool {
  claim before Item.verdict { is_being_asked() }
  claim never uses runner.begin_test except [runner.ask]
  claim before charge(_, verdict) {
    last Item.verdict returned given and given.passed == verdict.passed
  }

  claim (succeeds and result) == (old chain.tests).all(name => item.passes(name))

  chain.passes_timed(() => Clock.monotonic(), name => item.verdict(name).passed)
}

// And for an item that the user chooses to sample.
pub fn sample_passes_if_every_test_does(edit chain: Chain<Int>, item: Item) -> Bool {
  claim before Item.verdict { is_being_asked() }
  claim never uses runner.begin_test except [runner.ask]
  claim before charge(_, verdict) { last Item.verdict returned verdict }
  claim (succeeds and result) == (old chain.tests).all(name => item.passes(name))

  chain.sample(name => item.verdict(name))
}

// Offering an order never changes which items pass, whether it's taken, declined or refused.
pub fn passes_after_any_offer(edit chain: Chain<Int>, names: [Int], item: Item) -> Bool {
  claim (succeeds and result) == (old chain.tests).all(name => item.passes(name))

  _ = chain.offer_order(names) catch _ { false }
  passes_if_every_test_does(edit chain, item)
}

// Whatever items a chain has seen, its order has the tests and the rules that the user declared.
pub fn order_after(
  tests: [Int],
  prerequisites: [Prerequisite<Int>],
  options: Options,
  items: [Item],
) -> List<Int> {
  claim if succeeds {
    result.size == tests.size and result.all_distinct(name => name)
  }

  claim if succeeds {
    every name in tests { result.has(name) }
  }

  claim if succeeds {
    every rule in prerequisites {
      every at, name in result {
        if name == rule.then { result[..at].has(rule.first) }
      }
    }
  }

  var chain = Chain.new(tests, prerequisites, options)
  for item in items {
    _ = chain.passes(name => item.verdict(name)) catch _ { continue }
  }

  chain.order()
}

// Unless samples are requested, overhead never exceeds the budget by more than one item's. This
// returns the figures after any stream, and the overhead of the latest item that had some.
pub fn figures_after(
  tests: [Int],
  prerequisites: [Prerequisite<Int>],
  options: Options,
  calls: [Call],
) -> (Figures, i128) {
  require options.budget_percent is not none
  claim if succeeds { is_within_budget(result.0, result.1, options) }
  claim if succeeds { result.0.items == calls.size }

  var chain = Chain.new(tests, prerequisites, options), one_item: i128 = 0
  for done, call in calls {
    invariant is_within_budget(figures_of(chain), one_item, options)
    invariant figures_of(chain).items == done

    before = figures_of(chain).overhead
    _ = match call {
      :costed(item) => chain.passes(name => item.verdict(name))
      :timed(item) => chain.passes_timed(() => Clock.monotonic(), name => item.verdict(name).passed)
    } catch _ {
      false
    }

    if figures_of(chain).overhead != before { one_item = figures_of(chain).overhead - before }
  }

  (figures_of(chain), one_item)
}

pub type Call = costed(Item) | timed(Item)

fn figures_of(chain: Chain<Int>) -> Figures { chain.figures() else panic("there's a budget") }

spec fn is_within_budget(figures: Figures, one_item: i128, options: Options) -> Bool {
  options.budget_percent is some(percent)
    and 100 * (figures.overhead - one_item) <= percent * figures.work
}

// However many calls fail, a quick start of N begins at most N samples that weren't drawn.
pub fn quick_start_ends(
  tests: [Int],
  prerequisites: [Prerequisite<Int>],
  options: Options,
  calls: [Call],
) {
  claim before Chain<Int>.judge_sample {
    Chain.judge_sample.calls.size < options.quick_start or last Schedule.advance returned true
  }

  var chain = Chain.new(tests, prerequisites, options)
  for call in calls {
    invariant chain.quick_start_left()
      == max(0, options.quick_start - Chain.judge_sample.calls.size)

    _ = match call {
      :costed(item) => chain.passes(name => item.verdict(name))
      :timed(item) => chain.passes_timed(() => Clock.monotonic(), name => item.verdict(name).passed)
    } catch _ {
      false
    }
  }
}

// A sample says what each test would say about the item, apart from the tests that couldn't run.
// That's what `runner.is_record_of_item` leaves in the window.
spec fn stands_for(sample: [Verdict], item: [Verdict], needs: [List<Size>]) -> Bool {
  sample.size == needs.size and item.size == needs.size and every test in 0..needs.size {
    sample[test] == item[test] or is_blocked(test, sample, needs)
  }
}

// Whatever the skipped tests would have said, an allowed order costs the same on the real items.
pub proof fn stand_ins_never_change_a_cost(
  order: [Size],
  needs: [List<Size>],
  samples: [[Verdict]],
  items: [[Verdict]],
) {
  require is_allowed(order, needs) and samples.size == items.size
  require every at, sample in samples { stands_for(sample, items[at], needs) }
  claim cost_on_samples(order, samples) == cost_on_samples(order, items)

  prove every at, sample in samples {
    cost_on_item(order, sample) == cost_on_item(order, items[at])
  } by {
    same_cost_from(0, order, needs, sample, items[at])
  }
}

// An item only gets to a test if all before it passed, and those include its prerequisites.
proof fn same_cost_from(
  at: Int,
  order: [Size],
  needs: [List<Size>],
  sample: [Verdict],
  item: [Verdict],
) {
  require is_allowed(order, needs) and stands_for(sample, item, needs) and 0 <= at <= order.size
  require every test in order[..at] { test < sample.size and sample[test].passed }
  decreases order.size - at
  claim cost_on_item(order[at..], sample) == cost_on_item(order[at..], item)

  if at < order.size {
    if sample[order[at]].passed { same_cost_from(at + 1, order, needs, sample, item) }
  }
}
