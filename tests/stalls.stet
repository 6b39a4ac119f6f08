// Runs streams through 1,000 tests with many shared prerequisites, and panics if one gets the wrong
// order or keeps an item waiting. It goes by the clock, so test/stalls.sh builds it optimized and
// runs it. In test/ itself, it would be run as a script, which isn't optimized.
import filterorder { Chain, Prerequisite, Verdict }

// The aim is about a second, and this leaves room for a busy machine.
const longest_wait = 3s

const tests = List.filled_by(1000, test => Int(test))

fn run(
  title: Str,
  item_count: Int,
  needs_of: fn(Int) -> List<Int>,
  verdict_of: fn(Int, Int) -> Verdict,
) -> Chain<Int> {
  rules = tests.flat_map(then => needs_of(then).map(first => Prerequisite { first, then }))
  var chain = Chain.new(tests, rules), slowest = 0s
  for item in 0..item_count {
    start = Clock.monotonic()
    _ = chain.passes(test => verdict_of(item, test))
    slowest = max(slowest, Clock.monotonic() - start)
  }

  Console.print("{title}: the slowest item took {slowest}")
  if slowest > longest_wait { panic("a review stalled") }
  chain
}

fn check_unchanged(chain: Chain<Int>, sample_count: Int) {
  if chain.order() != tests or chain.switch_count != 0 { panic("the order changed") }
  if chain.sample_count != sample_count { panic("the count of samples is wrong") }
}

fn stage_before(test: Int) -> List<Int> { tests.filter(first => first / 10 + 1 == test / 10) }
fn two_before(test: Int) -> List<Int> { tests[..test].last_items(2) }

fn verdict(item: Int, test: Int) -> Verdict {
  Verdict { passed: test != 101 * item % 1000, cost: 1 }
}

fn run_loaders(loader_count: Size, item_count: Int) -> Chain<Int> {
  run(
    "{loader_count} loaders that every check needs stay in front",
    item_count,
    test => tests[..if test < loader_count { 0 } else { loader_count }],
    (item, test) => Verdict {
      passed: test != loader_count + 101 * item % (1000 - loader_count),
      cost: if test < loader_count { 1000 } else { 1 },
    },
  )
}

fn main() {
  check_unchanged(run("stages of ten keep their order", 3000, stage_before, verdict), 45)
  check_unchanged(
    run("tests that need the two before keep their order", 3000, two_before, verdict),
    45,
  )

  improved = run(
    "cheap tests overtake dear stages",
    3000,
    test => if test < 900 { stage_before(test) } else { [] },
    (item, test) => Verdict { ..verdict(item, test), cost: if test < 900 { 1000 } else { 1 } },
  )

  if improved.switch_count != 1 or improved.order()[..6] != [909, 914, 922, 949, 952, 970] {
    panic("the order didn't improve as it should")
  }

  check_unchanged(run_loaders(100, 20_000), 315)
  check_unchanged(run_loaders(200, 3000), 45)
}
