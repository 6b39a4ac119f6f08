// Tests that share a prerequisite repay it together.
import filterorder { Chain, Options, Prerequisite, Verdict }
import random

// `rejects` has some of the items 1 to 10.
data Test { name: Text, cost: Size, rejects: List<Int> = [], needs: List<Text> = [] }

fn Test.verdict(self, item: Int) -> Verdict {
  Verdict { passed: not @rejects.has(item), cost: @cost }
}

const lookup = Test { name: "lookup", cost: 100, rejects: [1, 3, 10] }
const parser = Test { name: "parser", cost: 100 }

const checks: List<Test> = [
  Test { name: "a", cost: 1, rejects: [1, 2], needs: ["parser"] },
  Test { name: "b", cost: 1, rejects: [3, 4], needs: ["parser"] },
  Test { name: "c", cost: 1, rejects: [5, 6], needs: ["parser"] },
  Test { name: "d", cost: 1, rejects: [7, 8], needs: ["parser"] },
]

fn named(tests: [Test], name: Str) -> read Test {
  tests.first_where(test => test.name == name) else panic("no test is named {name}")
}

// Samples the ten items, and returns the order after their review, with what it costs on them.
fn reviewed(tests: [Test], min_saving_percent: Int = 5) -> Text {
  rules = tests.flat_map(test => {
    test.needs.map(first => Prerequisite<Text> { first, then: test.name })
  })

  options = Options { window_size: 10, review_every: 10, min_saving_percent }
  var chain = Chain.new(tests.map(test => test.name), rules, options), cost = 0
  for item in 1..=10 { _ = chain.sample(name => named(tests, name).verdict(item)) }
  for item in 1..=10 {
    for name in chain.order() {
      verdict = named(tests, name).verdict(item)
      cost += verdict.cost
      if not verdict.passed { break }
    }
  }

  "{chain.order().join(", ")} at {cost}"
}

test "checks that are only worth a parser between them move it up" {
  expect reviewed([lookup, parser] + checks) == "parser, a, b, c, d, lookup at 1228"
}

test "the move still has to save enough" {
  expect reviewed([lookup, parser] + checks, 28) == "parser, a, b, c, d, lookup at 1228"
  expect reviewed([lookup, parser] + checks, 29) == "lookup, parser, a, b, c, d at 1721"
}

test "a sample that several checks reject counts once" {
  alike = checks.map(check => Test { ..check, rejects: [5, 6] })
  expect reviewed([parser] + alike + [lookup]) == "lookup, parser, a, b, c, d at 1722"
}

test "a dear check doesn't join the group or hold it back" {
  deep = Test { name: "deep", cost: 10_000, rejects: [9], needs: ["parser"] }
  expect reviewed([lookup, parser, deep] + checks) == "parser, a, b, c, d, lookup, deep at 11228"
}

test "a shared test brings its own prerequisite with it" {
  decoder = Test { name: "decoder", cost: 10 }
  expect reviewed([lookup, decoder, Test { ..parser, needs: ["decoder"] }] + checks)
    == "decoder, parser, a, b, c, d, lookup at 1328"
}

test "a check that needs the parser through another test joins too" {
  guarded = checks.flat_map(check => {
    guard = Test { name: "has_{check.name}", cost: 1, needs: ["parser"] }
    [guard, Test { ..check, needs: [guard.name] }]
  })

  expect reviewed([lookup, parser] + guarded)
    == "parser, has_a, a, has_b, b, has_c, c, has_d, d, lookup at 1256"
}

test "a check has to repay its other prerequisites to join" {
  fetch = Test { name: "fetch", cost: 1000 }
  fetched = checks[1..].map(check => Test { ..check, needs: ["parser", "fetch"] })
  expect reviewed([lookup, parser, fetch, checks[0]] + fetched)
    == "lookup, parser, a, fetch, c, d, b at 7719"
}

test "on a long stream, a parser and its ten checks overtake ten dear tests" {
  set_time_limit(120s)

  // The tests 0 to 9 are dear, 10 is the parser, and 11 to 20 are its checks.
  tests = List.filled_by(21, test => Int(test))
  rules = tests[11..].map(then => Prerequisite { first: 10, then })
  var chain = Chain.new(tests, rules), rng = random.new(1)
  for _ in 0..100_000 {
    rejecter = rng.between(11, 20)
    expect not chain.passes(test => Verdict {
      passed: if test < 10 { not rng.chance(0.15) } else { test != rejecter },
      cost: if test <= 10 { 100 } else { 1 },
    })
  }

  order = chain.order()
  expect order[0] == 10 and order[1..11].sorted() == tests[11..]
}

// The tests 1 to 4 are parsers, with two checks behind each, and every test from 13 up needs all
// four. The last parser only beats test 0 if its group grows. Returns the chain after one review.
fn reviewed_behind_four_parsers(test_count: Size) -> Chain<Int> {
  tests = List.filled_by(test_count, test => Int(test))
  rules = tests[5..13].map(then => Prerequisite { first: (then - 3) / 2, then })
    + tests[13..].flat_map(then => tests[1..5].map(first => Prerequisite { first, then }))
  var chain = Chain.new(tests, rules, Options { sample_one_in: 1_000_000, review_every: 2 })
  for check in [11, 12] {
    _ = chain.sample(test => Verdict {
      passed: test != 0 and test != check,
      cost: if test < 4 { 15 } else if test == 4 { 10 } else { 1 },
    })
  }

  chain
}

test "the limit on groups applies to a whole chain" {
  // Each parser has 500 relatives, so four groups may grow.
  within = reviewed_behind_four_parsers(507)
  expect within.switch_count == 1 and within.order()[..4] == [4, 11, 12, 0]

  // With 501, only three may.
  beyond = reviewed_behind_four_parsers(508)
  expect beyond.switch_count == 0 and beyond.order() == beyond.tests
}
