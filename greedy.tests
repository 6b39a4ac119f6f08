import random
import ./graph { graph_of, graph_without_sharing }
import ./plain { plain_cost, plain_propose }
import ./sample { Verdict, sample_of, skipped }

fn window_of(samples: [List<Verdict>], test_count: Size) -> Window {
  var window = Window.new(max(1, samples.size), test_count)
  for sample in samples { window.add(sample_of(sample)) }
  window
}

fn proposal(
  current: [Size],
  needs: [List<Size>],
  samples: [List<Verdict>],
  limit: i128 = i128.max_value(),
  allowance: Size = growth_allowance,
) -> List<Size>? {
  window = window_of(samples, needs.size)
  var accepted = window.select_all()
  _ = window.replay(current, edit accepted)
  propose(current, graph_of(needs), window, accepted, limit, allowance)
}

// Each row is a sample with a letter for each test: x if it rejected the item, . if it passed it,
// and - if it was skipped.
fn samples_of(costs: [Int], rows: [Str]) -> List<List<Verdict>> {
  rows.map(row => List.filled_by(costs.size, test => Verdict {
    passed: row[test] == '.',
    cost: if row[test] == '-' { 0 } else { costs[test] },
  }))
}

// Skips each test whose prerequisites didn't pass. They have to come before it in `needs`.
fn sample_by(needs: [List<Size>], verdict_of: fn(Size) -> Verdict) -> List<Verdict> {
  var sample = List<Verdict>()
  for test, direct in needs {
    verdict = verdict_of(test)
    sample.push(if direct.all(needed => sample[needed].passed) { verdict } else { skipped })
  }

  sample
}

const independent: List<List<Size>> = [[], [], []]

test "tests are ranked by what they reject for their cost" {
  rows = ["x..", "x..", "x..", ".x.", ".x.", "..x"]
  expect proposal([2, 1, 0], independent, samples_of([1, 1, 1], rows)) == [0, 1, 2]
  expect proposal([0, 1, 2], independent, samples_of([9, 3, 1], rows)) == [2, 1, 0]
  expect proposal([0, 1, 2], independent, samples_of([1, 1, 0], rows)) == [2, 0, 1]
}

test "a test gets no credit for items that an earlier one rejects" {
  samples = samples_of([1, 1, 1], ["xx.", "xx.", "xx.", "x..", "..x"])
  expect proposal([0, 1, 2], independent, samples) == [0, 2, 1]
}

test "a test's cost only counts on the items that reach it" {
  var samples = samples_of([1, 1, 2], ["x..", "x..", ".x.", "..x"])
  samples[0][1].cost = 1000
  expect proposal([2, 1, 0], independent, samples) == [0, 1, 2]
}

test "tests that the samples can't tell apart keep their order" {
  expect proposal([2, 0, 1], independent, []) == [2, 0, 1]
  expect proposal([2, 0, 1], independent, samples_of([0, 5, 9], ["..."])) == [2, 0, 1]
  expect proposal([2, 0, 1], independent, samples_of([0, 0, 0], ["xxx"])) == [2, 0, 1]
  expect proposal([2, 0, 1], independent, samples_of([1, 1, 1], [".x."])) == [1, 2, 0]
}

test "a prerequisite that rejects nothing moves up if what it unlocks pays for it" {
  rows = ["...x", "...x", "...x", "x..."]
  needs: List<List<Size>> = [[], [], [1], [2]]
  expect proposal([0, 1, 2, 3], needs, samples_of([2, 2, 2, 1], rows)) == [1, 2, 3, 0]
  expect proposal([1, 2, 3, 0], needs, samples_of([2, 3, 3, 1], rows)) == [0, 1, 2, 3]
}

test "a prerequisite that has been placed isn't paid for again" {
  samples = samples_of([9, 1, 2], ["x-.", "x-.", "x-.", "x-.", "x-.", "x-.", ".x.", "..x"])
  expect proposal([2, 0, 1], [[], [0], []], samples) == [0, 1, 2]
}

test "the prerequisites in a group are ranked too" {
  samples = samples_of([1, 1, 1], ["..x", "..x", "..x", ".x-"])
  expect proposal([0, 1, 2], [[], [], [0, 1]], samples) == [1, 0, 2]
}

const three_checks: List<List<Size>> = [[], [0], [0], [0], []]

test "of the candidates that tie, the earliest in the current order joins" {
  // 1 and 2 tie. With 1 the group stops 3 for 52, as 4 does, but with 2 first it pays 54.
  samples = samples_of([10, 2, 1, 2, 13], [".xx.x", ".x..x", "...xx", "....."])
  expect proposal([0, 1, 2, 3, 4], three_checks, samples) == [0, 1, 3, 2, 4]
  expect proposal([0, 2, 1, 3, 4], three_checks, samples) == [4, 0, 2, 1, 3]
}

test "a group stops growing at a candidate that would only keep its score" {
  // 0 stops 1 for 20, as 4 does. So would 1, though 2 would then raise that to 3 for 55.
  samples = samples_of([4, 5, 5, 5, 8], ["x---.", ".x...", "..x..", "....x", "....x"])
  expect proposal([4, 0, 1, 2, 3], three_checks, samples) == [4, 0, 1, 2, 3]
}

test "a group may need every survivor to win" {
  samples = samples_of([10, 1, 1, 1, 6], [".x..x", "..x.."])
  expect proposal([4, 0, 1, 2, 3], three_checks, samples) == [0, 1, 2, 4, 3]
}

test "another test may come between the members of a group" {
  // 2 helps to repay 0, but once that's placed, 4 rejects more for its cost.
  rows = [".x...", ".x...", ".x...", "..x..", "....x", "....."]
  expect proposal([0, 1, 2, 3, 4], three_checks, samples_of([20, 1, 10, 1, 8], rows))
    == [0, 1, 4, 2, 3]
}

test "a shared test keeps its group's score among the prerequisites of a better test" {
  // 4 is the best. Of the two that it needs, 0 stops 1 for 100, and the group of 1 stops 4 for 155.
  var rows: List<Str> = ["x...-", "..x.x", "....x", "....x"]
  rows.grow_by(6, "...x.")
  rows.grow_by(10, ".....")
  needs: List<List<Size>> = [[], [], [1], [], [0, 1]]
  expect proposal([0, 1, 2, 3, 4], needs, samples_of([5, 2, 1, 11, 0], rows)) == [1, 2, 0, 4, 3]
}

// The rule in SPEC.md, with nothing kept from one step to the next. No cost may be 0.
fn plain_greedy(tests: [Size], samples: [List<Verdict>]) -> List<Size> {
  var order = List<Size>()
  for _ in tests {
    alive = samples.filter(sample => order.all(test => sample[test].passed))
    left = tests.filter(test => not order.has(test))
    best = left.min_by(test => {
      rejected = alive.count(sample => not sample[test].passed)
      if rejected == 0 { 0.0 } else { -F64(rejected) / F64(alive.sum(sample => sample[test].cost)) }
    })

    order.push(best else panic("a test is left"))
  }

  order
}

test "without prerequisites, it agrees with the plain rule" (seed: Int) {
  var rng = random.new(seed), tests = List.filled_by(rng.below(7), test => Size(test))
  rng.shuffle(edit tests)
  samples = List.filled_by(rng.below(30), _ => {
    List.filled_by(tests.size, _ => Verdict { passed: rng.chance(0.75), cost: rng.between(1, 5) })
  })

  expect proposal(tests, List.filled(tests.size, List<Size>()), samples)
    == plain_greedy(tests, samples)
}

test "a proposal is the plain one, and is only given up if that costs more than the limit" (
  seed: Int,
) {
  var rng = random.new(seed)
  tests = List.filled_by(rng.below(8), test => Size(test))
  needs = tests.map(test => tests[..test].filter(_ => rng.chance(0.25)))
  samples = List.filled_by(rng.below(80), _ => {
    sample_by(needs, _ => Verdict { passed: rng.chance(0.8), cost: rng.below(5) })
  })

  expected = plain_propose(tests, needs, samples)
  cost = plain_cost(expected, samples)
  expect proposal(tests, needs, samples, limit: cost) == expected
  expect proposal(tests, needs, samples, limit: cost - 1) is none
}

// Few samples and small costs make ties, and dear prerequisites make the groups matter.
test "chains that share many prerequisites get the plain proposal" (seed: Int) {
  var rng = random.new(seed)
  for _ in 0..10 {
    tests = List.filled_by(rng.between(3, 12), test => Size(test))
    needs = tests.map(test => tests[..min(test, 5)].filter(_ => rng.chance(0.3)))
    costs = tests.map(test => rng.below(if needs.any(direct => direct.has(test)) { 20 } else { 4 }))
    samples = List.filled_by(rng.between(1, 12), _ => {
      sample_by(needs, test => Verdict { passed: rng.chance(0.9), cost: costs[test] })
    })

    expect proposal(tests, needs, samples) == plain_propose(tests, needs, samples)
  }
}

// A small allowance brings the limit on groups within reach of the plain chain.
test "chains whose groups are limited get the plain proposal" (seed: Int) {
  var rng = random.new(seed)
  for _ in 0..5 {
    tests = List.filled_by(rng.between(8, 22), test => Size(test))
    (shared_count, density) = (rng.between(4, 12), 0.5 * rng.float())
    needs = tests.map(test => {
      chance = if test < shared_count { 0.3 * density } else { density }
      tests[..min(test, shared_count)].filter(_ => rng.chance(chance))
    })

    costs = tests.map(test => rng.below(if test < shared_count { 20 } else { 4 }))
    samples = List.filled_by(rng.between(1, 16), _ => {
      sample_by(needs, test => Verdict { passed: rng.chance(0.93), cost: costs[test] })
    })

    allowance = rng.below(6 * tests.size * tests.size)
    expect proposal(tests, needs, samples, allowance: allowance)
      == plain_propose(tests, needs, samples, allowance)
  }
}

// The list has a lookup, some dear parsers and a cheap one, with two checks behind each. The other
// tests need every parser, so each parser has `relative_count` relatives. The cheap one only beats
// the lookup if its group grows.
fn last_parser_grows(parser_count: Size, relative_count: Size) -> Bool {
  parsers = List.filled_by(parser_count, at => Size(1 + at))
  var needs = List.filled(1 + parser_count, List<Size>())
  for parser in parsers { needs.grow_by(2, [parser]) }
  cheap_checks = [needs.size - 2, needs.size - 1]
  needs.grow_by(relative_count - parser_count - 2, parsers)
  samples = cheap_checks.map(rejecter => sample_by(needs, test => Verdict {
    passed: test != 0 and test != rejecter,
    cost: if test < parser_count { 15 } else if test == parser_count { 10 } else { 1 },
  }))

  proposal(List.filled_by(needs.size, test => Size(test)), needs, samples)?.first() == parser_count
}

test last_parser_grows {
  3, 2000 => true
  4, 500  => true
  4, 501  => false
  25, 200 => true
  26, 200 => false
}

type TreeSize = Size where 2 <= it <= 40
type JoinCount = Size where it <= 3

type Tree { tests: List<Size>, needs: List<List<Size>>, samples: List<List<Verdict>> }

// Each test needs one of the few before it, and up to `join_count` of them need a second.
fn draw_tree(seed: Int, test_count: TreeSize, join_count: JoinCount) -> Tree {
  var rng = random.new(seed)
  tests = List.filled_by(test_count, test => Size(test))
  reach = rng.between(1, 3)
  var needs = List.filled(test_count, List<Size>())
  for test in 1..test_count {
    needs[test].push(rng.between(max(0, test - reach), test - 1))
  }

  for _ in 0..join_count {
    test = rng.between(1, test_count - 1)
    needs[test].push(rng.below(test))
  }

  // Costs that fall along the order make the longer groups score better, so there's more to narrow.
  is_falling = rng.chance(0.7)
  costs = tests.map(test => if is_falling { test_count - test } else { rng.below(5) })
  samples = List.filled_by(2 * test_count, _ => {
    rejecter = rng.below(test_count)
    sample_by(needs, test => Verdict { passed: test != rejecter, cost: costs[test] })
  })

  Tree { tests, needs, samples }
}

// No group grows here, so all of the comparisons are those that choose among the scores.
fn choose_on_tree(seed: Int, test_count: TreeSize, join_count: JoinCount) {
  // Placing a test takes two passes over those that wait, and at most one more for each join.
  tested claim beats.calls.size <= (2 + join_count) * test_count * test_count / 2

  Tree { tests, needs, samples } = draw_tree(seed, test_count, join_count)
  window = window_of(samples, test_count)
  graph = graph_without_sharing(needs)
  expect propose(tests, graph, window, Selection.new(), i128.max_value()) is not none
}

test "lines and trees of prerequisites get the plain proposal, in few passes" (
  seed: Int,
  test_count: TreeSize,
  join_count: JoinCount,
) {
  Tree { tests, needs, samples } = draw_tree(seed, test_count, join_count)
  expect proposal(tests, needs, samples) == plain_propose(tests, needs, samples)
  choose_on_tree(seed, test_count, join_count)
}

// Every test rejects one sample. The first half are free to go, and the rest need a parser that
// they could never repay.
fn propose_with_dear_parser(test_count: TreeSize) {
  // Growing the parser's group before each of the free tests would take the cube.
  tested claim beats.calls.size <= 2 * test_count * test_count

  tests = List.filled_by(test_count, test => Size(test))
  parser = tests[test_count / 2]
  needs = tests.map(test => if test > parser { [parser] } else { List<Size>() })
  samples = tests.map(rejecter => tests.map(test => {
    Verdict {
      passed: test != rejecter or test == parser,
      cost: if test == parser { 99 } else { 1 },
    }
  }))

  expect proposal(tests, needs, samples) == tests
}

test "a group that can't beat an earlier test isn't grown" { propose_with_dear_parser(40) }
