// Times one whole review of a full window, for many shapes of prerequisites under 40 loads. It
// prints the slowest for each shape, and fails if one stalls. To run it:
//
//     stet build bench/shapes.stet -o tmp/shapes
//     tmp/shapes 1000      (every load, with 1,000 tests)
//     tmp/shapes 1000 9    (every ninth load, as test/stalls.sh does)
import filterorder { Prerequisite, Verdict }
import random
import ./timing { time_review }

// The aim is about a second, and this leaves room for a busy machine.
const longest_wait = 5s

type Shape =
  | line
  | two_before
  | all_before
  | pairs
  | stages
  | wide_stages
  | ragged_stages
  | braided
  | grid
  | tree
  | comb
  | funnel
  | sparse
  | nearby
  | dense
  | parser
  | parser_and_line
  | many_parsers
  | line_then_parsers
  | three_loaders
  | loaders
  | half_loaders
  | few_of_the_loaders
  | some_of_the_loaders
  | most_of_the_loaders
  | small_blocks
  | large_blocks
  | loaders_and_stages
  | loaders_and_tangle
  | three_long_parsers

// Whether `then` declares `first`, which is below it, as a prerequisite.
fn Shape.links(self, first: Size, then: Size, count: Size, edit rng: random.Rng) -> Bool {
  match self {
    :line => then == first + 1
    :two_before => then <= first + 2
    :all_before => true
    :pairs => then / 2 == first / 2 + 1
    :stages => then / 10 == first / 10 + 1
    :wide_stages => then / 100 == first / 100 + 1
    :ragged_stages => then / 100 == first / 100 + 1 and rng.chance(0.1)
    :braided => then == first + 4 or then == first + 8
    :grid => then == first + 30 or (then == first + 1 and then % 30 != 0)
    :tree => first == (then - 1) / 2
    :comb => first % 2 == 0 and then <= first + 2
    :funnel => count - then == (count - first) / 2
    :sparse => rng.below(then) < 3
    :nearby => then <= first + 50 and rng.chance(0.06)
    :dense => rng.chance(0.1)
    :parser => first == 0
    :parser_and_line => first == 0 or then == first + 1
    :many_parsers => first == then / 50 * 50
    :line_then_parsers => first
      == if then <= count / 2 { then - 1 } else if then % 4 == 0 { count / 2 } else { then / 4 * 4 }
    :three_loaders => first < 3 <= then
    :loaders => first < count / 5 <= then
    :half_loaders => first < count / 2 <= then
    :few_of_the_loaders => first < count / 5 <= then and rng.chance(0.025)
    :some_of_the_loaders => first < count / 5 <= then and rng.chance(0.1)
    :most_of_the_loaders => first < count / 2 <= then and rng.chance(0.6)
    :small_blocks => first / 100 == then / 100 and first % 100 < 50 <= then % 100
    :large_blocks => first / 250 == then / 250 and first % 250 < 50 <= then % 250
    :loaders_and_stages =>
      first < count / 4 <= then or (first >= count / 2 and then / 100 == first / 100 + 1)
    :loaders_and_tangle => first < count / 4 <= then or (first >= count / 2 and rng.chance(0.02))
    :three_long_parsers => {
      // Three lines end in parsers. Every other check needs all of them, and the rest only one.
      half = count / 2
      if then < half { then == first + 3 } else { half - 1 - 2 * (then % 2) <= first < half }
    }
  }
}

type Costs = equal | rising | falling | drawn | dear_prerequisites

// Which of the tests reject each item.
type Rejecters = any_one | one_that_is_not_needed | a_few | only_the_last

// The shape only covers the first `linked` tests, and the rest need nothing.
data Load { linked: Size, costs: Costs, rejecters: Rejecters }

fn time_shape(shape: Shape, test_count: Size, load: Load) -> Duration {
  var rng = random.new(1), rules = List<Prerequisite<Int>>(), needed = Set<Int>()
  for then in 0..load.linked {
    for first in 0..then {
      if shape.links(first, then, load.linked, edit rng) {
        rules.push(Prerequisite { first, then })
        needed.add(first)
      }
    }
  }

  tests = List.filled_by(test_count, test => Int(test))
  not_needed = tests.filter(test => not needed.has(test))
  costs = tests.map(test => match load.costs {
    :equal => 1
    :rising => 1 + test
    :falling => test_count - test
    :drawn => rng.between(1, 1000)
    :dear_prerequisites => if needed.has(test) { 1000 } else { 1 }
  })

  time_review(tests, rules, item => {
    rejecters: List<Int> = match load.rejecters {
      :any_one => [item * 101 % test_count]
      :one_that_is_not_needed => [not_needed[item * 101 % not_needed.size]]
      :a_few => not_needed.filter(_ => rng.chance(0.005))
      :only_the_last => [test_count - 1]
    }

    tests.map(test => Verdict { passed: not rejecters.has(test), cost: costs[test] })
  })
}

fn main() -> u8 {
  numbers = Env.args().map(arg => arg.to_int() else 0)
  if not 1 <= numbers.size <= 2 or numbers.any(number => number < 1) {
    Log.line("usage: shapes TESTS [STRIDE]")
    return 2
  }

  (test_count, stride) = (numbers[0], numbers.get(1) else 1)
  all_loads = [test_count, test_count * 4 / 5].flat_map(linked => {
    Costs.all.flat_map(costs => Rejecters.all.map(rejecters => Load { linked, costs, rejecters }))
  })

  loads = all_loads.chunks(stride).map(chunk => chunk[0])
  for shape in Shape.all {
    times = loads.map(load => time_shape(shape, test_count, load))
    slowest = times.find_max_by(time => time) else panic("there's a load")
    Console.print("{times[slowest].ms()} ms: {shape}, {loads[slowest]}")
    if times[slowest] > longest_wait { panic("a review stalled") }
  }

  0
}
