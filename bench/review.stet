// Times whole reviews of a chain that has half of its tests behind one parser. To run it:
//
//     stet build bench/review.stet -o tmp/review
//     tmp/review 200
import filterorder { Prerequisite, Verdict }
import ./timing { time_review }

const repeats = 25

// The parser rejects nothing and its checks cost 1. Each sample is rejected by just one test, so
// the group grows as far as it can, and the review places as many tests as it can.
fn time_parser(test_count: Size, is_parser_first: Bool, other_cost: Size) -> Duration {
  parser = 0
  checks_end = 1 + test_count / 2
  numbers = List.filled_by(test_count, test => Int(test))
  rules = numbers[1..checks_end].map(then => Prerequisite { first: parser, then })
  tests = if is_parser_first { copy numbers } else { numbers[checks_end..] + numbers[..checks_end] }
  time_review(tests, rules, item => {
    rejecter = 1 + item * 101 % (test_count - 1)
    numbers.map(test => Verdict {
      passed: test != rejecter,
      cost: if test == parser { 1000 } else if test < checks_end { 1 } else { other_cost },
    })
  })
}

fn main() -> u8 {
  test_count = Env.args().first()?.to_int() else 0
  if test_count < 3 {
    Log.line("usage: review TESTS")
    return 2
  }

  for (title, is_parser_first, other_cost) in [
    ("the parser moves to the front", false, 1000),
    ("the parser stays at the back", false, 1),
    ("the parser moves to the back", true, 1),
  ] {
    times = List.filled_by(repeats, _ => time_parser(test_count, is_parser_first, other_cost))
    Console.print("{title}: {times.sorted()[repeats / 2]}")
  }

  0
}
