// Puts a long stream of made-up records through a chain, as a caller would. To time it:
//
//     stet build bench/main.stet -o tmp/bench
//     time tmp/bench 12 100000000
//     time tmp/bench 200 10000000
//
// It prints what the chain did, so two builds can be checked against each other.
import filterorder { Chain, Prerequisite, Verdict }
import random

const records_per_phase = 1_000_000
const share_that_pass = 0.1

// A record may have several kinds of flaw. Each test looks for one kind and notices it most of the
// time, so the tests that look for the same kind tend to reject the same records.
data Test { flaw_key: u64, flaw_limit: u64, notice_key: u64, notice_limit: u64, cost: Size }

fn Test.accepts(self, record: u64) -> Bool {
  has_flaw = hash(record ^ @flaw_key) < @flaw_limit
  is_noticed = hash(record ^ @notice_key) < @notice_limit
  not (has_flaw & is_noticed)
}

// Returns 32 well-mixed bits.
fn hash(value: u64) -> u64 {
  mixed = value *% 0x9e37_79b9_7f4a_7c15
  ((mixed ^ (mixed >> 32)) *% 0xd6e8_feb8_6659_fd93) >> 32
}

fn limit_for(probability: F64) -> u64 {
  u64((probability * 4_294_967_296.0).to_int_clamped(0, 1 << 32))
}

// Draws new costs and rejection rates.
fn random_tests(edit rng: random.Rng, count: Size, max_cost: Int) -> List<Test> {
  kinds = max(1, count.isqrt())
  notice_rates = List.filled_by(count, _ => 0.4 + 0.55 * rng.float())
  weights = List.filled_by(kinds, _ => 0.05 + rng.float().powi(2))
  flaws = List.filled_by(kinds, kind => {
    var missed = 1.0
    for test in kind..count by kinds { missed *= 1.0 - notice_rates[test] }
    rejected = 1.0 - share_that_pass.pow(weights[kind] / weights.sum())
    (rng.next(), limit_for(rejected / (1.0 - missed)))
  })

  List.filled_by(count, test => {
    (flaw_key, flaw_limit) = flaws[test % kinds]
    notice_limit = limit_for(notice_rates[test])
    Test {
      flaw_key,
      flaw_limit,
      notice_key: rng.next(),
      notice_limit,
      cost: rng.between(1, max_cost),
    }
  })
}

fn main() -> u8 {
  numbers = Env.args().map(arg => arg.to_int() else 0)
  if not 2 <= numbers.size <= 3 or numbers.any(number => number < 1) {
    Log.line("usage: bench TESTS RECORDS [MAX_COST]")
    return 2
  }

  (test_count, record_count, max_cost) = (numbers[0], numbers[1], numbers.get(2) else 40)
  var rng = random.new(2027), rules = List<Prerequisite<Int>>()
  for then in 2..test_count by 3 { rules.push(Prerequisite { first: rng.below(then), then }) }

  var chain = Chain.new(List.filled_by(test_count, test => Int(test)), rules), passed = 0
  for start in 0..record_count by records_per_phase {
    tests = random_tests(edit rng, test_count, max_cost)
    for at in start..min(start + records_per_phase, record_count) {
      record = u64(at)
      passed += Int(chain.passes(name => {
        Verdict { passed: tests[name].accepts(record), cost: tests[name].cost }
      }))
    }
  }

  Console.print("{passed} passed, {chain.sample_count} sampled, {chain.switch_count} switches")
  Console.print("{chain.order()}")
  0
}
