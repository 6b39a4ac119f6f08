import random

test "an item passes exactly when every test does, even if some of them fail" (seed: Int) {
  var rng = random.new(seed), tests = List.filled_by(rng.between(2, 6), test => 10 * test)
  rng.shuffle(edit tests)
  options = Options { sample_one_in: 3, review_every: 2, window_size: 4, seed }
  var chain = Chain.new(tests, [Prerequisite { first: 0, then: 10 }], options)
  for _ in 0..40 {
    var verdicts = Map<Int, Verdict>()
    for name in tests {
      if rng.chance(0.95) {
        verdicts[name] = Verdict { passed: rng.chance(0.8), cost: rng.below(300) }
      }
    }

    passed = passes_if_every_test_does(edit chain, Item { verdicts }) catch _ { false }
    expect passed == (verdicts.size == tests.size and verdicts.all((_, verdict) => verdict.passed))
  }
}
