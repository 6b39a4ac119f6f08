import random

test "an item passes exactly when every test does, even if some of them fail" (seed: Int) {
  var rng = random.new(seed), tests = List.filled_by(rng.between(2, 6), test => 10 * test)
  rng.shuffle(edit tests)
  options = Options { sample_one_in: 3, review_every: 2, window_size: 4, seed }
  var chain = Chain.new(tests, [Prerequisite { first: 0, then: 10 }], options)
  for _ in 0..40 {
    var verdicts = Map<Int, Verdict>()
    for name in tests {
      if rng.chance(0.95) {
        verdicts[name] = Verdict { passed: rng.chance(0.8), cost: rng.below(300) }
      }
    }

    passed = passes_if_every_test_does(edit chain, Item { verdicts }) catch _ { false }
    expect passed == (verdicts.size == tests.size and verdicts.all((_, verdict) => verdict.passed))
  }
}

test "a stream's overhead is within its budget, give or take one item" (seed: Int) {
  var rng = random.new(seed)
  percent = rng.between(0, 100)
  options = Options { sample_one_in: 2, quick_start: 8, budget_percent: percent, seed }
  calls = List.filled_by(60, _ => {
    verdicts = Map.of([0, 1, 2], name => {
      (name, Verdict { passed: rng.chance(0.6), cost: rng.below(1 << (4 * name)) })
    })

    if rng.chance(0.1) { Call.timed(Item { verdicts }) } else { Call.costed(Item { verdicts }) }
  })

  (figures, one_item) = figures_after([0, 1, 2], [], options, calls)
  expect one_item < 16 + 256 and 100 * (figures.overhead - one_item) <= percent * figures.work
}
