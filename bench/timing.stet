// Times one whole review, for review.stet and shapes.stet.
import filterorder { Chain, Options, Prerequisite, Verdict }

const window_size = Options {}.window_size

// Fills a default window, and returns how long the last sample took, which brings the only review.
// The tests are numbered from 0, and `verdicts_on` gives what each of them says about an item.
pub fn time_review(
  tests: [Int],
  rules: [Prerequisite<Int>],
  verdicts_on: fn(Int) -> List<Verdict>,
) -> Duration {
  var chain = Chain.new(tests, rules, Options { review_every: window_size, min_saving_percent: 0 })
  var start = Clock.monotonic()
  for item in 0..window_size {
    verdicts = verdicts_on(item)
    start = Clock.monotonic()
    _ = chain.sample(test => verdicts[test])
  }

  Clock.monotonic() - start
}
