pub fn sample_of(verdicts: [Verdict]) -> Sample {
  var sample = Sample.new(verdicts.size)
  for test, verdict in verdicts { sample.set(test, verdict) }
  sample
}

test "any verdicts come back exactly" (verdicts: List<Verdict>) {
  sample = sample_of(verdicts)
  for test, verdict in verdicts { expect sample.verdict(test) == verdict }
}

test "a cost only takes more than its byte if it has to" {
  expect sample_of([Verdict { passed: false, cost: 127 }]).high_costs.is_empty()
  expect sample_of([skipped, Verdict { passed: true, cost: 128 }]).high_costs == [0, 1]
}

test "a cleared sample is as good as new" (verdicts: List<Verdict>) {
  var sample = sample_of(verdicts)
  sample.clear()
  expect sample == Sample.new(verdicts.size)
}
