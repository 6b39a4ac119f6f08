test "a full window forgets its oldest samples" {
  var window = Window.new(2)
  for cost in 1..=5 { window.add([Verdict { passed: true, cost }]) }
  expect window.samples.map(sample => sample[0].cost).sorted() == [4, 5]
}
