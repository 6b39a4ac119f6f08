test "a full window forgets its oldest samples" {
  var window = Window.new(2)
  for cost in 1..=5 { window.add([Verdict { passed: true, cost }]) }
  expect window.samples.map(sample => sample[0].cost).sorted() == [4, 5]
}

test "an order pays for each item up to its first rejection" {
  var window = Window.new(9)
  expect window.cost([0, 1]) == 0
  window.add([Verdict { passed: false, cost: 1 }, Verdict { passed: true, cost: 10 }])
  window.add([Verdict { passed: true, cost: 100 }, Verdict { passed: true, cost: 1000 }])
  expect window.cost([0, 1]) == 1101 and window.cost([1, 0]) == 1111
}

test "the largest costs add up exactly" {
  var window = Window.new(9)
  for _ in 0..3 {
    window.add(List.filled(2, Verdict { passed: true, cost: Int.max_value() }))
  }

  expect window.cost([0, 1]) == i128(Int.max_value()) * 6
}
