import random
import ./plain { plain_cost }
import ./sample { sample_of }

// Reads a sample back from its bytes.
pub fn sample_in(window: Window, slot: Size) -> List<Verdict> {
  List.filled_by(window.test_count, test => {
    row = slot / block_size * window.test_count + test
    var cost = 0
    for plane in reverse window.planes { cost = cost * 128 + plane[row][slot % block_size] % 128 }
    Verdict { passed: window.planes[0][row][slot % block_size] < stop_flag, cost }
  })
}

test "a full window forgets its oldest samples" {
  var window = Window.new(2, 1)
  for cost in 1..=5 { window.add(sample_of([Verdict { passed: true, cost }])) }
  expect [0, 1].map(slot => sample_in(window, slot)[0].cost).sorted() == [4, 5]
}

test "an order pays for each item up to its first rejection" {
  var window = Window.new(9, 2)
  expect window.cost([0, 1]) == 0
  window.add(sample_of([Verdict { passed: false, cost: 1 }, Verdict { passed: true, cost: 10 }]))
  window.add(sample_of([Verdict { passed: true, cost: 100 }, Verdict { passed: true, cost: 1000 }]))
  expect window.cost([0, 1]) == 1101 and window.cost([1, 0]) == 1111
}

test "the largest costs add up exactly" {
  var window = Window.new(9, 2)
  for _ in 0..3 {
    window.add(sample_of(List.filled(2, Verdict { passed: true, cost: Int.max_value() })))
  }

  expect window.cost([0, 1]) == i128(Int.max_value()) * 6
}

test "a cost at the edge of a plane comes back exactly, and leaves nothing behind" {
  cost = Int((i128(1) << each(7, 14, 21, 28, 35, 42, 49, 56)) - each(0, 1))
  small = [Verdict { passed: true, cost: 3 }]
  var window = Window.new(2, 1)
  window.add(sample_of(small))
  window.add(sample_of([Verdict { passed: false, cost }]))
  expect sample_in(window, 0) == small and sample_in(window, 1) == [Verdict { passed: false, cost }]
  for _ in 0..2 { window.add(sample_of(small)) }
  expect window.cost([0]) == 6
}

test "more rows than one sum has room for add up exactly" {
  set_time_limit(120s)
  (size, test_count) = each((64 * 130, 1), (64, 600))
  passed = each(true, false)
  var window = Window.new(size, test_count)
  for _ in 0..size {
    window.add(sample_of(List.filled(test_count, Verdict { passed, cost: 127 })))
  }

  score = window.score(0, window.select_all())
  expect score == Score { stopped: if passed { 0 } else { size }, cost: 127 * size }
  order = List.filled_by(test_count, test => Size(test))
  expect window.cost(order) == 127 * size * if passed { test_count } else { 1 }
}

test "scores and costs agree with a list of the latest samples" (seed: Int) {
  var rng = random.new(seed), samples = List<List<Verdict>>()
  capacity = rng.between(1, 140)
  most_cost = Int.max_value() >> rng.between(1, 62)
  var window = Window.new(capacity, 2)
  for _ in 0..rng.below(160) {
    sample = List.filled_by(2, _ => {
      Verdict { passed: rng.chance(0.8), cost: rng.between(0, most_cost) }
    })

    window.add(sample_of(sample))
    samples.push(sample)
  }

  latest = samples.last_items(capacity)
  expect window.cost([1, 0]) == plain_cost([1, 0], latest)
  var passed = window.select_all(), stopped = Selection.new()
  window.split(0, edit passed, edit stopped)
  for (selection, is_passed) in [(passed, true), (stopped, false)] {
    picked = latest.filter(sample => sample[0].passed == is_passed)
    expect selection.is_empty() == picked.is_empty() and selection.count() == picked.size
    expect window.score(1, selection) == Score {
      stopped: picked.count(sample => not sample[1].passed),
      cost: plain_cost([1], picked),
    }
  }
}

test "a few samples score the same one by one as by rows" {
  count = each(1, few_samples, few_samples + 1)
  cost = each(100, Int.max_value())
  var window = Window.new(70, many_tests)
  for at in 0..70 {
    var verdicts = List.filled(many_tests, Verdict { passed: at % 2 == 0, cost: cost - at })
    verdicts[0].passed = not 60 <= at < 60 + count
    window.add(sample_of(verdicts))
  }

  var passed = window.select_all(), stopped = Selection.new()
  window.split(0, edit passed, edit stopped)
  expect stopped.spots.size == if count <= few_samples { count } else { 0 }
  score = window.score(5, stopped)
  expect score == window.score(5, Selection { parts: stopped.parts })
  expect score.stopped == count / 2
}
