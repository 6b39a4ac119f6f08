// Keeps the latest samples, and works out what an order would have cost on them.

import ./runner { Verdict }

// What each test said about one item, by the test's position in the user's list.
pub type Sample = List<Verdict>

// Once the window is full, the samples are a ring that starts at `oldest`.
pub type Window { capacity: Int, pub readonly samples: List<Sample>, oldest: Size }
  claim @samples.size <= @capacity and @oldest < @capacity
  claim @oldest == 0 or @samples.size == @capacity

spec fn Window.oldest_first(self) -> [Sample] { @samples[@oldest..] + @samples[..@oldest] }

pub fn Window.new(capacity: Int) -> Window {
  require capacity >= 1

  Window { capacity, samples: [], oldest: 0 }
}

// Forgets the oldest sample if the window is full.
pub fn Window.add(edit self, take sample: Sample) {
  spec all = (old self).oldest_first() + [old sample]

  claim @oldest_first() == all[max(0, all.size - @capacity)..] and @capacity == old @capacity

  if @samples.size < @capacity {
    @samples.push(sample)
  } else {
    @samples[@oldest] = sample
    @oldest = if @oldest + 1 == @capacity { 0 } else { @oldest + 1 }
  }
}

// An item pays for each test in turn, up to and including the first that rejects it.
pub spec fn cost_on_item(order: [Size], sample: [Verdict]) -> Int {
  claim result >= 0

  test = order.first() else return 0
  verdict = sample.get(test) else return 0
  verdict.cost + if verdict.passed { cost_on_item(order[1..], sample) } else { 0 }
}

pub spec fn cost_on_samples(order: [Size], samples: [Sample]) -> Int {
  claim result >= 0

  samples.sum(sample => cost_on_item(order, sample))
}

// The total is an i128, since each cost may be as large as any Int.
pub fn Window.cost(self, order: [Size]) -> i128 {
  claim result == cost_on_samples(order, @samples)

  var total: i128 = 0
  for at, sample in @samples {
    invariant total == cost_on_samples(order, @samples[..at])

    total += replay(order, sample)
  }

  total
}

fn replay(order: [Size], sample: [Verdict]) -> i128 {
  claim result == cost_on_item(order, sample)

  var total: i128 = 0
  for at, test in order {
    invariant total + cost_on_item(order[at..], sample) == cost_on_item(order, sample)

    total += sample[test].cost
    if not sample[test].passed { break }
  }

  total
}
