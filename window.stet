// Keeps the latest samples.

import ./runner { Verdict }

// What each test said about one item, by the test's position in the user's list.
pub type Sample = List<Verdict>

// Once the window is full, the samples are a ring that starts at `oldest`.
pub type Window { capacity: Int, pub readonly samples: List<Sample>, oldest: Size }
  claim @samples.size <= @capacity and @oldest < @capacity
  claim @oldest == 0 or @samples.size == @capacity

spec fn Window.oldest_first(self) -> [Sample] { @samples[@oldest..] + @samples[..@oldest] }

pub fn Window.new(capacity: Int) -> Window {
  require capacity >= 1

  Window { capacity, samples: [], oldest: 0 }
}

// Forgets the oldest sample if the window is full.
pub fn Window.add(edit self, take sample: Sample) {
  spec all = (old self).oldest_first() + [old sample]

  claim @oldest_first() == all[max(0, all.size - @capacity)..] and @capacity == old @capacity

  if @samples.size < @capacity {
    @samples.push(sample)
  } else {
    @samples[@oldest] = sample
    @oldest = if @oldest + 1 == @capacity { 0 } else { @oldest + 1 }
  }
}
