// Decides which items are sampled.
//
// An item is sampled if `rng.below(one_in)` is 0 on its turn. Taking every nth item instead would
// only ever see one phase of a stream that repeats. The draws are made ahead of time, so all that
// most items do is count down.

import random
import ./draws

// A stream that's shorter than this wouldn't repay a whole batch of draws.
const long_stream = 16_384

pub type Schedule {
  one_in: Int,
  rng: random.Rng,

  // This many items go by unsampled, and the one after them has been drawn for too. A caller may
  // take the count with `skip_gap`, and count those items down itself.
  gap: Size = 0,
  gap_ends_in_sample: Bool,

  // How many draws have been made one at a time, counting up to `long_stream`.
  single_draws: Size = 1,

  // A bit for each item of the latest batch, which is set if that item is sampled.
  bits: List<u64> = [],
  bits_used: Size = 0,
}

pub fn Schedule.new(one_in: Int, seed: Int) -> Schedule {
  require one_in >= 1

  var rng = random.new(seed)
  gap_ends_in_sample = rng.below(one_in) == 0
  Schedule { one_in, rng, gap_ends_in_sample }
}

// Moves on by one item, and returns whether it's sampled.
pub inline fn Schedule.advance(edit self) -> Bool {
  if @gap == 0 { return @end_gap() }
  @gap -= 1
  false
}

// Moves on past the items that are already known not to be sampled, and returns how many they are.
pub fn Schedule.skip_gap(edit self) -> Size { replace(edit @gap, 0) }

inline fn Schedule.end_gap(edit self) -> Bool {
  is_sampled = @gap_ends_in_sample
  if @single_draws == long_stream and u64(@one_in).is_power_of_two() {
    @take_gap_from_batch()
  } else {
    @draw_gap()
  }

  is_sampled
}

// The next sample may be far off, so this draws no further ahead than the stream has come.
fn Schedule.draw_gap(edit self) {
  var rng = @rng, gap: Size = 0
  var is_sampled = rng.below(@one_in) == 0
  while not is_sampled and gap < @single_draws {
    is_sampled = rng.below(@one_in) == 0
    gap += 1
  }

  (@rng, @gap, @gap_ends_in_sample) = (rng, gap, is_sampled)
  @single_draws = min(@single_draws + gap + 1, long_stream)
}

// The gap ends at the next bit that's set, or else at the batch's last.
fn Schedule.take_gap_from_batch(edit self) {
  if @bits_used == 64 * @bits.size {
    @bits.grow_to(draws.batch_words, 0)
    draws.side_by_side(edit @rng, u64(@one_in), edit @bits)
    @bits_used = 0
  }

  found = first_set_bit_from(@bits, @bits_used)
  end = found else (64 * @bits.size - 1)
  (@gap, @gap_ends_in_sample) = (end - @bits_used, found is not none)
  @bits_used = end + 1
}

fn first_set_bit_from(bits: [u64], start: Size) -> Int? {
  var at = start / 64, word = bits[at] & (u64.max_value() <<% (start % 64))
  while word == 0 {
    at += 1
    word = try bits.get(at)
  }

  64 * at + word.trailing_zeros()
}
