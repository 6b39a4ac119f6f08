// Decides which items are sampled.
//
// An item is sampled if `rng.below(one_in)` is 0 on its turn. Taking every nth item instead would
// only ever see one phase of a stream that repeats. The draws are made ahead of time and kept as
// bits, so all that most items do is count down to the next bit that's set.

import hint
import random
import ./draws

pub type Schedule {
  one_in: Int,
  rng: random.Rng,

  // How many items will go by before the one whose bit is at `next`.
  gap: Size = 0,

  // A bit for each item of the latest batch, which is set if that item is sampled.
  bits: List<u64> = [],
  next: Size = 0,

  // A short stream shouldn't pay for a long batch, so it starts with this many of one word each.
  short_batches_left: Size = 256,
}

pub fn Schedule.new(one_in: Int, seed: Int) -> Schedule {
  require one_in >= 1

  Schedule { one_in, rng: random.new(seed) }
}

// Moves on by one item, and returns whether it's sampled.
pub inline fn Schedule.advance(edit self) -> Bool {
  if @gap == 0 { return @end_gap() }
  @gap -= 1
  false
}

// A gap ends at an item that's sampled, or at the first item of a batch.
fn Schedule.end_gap(edit self) -> Bool {
  hint.no_inline()

  if @next == 64 * @bits.size { @draw_batch() }
  at = @next
  is_sampled = (@bits[at / 64] >> (at % 64)) & 1 == 1
  @next = first_set_bit_after(@bits, at)
  @gap = @next - at - 1
  is_sampled
}

// Returns the number of bits if none is set.
fn first_set_bit_after(bits: [u64], at: Size) -> Size {
  var index = at / 64, word = bits[index] & (~u64(1) <<% (at % 64))
  while word == 0 {
    index += 1
    if index == bits.size { return 64 * index }
    word = bits[index]
  }

  64 * index + word.trailing_zeros()
}

fn Schedule.draw_batch(edit self) {
  @next = 0
  if @short_batches_left == 0 and u64(@one_in).is_power_of_two() {
    @bits.grow_to(draws.batch_words, 0)
    draws.side_by_side(edit @rng, u64(@one_in), edit @bits)
  } else {
    @bits.grow_to(1, 0)
    draws.in_turn(edit @rng, @one_in, edit @bits)
    @short_batches_left = max(@short_batches_left - 1, 0)
  }
}
