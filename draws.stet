// Makes many draws of `rng.below(one_in)`, and sets a bit for each that's 0.
//
// Eight copies of the generator run side by side, each on its own stretch of the one sequence. This
// relies on `random` being xoshiro256**, whose numbers it keeps from one release to the next, and
// on `below` scaling a draw by multiplying it. The tests compare the two.

import random

const lane_count = 8
const lane_words = 64
pub const batch_words = lane_count * lane_words

type Lanes = [u64; lane_count]

// The four words of each lane's generator.
type States = [Lanes; 4]

inline fn step(edit states: States) {
  [a, b, c, d] = states
  for k in 0..lane_count { states[0][k] = a[k] ^ d[k] ^ b[k] }
  for k in 0..lane_count { states[1][k] = b[k] ^ c[k] ^ a[k] }
  for k in 0..lane_count { states[2][k] = c[k] ^ a[k] ^ (b[k] <<% 17) }
  for k in 0..lane_count { states[3][k] = (d[k] ^ b[k]).rotate_left(45) }
}

inline fn output(b: u64) -> u64 { (b *% 5).rotate_left(7) *% 9 }

// A step is linear in the state's bits, so the state after n steps is the xor of some of the next
// 256 states. Which ones is given by x^n modulo the step's characteristic polynomial. This is that
// polynomial without its x^256, lowest word first.
const characteristic: [u64; 4] = [
  0x9d11_6f2b_b0f0_f001,
  0x0280_002b_cefd_1a5e,
  0x04b4_edcf_2625_9f85,
  0x0003_c03c_3f3e_cb19,
]

fn times_x(polynomial: [u64; 4]) -> [u64; 4] {
  var product = [u64(0); 4], carry: u64 = 0
  for at, word in polynomial { (product[at], carry) = ((word <<% 1) | carry, word >> 63) }
  if carry == 1 {
    for at, word in characteristic { product[at] ^= word }
  }

  product
}

// For each lane, the polynomial that jumps to the start of its stretch.
const jumps = lane_jumps()

fn lane_jumps() -> [Lanes; 4] {
  var words: [Lanes; 4] = [[0; lane_count]; 4], power: [u64; 4] = [1, 0, 0, 0]
  for lane in 0..lane_count {
    for at, word in power { words[at][lane] = word }
    for _ in 0..64 * lane_words { power = times_x(power) }
  }

  words
}

inline fn spread_out(rng: random.Rng) -> States {
  (a, b, c, d) = rng.stand_in()
  var states: States = [[a; lane_count], [b; lane_count], [c; lane_count], [d; lane_count]]
  var jumped: States = [[0; lane_count]; 4]
  for words in jumps {
    var bit: u64 = 1  // Here and below, a `for` would be unrolled 64 times, which is slower.
    while bit != 0 {
      for at in 0..4 {
        for k in 0..lane_count {
          jumped[at][k] ^= if words[k] & bit != 0 { states[at][k] } else { 0 }
        }
      }

      step(edit states)
      bit = bit <<% 1
    }
  }

  jumped
}

// For a power of two, `below` never has to draw again, and is 0 if the draw's top bits are.
pub simd fn side_by_side(edit rng: random.Rng, one_in: u64, edit bits: [u64]) {
  require one_in.is_power_of_two(), bits.size == batch_words

  top_bits = ~(u64.max_value() >> one_in.trailing_zeros())
  var states = spread_out(rng)
  for at in 0..lane_words {
    var words: Lanes = [0; lane_count], bit: u64 = 1
    while bit != 0 {
      for k in 0..lane_count {
        words[k] |= if output(states[1][k]) & top_bits == 0 { bit } else { 0 }
      }

      step(edit states)
      bit = bit <<% 1
    }

    for k in 0..lane_count { bits[k * lane_words + at] = words[k] }
  }

  last = lane_count - 1
  rng = random.Rng.from_stand_in(
    (states[0][last], states[1][last], states[2][last], states[3][last])
  ) else panic("a generator's state is never all zeros")
}
