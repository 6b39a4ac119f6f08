fn in_turn(edit rng: random.Rng, one_in: Int, edit bits: [u64]) {
  for edit word in bits {
    word = 0
    for bit in 0..64 { word |= u64(Int(rng.below(one_in) == 0)) << bit }
  }
}

fn compare(seed: Int, one_in: Int) {
  var fast = random.new(seed), plain = random.new(seed)
  var fast_bits = List.filled(batch_words, u64(0)), plain_bits = List.filled(batch_words, u64(0))
  side_by_side(edit fast, u64(one_in), edit fast_bits)
  in_turn(edit plain, one_in, edit plain_bits)
  expect fast_bits == plain_bits and fast.stand_in() == plain.stand_in()
}

test "drawing side by side gives the same bits and generator as drawing in turn" (seed: Int) {
  compare(seed, 64)
}

test "that holds for each power of two" { compare(7, 1 << each(0..63)) }
