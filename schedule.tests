test "it samples the items that a draw for each one would, drawn singly or in batches" {
  set_time_limit(120s)
  one_in = each(1, 2, 3, 64, 100, 1 << 16, (1 << 62) + 1, Int.max_value())
  seed = each(0, -5)
  var schedule = Schedule.new(one_in, seed), rng = random.new(seed), differences = 0
  for _ in 0..100_000 {
    differences += Int(schedule.advance() != (rng.below(one_in) == 0))
  }

  expect differences == 0
}

test first_set_bit_from {
  [0b1011], 1      => 1
  [0b1011], 2      => 3
  [0b1011], 4      => none
  [1 << 63], 63    => 63
  [1, 0, 0b100], 1 => 130
}
