test "it samples the items that a draw for each one would, through short batches and long" {
  set_time_limit(120s)
  one_in = each(1, 2, 3, 64, 100, 1 << 16, (1 << 62) + 1, Int.max_value())
  seed = each(0, -5)
  var schedule = Schedule.new(one_in, seed), rng = random.new(seed), differences = 0
  for _ in 0..100_000 {
    differences += Int(schedule.advance() != (rng.below(one_in) == 0))
  }

  expect differences == 0
}

test first_set_bit_after {
  [0b1011], 0      => 1
  [0b1011], 1      => 3
  [0b1011], 3      => 64
  [1 << 63], 63    => 64
  [1, 0, 0b100], 0 => 130
}
