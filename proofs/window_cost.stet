// Why adding up bytes by plane, test and lane gives what each sample would have paid in turn.
part of window

spec fn is_mask(lanes: Row) -> Bool {
  every k in 0..block_size { lanes[k] == 0 or lanes[k] == 255 }
}

// The selection has a part for each block, which picks every slot that's in use.
spec fn Window.is_all(self, selection: Selection) -> Bool {
  selection.parts.size == @size.ceil_div(block_size) and every block, part in selection.parts {
    part.first_row == block * @test_count and every k in 0..block_size {
      part.lanes[k] == if block * block_size + k < @size { 255 } else { 0 }
    }
  }
}

spec fn Window.cost_on_part(self, order: [Size], part: Part) -> Int {
  opaque

  range_list(0, block_size).sum(k => {
    if part.lanes[k] == 0 { 0 } else { cost_on_item(order, @sample_at(part.first_row, k)) }
  })
}

// The tests that a lane's sample meets, up to and including the first that rejects it.
spec fn tests_met(order: [Size], flags: [Row], lane: Int) -> [Size] {
  require 0 <= lane < block_size
  claim every test in result { test < flags.size }

  test = order.first() else return []
  row = flags.get(test) else return []
  [test] + if row[lane] < stop_flag { tests_met(order[1..], flags, lane) } else { [] }
}

spec fn digit_in(rows: [Row], test: Int, lane: Int) -> Int {
  require 0 <= lane < block_size

  if 0 <= test < rows.size { Int(rows[test][lane]) % stop_flag } else { 0 }
}

spec fn lane_digits(order: [Size], flags: [Row], rows: [Row], lane: Int) -> Int {
  require 0 <= lane < block_size

  tests_met(order, flags, lane).sum(test => digit_in(rows, test, lane))
}

// What the picked samples pay, counting only the digits in these rows.
spec fn digits_paid(order: [Size], flags: [Row], rows: [Row], lanes: Row) -> Int {
  opaque

  claim if order.is_empty() { result == 0 }

  range_list(0, block_size)
    .sum(k => if lanes[k] == 0 { 0 } else { lane_digits(order, flags, rows, k) })
}

proof fn one_more_test(
  order: [Size],
  flags: [Row],
  rows: [Row],
  before: Row,
  bytes: Row,
  after: Row,
) {
  require order.size > 0 and order[0] < flags.size and order[0] < rows.size and is_mask(before)
  require every k in 0..block_size { bytes[k] == rows[order[0]][k] & before[k] & 127 }
  require every k in 0..block_size {
    after[k] == if flags[order[0]][k] >= stop_flag { 0 } else { before[k] }
  }

  claim digits_paid(order, flags, rows, before)
    == bytes.sum() + digits_paid(order[1..], flags, rows, after)

  prove every k in 0..block_size {
    bytes[k] == if before[k] == 0 { 0 } else { digit_in(rows, order[0], k) }
  }

  prove every k in 0..block_size {
    lane_digits(order, flags, rows, k)
      == digit_in(rows, order[0], k)
        + if flags[order[0]][k] >= stop_flag { 0 } else { lane_digits(order[1..], flags, rows, k) }
  }

  prove bytes.sum() == range_list(0, block_size).sum(k => Int(bytes[k]))
}

spec fn Window.rows_of(self, place: Int, first_row: Int) -> [Row] {
  is_stored = 0 <= place < @planes.size and 0 <= first_row <= @planes[place].size - @test_count
  if is_stored { @planes[place][first_row..][..@test_count] } else { [] }
}

// What a lane's sample pays, counting only the first `count` planes.
spec fn Window.low_cost_on_lane(self, order: [Size], first_row: Int, lane: Int, count: Int) -> Int {
  require 0 <= lane < block_size and 0 <= count <= max_planes

  tests_met(order, @rows_of(0, first_row), lane)
    .sum(test => low_digits(@planes, count, first_row + test, lane))
}

spec fn Window.low_cost_on_part(self, order: [Size], part: Part, count: Int) -> Int {
  opaque

  require 0 <= count <= max_planes
  claim if count == 0 { result == 0 }

  range_list(0, block_size).sum(k => {
    if part.lanes[k] == 0 { 0 } else { @low_cost_on_lane(order, part.first_row, k, count) }
  })
}

proof fn one_more_digit(window: Window, order: [Size], first_row: Size, lane: Int, place: Int) {
  spec (flags, rows) = (window.rows_of(0, first_row), window.rows_of(place, first_row))

  require 0 <= lane < block_size and 0 <= place < window.planes.size
  require first_row + window.test_count <= window.planes[0].size

  claim window.low_cost_on_lane(order, first_row, lane, place + 1)
    == window.low_cost_on_lane(order, first_row, lane, place)
      + (1 << (digit_bits * place)) * lane_digits(order, flags, rows, lane)

  weight = 1 << (digit_bits * place)
  met = tests_met(order, flags, lane)
  prove every test in met {
    low_digits(window.planes, place + 1, first_row + test, lane)
      == low_digits(window.planes, place, first_row + test, lane)
        + weight * digit_in(rows, test, lane)
  }

  sum_scaled(
    met,
    weight,
    test => digit_in(rows, test, lane),
    test => weight * digit_in(rows, test, lane),
  )
}

proof fn one_more_plane(window: Window, order: [Size], part: Part, place: Int) {
  spec (flags, rows) = (window.rows_of(0, part.first_row), window.rows_of(place, part.first_row))

  require 0 <= place < window.planes.size
  require part.first_row + window.test_count <= window.planes[0].size

  claim window.low_cost_on_part(order, part, place + 1)
    == window.low_cost_on_part(order, part, place)
      + (digits_paid(order, flags, rows, part.lanes) << (digit_bits * place))

  weight = 1 << (digit_bits * place)
  prove every k in 0..block_size {
    window.low_cost_on_lane(order, part.first_row, k, place + 1)
      == window.low_cost_on_lane(order, part.first_row, k, place)
        + weight * lane_digits(order, flags, rows, k)
  } by {
    one_more_digit(window, order, part.first_row, k, place)
  }

  sum_scaled(
    range_list(0, block_size),
    weight,
    k => if part.lanes[k] == 0 { 0 } else { lane_digits(order, flags, rows, k) },
    k => if part.lanes[k] == 0 { 0 } else { weight * lane_digits(order, flags, rows, k) },
  )
  unfold window.low_cost_on_part(order, part, place + 1)
  unfold window.low_cost_on_part(order, part, place)
  unfold digits_paid(order, flags, rows, part.lanes)
}

proof fn all_digits(window: Window, order: [Size], first_row: Size, lane: Int) {
  require 0 <= lane < block_size and first_row + window.test_count <= window.planes[0].size
  claim window.low_cost_on_lane(order, first_row, lane, window.planes.size)
    == cost_on_item(order, window.sample_at(first_row, lane))

  if order.first() is some(test) and test < window.test_count {
    all_digits(window, order[1..], first_row, lane)
    prove every count in window.planes.size..=max_planes {
      low_digits(window.planes, count, first_row + test, lane)
        == low_digits(window.planes, window.planes.size, first_row + test, lane)
    }

    prove window.sample_at(first_row, lane)[test]
      == verdict_at(window.planes, first_row + test, lane)
  }
}

proof fn all_planes(window: Window, order: [Size], part: Part) {
  require part.first_row + window.test_count <= window.planes[0].size
  claim window.low_cost_on_part(order, part, window.planes.size) == window.cost_on_part(order, part)

  prove every k in 0..block_size {
    window.low_cost_on_lane(order, part.first_row, k, window.planes.size)
      == cost_on_item(order, window.sample_at(part.first_row, k))
  } by {
    all_digits(window, order, part.first_row, k)
  }
}

proof fn part_covers_its_block(window: Window, order: [Size], selection: Selection, block: Int) {
  spec (from, to) = (block * block_size, min((block + 1) * block_size, window.size))

  require window.is_all(selection) and 0 <= block < selection.parts.size

  claim window.cost_on_part(order, selection.parts[block])
    == cost_on_samples(order, window.by_slot()[from..to])

  part = selection.parts[block]
  costs = range_list(0, block_size).map(k => {
    if part.lanes[k] == 0 { 0 } else { cost_on_item(order, window.sample_at(part.first_row, k)) }
  })

  prove window.cost_on_part(order, part) == costs.sum()
  prove costs[to - from..].sum() == 0
  prove every k in 0..to - from {
    window.by_slot()[from + k] == window.sample_at(part.first_row, k)
  }

  prove costs[..to - from] == window.by_slot()[from..to].map(sample => cost_on_item(order, sample))
}

proof fn all_parts_cover_the_samples(window: Window, order: [Size], selection: Selection) {
  require window.is_all(selection)
  claim selection.parts.sum(part => window.cost_on_part(order, part))
    == cost_on_samples(order, window.samples())

  prove every count in 0..=selection.parts.size {
    selection.parts[..count].sum(part => window.cost_on_part(order, part))
      == cost_on_samples(order, window.by_slot()[..min(count * block_size, window.size)])
  } by {
    if count > 0 { part_covers_its_block(window, order, selection, count - 1) }
  }
}
