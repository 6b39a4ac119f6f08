// Keeps the latest samples, and adds up what tests and orders did on them.
//
// A review asks about one test on many samples, so the samples are kept in blocks of 64, and a
// block has a row for each test, with a byte for each sample. The byte holds the low 7 bits of the
// cost, and its top bit is set if the test didn't pass. A larger cost goes on in further planes of
// the same shape, 7 bits in each. A plane is only added once a cost needs it.

part proofs/window_add, proofs/window_cost

import masks
import ./sample { HighCost, Sample, Verdict, stop_flag }

const block_size = 64
const digit_bits = 7
const max_planes = 9  // That's enough for any Int.

type Row = [u8; block_size]

// Each sample has a slot. Once the window is full, the slots are a ring that starts at `oldest`.
pub type Window {
  pub readonly capacity: Int,
  pub readonly test_count: Size,
  pub readonly size: Size = 0,
  oldest: Size = 0,
  planes: List<List<Row>> = [[]],
}
  claim @size <= @capacity and @oldest < @capacity
  claim @oldest == 0 or @size == @capacity
  claim 1 <= @planes.size <= max_planes
  claim every plane in @planes { plane.size == @size.ceil_div(block_size) * @test_count }

// The samples that the bytes stand for, oldest first.
pub spec fn Window.samples(self) -> [[Verdict]] {
  opaque

  claim result.size == @size

  @by_slot()[@oldest..] + @by_slot()[..@oldest]
}

spec fn Window.by_slot(self) -> [[Verdict]] {
  range_list(0, @size).map(slot => @sample_at(slot / block_size * @test_count, slot % block_size))
}

spec fn Window.sample_at(self, first_row: Int, lane: Int) -> [Verdict] {
  opaque

  claim result.size == @test_count

  range_list(0, @test_count).map(test => verdict_at(@planes, first_row + test, lane))
}

spec fn verdict_at(planes: [List<Row>], row: Int, lane: Int) -> Verdict {
  Verdict {
    passed: byte_at(planes, 0, row, lane) < stop_flag,
    cost: low_digits(planes, max_planes, row, lane),
  }
}

// The part of a cost that's in the first `count` planes.
spec fn low_digits(planes: [List<Row>], count: Int, row: Int, lane: Int) -> Int {
  require 0 <= count <= max_planes
  claim 0 <= result < 1 << (digit_bits * count)

  if count == 0 { return 0 }
  digit = Int(byte_at(planes, count - 1, row, lane)) % stop_flag
  low_digits(planes, count - 1, row, lane) + (digit << (digit_bits * (count - 1)))
}

// A plane or a row that hasn't been added yet counts as zeros.
spec fn byte_at(planes: [List<Row>], place: Int, row: Int, lane: Int) -> u8 {
  is_stored = 0 <= place < planes.size and 0 <= row < planes[place].size and 0 <= lane < block_size
  if is_stored { planes[place][row][lane] } else { 0 }
}

pub fn Window.new(capacity: Int, test_count: Size) -> Window {
  require capacity >= 1
  claim result.capacity == capacity and result.test_count == test_count
  claim result.samples().is_empty()

  Window { capacity, test_count }
}

// The last `count` of these samples, or all of them if there are fewer.
pub spec fn latest(samples: [[Verdict]], count: Int) -> [[Verdict]] {
  samples[max(0, samples.size - max(0, count))..]
}

// Forgets the oldest sample if the window is full.
pub fn Window.add(edit self, sample: Sample) {
  require sample.bytes.size == @test_count
  claim @samples() == latest((old self).samples() + [sample.verdicts()], @capacity)
  claim @capacity == old @capacity and @test_count == old @test_count

  slot = @take_slot()
  first = slot / block_size * @test_count
  lane = slot % block_size
  write_bytes(edit @planes[0][first..first + sample.bytes.size], lane, sample.bytes)
  if @planes.size > 1 or not sample.high_costs.is_empty() {
    @add_high_costs(first, lane, sample.high_costs)
  }

  proof holds_new_sample(old self, self, sample, slot)
}

inline fn write_bytes(edit rows: [Row], lane: Size, bytes: [u8]) {
  proved require rows.size == bytes.size
  claim every test, row in rows {
    every k in 0..block_size {
      row[k] == if k == lane { bytes[test] } else { (old rows)[test][k] }
    }
  }

  for test, byte in bytes { rows[test][lane] = byte }
}

// Every further plane is written, even with zeros, since the slot may have held larger costs.
fn Window.add_high_costs(edit self, first: Size, lane: Size, high_costs: [HighCost]) {
  proved require lane < block_size and first + @test_count <= @planes[0].size
  proved require high_costs.is_empty() or high_costs.size == @test_count
  claim @planes[0] == old @planes[0]
  claim every place in 1..max_planes {
    has_digits(@planes, old @planes, place, first, lane, high_costs, @test_count)
  }

  places = 1 + u64(high_costs.max() else 0).bit_width().ceil_div(digit_bits)
  for _ in @planes.size..places {
    invariant has_same_bytes(@planes, old @planes)

    @planes.push(List.filled(@planes[0].size, [u8(0); block_size]))
  }

  prove every place in @planes.size..max_planes {
    every high in high_costs { high >> (digit_bits * (place - 1)) == 0 }
  }

  spec grown = @planes
  for place in 1..@planes.size {
    invariant every done in 1..place {
      has_digits(@planes, grown, done, first, lane, high_costs, @test_count)
    }

    write_digits(edit @planes[place][first..first + @test_count], place, lane, high_costs)
  }
}

inline fn write_digits(edit rows: [Row], place: Size, lane: Size, high_costs: [HighCost]) {
  proved require 1 <= place < max_planes
  claim every test, row in rows {
    every k in 0..block_size {
      row[k]
        == if k == lane { high_digit(high_costs, test, place) } else { Int((old rows)[test][k]) }
    }
  }

  for test, edit row in rows {
    high = if high_costs.is_empty() { 0 } else { high_costs[test] }
    row[lane] = u8((high >> (digit_bits * (place - 1))) % stop_flag)
  }
}

fn Window.take_slot(edit self) -> Size {
  claim is_next_slot(old self, self, result) and has_same_bytes(@planes, old @planes)

  if @size == @capacity {
    slot = @oldest
    @oldest = if slot + 1 == @capacity { 0 } else { slot + 1 }
    return slot
  }

  if @size % block_size == 0 {
    for edit plane in @planes { plane.grow_by(@test_count, [u8(0); block_size]) }
  }

  @size += 1
  @size - 1
}

// Some of the samples in the block that starts at `first_row`. A lane is 255 if its sample is
// picked, and otherwise 0.
type Part { lanes: Row, first_row: Size }

type Spot { first_row: Size, lane: masks.Lane64 }

// A few samples are quicker to add up one by one, if there are enough tests to repay listing them.
const few_samples = 6
const many_tests = 32

// Some of the window's samples. It has no part for a block where none is picked. `spots` is either
// empty, or lists the same samples one by one.
pub type Selection { parts: List<Part> = [], spots: List<Spot> = [] }

pub fn Selection.new() -> Selection { Selection {} }
pub fn Selection.is_empty(self) -> Bool { @parts.is_empty() }
pub inline fn Selection.count(self) -> Int { @parts.sum(part => top_bits(part.lanes).count_ones()) }

inline fn top_bits(row: Row) -> u64 { masks.bitmask_x64(k => row[k] >= 128) }
inline fn has_any(lanes: Row) -> Bool { top_bits(lanes) != 0 }

inline fn Selection.list_if_few(edit self) {
  if @count() > few_samples { return }
  for part in @parts {
    var bits = top_bits(part.lanes)
    while bits != 0 {
      @spots.push(Spot { first_row: part.first_row, lane: masks.first_set_bit(bits) })
      bits = masks.clear_first_set_bit(bits)
    }
  }
}

pub inline fn Window.select_all(self) -> Selection {
  claim @is_all(result)

  var parts = List.filled_by(@size.ceil_div(block_size), block => {
    Part { lanes: [255; block_size], first_row: block * @test_count }
  })

  if @size % block_size != 0 { parts[parts.size - 1].lanes[@size % block_size..].fill(0) }
  Selection { parts }
}

// Keeps the samples that the test passed, and replaces `stopped` with the others.
pub inline fn Window.split(self, test: Size, edit passed: Selection, edit stopped: Selection) {
  stopped.parts.clear()
  stopped.spots.clear()
  var kept: Size = 0
  for at in 0..passed.parts.size {
    Part { lanes, first_row } = passed.parts[at]
    row = @planes[0][first_row + test]
    var stays = [u8(0); block_size], leaves = [u8(0); block_size]
    for k in 0..block_size {
      leaves[k] = if row[k] >= stop_flag { lanes[k] } else { 0 }
      stays[k] = lanes[k] ^ leaves[k]
    }

    if has_any(leaves) { stopped.parts.push(Part { lanes: leaves, first_row }) }
    passed.parts[kept] = Part { lanes: stays, first_row }
    kept += Int(has_any(stays))
  }

  passed.parts.truncate(kept)
  passed.spots.clear()
  if @test_count >= many_tests { stopped.list_if_few() }
}

// What a test, or a group of them, did to some samples. `stopped` includes the samples on which it
// was skipped. The cost is an i128, since each sample's may be as large as any Int.
pub data Score { stopped: Int = 0, cost: i128 = 0 }

// Running totals of the bytes of some rows, with room for `rows_per_sum` of them.
type Sums = [u16; block_size / 2]

const rows_per_sum = 128

inline fn add_row(edit sums: Sums, bytes: Row) {
  claim every k in 0..block_size / 2 { sums[k] == (old sums)[k] + bytes[2 * k] + bytes[2 * k + 1] }
  claim sums.sum() == (old sums).sum() + bytes.sum()

  for k in 0..block_size / 2 { sums[k] += u16(bytes[2 * k]) + u16(bytes[2 * k + 1]) }
}

inline fn total_of(sums: Sums) -> Int {
  claim result == sums.sum()

  var total: u32 = 0
  for k in 0..block_size / 2 { total += sums[k] }
  total
}

pub inline fn Window.score(self, test: Size, selection: Selection) -> Score {
  (stopped, low_cost) = score_in_plane(@planes[0], test, selection)
  if @planes.size == 1 { return Score { stopped, cost: low_cost } }

  var high_cost: i128 = 0
  for plane in reverse @planes[1..] {
    high_cost = (high_cost + score_in_plane(plane, test, selection).1) * stop_flag
  }

  Score { stopped, cost: high_cost + low_cost }
}

// Returns how many of the test's bytes have the flag, and the total of their other bits.
inline fn score_in_plane(rows: [Row], test: Size, selection: Selection) -> (Int, Int) {
  var total = 0, stopped = 0
  if selection.spots.is_empty() {
    for batch in selection.parts.chunks(rows_per_sum) {
      var sums: Sums = [0; block_size / 2]
      for at, part in batch {
        // This lets the build drop the overflow guards in add_row.
        invariant every sum in sums { sum <= 2 * 255 * at }

        row = rows[part.first_row + test]
        var bytes = [u8(0); block_size]
        for k in 0..block_size { bytes[k] = row[k] & part.lanes[k] }
        add_row(edit sums, bytes)
        stopped += top_bits(bytes).count_ones()
      }

      total += total_of(sums)
    }
  } else {
    for spot in selection.spots {
      byte = rows[spot.first_row + test][spot.lane]
      total += byte
      stopped += byte / stop_flag
    }
  }

  (stopped, total - stop_flag * stopped)
}

// An item pays for each test in turn, up to and including the first that rejects it.
pub spec fn cost_on_item(order: [Size], sample: [Verdict]) -> Int {
  claim result >= 0

  test = order.first() else return 0
  verdict = sample.get(test) else return 0
  verdict.cost + if verdict.passed { cost_on_item(order[1..], sample) } else { 0 }
}

pub spec fn cost_on_samples(order: [Size], samples: [[Verdict]]) -> Int {
  claim result >= 0

  samples.sum(sample => cost_on_item(order, sample))
}

pub fn Window.cost(self, order: [Size]) -> i128 {
  claim result == cost_on_samples(order, @samples())

  var selection = @select_all()
  proof all_parts_cover_the_samples(self, order, selection)
  @replay(order, edit selection)
}

// Returns what the order costs on these samples, and keeps those that pass all of it.
pub simd fn Window.replay(self, order: [Size], edit selection: Selection) -> i128 {
  spec parts = old selection.parts

  claim if parts.all(part => is_mask(part.lanes)) {
    result == parts.sum(part => @cost_on_part(order, part))
  }

  var total: i128 = 0
  for edit part in selection.parts { total += @replay_part(order, edit part) }

  selection.parts.retain(part => has_any(part.lanes))
  selection.spots.clear()
  total
}

inline fn Window.replay_part(self, order: [Size], edit part: Part) -> i128 {
  claim if is_mask(old part.lanes) { result == @cost_on_part(order, old part) }

  flags = @planes[0][part.first_row..][..@test_count]
  start = part.lanes
  var total: i128 = 0
  for place, plane in @planes {
    invariant if is_mask(start) { total == @low_cost_on_part(order, old part, place) }

    rows = plane[part.first_row..][..@test_count]
    var lanes = start
    total += i128(replay_plane(order, flags, rows, edit lanes)) << (digit_bits * place)
    proof one_more_plane(self, order, old part, place)
    part.lanes = lanes
  }

  proof all_planes(self, order, old part)
  total
}

// Adds up the digits that one plane has of the costs.
inline fn replay_plane(order: [Size], flags: [Row], rows: [Row], edit lanes: Row) -> Int {
  claim if is_mask(old lanes) { result == digits_paid(order, flags, rows, old lanes) }

  var total = 0, from: Size = 0
  while from < order.size {
    invariant if is_mask(old lanes) {
      is_mask(lanes)
        and total + digits_paid(order[from..], flags, rows, lanes)
          == digits_paid(order, flags, rows, old lanes)
    }

    end = min(from + rows_per_sum, order.size)
    var sums: Sums = [0; block_size / 2]
    for at, test in order[from..end] {
      // This lets the build drop the overflow guards in add_row.
      invariant every sum in sums { sum <= 2 * 255 * at }
      invariant if is_mask(old lanes) {
        is_mask(lanes)
          and total + sums.sum() + digits_paid(order[from + at..], flags, rows, lanes)
            == digits_paid(order, flags, rows, old lanes)
      }

      spec before = lanes
      var bytes = [u8(0); block_size]
      for k in 0..block_size { bytes[k] = rows[test][k] & lanes[k] & 127 }
      add_row(edit sums, bytes)
      for k in 0..block_size {
        lanes[k] = if flags[test][k] >= stop_flag { 0 } else { lanes[k] }
      }

      prove test < flags.size and test < rows.size and order[from + at..][0] == test
      proof if is_mask(before) {
        one_more_test(order[from + at..], flags, rows, before, bytes, lanes)
      }
    }

    total += total_of(sums)
    from = end
  }

  total
}
