// Why the bytes that `Window.add` writes stand for the new sample, and leave the others alone.
part of window

// What a plane after the first holds of a test's cost.
spec fn high_digit(high_costs: [HighCost], test: Int, place: Int) -> Int {
  require place >= 1

  ((high_costs.get(test) else 0) >> (digit_bits * (place - 1))) % stop_flag
}

spec fn has_same_bytes(after: [List<Row>], before: [List<Row>]) -> Bool {
  every place, plane in after {
    every row in 0..plane.size {
      every k in 0..block_size { plane[row][k] == byte_at(before, place, row, k) }
    }
  }
    and before.size <= after.size
    and every place, plane in before { plane.size <= after[place].size }
}

// One plane has the digits of `count` costs in this lane, and is otherwise as it was.
spec fn has_digits(
  after: [List<Row>],
  before: [List<Row>],
  place: Int,
  first: Int,
  lane: Int,
  high_costs: [HighCost],
  count: Int,
) -> Bool {
  require place >= 1 and after.size >= 1

  every row in 0..after[0].size {
    every k in 0..block_size {
      byte_at(after, place, row, k)
        == if k == lane and first <= row < first + count {
          high_digit(high_costs, row - first, place)
        } else {
          Int(byte_at(before, place, row, k))
        }
    }
  }
}

// A new sample goes after the others, or over the oldest if the window is full.
spec fn is_next_slot(before: Window, after: Window, slot: Int) -> Bool {
  after.capacity == before.capacity
    and after.test_count == before.test_count
    and if before.size < before.capacity {
      slot == before.size and after.size == before.size + 1 and after.oldest == 0
    } else {
      slot == before.oldest
        and after.size == before.size
        and after.oldest == if slot + 1 == after.size { 0 } else { slot + 1 }
    }
}

// The sample's bytes are in this lane of the block that starts at `first`, and no others changed.
spec fn is_written(before: Window, after: Window, sample: Sample, first: Int, lane: Int) -> Bool {
  every place in 0..max_planes {
    every row in 0..after.planes[0].size {
      every k in 0..block_size {
        byte_at(after.planes, place, row, k)
          == if k != lane or not first <= row < first + sample.bytes.size {
            Int(byte_at(before.planes, place, row, k))
          } else if place == 0 {
            Int(sample.bytes[row - first])
          } else {
            high_digit(sample.high_costs, row - first, place)
          }
      }
    }
  }
}

proof fn verdict_reads_back(planes: [List<Row>], row: Int, lane: Int, sample: Sample, test: Size) {
  require test < sample.bytes.size and byte_at(planes, 0, row, lane) == sample.bytes[test]
  require every place in 1..max_planes {
    byte_at(planes, place, row, lane) == high_digit(sample.high_costs, test, place)
  }

  claim verdict_at(planes, row, lane) == sample.verdict(test)
}

proof fn slot_after_write(before: Window, after: Window, sample: Sample, slot: Int, other: Int) {
  spec count = after.test_count
  spec (first, lane) = (other / block_size * count, other % block_size)

  require before.test_count == count and sample.bytes.size == count
  require 0 <= slot < after.size and 0 <= other < after.size
  require is_written(before, after, sample, slot / block_size * count, slot % block_size)

  claim after.sample_at(first, lane)
    == if other == slot { sample.verdicts() } else { before.sample_at(first, lane) }

  // The slot's rows are all stored, so none of its bytes counts as a missing zero.
  prove first + count <= after.planes[0].size
  if other == slot {
    prove every test in 0..count {
      verdict_at(after.planes, first + test, lane) == sample.verdict(test)
    } by {
      verdict_reads_back(after.planes, first + test, lane, sample, test)
    }
  } else {
    // Any other slot has a different lane, or rows that are all in a different block.
    written = slot / block_size * count
    prove lane != slot % block_size or first + count <= written or written + count <= first
  }
}

proof fn holds_new_sample(before: Window, after: Window, sample: Sample, slot: Int) {
  spec count = after.test_count
  spec all = before.samples() + [sample.verdicts()]

  require is_next_slot(before, after, slot) and sample.bytes.size == count
  require is_written(before, after, sample, slot / block_size * count, slot % block_size)

  claim after.samples() == all[max(0, all.size - after.capacity)..]

  prove every other in 0..after.size {
    after.by_slot()[other]
      == if other == slot { sample.verdicts() } else { before.by_slot()[other] }
  } by {
    slot_after_write(before, after, sample, slot, other)
  }
}
