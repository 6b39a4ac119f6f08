// What each test said about one item, packed as the window keeps it.

// A test's cost on one item, in any unit that all of the tests share.
pub type Cost = Int where it >= 0

pub data Verdict { passed: Bool, cost: Cost }

// Stands for a test that couldn't run, because a prerequisite didn't pass. Every allowed order has
// rejected the item before it gets to that test, so this never affects what an order costs. See
// stand_ins_never_change_a_cost in proved.stet.
pub const skipped = Verdict { passed: false, cost: 0 }

// One of the test's prerequisites didn't pass this item.
pub spec fn is_blocked(test: Int, sample: [Verdict], needs: [List<Size>]) -> Bool {
  require 0 <= test < needs.size

  any needed in needs[test] { needed < sample.size and not sample[needed].passed }
}

// A verdict's byte has the low bits of its cost, plus this if the test didn't pass.
pub const stop_flag = 128

// What's left of a cost once the bits in its byte are shifted out.
pub type HighCost = Int where 0 <= it <= Int.max_value() / stop_flag

// Both lists go by a test's position in the user's list. `high_costs` is empty while all
// of them are 0.
pub type Sample { pub readonly bytes: List<u8>, pub readonly high_costs: List<HighCost> }
  claim @high_costs.is_empty() or @high_costs.size == @bytes.size

pub spec fn Sample.verdicts(self) -> [Verdict] {
  range_list(0, @bytes.size).map(test => @verdict(test))
}

pub fn Sample.verdict(self, test: Size) -> Verdict {
  require test < @bytes.size
  claim never panics

  high = if @high_costs.is_empty() { 0 } else { @high_costs[test] }
  Verdict { passed: @passed(test), cost: high * stop_flag + @bytes[test] % stop_flag }
}

// Starts with every test skipped.
pub fn Sample.new(test_count: Size) -> Sample {
  claim result.bytes.size == test_count
  claim every test in 0..test_count { result.verdict(test) == skipped }

  Sample { bytes: List.filled(test_count, stop_flag), high_costs: [] }
}

// Goes back to having every test skipped.
pub inline fn Sample.clear(edit self) {
  claim @bytes.size == old @bytes.size
  claim every test in 0..@bytes.size { @verdict(test) == skipped }

  @bytes.fill(stop_flag)
  @high_costs.clear()
}

pub fn Sample.passed(self, test: Size) -> Bool { @bytes[test] < stop_flag }

// Each test is set at most once.
pub inline fn Sample.set(edit self, test: Size, verdict: Verdict) {
  proved require test < @bytes.size and @verdict(test) == skipped
  claim @bytes.size == old @bytes.size and @verdict(test) == verdict
  claim every other in 0..@bytes.size {
    other == test or @verdict(other) == (old self).verdict(other)
  }

  @bytes[test] = u8(verdict.cost % stop_flag + stop_flag * Int(not verdict.passed))
  if verdict.cost >= stop_flag { @set_high_cost(test, verdict.cost / stop_flag) }
}

fn Sample.set_high_cost(edit self, test: Size, high: HighCost) {
  @high_costs.grow_to(@bytes.size, 0)
  @high_costs[test] = high
}
