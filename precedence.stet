// Says which orders are allowed, and builds them one test at a time.
//
// A test is known here by its position in the user's list, and needs[test] lists the tests that
// have to come directly before it.

// Each test in the cycle has to come before the next, and the last before the first.
pub data Cycle { tests: List<Size> }

// Every test is in the order once, after all of its prerequisites.
pub spec fn is_allowed(order: [Size], needs: [List<Size>]) -> Bool {
  order.size == needs.size
    and is_allowed_so_far(order, needs)
    and every test in 0..needs.size { order.has(test) }
}

pub spec fn is_allowed_so_far(order: [Size], needs: [List<Size>]) -> Bool {
  order.all_distinct(test => test) and every at, test in order {
    test < needs.size and every needed in needs[test] { order[..at].has(needed) }
  }
}

// A test may move ahead of any that it doesn't need.
pub proof fn moving_up_is_allowed(placed: [Size], waiting: [Size], at: Int, needs: [List<Size>]) {
  require is_allowed(placed + waiting, needs) and 0 <= at < waiting.size
  require waiting[at] < needs.size
    and every earlier in waiting[..at] { not needs[waiting[at]].has(earlier) }
  claim is_allowed(placed + [waiting[at]] + waiting.without(at), needs)

  before = placed + waiting
  after = placed + [waiting[at]] + waiting.without(at)
  (to, from) = (placed.size, placed.size + at)
  prove every i in 0..after.size {
    after[i] == before[if i == to { from } else if to < i <= from { i - 1 } else { i }]
  }

  prove every i in 0..after.size {
    before[i] == after[if i == from { to } else if to <= i < from { i + 1 } else { i }]
  }

  prove is_permutation(after, before)
}

// The start of an order. It only takes a test that's ready, so whatever chooses the tests can't
// break the rules.
pub type Draft {
  pub readonly needs: [List<Size>],
  pub readonly order: List<Size>,
  is_placed: List<Bool>,
}
  claim is_allowed_so_far(@order, @needs)
  claim @is_placed.size == @needs.size
  claim every test, is_placed in @is_placed { is_placed == @order.has(test) }

pub fn Draft.new(needs: [List<Size>]) -> Draft {
  claim result.needs == needs and result.order.is_empty()

  Draft { needs, order: [], is_placed: List.filled(needs.size, false) }
}

fn Draft.has(self, test: Size) -> Bool { @is_placed[test] }

fn Draft.is_ready(self, test: Size) -> Bool {
  not @has(test) and @needs[test].all(needed => @has(needed))
}

pub fn Draft.place(edit self, test: Size) {
  proved require test < @needs.size and not @order.has(test)
  proved require every needed in @needs[test] { @order.has(needed) }
  claim @needs == old @needs and @order == old @order + [test]

  @order.push(test)
  @is_placed[test] = true
}

pub fn Draft.finish(take self) -> List<Size> {
  proved require @order.size == @needs.size
  claim is_allowed(result, old @needs)

  proof pigeonhole_in_range(@order, test => test, 0, @needs.size)
  @order
}

// Keeps the user's order, except that a test waits for its prerequisites.
pub fn first_order(needs: [List<Size>]) -> List<Size> fails Cycle {
  claim if succeeds { is_allowed(result, needs) }

  var draft = Draft.new(needs), waiting = List.filled_by(needs.size, test => Size(test))
  while not waiting.is_empty() {
    invariant draft.needs == needs and draft.order.size + waiting.size == needs.size
    decreases waiting.size

    at = waiting.find_where(test => draft.is_ready(test)) else fail find_cycle(draft, waiting[0])
    draft.place(waiting.remove(at))
  }

  draft.finish()
}

// When no test is ready, each one waits for another, so following them has to lead to a repeat.
fn find_cycle(stuck: Draft, start: Size) -> Cycle {
  var path: List<Size> = [start]
  for _ in 0..stuck.needs.size {
    needed = stuck.needs[path[path.size - 1]].first_where(test => not stuck.has(test))
      else panic("a test that isn't ready has a prerequisite that isn't placed")
    if path.find(needed) is some(at) { return Cycle { tests: path[at..].reversed() } }
    path.push(needed)
  }

  panic("a path can't be longer than the list of tests without a repeat")
}
