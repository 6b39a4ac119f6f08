// Says which orders are allowed, and builds them one test at a time.
//
// A test is known here by its position in the user's list, and needs[test] lists the tests that
// have to come directly before it.

// Each test in the cycle has to come before the next, and the last before the first.
pub data Cycle { tests: List<Size> }

pub spec fn is_cycle(tests: [Size], needs: [List<Size>]) -> Bool {
  not tests.is_empty()
    and (every test in tests { test < needs.size })
    and (every at in 1..tests.size { needs[tests[at]].has(tests[at - 1]) })
    and needs[tests[0]].has(tests[tests.size - 1])
}

pub spec fn are_all_known(needs: [List<Size>]) -> Bool {
  every direct in needs {
    every needed in direct { needed < needs.size }
  }
}

// Every test is in the order once, after all of its prerequisites.
pub spec fn is_allowed(order: [Size], needs: [List<Size>]) -> Bool {
  order.size == needs.size
    and is_allowed_so_far(order, needs)
    and every test in 0..needs.size { order.has(test) }
}

pub spec fn is_allowed_so_far(order: [Size], needs: [List<Size>]) -> Bool {
  order.all_distinct(test => test) and every at, test in order {
    test < needs.size and every needed in needs[test] { order[..at].has(needed) }
  }
}

// A test may move ahead of any that it doesn't need.
pub proof fn moving_up_is_allowed(placed: [Size], waiting: [Size], at: Int, needs: [List<Size>]) {
  require is_allowed(placed + waiting, needs) and 0 <= at < waiting.size
  require waiting[at] < needs.size
    and every earlier in waiting[..at] { not needs[waiting[at]].has(earlier) }
  claim is_allowed(placed + [waiting[at]] + waiting.without(at), needs)
}

// The start of an order. It only takes a test that's ready, so whatever chooses the tests can't
// break the rules.
pub type Draft {
  pub readonly needs: [List<Size>],
  pub readonly order: List<Size>,
  is_placed: List<Bool>,
}
  claim are_all_known(@needs) and is_allowed_so_far(@order, @needs)
  claim @is_placed.size == @needs.size
  claim every test, is_placed in @is_placed { is_placed == @order.has(test) }

pub fn Draft.new(needs: [List<Size>]) -> Draft {
  proved require are_all_known(needs)
  claim result.needs == needs and result.order.is_empty()

  Draft { needs, order: [], is_placed: List.filled(needs.size, false) }
}

fn Draft.has(self, test: Size) -> Bool { @is_placed[test] }

fn Draft.is_ready(self, test: Size) -> Bool {
  proved require test < @needs.size
  claim result == (not @order.has(test) and every needed in @needs[test] { @order.has(needed) })
  claim never panics

  not @has(test) and @needs[test].all(needed => @has(needed))
}

pub fn Draft.place(edit self, test: Size) {
  proved require test < @needs.size and not @order.has(test)
  proved require every needed in @needs[test] { @order.has(needed) }
  claim @needs == old @needs and @order == old @order + [test]

  @order.push(test)
  @is_placed[test] = true
}

pub fn Draft.finish(take self) -> List<Size> {
  proved require @order.size == @needs.size
  claim is_allowed(result, old @needs)

  proof pigeonhole_in_range(@order, test => test, 0, @needs.size)
  @order
}

// Keeps the user's order, except that a test waits for its prerequisites.
pub fn first_order(needs: [List<Size>]) -> List<Size> fails Cycle {
  proved require are_all_known(needs)
  claim if succeeds { is_allowed(result, needs) }
  claim if fails cycle { is_cycle(cycle.tests, needs) }
  claim never panics

  var draft = Draft.new(needs), waiting = List.filled_by(needs.size, test => Size(test))
  while not waiting.is_empty() {
    invariant draft.needs == needs and draft.order.size + waiting.size == needs.size
    invariant waiting.all_distinct(test => test)
    invariant every test in waiting { test < needs.size and not draft.order.has(test) }
    invariant every test in 0..needs.size { draft.order.has(test) or waiting.has(test) }
    decreases waiting.size

    at = waiting.find_where(test => draft.is_ready(test)) else fail find_cycle(draft, waiting[0])
    draft.place(waiting.remove(at))
  }

  draft.finish()
}

// When no test is ready, each one waits for another, so following them has to lead to a repeat.
fn find_cycle(stuck: Draft, start: Size) -> Cycle {
  proved require start < stuck.needs.size and not stuck.order.has(start)
  proved require every test, direct in stuck.needs {
    stuck.order.has(test) or any needed in direct { not stuck.order.has(needed) }
  }

  claim is_cycle(result.tests, stuck.needs)
  claim never panics

  var path: List<Size> = [start]
  for steps in 0..stuck.needs.size {
    invariant path.size == steps + 1 and path.all_distinct(test => test)
    invariant every test in path { test < stuck.needs.size and not stuck.order.has(test) }
    invariant every at in 1..path.size { stuck.needs[path[at - 1]].has(path[at]) }

    needed = stuck.needs[path[path.size - 1]].first_where(test => not stuck.has(test))
      else panic("a test that isn't ready has a prerequisite that isn't placed")
    if path.find(needed) is some(at) { return Cycle { tests: path[at..].reversed() } }
    path.push(needed)
  }

  proof pigeonhole_in_range(path, test => test, 0, stuck.needs.size)
  panic("a path can't be longer than the list of tests without a repeat")
}
