test first_order {
  []                  => []
  [[], [], []]        => [0, 1, 2]
  [[2], [], []]       => [1, 2, 0]
  [[1], [2], []]      => [2, 1, 0]
  [[1, 2, 1], [], []] => [1, 2, 0]
}

test "a cycle leaves out the tests that only wait for it" {
  expect first_order([[1], [2], [4, 3], [1], []]) fails Cycle { tests: [3, 2, 1] }
  expect first_order([[], [1]]) fails Cycle { tests: [1] }
}

test "each set of rules on three tests gives an order or a real cycle" {
  rules = each(0..512)
  tests: List<Size> = [0, 1, 2]
  needs = tests.map(test => tests.filter(needed => (rules >> (3 * test + needed)) % 2 == 1))
  order = first_order(needs) catch cycle {
    expect not cycle.tests.is_empty()
    for at, test in cycle.tests {
      expect needs[cycle.tests[(at + 1) % cycle.tests.size]].has(test)
    }

    return
  }

  expect order.sorted() == tests
  for at, test in order { expect needs[test].all(needed => order[..at].has(needed)) }
}
