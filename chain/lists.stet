// Checks the lists that the user gives, and turns their names into positions.
part of filterorder

fn needs_by_position<Name: Equal + Copy + Owned>(
  tests: [Name],
  prerequisites: [Prerequisite<Name>],
) -> List<List<Size>> fails SetupError<Name> {
  claim if succeeds { result.size == tests.size }
  claim if succeeds {
    every rule: Prerequisite<Name> { lists_rule(tests, result, rule) == prerequisites.has(rule) }
  }

  claim if succeeds { precedence.are_all_known(result) }
  claim if fails error { is_real_fault(error, tests, prerequisites) }

  var needs = List.filled(tests.size, List<Size>())
  for rule in prerequisites {
    first = tests.find(rule.first) else fail :unknown(rule.first)
    then = tests.find(rule.then) else fail :unknown(rule.then)
    needs[then].push_unique(first)
  }

  needs
}

fn order_by_position<Name: Equal + Copy + Owned>(
  names: [Name],
  tests: [Name],
  needs: [List<Size>],
) -> List<Size> fails OrderError<Name> {
  proved require tests.all_distinct(name => name) and needs.size == tests.size
  proved require precedence.are_all_known(needs)
  proved require every test, direct in needs { not direct.has(test) }
  claim if fails error { is_fault_of_order(error, names, tests, needs) }
  claim if succeeds { is_valid_order(names, tests, needs) }
  claim if succeeds { is_allowed(result, needs) and result.size == names.size }
  claim if succeeds {
    every at, test in result { names[at] == tests[test] }
  }

  claim never panics

  var order = List<Size>()
  for at, name in names {
    invariant order.size == at and order.all_distinct(test => test)
    invariant every done, test in order { test < tests.size and names[done] == tests[test] }

    test = tests.find(name) else fail :unknown(name)
    if order.has(test) { fail :duplicate(name) }
    order.push(test)
  }

  for test, name in tests {
    if not order.has(test) { fail :missing(name) }
  }

  proof pigeonhole_in_range(order, test => test, 0, tests.size)
  proof pigeonhole(tests, name => name, names)
  for at, test in order {
    if needs[test].first_where(needed => not order[..at].has(needed)) is some(late) {
      fail :out_of_order(Prerequisite { first: tests[late], then: tests[test] })
    }
  }

  order
}
