import ./graph { graph_of }

test "a prerequisite that another implies adds nothing" {
  expect graph_of([[], [0], [0, 1], [2, 1]]).lineages
    is [:nothing, :through(0), :through(1), :through(2)]
}

test "a join starts from its longest side, and tests with the same prerequisites are a family" {
  lineages = graph_of([[], [], [1], [0, 2], [2, 1, 0], [0, 1]]).lineages
  (test, base, rest, family) = each((3, 2, 0, 3), (4, 2, 0, 3), (5, 0, 1, 5))
  expect lineages[test] is :joined(join)
    and join.base == base
    and join.rest.list() == [rest]
    and join.family == family
}
