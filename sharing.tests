import ./graph { graph_of }

fn shared_tests(needs: [List<Size>]) -> List<Size> {
  sharing = graph_of(needs).sharing
  List.filled_by(needs.size, test => Size(test)).filter(test => sharing[test] is :shared(_))
}

test shared_tests {
  []                       => []
  [[], [0], [0]]           => [0]
  [[2], [2], []]           => [2]
  [[], [0, 0]]             => []  // One test declares it twice.
  [[], [0], [1]]           => []  // The second test only needs it through the first.
  [[], [0], [0, 1]]        => [0]
  [[], [], [0, 1]]         => []
  [[], [], [0, 1], [1, 0]] => [0, 1]
}

test "a shared test's relatives are the tests that need it, and all of their prerequisites" {
  // 1 is shared by 2 and 3, and 5 by 4 and 6. 4 needs 3 as well, so it links the two.
  needs: List<List<Size>> = [[], [0], [1], [1], [3, 5], [], [5], []]
  relatives = graph_of(needs).sharing.filter_map(sharing => {
    if sharing is :shared(set) { set.list() } else { none }
  })

  expect relatives == [[0, 1, 2, 3, 4, 5], [0, 1, 3, 4, 5, 6]]
}
