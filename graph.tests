import ./precedence { first_order }

pub fn graph_of(needs: [List<Size>]) -> Graph { Graph.new(needs, first_order(needs)) }

// A graph on which no group grows, for a test that counts the rest of a review's work.
pub fn graph_without_sharing(needs: [List<Size>]) -> Graph {
  Graph {
    ..graph_of(needs),
    sharing: List.filled(needs.size, Sharing.unshared),
    has_shared_test: false,
  }
}

test "a test's ancestors are its prerequisites, with theirs too" {
  expect graph_of([[3], [], [0, 1], []]).ancestors.map(set => set.list())
    == [[3], [], [0, 1, 3], []]
}
