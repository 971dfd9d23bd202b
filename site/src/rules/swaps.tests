test "it gets past a choice that no single swap improves" {
  // The first two fill six gaps, and the last two all eight. One of each fills no more than six.
  offers: List<List<Int>> = [[0, 1, 4, 5], [0, 2, 4, 6], [0, 1, 2, 3], [4, 5, 6, 7]]
  expect improve(offers, 8, [0, 1], 1000).sorted() == [2, 3]
  expect improve(offers, 8, [0, 1], 0) == [0, 1]
}

test "it stops when there's nothing to swap" {
  expect improve([[0], [1]], 2, [], 1000) == []
  expect improve([[0], [1]], 3, [1, 0], 1000) == [1, 0]
  expect improve([], 0, [], 1000) == []
}
