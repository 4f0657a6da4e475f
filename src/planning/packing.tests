expect heaviest_paths([], [], 2).is_empty()
expect heaviest_paths([[1], []], [1, 1], 0).is_empty()

test "a heavy node outweighs a longer path" {
  expect heaviest_paths([[], [2], []], [1, 1, 1], 1) == [[1, 2]]
  expect heaviest_paths([[], [2], []], [3, 1, 1], 1) == [[0]]
}

test "the heaviest path is broken up if two others take in more" {
  successors: List<List<Size>> = [[2, 3], [3], [], []]
  expect heaviest_paths(successors, [5, 1, 1, 5], 1) == [[0, 3]]
  expect heaviest_paths(successors, [5, 1, 1, 5], 2) == [[0, 2], [1, 3]]
}
