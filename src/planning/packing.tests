expect heaviest_paths([], [], 2).is_empty()
expect heaviest_paths([[1], []], [1, 1], 0).is_empty()

test "a heavy node outweighs a longer path" {
  expect heaviest_paths([[], [2], []], [1, 1, 1], 1) == [[1, 2]]
  expect heaviest_paths([[], [2], []], [3, 1, 1], 1) == [[0]]
}

test "the heaviest path is broken up if two others take in more" {
  successors: List<List<Size>> = [[2, 3], [3], [], []]
  expect heaviest_paths(successors, [5, 1, 1, 5], 1) == [[0, 3]]
  expect heaviest_paths(successors, [5, 1, 1, 5], 2) == [[0, 2], [1, 3]]
}

type Node = Int where 0 <= it < 10

// The claims only cover calls that return, so this looks for an answer that fails its check.
test "every flow meets its bound" (pairs: List<(Node, Node)>, weights: [u16; 10], limit: Node) {
  var successors = List.filled(10, List<Size>())
  for (a, b) in pairs {
    if a != b { successors[min(a, b)].push(max(a, b)) }
  }

  expect heaviest_paths(successors, weights.map(weight => Int(weight)), limit).size <= limit
}
