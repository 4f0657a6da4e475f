import graph

expect fewest_paths([], []).is_empty()
expect fewest_paths([[], []], []) == [[0], [1]]

test "a link is given up when that saves a path" {
  expect fewest_paths([[2, 3], [2], [], []], [[0, 2]]) == [[0, 3], [1, 2]]
}

test "preferred links are kept when they cost nothing" {
  successors: List<List<Size>> = [[2, 3], [2, 3], [], []]
  expect fewest_paths(successors, [[0, 2], [1, 3]]) == [[0, 2], [1, 3]]
  expect fewest_paths(successors, [[0, 3], [1, 2]]) == [[0, 3], [1, 2]]
}

test "a preferred link is dropped if it isn't allowed, or clashes with an earlier one" {
  expect fewest_paths([[], []], [[0, 1]]) == [[0], [1]]
  expect fewest_paths([[2], [2], []], [[1, 2], [0, 2]]) == [[0], [1, 2]]
}

type Node = Int where 0 <= it < 10

test "it saves as many paths as lib/graph's matching has edges" (pairs: List<(Node, Node)>) {
  var successors = List.filled(10, List<Size>()), edges = List<(Int, Int)>()
  for (a, b) in pairs {
    if a == b { continue }
    successors[min(a, b)].push(max(a, b))
    edges.push((min(a, b), 10 + max(a, b)))
  }

  network = graph.Network.from_edges(20, edges) else panic("the nodes are in range")
  matched_edges = network.maximum_matching().count(mate => mate is not none) / 2
  expect fewest_paths(successors, []).size == 10 - matched_edges
}
