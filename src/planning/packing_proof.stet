// Why no packing outweighs a Bound that holds (weak duality). Each path weighs at most `per_path`
// plus its nodes' tolls, and no toll is paid twice.
part of packing

proof fn path_is_bounded(successors: [List<Size>], weights: [Int], bound: Bound, path: [Size]) {
  require bound.holds(successors, weights), is_path(successors, path)
  require every node in path { node < weights.size }
  claim total(weights, path) - total(bound.tolls, path)
    <= if path.last() is some(end) { bound.on_exit[end] } else { 0 }
  claim total(weights, path) <= bound.per_path + total(bound.tolls, path)

  if path.size > 0 {
    path_is_bounded(successors, weights, bound, path[..path.size - 1])
  }
}

proof fn paths_are_bounded(
  successors: [List<Size>],
  weights: [Int],
  bound: Bound,
  paths: [List<Size>],
) {
  require bound.holds(successors, weights), every path in paths { is_path(successors, path) }
  require every node in nodes_of(paths) { node < weights.size }
  claim total(weights, nodes_of(paths))
    <= paths.size * bound.per_path + total(bound.tolls, nodes_of(paths))

  if paths.last() is some(last) {
    earlier = paths[..paths.size - 1]
    paths_are_bounded(successors, weights, bound, earlier)
    path_is_bounded(successors, weights, bound, last)
  }
}

pub proof fn selection_is_within_sum(amounts: [Int], nodes: [Size]) {
  require is_selection(nodes, amounts.size), every amount in amounts { amount >= 0 }
  claim 0 <= total(amounts, nodes) <= amounts.sum()
  decreases nodes.size

  if nodes.last() is some(last) {
    (others, earlier) = (amounts.with_item_at(last, 0), nodes[..nodes.size - 1])
    selection_is_within_sum(others, earlier)
  }
}

proof fn no_packing_is_heavier(
  successors: [List<Size>],
  weights: [Int],
  limit: Int,
  bound: Bound,
  paths: [List<Size>],
) {
  require bound.holds(successors, weights), is_packing(successors, limit, paths)
  claim total(weights, nodes_of(paths)) <= limit * bound.per_path + bound.tolls.sum()

  paths_are_bounded(successors, weights, bound, paths)
  selection_is_within_sum(bound.tolls, nodes_of(paths))
}
