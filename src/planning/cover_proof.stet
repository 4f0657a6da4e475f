// Why no cover has fewer paths (König's theorem). The search that found nothing gives each node a
// weight. Any path weighs at most 1, and each of ours weighs at least 1. All covers have the same
// nodes, and so the same total weight.
part of cover

// Each link is allowed, and no node has two successors.
spec fn Links.is_valid(self, successors: [List<Size>]) -> Bool {
  leads_forward(successors)
    and @previous.size == successors.size
    and every next in 0..@previous.size {
      if @previous[next] is some(node) { node < successors.size and successors[node].has(next) }
    }
    and every b in 0..@previous.size {
      every a in 0..b { @previous[a] is none or @previous[a] != @previous[b] }
    }
}

spec fn was_tried(tried: [Bool], node: Int) -> Bool { 0 <= node < tried.size and tried[node] }

// All of this node's possible successors have been tried.
spec fn is_exhausted(successors: [List<Size>], tried: [Bool], node: Int) -> Bool {
  0 <= node < successors.size and every next in successors[node] { was_tried(tried, next) }
}

// The node before this one has nowhere else to go.
spec fn Links.is_dead_end(self, successors: [List<Size>], tried: [Bool], next: Int) -> Bool {
  0 <= next < @previous.size
    and @previous[next] is some(node)
    and is_exhausted(successors, tried, node)
}

spec fn Links.searched_in_vain(
  self,
  successors: [List<Size>],
  before: [Bool],
  after: [Bool],
) -> Bool {
  before.size == after.size and every next in 0..after.size {
    if before[next] {
      after[next]
    } else {
      not after[next] or @is_dead_end(successors, after, next)
    }
  }
}

// A search from the end of every path has found nothing.
spec fn Links.is_stuck(self, successors: [List<Size>], tried: [Bool]) -> Bool {
  (every end in 0..successors.size {
    @previous.has(some(end)) or is_exhausted(successors, tried, end)
  })
    and every next in 0..tried.size {
      if tried[next] { @is_dead_end(successors, tried, next) }
    }
}

// The path follows the links as far as they go, among the nodes below `count`.
spec fn Links.is_whole_path(self, path: [Size], count: Int) -> Bool {
  path.size > 0
    and count <= @previous.size
    and (every node in path { node < count })
    and @previous[path[0]] is none
    and (every at in 1..path.size { @previous[path[at]] == some(path[at - 1]) })
    and every next in 0..count { @previous[next] != some(path[path.size - 1]) }
}

spec fn weight(successors: [List<Size>], tried: [Bool], node: Int) -> Int {
  (if is_exhausted(successors, tried, node) { 1 } else { 0 })
    - (if was_tried(tried, node) { 1 } else { 0 })
}

spec fn path_weight(successors: [List<Size>], tried: [Bool], path: [Size]) -> Int {
  path.sum(node => weight(successors, tried, node))
}

// An exhausted node's successor was tried, which cancels its weight.
proof fn any_path_is_light(successors: [List<Size>], tried: [Bool], path: [Size]) {
  require is_path(successors, path)
  claim path_weight(successors, tried, path)
    <= if path.last() is some(end) and is_exhausted(successors, tried, end) { 1 } else { 0 }

  if path.size > 0 { any_path_is_light(successors, tried, path[..path.size - 1]) }
}

// A tried node comes after an exhausted one, which makes up for it.
proof fn our_path_is_heavy(
  successors: [List<Size>],
  links: Links,
  tried: [Bool],
  path: [Size],
  last: Int,
) {
  require links.is_stuck(successors, tried), links.is_whole_path(path, successors.size)
  require 0 <= last < path.size
  claim path_weight(successors, tried, path[..last + 1])
    >= if is_exhausted(successors, tried, path[last]) { 1 } else { 0 }

  if last > 0 { our_path_is_heavy(successors, links, tried, path, last - 1) }
}

pub proof fn counts_add_up(lists: [List<Size>], node: Size) {
  claim lists.flat_map(list => list).count_of(node) == lists.sum(list => list.count_of(node))
}

proof fn covers_weigh_the_same(
  successors: [List<Size>],
  tried: [Bool],
  a: [List<Size>],
  b: [List<Size>],
) {
  require has_each_once(a, successors.size), has_each_once(b, successors.size)
  claim a.sum(path => path_weight(successors, tried, path))
    == b.sum(path => path_weight(successors, tried, path))

  (all_a, all_b) = (a.flat_map(path => path), b.flat_map(path => path))
  prove every node in all_a + all_b { all_a.count_of(node) == all_b.count_of(node) } by {
    counts_add_up(a, node)
    counts_add_up(b, node)  // Both covers have it once.
  }

  permutation_sum(all_a, all_b, node => weight(successors, tried, node))
  sum_by_pieces(all_a, a, node => weight(successors, tried, node))
  sum_by_pieces(all_b, b, node => weight(successors, tried, node))
}

proof fn no_cover_is_smaller(
  successors: [List<Size>],
  links: Links,
  tried: [Bool],
  ours: [List<Size>],
  other: [List<Size>],
) {
  require links.is_valid(successors), links.is_stuck(successors, tried)
  require has_each_once(ours, successors.size), is_cover(successors, other)
  require every path in ours { links.is_whole_path(path, successors.size) }
  claim ours.size <= other.size

  prove every path in ours { path_weight(successors, tried, path) >= 1 } by {
    our_path_is_heavy(successors, links, tried, path, path.size - 1)
  }

  prove every path in other { path_weight(successors, tried, path) <= 1 } by {
    any_path_is_light(successors, tried, path)
  }

  // Each of ours weighs at least one.
  prove ours.size <= ours.sum(path => path_weight(successors, tried, path))

  // So the total weight lies between the two sizes.
  prove other.size >= other.sum(path => path_weight(successors, tried, path))

  covers_weigh_the_same(successors, tried, ours, other)
}
