// Splits the nodes 0..n of a graph into as few paths as possible. `successors[a]` lists the nodes
// that may come straight after a.
//
// Each link between two nodes saves one path, so this is a maximum matching, found by Kuhn's
// algorithm. lib/graph has one too, but it can't start from the links that are already planned.
part cover_proof

pub spec fn leads_forward(successors: [List<Size>]) -> Bool {
  every node in 0..successors.size {
    every next in successors[node] { node < next < successors.size }
  }
}

pub spec fn is_path(successors: [List<Size>], path: [Size]) -> Bool {
  every at in 1..path.size {
    path[at - 1] < successors.size and successors[path[at - 1]].has(path[at])
  }
}

// The lists have each of the numbers 0..count once between them, and no others.
pub spec fn has_each_once(lists: [List<Size>], count: Int) -> Bool {
  every node: Size {
    lists.sum(list => list.count_of(node)) == if node < count { 1 } else { 0 }
  }
}

pub spec fn is_cover(successors: [List<Size>], paths: [List<Size>]) -> Bool {
  has_each_once(paths, successors.size) and every path in paths { is_path(successors, path) }
}

// Returns paths that have each node once. It starts with each link of the `preferred` paths that
// is allowed and doesn't clash with an earlier one, and changes those only to save a path. A node
// that starts with a link into it, or out of it, still has one at the end.
pub fn fewest_paths(successors: [List<Size>], preferred: [List<Size>]) -> List<List<Size>> {
  proved require leads_forward(successors)
  claim is_cover(successors, result)
  claim every other: List<List<Size>> {
    if is_cover(successors, other) { result.size <= other.size }
  }

  var links = Links { previous: List.filled(successors.size, none) }
  for path in preferred { links.adopt(successors, path) }

  tried = links.maximize(successors)
  paths = links.paths()
  prove every other: List<List<Size>> {
    if is_cover(successors, other) { paths.size <= other.size }
  } by {
    no_cover_is_smaller(successors, links, tried, paths, other)
  }

  paths
}

// For each node, the one that it comes after.
type Links { previous: List<Size?> }

fn Links.has_successor(self, node: Size) -> Bool { @previous.has(some(node)) }

fn Links.adopt(edit self, successors: [List<Size>], path: [Size]) {
  proved require @is_valid(successors)
  claim @is_valid(successors)

  for at in 1..path.size {
    (node, next) = (path[at - 1], path[at])
    if successors[node].has(next) and @previous[next] is none and not @has_successor(node) {
      @previous[next] = node
    }
  }
}

// Adds links until no more fit. Returns the nodes that the last, fruitless search tried.
fn Links.maximize(edit self, successors: [List<Size>]) -> List<Bool> {
  proved require @is_valid(successors)
  claim @is_valid(successors) and @is_stuck(successors, result)

  loop {
    var tried = List.filled(successors.size, false), has_grown = false
    for node in 0..successors.size {
      invariant has_grown or every end in 0..node {
        @previous.has(some(end)) or is_exhausted(successors, tried, end)
      }

      invariant has_grown or every next in 0..tried.size {
        if tried[next] { @is_dead_end(successors, tried, next) }
      }

      if not @has_successor(node) and @extend(successors, node, edit tried) { has_grown = true }
    }

    if not has_grown { return tried }
  }
}

// Gives `node` a successor, if need be by taking one from a rival that can find another.
fn Links.extend(edit self, successors: [List<Size>], node: Size, edit tried: List<Bool>) -> Bool {
  proved require @is_valid(successors) and tried.size == successors.size
  proved require node < successors.size and not @previous.has(some(node))
  claim @is_valid(successors) and tried.size == successors.size
  claim if not result { self == old self and is_exhausted(successors, tried, node) }
  claim if not result { @searched_in_vain(successors, old tried, tried) }
  claim terminates
  decreases tried.count(is_tried => not is_tried)

  // Taking a free one disturbs no other link.
  if successors[node].first_where(next => @previous[next] is none) is some(free) {
    @previous[free] = node
    return true
  }

  for at, next in successors[node] {
    invariant self == old self and @searched_in_vain(successors, old tried, tried)
    invariant every earlier in 0..at { tried[successors[node][earlier]] }

    if tried[next] { continue }
    tried[next] = true
    rival = @previous[next] else panic("no successor is free")
    @previous[next] = node

    // allow(deep-input): each level tries another node, and a day has a few hundred at most.
    if @extend(successors, rival, edit tried) { return true }
    @previous[next] = rival
  }

  false
}

fn Links.paths(self) -> List<List<Size>> {
  claim has_each_once(result, @previous.size)
  claim every path in result { @is_whole_path(path, @previous.size) }

  var paths = List<List<Size>>()
  for node, previous in @previous {
    invariant every path in paths { @is_whole_path(path, node) }
    invariant every b in 0..paths.size {
      every a in 0..b { paths[a].last() != paths[b].last() }
    }

    invariant every next in 0..node {
      if @previous[next] is some(earlier) { earlier < next }
    }

    if previous is some(end) {
      at = paths.find_where(path => path.last() == end) else panic("links only lead forward")
      paths[at].push(node)
    } else {
      paths.push([node])
    }
  }

  paths
}
