// Splits the nodes 0..n of a graph into as few paths as possible. `successors[a]` lists the nodes
// that may come straight after a.
//
// Each link between two nodes saves one path, so this is a maximum matching, found by Kuhn's
// algorithm. lib/graph has one too, but it can't start from the links that are already planned.

// Returns paths that have each node once. It starts with each link of the `preferred` paths that
// is allowed and doesn't clash with an earlier one, and changes those only to save a path. A node
// that starts with a link into it, or out of it, still has one at the end.
pub fn fewest_paths(successors: [List<Size>], preferred: [List<Size>]) -> List<List<Size>> {
  var links = Links { previous: List.filled(successors.size, none) }
  for path in preferred { links.adopt(successors, path) }
  _ = links.maximize(successors)
  links.paths()
}

// For each node, the one that it comes after.
type Links { previous: List<Size?> }

fn Links.has_successor(self, node: Size) -> Bool { @previous.has(some(node)) }

fn Links.adopt(edit self, successors: [List<Size>], path: [Size]) {
  for at in 1..path.size {
    (node, next) = (path[at - 1], path[at])
    if successors[node].has(next) and @previous[next] is none and not @has_successor(node) {
      @previous[next] = node
    }
  }
}

// Adds links until no more fit. Returns the nodes that the last, fruitless search tried.
fn Links.maximize(edit self, successors: [List<Size>]) -> List<Bool> {
  loop {
    var tried = List.filled(successors.size, false), has_grown = false
    for node in 0..successors.size {
      if not @has_successor(node) and @extend(successors, node, edit tried) { has_grown = true }
    }

    if not has_grown { return tried }
  }
}

// Gives `node` a successor, if need be by taking one from a rival that can find another.
fn Links.extend(edit self, successors: [List<Size>], node: Size, edit tried: List<Bool>) -> Bool {
  // Taking a free one disturbs no other link.
  if successors[node].first_where(next => @previous[next] is none) is some(free) {
    @previous[free] = node
    return true
  }

  for next in successors[node] {
    if tried[next] { continue }
    tried[next] = true
    rival = @previous[next] else panic("no successor is free")
    @previous[next] = node
    if @extend(successors, rival, edit tried) { return true }
    @previous[next] = rival
  }

  false
}

fn Links.paths(self) -> List<List<Size>> {
  var paths = List<List<Size>>()
  for node, previous in @previous {
    if previous is some(end) {
      at = paths.find_where(path => path.last() == end) else panic("links only lead forward")
      paths[at].push(node)
    } else {
      paths.push([node])
    }
  }

  paths
}
