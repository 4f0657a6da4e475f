// Chooses a limited number of separate paths through a graph, to take in the greatest weight of
// nodes. `successors[a]` lists the nodes that may come straight after a, which all come later.
//
// This is a minimum-cost flow. Each path is a unit of flow, which pays for the nodes that it skips.
// lib/graph doesn't claim that its flow is the cheapest, so each answer is checked against a Bound.
part packing_proof

import graph
import ./cover { is_path }

pub spec fn nodes_of(paths: [List<Size>]) -> [Size] { paths.flat_map(path => path) }

// The list has only numbers in 0..count, and none twice.
pub spec fn is_selection(nodes: [Size], count: Int) -> Bool {
  (every node in nodes { node < count }) and every b in 0..nodes.size {
    every a in 0..b { nodes[a] != nodes[b] }
  }
}

pub spec fn is_packing(successors: [List<Size>], limit: Int, paths: [List<Size>]) -> Bool {
  paths.size <= limit
    and is_selection(nodes_of(paths), successors.size)
    and every path in paths { is_path(successors, path) }
}

pub spec fn total(amounts: [Int], nodes: [Size]) -> Int {
  nodes.sum(node => amounts.get(node) else 0)
}

pub fn heaviest_paths(successors: [List<Size>], weights: [Int], limit: Size) -> List<List<Size>> {
  require weights.size == successors.size
  claim is_packing(successors, limit, result)
  claim every other: List<List<Size>> {
    if is_packing(successors, limit, other) {
      total(weights, nodes_of(other)) <= total(weights, nodes_of(result))
    }
  }

  pipes = cheapest_flow(lay_pipes(successors, weights, limit), weights.size, limit)
  paths = follow(pipes, weights.size)
  weight =
    checked_weight(successors, weights, limit, paths) else panic("a flow makes separate paths")
  bound = find_bound(pipes, weights)
  if not bound.holds(successors, weights) or weight != limit * bound.per_path + bound.tolls.sum() {
    panic("the cheapest flow meets its bound")
  }

  prove every other: List<List<Size>> {
    if is_packing(successors, limit, other) { total(weights, nodes_of(other)) <= weight }
  } by {
    no_packing_is_heavier(successors, weights, limit, bound, other)
  }

  paths
}

// The flow goes into a node at one junction, and out at the next.
const source = 0
fn entry(node: Int) -> Int { 2 * node + 1 }
fn exit(node: Int) -> Int { 2 * node + 2 }
fn sink(node_count: Int) -> Int { entry(node_count) }

type Pipe { from: Int, to: Int, capacity: u32, cost: u32, flow: u32 = 0 }

// For each junction, the weight of all the nodes before it.
fn weights_passed(weights: [Int]) -> List<Int> {
  List.filled_by(sink(weights.size) + 1, junction => weights[..junction / 2].sum())
}

fn lay_pipes(successors: [List<Size>], weights: [Int], limit: Size) -> List<Pipe> {
  var moves: List<(Int, Int)> = [(source, sink(weights.size))]
  for node, followers in successors {
    moves.extend([(source, entry(node)), (exit(node), sink(weights.size))])
    for next in followers { moves.push((exit(node), entry(next))) }
  }

  // Only the pipe through a node can fill up.
  passed = weights_passed(weights)
  var pipes = moves.map(((from, to)) => {
    Pipe { from, to, capacity: u32(limit + 1), cost: u32(passed[to] - passed[from]) }
  })

  for node in 0..weights.size {
    pipes.push(Pipe { from: entry(node), to: exit(node), capacity: 1, cost: 0 })
  }

  pipes
}

fn network(edges: [(Int, Int)], node_count: Size) -> graph.Network {
  graph.Network.from_edges(sink(node_count) + 1, edges) else panic("the junctions are in range")
}

fn cheapest_flow(take pipes: List<Pipe>, node_count: Size, limit: Size) -> List<Pipe> {
  (capacities, costs) = (pipes.map(pipe => pipe.capacity), pipes.map(pipe => pipe.cost))
  flow = network(pipes.map(pipe => (pipe.from, pipe.to)), node_count)
    .min_cost_flow(source, sink(node_count), capacities, costs, limit)
  for at, amount in flow.edge_flows { pipes[at].flow = amount }
  pipes
}

fn follow(pipes: [Pipe], node_count: Size) -> List<List<Size>> {
  used = pipes.filter(pipe => pipe.flow > 0 and pipe.to != sink(node_count))
  onward = Map.of(used, pipe => (pipe.from, pipe.to))
  used.filter(pipe => pipe.from == source).map(first => {
    var path: List<Size> = [first.to / 2]
    while onward.get(exit(path[path.size - 1])) is some(junction) { path.push(junction / 2) }
    path
  })
}

// Returns none unless the paths are a packing.
fn checked_weight(
  successors: [List<Size>],
  weights: [Int],
  limit: Size,
  paths: [List<Size>],
) -> Int? {
  require weights.size == successors.size
  claim if result is some(weight) {
    is_packing(successors, limit, paths) and weight == total(weights, nodes_of(paths))
  }

  nodes = paths.flat_map(path => path)
  is_valid = paths.size <= limit
    and (every at, node in nodes { node < successors.size and not nodes[..at].has(node) })
    and paths.all(path => is_linked(successors, path))
  if is_valid { nodes.sum(node => weights[node]) } else { none }
}

fn is_linked(successors: [List<Size>], path: [Size]) -> Bool {
  claim result == is_path(successors, path)

  every at in 1..path.size {
    path[at - 1] < successors.size and successors[path[at - 1]].has(path[at])
  }
}

// Evidence that no packing outweighs `per_path` for each path, plus all the tolls. Take each node's
// toll off its weight. A path has then gained at most `on_entry` when it comes to a node, `on_exit`
// when it leaves, and `per_path` in all.
type Bound { tolls: List<Int>, on_entry: List<Int>, on_exit: List<Int>, per_path: Int }

// The bound comes from what it would cost to send one more unit to each junction.
fn find_bound(pipes: [Pipe], weights: [Int]) -> Bound {
  var edges = List<(Int, Int)>(), costs = List<i32>()
  for pipe in pipes {
    if pipe.flow < pipe.capacity {
      edges.push((pipe.from, pipe.to))
      costs.push(i32(pipe.cost))
    }

    if pipe.flow > 0 {
      edges.push((pipe.to, pipe.from))
      costs.push(-i32(pipe.cost))
    }
  }

  cheapest = network(edges, weights.size).bellman_ford([source], costs) catch _ {
    panic("no detour makes the cheapest flow cheaper")
  }

  var gains = weights_passed(weights)
  for junction, edit gain in gains {
    gain -= cheapest.cost(junction) else panic("each junction can be reached")
  }

  on_entry = List.filled_by(weights.size, node => gains[entry(node)])
  on_exit = List.filled_by(weights.size, node => gains[exit(node)])
  tolls =
    List.filled_by(weights.size, node => max(on_entry[node] + weights[node] - on_exit[node], 0))
  Bound { tolls, on_entry, on_exit, per_path: gains[sink(weights.size)] }
}

fn Bound.holds(self, successors: [List<Size>], weights: [Int]) -> Bool {
  @tolls.size == weights.size
    and @on_entry.size == weights.size
    and @on_exit.size == weights.size
    and successors.size == weights.size
    and @per_path >= 0
    and every node in 0..weights.size {
      @tolls[node] >= 0
        and @on_entry[node] >= 0
        and i128(@on_entry[node]) + weights[node] - @tolls[node] <= @on_exit[node]
        and @on_exit[node] <= @per_path
        and successors[node].all(next => next < weights.size and @on_exit[node] <= @on_entry[next])
    }
}
