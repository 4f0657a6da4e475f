// Chooses a limited number of separate paths through a graph, to take in the greatest weight of
// nodes. `successors[a]` lists the nodes that may come straight after a, which all come later.
//
// This is a minimum-cost flow. Each path is a unit of flow, which pays for the nodes that it skips.
import graph

pub fn heaviest_paths(successors: [List<Size>], weights: [Int], limit: Size) -> List<List<Size>> {
  pipes = cheapest_flow(lay_pipes(successors, weights, limit), weights.size, limit)
  follow(pipes, weights.size)
}

// The flow goes into a node at one junction, and out at the next.
const source = 0
fn entry(node: Int) -> Int { 2 * node + 1 }
fn exit(node: Int) -> Int { 2 * node + 2 }
fn sink(node_count: Int) -> Int { entry(node_count) }

type Pipe { from: Int, to: Int, capacity: u32, cost: u32, flow: u32 = 0 }

// For each junction, the weight of all the nodes before it.
fn weights_passed(weights: [Int]) -> List<Int> {
  List.filled_by(sink(weights.size) + 1, junction => weights[..junction / 2].sum())
}

fn lay_pipes(successors: [List<Size>], weights: [Int], limit: Size) -> List<Pipe> {
  var moves: List<(Int, Int)> = [(source, sink(weights.size))]
  for node, followers in successors {
    moves.extend([(source, entry(node)), (exit(node), sink(weights.size))])
    for next in followers { moves.push((exit(node), entry(next))) }
  }

  // Only the pipe through a node can fill up.
  passed = weights_passed(weights)
  var pipes = moves.map(((from, to)) => {
    Pipe { from, to, capacity: u32(limit + 1), cost: u32(passed[to] - passed[from]) }
  })

  for node in 0..weights.size {
    pipes.push(Pipe { from: entry(node), to: exit(node), capacity: 1, cost: 0 })
  }

  pipes
}

fn network(edges: [(Int, Int)], node_count: Size) -> graph.Network {
  graph.Network.from_edges(sink(node_count) + 1, edges) else panic("the junctions are in range")
}

fn cheapest_flow(take pipes: List<Pipe>, node_count: Size, limit: Size) -> List<Pipe> {
  (capacities, costs) = (pipes.map(pipe => pipe.capacity), pipes.map(pipe => pipe.cost))
  flow = network(pipes.map(pipe => (pipe.from, pipe.to)), node_count)
    .min_cost_flow(source, sink(node_count), capacities, costs, limit)
  for at, amount in flow.edge_flows { pipes[at].flow = amount }
  pipes
}

fn follow(pipes: [Pipe], node_count: Size) -> List<List<Size>> {
  used = pipes.filter(pipe => pipe.flow > 0 and pipe.to != sink(node_count))
  onward = Map.of(used, pipe => (pipe.from, pipe.to))
  used.filter(pipe => pipe.from == source).map(first => {
    var path: List<Size> = [first.to / 2]
    while onward.get(exit(path[path.size - 1])) is some(junction) { path.push(junction / 2) }
    path
  })
}
