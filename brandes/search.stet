// Finds all of the shortest paths from one source.
//
// A search keeps its memory from one source to the next, and resets only what it touched. So its
// cost depends on what the source reaches, and not on the size of the graph.

part proofs/breadth_first, proofs/dijkstra

import graph { Network }
import ./frontier { Entry, Frontier }
import ./paths { Paths, distances_show_shortest_paths, slack }
import ./steps { Step, is_edge, is_searchable, is_slot_of, length_of, lists_edges_once, steps_from }

pub type Search = breadth_first(BreadthFirst) | dijkstra(Dijkstra)

// The search is for this network and these lengths, and remembers nothing of any source.
pub spec fn Search.is_ready(self, network: Network, lengths: [Int]?) -> Bool {
  match self {
    :breadth_first(search) => lengths is none and search.is_ready(network)
    :dijkstra(search) => search.is_ready(network, lengths)
  }
}

// Makes a search for one network. Its lengths go by edge number, and are all 1 if there are none.
pub fn Search.new(network: Network, lengths: [Int]?) -> Search {
  proved require is_searchable(network, lengths)
  claim (result is :breadth_first(_)) == (lengths is none)
  claim result.is_ready(network, lengths)

  if lengths is some(given) { return :dijkstra(Dijkstra.new(network, given)) }
  :breadth_first(BreadthFirst { depths: List.filled(network.graph.node_count, unreached_depth) })
}

// Replaces `paths` with those from `source`. Only the claims read `lengths`.
pub fn Search.find(edit self, network: Network, lengths: [Int]?, source: u32, edit paths: Paths) {
  proved require is_searchable(network, lengths) and @is_ready(network, lengths)
  proved require source < network.graph.node_count
  claim @is_ready(network, lengths) and paths.are_right(network, lengths, source)
  claim never panics
  claim terminates

  paths.nodes.clear()
  paths.steps.clear()
  match edit self {
    :breadth_first(search) => search.find(network, source, edit paths)
    :dijkstra(search) => search.find(network, lengths, source, edit paths)
  }
}

const unreached_depth: u32 = 0xffff_ffff

pub type BreadthFirst { depths: List<u32> }

spec fn BreadthFirst.is_ready(self, network: Network) -> Bool {
  @depths.size == network.graph.node_count and every depth in @depths { depth == unreached_depth }
}

fn BreadthFirst.find(edit self, network: Network, source: u32, edit paths: Paths) {
  proved require is_searchable(network, none) and @is_ready(network)
  proved require source < network.graph.node_count
    and paths.nodes.is_empty()
    and paths.steps.is_empty()
  claim @is_ready(network) and paths.are_right(network, none, source)
  claim never panics
  claim terminates

  paths.nodes.push(source)
  @depths[source] = 0

  var visited = 0
  while visited < paths.nodes.size {
    invariant 0 <= visited <= paths.nodes.size
    invariant are_queued(network, source, @depths, paths.nodes)
    invariant are_steps_down(network, source, @depths, paths)
    invariant are_visited(network, @depths, paths, visited)
    invariant every step in paths.steps { paths.nodes[..visited].has(step.from) }
    invariant if visited < paths.nodes.size {
      are_within(@depths, paths, @depths[paths.nodes[visited]])
    }

    decreases network.graph.node_count - visited

    proof pigeonhole_in_range(paths.nodes, node => Int(node), 0, network.graph.node_count)
    from = paths.nodes[visited]
    visited += 1
    depth = @depths[from] + 1
    edges = network.out_edges(from)
    for at, to in network.successors(from) {
      invariant visited <= paths.nodes.size
        and paths.nodes[visited - 1] == from
        and @depths[from] == depth - 1
      invariant are_queued(network, source, @depths, paths.nodes)
      invariant are_steps_down(network, source, @depths, paths)
      invariant are_visited(network, @depths, paths, visited - 1)
      invariant every i in 0..at { is_tried(@depths, paths.steps, steps_from(network, from)[i]) }
      invariant every step in paths.steps {
        paths.nodes[..visited - 1].has(step.from) or steps_from(network, from)[..at].has(step)
      }

      invariant are_within(@depths, paths, depth - 1)

      prove steps_from(network, from)[at] == Step { from, to, edge: edges[at] }
      if @depths[to] < depth { continue }
      paths.steps.push(Step { from, to, edge: edges[at] })
      if @depths[to] == unreached_depth {
        @depths[to] = depth
        paths.nodes.push(to)
      }
    }
  }

  proof depths_show_shortest_paths(network, source, @depths, paths)
  for at, node in paths.nodes {
    invariant @depths.size == network.graph.node_count
    invariant every other in 0..@depths.size {
      @depths[other] == unreached_depth or any i in at..paths.nodes.size { paths.nodes[i] == other }
    }

    @depths[node] = unreached_depth
  }
}

const unreached_distance = i128.max_value()

pub type Dijkstra {
  // These are in the order of `network.graph.targets`, so that a node's lengths are side by side.
  lengths: List<Int>,
  distances: List<i128>,

  // For each node, the position of the step that gave it its present distance.
  best_steps: List<u32>,
  frontier: Frontier,
}

spec fn Dijkstra.is_ready(self, network: Network, edge_lengths: [Int]?) -> Bool {
  are_lengths_of(network, edge_lengths, @lengths, network.graph.node_count)
    and @distances.size == network.graph.node_count
    and @best_steps.size == network.graph.node_count
    and (every distance in @distances { distance == unreached_distance })
    and @frontier.is_valid()
    and @frontier.size() == 0
}

fn Dijkstra.new(network: Network, edge_lengths: [Int]) -> Dijkstra {
  proved require is_searchable(network, edge_lengths)
  claim result.is_ready(network, edge_lengths)

  node_count = network.graph.node_count
  var lengths = List.filled(network.graph.targets.size, 0)
  for node in 0..node_count {
    first = network.graph.first_edge(node)
    for at, edge in network.out_edges(node) { lengths[first + at] = edge_lengths[edge] }
  }

  Dijkstra {
    lengths,
    distances: List.filled(node_count, unreached_distance),
    best_steps: List.filled(node_count, u32(0)),
    frontier: Frontier.new(),
  }
}

fn Dijkstra.find(
  edit self,
  network: Network,
  edge_lengths: [Int]?,
  source: u32,
  edit paths: Paths,
) {
  proved require is_searchable(network, edge_lengths) and @is_ready(network, edge_lengths)
  proved require source < network.graph.node_count
    and paths.nodes.is_empty()
    and paths.steps.is_empty()
  claim @is_ready(network, edge_lengths) and paths.are_right(network, edge_lengths, source)
  claim never panics
  claim terminates

  @distances[source] = 0
  @frontier.start(source)
  spec var slots = List<Int>()
  while @frontier.pop() is some(nearest) {
    invariant @lengths == old @lengths
    invariant are_settled(network, source, @distances, paths.nodes, @frontier.floor)
    invariant are_waiting(@distances, paths.nodes, @frontier)
    invariant are_candidates(network, edge_lengths, source, @distances, @best_steps, paths)
    invariant are_relaxed(network, edge_lengths, @distances, paths, paths.nodes.size)
    invariant are_slots_of(network, paths.steps, slots)
    decreases (network.graph.node_count - paths.nodes.size, @frontier.size())

    from = nearest.node
    if nearest.distance > @distances[from] { continue }  // A shorter path has replaced this one.
    paths.nodes.push(from)
    proof pigeonhole_in_range(paths.nodes, node => Int(node), 0, network.graph.node_count)
    edges = network.out_edges(from)
    first = network.graph.first_edge(from)
    for at, to in network.successors(from) {
      invariant @frontier.floor == nearest.distance and @distances[from] == nearest.distance
      invariant are_settled(network, source, @distances, paths.nodes, @frontier.floor)
      invariant are_waiting(@distances, paths.nodes, @frontier)
      invariant are_candidates(network, edge_lengths, source, @distances, @best_steps, paths)
      invariant are_relaxed(network, edge_lengths, @distances, paths, paths.nodes.size - 1)
      invariant every i in 0..at {
        is_relaxed(edge_lengths, @distances, paths.steps, steps_from(network, from)[i])
      }

      invariant are_slots_of(network, paths.steps, slots)
      invariant every i, step in paths.steps { step.from != from or slots[i] < first + at }

      prove steps_from(network, from)[at] == Step { from, to, edge: edges[at] }
      prove @lengths[first + at] == length_of(edge_lengths, edges[at]) > 0
      prove is_slot_of(network, from, first + at)
      proof pigeonhole_in_range(slots, slot => slot, 0, network.graph.targets.size)
      distance = nearest.distance + @lengths[first + at]
      if distance > @distances[to] { continue }
      if distance < @distances[to] {
        @distances[to] = distance
        @best_steps[to] = u32(paths.steps.size)
        @frontier.push(Entry { distance, node: to })
      }

      paths.steps.push(Step { from, to, edge: edges[at] })
      spec slots = slots + [first + at]
    }
  }

  spec candidates = paths
  @drop_detours(edit paths.steps)
  proof the_best_steps_are_right(
    network, edge_lengths, source, @distances, @best_steps, @frontier.floor, candidates, slots,
    paths,
  )
  for at, node in paths.nodes {
    invariant every other in 0..@distances.size {
      @distances[other] == unreached_distance
        or any i in at..paths.nodes.size { paths.nodes[i] == other }
    }

    @distances[node] = unreached_distance
  }
}

// The steps into a node that came before its best one were longer, and those after it are ties.
fn Dijkstra.drop_detours(self, edit steps: List<Step>) {
  proved require every step in steps { step.to < @best_steps.size }
  claim steps == without_detours(@best_steps, old steps)

  var kept = 0
  for at in 0..steps.size {
    // The steps that are kept move to the front, and stay in order.
    invariant steps[..kept] == without_detours(@best_steps, (old steps)[..at])

    step = steps[at]
    steps[kept] = step
    kept += Int(at >= @best_steps[step.to])
  }

  steps.truncate(kept)
}
