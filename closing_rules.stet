// What the claims hold a closure to, and the lemmas that prove them.

part of betweenness

// Each edge is in just one of the two lists.
spec fn Closure.splits(self, edge_count: Int) -> Bool {
  are_increasing(@closed, edge_count)
    and are_increasing(@open, edge_count)
    and every edge in 0..edge_count { @closed.has(edge) != @open.has(edge) }
}

spec fn are_increasing(numbers: [Int], limit: Int) -> Bool {
  every at, number in numbers {
    0 <= number < limit and every earlier in 0..at { numbers[earlier] < number }
  }
}

spec fn Graph.is_closed(self, edge: Int) -> Bool {
  @closure is some(closure) and closure.closed.has(edge)
}

// Whether these are the network's number and the graph's for one edge.
spec fn Graph.is_same_edge(self, network_edge: NetworkEdge, edge: Int) -> Bool {
  closure = @closure else return Int(network_edge) == edge
  closure.open.get(Int(network_edge)) == edge
}

// These are all of the network's edges that aren't marked, in increasing order.
spec fn Graph.are_left_open(self, kept: [NetworkEdge], is_closed: [Bool]) -> Bool {
  is_closed.size == @edge_count
    and (every at, network_edge in kept {
      0 <= Int(network_edge) < @network.edge_count
        and every earlier in 0..at { kept[earlier] < network_edge }
    })
    and every network_edge in 0..NetworkEdge(@network.edge_count) {
      kept.has(network_edge) != is_closed[@edge_of(network_edge)]
    }
}

// This edge leads from one of these nodes to the other.
spec fn Graph.has_endpoints(self, network_edge: NetworkEdge, from: Int, to: Int) -> Bool {
  (first, second) = @endpoints.get(Int(network_edge)) else return false
  (from == first and to == second) or (not @is_directed and from == second and to == first)
}

// A search can take this step, at this length. The step has the graph's number for its edge.
spec fn Graph.can_take(self, step: Step, length: Int) -> Bool {
  opaque

  any network_edge: u32 {
    is_edge(@network, Step { ..step, edge: network_edge })
      and @is_same_edge(NetworkEdge(Int(network_edge)), step.edge)
      and length_of(@lengths, network_edge) == length
  }
}

// The scores of the open edges, by the network's numbers.
spec fn Graph.open_scores(self, scores: [F64]) -> [F64] {
  closure = @closure else return scores
  closure.open.map(edge => scores.get(edge) else 0.0)
}

spec fn closure_words(listing_hash: u64, closed: [Int]) -> [u64] {
  [listing_hash] + closed.map(edge => u64.wrap(edge))
}

proof fn a_node_lists_its_edges(graph: Graph, from: u32) {
  require from < graph.node_count
  claim graph.network.out_edges(from).size == graph.network.successors(from).size
  claim every at, network_edge in graph.network.out_edges(from) {
    graph.has_endpoints(NetworkEdge(Int(network_edge)), from, graph.network.successors(from)[at])
  }

  claim every network_edge, pair in graph.endpoints {
    if pair.0 == from {
      any listed in graph.network.out_edges(from) { listed == network_edge }
    }
  }

  prove every step in steps_from(graph.network, from) {
    graph.has_endpoints(NetworkEdge(Int(step.edge)), from, step.to)
  }

  prove every network_edge, pair in graph.endpoints {
    if pair.0 == from {
      steps_from(graph.network, from).has(Step { from, to: u32(pair.1), edge: u32(network_edge) })
    }
  }
}

proof fn the_rest_stay_open(graph: Graph, is_closed: [Bool], kept: [NetworkEdge], open: [Int]) {
  require graph.are_left_open(kept, is_closed)
  require every edge, is_marked in is_closed { is_marked or not graph.is_closed(edge) }
  require open.size == kept.size, every at, edge in open { graph.is_same_edge(kept[at], edge) }
  claim are_increasing(open, graph.edge_count) and kept.size <= graph.network.edge_count
  claim every edge, is_marked in is_closed { open.has(edge) != is_marked }

  pigeonhole_in_range(kept, network_edge => Int(network_edge), 0, graph.network.edge_count)
}

proof fn kept_edges_are_the_same(before: Graph, after: Graph, kept: [NetworkEdge]) {
  require after.is_directed == before.is_directed, after.edge_count == before.edge_count
  require after.closure is some(closure)
    and closure.open.size == kept.size
    and every at, network_edge in kept {
      before.is_same_edge(network_edge, closure.open[at])
        and before.has_endpoints(network_edge, after.endpoints[at].0, after.endpoints[at].1)
        and length_of(before.lengths, Int(network_edge)) == length_of(after.lengths, at)
    }

  claim every step: Step {
    every length: Int {
      after.can_take(step, length)
        == (before.can_take(step, length) and not after.is_closed(step.edge))
    }
  }
}
