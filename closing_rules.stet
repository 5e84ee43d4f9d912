// What the claims hold a closure to, and the lemmas that prove them.

part of betweenness

// Each edge is in just one of the two lists.
spec fn Closure.splits(self, edge_count: Int) -> Bool {
  are_increasing(@closed, edge_count)
    and are_increasing(@open, edge_count)
    and every edge in 0..edge_count { @closed.has(edge) != @open.has(edge) }
}

spec fn are_increasing(numbers: [Int], limit: Int) -> Bool {
  every at, number in numbers {
    0 <= number < limit and every earlier in 0..at { numbers[earlier] < number }
  }
}

spec fn Graph.is_closed(self, edge: Int) -> Bool {
  @closure is some(closure) and closure.closed.has(edge)
}

// Whether the network's edge at this place is the graph's edge with this number.
spec fn Graph.is_place_of(self, place: Int, edge: Int) -> Bool {
  if @closure is some(closure) { closure.open.get(place) == edge } else { place == edge }
}

// The network's edge at this place leads from one of these nodes to the other.
spec fn Graph.has_endpoints(self, place: Int, from: Int, to: Int) -> Bool {
  (first, second) = @endpoints.get(place) else return false
  (from == first and to == second) or (not @is_directed and from == second and to == first)
}

// A search can take this step, at this length. The step has the graph's number for its edge.
spec fn Graph.can_take(self, step: Step, length: Int) -> Bool {
  opaque

  any place: u32 {
    is_edge(@network, Step { ..step, edge: place })
      and @is_place_of(place, step.edge)
      and length_of(@lengths, place) == length
  }
}

// The scores of the open edges, by the network's numbers.
spec fn Graph.open_scores(self, scores: [F64]) -> [F64] {
  closure = @closure else return scores
  closure.open.map(edge => scores.get(edge) else 0.0)
}

spec fn closure_words(listing_hash: u64, closed: [Int]) -> [u64] {
  [listing_hash] + closed.map(edge => u64.wrap(edge))
}

proof fn a_node_lists_its_edges(graph: Graph, from: u32) {
  require from < graph.node_count
  claim graph.network.out_edges(from).size == graph.network.successors(from).size
  claim every at, place in graph.network.out_edges(from) {
    graph.has_endpoints(place, from, graph.network.successors(from)[at])
  }

  claim every place, pair in graph.endpoints {
    if pair.0 == from {
      any edge in graph.network.out_edges(from) { edge == place }
    }
  }

  prove every step in steps_from(graph.network, from) {
    graph.has_endpoints(step.edge, from, step.to)
  }

  prove every place, pair in graph.endpoints {
    if pair.0 == from {
      steps_from(graph.network, from).has(Step { from, to: u32(pair.1), edge: u32(place) })
    }
  }
}

proof fn the_rest_stay_open(graph: Graph, is_closed: [Bool], kept: [Int], open: [Int]) {
  require is_closed.size == graph.edge_count, are_increasing(kept, graph.network.edge_count)
  require every edge, is_marked in is_closed { is_marked or not graph.is_closed(edge) }
  require every place in 0..graph.network.edge_count {
    kept.has(place) != is_closed[graph.number_of(place)]
  }

  require open.size == kept.size, every at, edge in open { graph.is_place_of(kept[at], edge) }
  claim are_increasing(open, graph.edge_count) and kept.size <= graph.network.edge_count
  claim every edge, is_marked in is_closed { open.has(edge) != is_marked }

  pigeonhole_in_range(kept, place => place, 0, graph.network.edge_count)
}

proof fn kept_edges_are_the_same(before: Graph, after: Graph, kept: [Int]) {
  require after.is_directed == before.is_directed, after.edge_count == before.edge_count
  require after.closure is some(closure)
    and closure.open.size == kept.size
    and every at, place in kept {
      before.is_place_of(place, closure.open[at])
        and before.has_endpoints(place, after.endpoints[at].0, after.endpoints[at].1)
        and length_of(before.lengths, place) == length_of(after.lengths, at)
    }

  claim every step: Step {
    every length: Int {
      after.can_take(step, length)
        == (before.can_take(step, length) and not after.is_closed(step.edge))
    }
  }
}
