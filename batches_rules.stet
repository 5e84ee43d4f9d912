// What the claims hold a batch to.

part of betweenness

pub spec fn Batch.is_of(self, graph: Graph) -> Bool {
  @graph.is_directed == graph.is_directed
    and @graph.node_count == graph.node_count
    and @graph.edge_count == graph.edge_count
    and @graph.edges_hash == (graph.closure?.hash else graph.listing_hash)
    and match (@demand, graph.demand) {
      (some(summary), some(given)) => summary.hash == given.hash
      (none, none) => true
      else => false
    }
}

// Either neither has a demand, or their demands have the same hash.
spec fn have_one_demand(a: Batch, b: Batch) -> Bool {
  if a.demand is some(first) and b.demand is some(second) { return first.hash == second.hash }
  a.demand is none and b.demand is none
}

spec fn are_distinct_nodes(nodes: [Int], node_count: Int) -> Bool {
  every i in 0..nodes.size {
    0 <= nodes[i] < node_count and every j in 0..i { nodes[j] != nodes[i] }
  }
}

spec fn are_disjoint(a: Batch, b: Batch) -> Bool {
  every node: Int { not (a.has_source(node) and b.has_source(node)) }
}

spec fn is_sum(total: [F64], a: [F64], b: [F64]) -> Bool {
  total.size == a.size
    and total.size == b.size
    and every i in 0..total.size { identical(total[i], a[i] + b[i]) }
}
