// What the claims hold a new graph to.

part of betweenness

spec fn is_graph(node_count: Int, edges: [(Int, Int)], lengths: [Int]?) -> Bool {
  0 <= node_count <= max_size
    and edges.size <= max_size
    and every (from, to) in edges { 0 <= from < node_count and 0 <= to < node_count }
    and if lengths is some(given) { given.size == edges.size and given.all(length => length > 0) }
}

// The graph has these nodes and lengths, and a search can take these edges and no others: forward,
// and also backward if it's undirected. Its hash covers all of them.
spec fn Graph.is_made_of(self, node_count: Int, edges: [(Int, Int)], lengths: [Int]?) -> Bool {
  @node_count == node_count
    and @edge_count == edges.size
    and identical(@lengths, lengths)
    and @demand is none
    and @closure is none
    and @listing_hash == hash_of(edge_words(edges, lengths))
    and has_edges(@network, edges, @is_directed)
}

spec fn has_edges(network: Network, edges: [(Int, Int)], is_directed: Bool) -> Bool {
  network.edge_count == edges.size and every step: Step {
    is_edge(network, step) == is_listed_step(edges, is_directed, step)
  }
}

spec fn is_listed_step(edges: [(Int, Int)], is_directed: Bool, step: Step) -> Bool {
  (from, to) = edges.get(step.edge) else return false
  (step.from == from and step.to == to) or (not is_directed and step.from == to and step.to == from)
}

// Each edge's endpoints and length have their own places here, however many edges there are.
spec fn edge_words(edges: [(Int, Int)], lengths: [Int]?) -> [u64] {
  (from, to) = edges.last() else return []
  edge = edges.size - 1
  edge_words(edges[..edge], lengths)
    + [u64.wrap(from), u64.wrap(to), u64.wrap(length_of(lengths, edge))]
}
