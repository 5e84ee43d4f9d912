// What the claims hold a graph's raw scores to.

part of betweenness

// The scores are the credit for the shortest paths from these sources, or half of it if the graph
// is undirected and has no demand.
spec fn Graph.has_raw_scores(self, sources: [Int], raw: Scores) -> Bool {
  open = @open_scores(raw.edges)
  any total: Credit {
    total.is_from(@network, @lengths, @demand, sources)
      and (if @demand is none {
        raw.stranded == 0.0
      } else {
        identical(raw.stranded, total.stranded)
      })
      and if @is_directed or @demand is not none {
        identical(raw.nodes, total.nodes) and identical(open, total.edges)
      } else {
        is_multiple(raw.nodes, total.nodes, 0.5) and is_multiple(open, total.edges, 0.5)
      }
  }
}

// A closed edge scores exactly 0, and so does whatever no shortest path from the sources crosses.
spec fn Graph.has_earned(self, sources: [Int], scores: Scores) -> Bool {
  scores.edges.size == @edge_count
    and (every edge, score in scores.edges {
      if @is_closed(edge) { score == 0.0 }
    })
    and (every node, score in scores.nodes {
      score == 0.0 or is_node_crossed(@network, @lengths, sources, node)
    })
    and every network_edge in 0..@network.edge_count {
      scores.edges[@edge_of(NetworkEdge(network_edge))] == 0.0
        or is_edge_crossed(@network, @lengths, sources, network_edge)
    }
}
