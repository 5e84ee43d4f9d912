// Scores a graph from some of its sources, or from all of them. brandes/ does the searching.

part of betweenness

// Returns the exact scores, which takes a search from every origin.
//
// Each pair of nodes that has a path is worth 1, which its shortest paths share equally. A path
// gives its share to each of its edges, and to each of its nodes but the two ends. In a directed
// graph, a to b and b to a are two pairs, and in an undirected graph they're one. Under a demand, a
// pair is worth its trips, which have a direction in any graph.
pub fn Graph.scores(self, scale: Scale = :unnormalized) -> Scores {
  claim result.nodes.size == @node_count and result.edges.size == @edge_count
  claim any raw: Scores {
    @has_raw_scores(@origins(), raw)
      and result.is_scaled(raw, scale, @is_directed, @demand?.total_trips)
  }

  claim @has_earned(@origins(), result)
  claim Search.new.calls.size == 1 and Search.find.calls.size == @origins().size
  claim never panics
  claim terminates

  @raw_scores(@origins()).on_scale(scale, @is_directed, @demand?.total_trips)
}

fn Graph.raw_scores(self, sources: [Int]) -> Scores {
  proved require every source in sources { 0 <= source < @node_count }
  claim @has_raw_scores(sources, result)
  claim @has_earned(sources, result)
  claim Search.new.calls.size == 1 and Search.find.calls.size == sources.size

  total = credit.from_sources(@network, @lengths, @demand, sources)
  scores = Scores { nodes: total.nodes, edges: @by_edge(total.edges), stranded: total.stranded }

  // The prover can find this, but slowly, and each importer repeats the proof.
  prove @has_earned(sources, scores)

  // An undirected pair is found from both of its ends, so each end accounts for half. A trip is
  // only found from its start.
  if @is_directed or @demand is not none { scores } else { scores.times(0.5) }
}
