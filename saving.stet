// Lets a batch be written as JSON or bytes, to resume a run or send it between machines.

part of betweenness

pub Batch is StandIn {
  fn stand_in(self) -> SavedBatch {
    claim result.is_record_of(self) and are_distinct_nodes(result.sources, @graph.node_count)
    claim never panics

    sources = List.filled_by(@is_source.size, node => node).filter(node => @is_source[node])
    SavedBatch { graph: @graph, sources, raw: @raw }
  }

  rejection = "must have distinct nodes as sources, and a score for each node and edge, "
    + "from 0 to twice the number of sources times the number of nodes"

  fn from_stand_in(take saved: SavedBatch) -> Batch? {
    claim (result is not none) == (old saved).makes_sense()
    claim if result is some(batch) { (old saved).is_record_of(batch) }
    claim never panics
    claim terminates

    SavedBatch { graph, sources, raw } = take saved
    max_score = 2.0 * F64(sources.size) * F64(graph.node_count)
    if not are_scores(raw.nodes, graph.node_count, max_score) { return none }
    if not are_scores(raw.edges, graph.edge_count, max_score) { return none }
    is_source = mark_sources(sources, graph.node_count) catch _ { return none }
    Batch { raw, is_source, graph }
  }
}

pub data SavedBatch { graph: Fingerprint, sources: List<Int>, raw: Scores }
SavedBatch is Json { is_saved = true }
SavedBatch is Bytes

fn are_scores(scores: [F64], count: Size, max_score: F64) -> Bool {
  scores.size == count and scores.all(score => 0.0 <= score <= max_score)
}

// A source starts fewer than n pairs, each worth at most 1. Twice that leaves room for rounding.
spec fn SavedBatch.makes_sense(self) -> Bool {
  scores = @raw.nodes + @raw.edges
  @raw.nodes.size == @graph.node_count
    and @raw.edges.size == @graph.edge_count
    and are_distinct_nodes(@sources, @graph.node_count)
    and every score in scores {
      0.0 <= score <= 2.0 * F64(@sources.size) * F64(@graph.node_count)
    }
}

spec fn SavedBatch.is_record_of(self, batch: Batch) -> Bool {
  @graph == batch.graph
    and identical(@raw, batch.raw)
    and every node: Int { @sources.has(node) == batch.has_source(node) }
}
