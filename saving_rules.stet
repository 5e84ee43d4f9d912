// What the claims hold a save to.

part of betweenness

spec fn SavedBatch.is_of_either_kind(self) -> Bool {
  @has_right_checksum() or @is_from_before_checksums()
}

spec fn SavedBatch.has_right_checksum(self) -> Bool {
  @graph.hash is some(graph_hash)
    and @graph.edges_hash is none
    and @checksum is some(checksum)
    and checksum == hash_of(@words(graph_hash))
}

spec fn SavedBatch.is_from_before_checksums(self) -> Bool {
  @graph.hash is none and @graph.edges_hash is not none and @checksum is none and @demand is none
}

spec fn SavedBatch.source_nodes(self) -> [Int] { @sources.map(source => Int(source)) }

// All that a save says, with each value in its own place.
spec fn SavedBatch.words(self, graph_hash: SavedHash) -> [u64] {
  opaque

  direction: u64 = if @graph.is_directed { 1 } else { 0 }
  header = [
    direction,
    u64.wrap(Int(@graph.node_count)),
    u64.wrap(Int(@graph.edge_count)),
    u64(graph_hash),
    u64.wrap(@sources.size),
  ]

  header
    + @sources.map(source => u64.wrap(Int(source)))
    + @raw.nodes.map(score => score.bits())
    + @raw.edges.map(score => score.bits())
    + @demand_words()
}

spec fn SavedBatch.demand_words(self) -> [u64] {
  given = @demand else return []
  [
    u64(given.hash),
    u64.wrap(Int(given.origin_count)),
    given.total_trips.bits(),
    @raw.stranded.bits(),
  ]
}

// A source starts fewer than n pairs, each worth at most 1. Under a demand, it starts at most all
// of the trips. Twice that leaves room for rounding.
spec fn SavedBatch.makes_sense(self) -> Bool {
  scores = @raw.nodes + @raw.edges
  node_count = Int(@graph.node_count)
  @raw.nodes.size == node_count
    and @raw.edges.size == Int(@graph.edge_count)
    and are_distinct_nodes(@source_nodes(), node_count)
    and match @demand {
      none => @raw.stranded.bits() == 0
        and every score in scores { 0.0 <= score <= 2.0 * F64(@sources.size) * F64(node_count) }
      some(given) => @sources.size <= Int(given.origin_count) <= node_count
        and 0.0 <= given.total_trips <= F64.max_value()
        and every score in scores + [@raw.stranded] {
          0.0 <= score <= 2.0 * F64(@sources.size) * max(given.total_trips, 1.0)
        }
    }
}

spec fn SavedBatch.is_record_of(self, batch: Batch) -> Bool {
  @graph.is_record_of(batch.graph)
    and identical(@raw, batch.raw)
    and match (@demand, batch.demand) {
      (some(given), some(summary)) => given.hash == summary.hash
        and Int(given.origin_count) == summary.origin_count
        and identical(given.total_trips, summary.total_trips)
      (none, none) => true
      else => false
    }
    and every node: Int { @source_nodes().has(node) == batch.has_source(node) }
}

spec fn SavedGraph.is_record_of(self, graph: Fingerprint) -> Bool {
  @is_directed == graph.is_directed
    and Int(@node_count) == graph.node_count
    and Int(@edge_count) == graph.edge_count
    and if @hash is some(hash) { hash == graph.edges_hash } else { @edges_hash == graph.edges_hash }
}
