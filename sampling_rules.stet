// What the claims hold an estimate to.

part of betweenness

// Under a demand, a batch only knows how many origins there are. Without one, every node is one.
spec fn Batch.has_every_origin(self) -> Bool {
  match @demand {
    some(summary) => @is_source.count_of(true) == summary.origin_count
    none => every node in 0..@raw.nodes.size { @has_source(node) }
  }
}

// Each of k sources stands for n/k of the n origins, which are all of the nodes if there's no
// demand.
spec fn Batch.stands_for(self, whole: Scores) -> Bool {
  n = if @demand is some(summary) { summary.origin_count } else { @graph.node_count }
  k = @is_source.count_of(true)
  if k == n { return identical(whole, @raw) }
  is_multiple(whole.nodes, @raw.nodes, F64(n) / F64(k))
    and is_multiple(whole.edges, @raw.edges, F64(n) / F64(k))
    and identical(whole.stranded, @raw.stranded * (F64(n) / F64(k)))
}
