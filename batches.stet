// Splits a run into batches of sources, which can be scored apart and added together.

part of betweenness

// The scores that come from some of a graph's sources. It records which, so that none of them can
// be counted twice.
pub type Batch {
  // The credit for the paths that start at these sources. An undirected pair is worth a half from
  // each of its ends, so a batch of every node has the graph's exact scores. Under a demand, it's
  // the credit for the trips that start at them.
  pub readonly raw: Scores,
  is_source: List<Bool>,
  graph: Fingerprint,
  demand: DemandSummary? = none,
}
  where raw.nodes.size == graph.node_count,
    raw.edges.size == graph.edge_count,
    is_source.size == graph.node_count
  // However it was made, added up or loaded, a batch with no sources has no credit.
  claim @is_source.has(true)
    or ((every score in @raw.nodes { score == 0.0 }) and every score in @raw.edges { score == 0.0 })
  claim @is_source.has(true) or @raw.stranded == 0.0

// A store's rules compare its rows, so without this they couldn't cover one that holds a batch.
pub Batch is Equal

// Tells one graph's batches from another's. `edges_hash` covers each edge's endpoints and length,
// in order, and despite its name, which edges are closed. It's the graph's `listing_hash` if none
// is, and otherwise its closure's `hash`.
pub data Fingerprint { is_directed: Bool, node_count: Size, edge_count: Size, edges_hash: u64 }

// The hash tells one demand's batches from another's, and an estimate needs the rest.
data DemandSummary { hash: u64, origin_count: Size, total_trips: F64 }

pub type BatchError =
  | unknown_source(Int)
  | repeated_source(Int)
  | different_graph
  | not_an_origin(Int)
  | different_demand

BatchError is Shown {
  fn text(self) -> Text {
    match self {
      :unknown_source(node) => "source {node} isn't a node of the graph"
      :repeated_source(node) => "source {node} would be counted twice"
      :different_graph => "the batch was made from a different graph"
      :not_an_origin(node) => "source {node} starts no trips to other nodes"
      :different_demand => "the batch was made under a different demand"
    }
  }
}

// Scores the paths that start at `sources`, with one search for each. Their order doesn't matter,
// even to the rounding. Under a demand, they have to be origins.
pub fn Graph.batch(self, sources: [Int]) -> Batch fails BatchError {
  claim succeeds
    == (are_distinct_nodes(sources, @node_count) and every source in sources { @is_origin(source) })
  claim if succeeds { identical(result.demand, @demand_summary()) }
  claim if succeeds {
    every node: Int { result.has_source(node) == sources.has(node) }
  }

  claim if succeeds {
    result.is_of(self) and @has_raw_scores(sources.sorted(), result.raw)
  }

  claim if succeeds { @has_earned(sources, result.raw) }

  claim if succeeds {
    Search.new.calls.size == 1 and Search.find.calls.size == sources.size
  }

  claim never panics
  claim terminates

  is_source = mark_sources(sources, @node_count)
  if @demand is not none and sources.first_where(node => not @is_origin(node)) is some(node) {
    fail :not_an_origin(node)
  }

  raw = @raw_scores(sources.sorted())
  Batch { raw, is_source, graph: @fingerprint(), demand: @demand_summary() }
}

// Returns the origins that aren't sources of `batch`, in order. They're what's left of a full run.
pub fn Graph.remaining_sources(self, batch: Batch) -> List<Int> fails BatchError {
  claim succeeds == batch.is_of(self)
  claim if succeeds {
    every node: Int {
      result.has(node) == (@is_origin(node) and not batch.has_source(node))
    }
  }

  claim never panics
  claim terminates

  if batch.graph != @fingerprint() { fail :different_graph }
  if batch.demand?.hash != @demand?.hash { fail :different_demand }
  @origins().filter(node => not batch.has_source(node))
}

pub fn Batch.has_source(self, node: Int) -> Bool {
  0 <= node < @is_source.size and @is_source[node]
}

pub fn Batch.source_count(self) -> Size { @is_source.count(is_source => is_source) }

// Adds in another batch of the same graph and demand, which has to have none of this one's sources.
pub fn Batch.add(edit self, other: Batch) fails BatchError {
  claim succeeds
    == (old @graph == other.graph
      and have_one_demand(old self, other)
      and are_disjoint(old self, other))
  claim if fails { identical(self, old self) }
  claim @graph == old @graph and identical(@demand, old @demand)
  claim if succeeds {
    every node: Int {
      @has_source(node) == ((old self).has_source(node) or other.has_source(node))
    }
  }

  claim if succeeds {
    is_sum(@raw.nodes, old @raw.nodes, other.raw.nodes)
      and is_sum(@raw.edges, old @raw.edges, other.raw.edges)
      and identical(@raw.stranded, old @raw.stranded + other.raw.stranded)
  }

  claim never panics
  claim terminates

  if @graph != other.graph { fail :different_graph }
  if @demand?.hash != other.demand?.hash { fail :different_demand }
  for node in 0..@is_source.size {
    if @is_source[node] and other.is_source[node] { fail :repeated_source(node) }
  }

  for node, is_source in other.is_source { @is_source[node] = @is_source[node] or is_source }
  add_each(edit @raw.nodes, other.raw.nodes)
  add_each(edit @raw.edges, other.raw.edges)
  @raw.stranded += other.raw.stranded
}

// Returns, for each node, whether it's one of the sources.
fn mark_sources(sources: [Int], node_count: Size) -> List<Bool> fails BatchError {
  claim succeeds == are_distinct_nodes(sources, node_count)
  claim if succeeds {
    every node: Int {
      sources.has(node) == (0 <= node < result.size and result[node])
    }
  }

  var is_source = List.filled(node_count, false)
  for source in sources {
    if not (0 <= source < node_count) { fail :unknown_source(source) }
    if is_source[source] { fail :repeated_source(source) }
    is_source[source] = true
  }

  is_source
}

fn add_each(edit totals: [F64], more: [F64]) {
  require totals.size == more.size

  for at, score in more { totals[at] += score }
}

fn Graph.fingerprint(self) -> Fingerprint {
  Fingerprint {
    is_directed: @is_directed,
    node_count: @node_count,
    edge_count: @edge_count,
    edges_hash: @closure?.hash else @listing_hash,
  }
}

fn Graph.demand_summary(self) -> DemandSummary? {
  claim match @demand {
    some(given) => result is some(summary)
      and summary.hash == given.hash
      and summary.origin_count == given.is_origin.count_of(true)
      and identical(summary.total_trips, given.total_trips)
    none => result is none
  }

  given = try @demand
  origin_count = given.is_origin.count(is_origin => is_origin)
  DemandSummary { hash: given.hash, origin_count, total_trips: given.total_trips }
}
