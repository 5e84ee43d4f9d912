// Makes a graph from a list of edges, or says what's wrong with it.

part of betweenness

// The most nodes, and the most edges, that lib/graph can hold.
pub const max_size = 1 << 30

pub type GraphError =
  | bad_node_count(Int)
  | too_many_edges(Int)
  | unknown_node(edge: Int, node: Int)
  | wrong_length_count(edges: Int, lengths: Int)
  | bad_length(edge: Int, length: Int)

GraphError is Shown {
  fn text(self) -> Text {
    match self {
      :bad_node_count(count) => "a graph has 0 to {max_size} nodes, not {count}"
      :too_many_edges(count) => "a graph has at most {max_size} edges, not {count}"
      :unknown_node(edge, node) => "edge {edge} ends at node {node}, which isn't in the graph"
      :wrong_length_count(edges, lengths) => "{edges} edges were given, but {lengths} lengths"
      :bad_length(edge, length) => "edge {edge} has length {length}, which isn't positive"
    }
  }
}

// Makes a graph in which each edge leads from its first node to its second. `lengths` has a
// positive length for each edge. Without it, every edge has length 1.
pub fn Graph.directed(node_count: Int, edges: [(Int, Int)], lengths: [Int]? = none) -> Graph
    fails GraphError {
  claim succeeds == is_graph(node_count, edges, lengths)
  claim if succeeds {
    result.is_directed and result.is_made_of(node_count, edges, lengths)
  }

  claim never panics
  claim terminates

  build(node_count, edges, lengths, is_directed: true)
}

// Like `directed`, but each edge leads both ways. List an edge once, since listing it in each
// direction makes two parallel edges.
pub fn Graph.undirected(node_count: Int, edges: [(Int, Int)], lengths: [Int]? = none) -> Graph
    fails GraphError {
  claim succeeds == is_graph(node_count, edges, lengths)
  claim if succeeds {
    not result.is_directed and result.is_made_of(node_count, edges, lengths)
  }

  claim never panics
  claim terminates

  build(node_count, edges, lengths, is_directed: false)
}

fn build(node_count: Int, edges: [(Int, Int)], lengths: [Int]?, is_directed: Bool) -> Graph
    fails GraphError {
  claim succeeds == is_graph(node_count, edges, lengths)
  claim if succeeds {
    result.is_directed == is_directed and result.is_made_of(node_count, edges, lengths)
  }

  if not (0 <= node_count <= max_size) { fail :bad_node_count(node_count) }
  if edges.size > max_size { fail :too_many_edges(edges.size) }
  for edge, (from, to) in edges {
    if not (0 <= from < node_count) { fail :unknown_node(edge, from) }
    if not (0 <= to < node_count) { fail :unknown_node(edge, to) }
  }

  if lengths is some(given) {
    if given.size != edges.size { fail :wrong_length_count(edges.size, given.size) }
    if given.find_where(length => length <= 0) is some(edge) { fail :bad_length(edge, given[edge]) }
  }

  network = connect(node_count, edges, is_directed)
  listing_hash = hash_edges(edges, lengths)
  Graph {
    node_count,
    edge_count: edges.size,
    is_directed,
    network,
    endpoints: proof_only(edges),
    lengths,
    listing_hash,
  }
}

fn connect(node_count: Size, edges: [(Int, Int)], is_directed: Bool) -> Network {
  proved require is_graph(node_count, edges, none)
  claim result.graph.node_count == node_count and has_edges(result, edges, is_directed)
  claim is_searchable(result, none)

  built = if is_directed {
    Network.from_edges(node_count, edges)
  } else {
    Network.undirected(node_count, edges)
  }

  network = built else panic("the sizes and the edges were already checked")

  // This is proved never to fail, but that takes a proof about lib/graph's code, which an importer
  // would otherwise have to repeat.
  if network.graph.targets.size > 2 * edges.size { panic("an edge is listed at most twice") }
  network
}

// Saved batches hold this hash, so changing it would stop them from being resumed.
fn hash_edges(edges: [(Int, Int)], lengths: [Int]?) -> u64 {
  proved require every (from, to) in edges { from >= 0 and to >= 0 }
  proved require if lengths is some(given) {
    given.size == edges.size and given.all(length => length > 0)
  }

  claim result == hash_of(edge_words(edges, lengths))

  var hash = WordHash.new()
  for edge, (from, to) in edges {
    invariant hash.words == edge_words(edges[..edge], lengths)

    hash.add(u64(from))
    hash.add(u64(to))
    hash.add(u64(if lengths is some(given) { given[edge] } else { 1 }))
  }

  hash.digest()
}
