// Closes some of a graph's edges, while every edge keeps its number.
//
// The network is made again from just the open edges, so a search spends nothing on closed ones.

part of betweenness

// Both lists have edges' numbers, in increasing order.
data Closure {
  closed: List<Int>,
  open: List<Int>,  // The network numbers its edges by their places in this.
  hash: u64,        // A batch has this in place of the graph's `edges_hash`.
}

// A number that isn't an edge's.
pub data UnknownEdge { edge: Int }

UnknownEdge is Shown {
  fn text(self) -> Text { "can't close edge {@edge}, which isn't in the graph" }
}

// Returns this graph with these edges closed, as well as any that already were. No path uses a
// closed edge, and it scores 0. The list's order and its repeats make no difference.
pub fn Graph.with_closed(self, edges: [Int]) -> Graph fails UnknownEdge {
  if edges.is_empty() { return self }

  var is_closed = List.filled(@edge_count, false)
  for edge in edges + @closed_edges() {
    if not (0 <= edge < @edge_count) { fail UnknownEdge { edge } }
    is_closed[edge] = true
  }

  closed = places_where(@edge_count, edge => is_closed[edge])
  hash = hash_closure(@edges_hash, closed)
  kept = places_where(@network.edge_count, at => not is_closed[@number_of(at)])
  Graph {
    node_count: @node_count,
    edge_count: @edge_count,
    is_directed: @is_directed,
    network: connect(@node_count, ends_of(@network, kept), @is_directed),
    lengths: @lengths.map(lengths => kept.map(at => lengths[at])),
    edges_hash: @edges_hash,
    demand: @demand,  // Sharing this by a Frozen would stop users from keeping a Graph in a const.
    closure: Closure { closed, open: kept.map(at => @number_of(at)), hash },
  }
}

// Returns the numbers of the closed edges, in increasing order.
pub fn Graph.closed_edges(self) -> List<Int> {
  if @closure is some(closure) { closure.closed } else { [] }
}

// Returns the graph's number for one of the network's edges.
fn Graph.number_of(self, place: Int) -> Int {
  if @closure is some(closure) { closure.open[place] } else { place }
}

// Turns the scores of the network's edges into those of the graph's.
fn Graph.by_number(self, take scores: List<F64>) -> List<F64> {
  closure = @closure else return scores
  var numbered = List.filled(@edge_count, 0.0)
  for place, edge in closure.open { numbered[edge] = scores[place] }
  numbered
}

// Returns the ends of these edges of the network. An undirected edge may have them swapped.
fn ends_of(network: Network, places: [Int]) -> List<(Int, Int)> {
  // This is written to in no order, so it's kept small.
  var ends = List.filled(network.edge_count, (u32(0), u32(0)))
  for from in 0..network.graph.node_count {
    edges = network.out_edges(from)
    for at, to in network.successors(from) { ends[edges[at]] = (u32(from), to) }
  }

  places.map(at => (Int(ends[at].0), Int(ends[at].1)))
}

fn places_where(count: Size, is_wanted: pure fn(Int) -> Bool) -> List<Int> {
  var places = List<Int>()
  for place in 0..count {
    if is_wanted(place) { places.push(place) }
  }

  places
}

// Saved batches hold this hash, so changing it would stop them from being resumed.
fn hash_closure(edges_hash: u64, closed: [Int]) -> u64 {
  var hash = WordHash.new()
  hash.add(edges_hash)
  hash.add_each(closed, edge => u64(edge))
  hash.digest()
}
