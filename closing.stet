// Closes some of a graph's edges, while every edge keeps its number.
//
// The network is made again from just the open edges, so a search spends nothing on closed ones.

part of betweenness

// The network's number for an edge, which is its position among the open ones. brandes/ knows no
// other. Here, a plain Int that's called `edge` is always the graph's number, which users see.
type NetworkEdge = distinct Int

// Both lists have the graph's numbers, in increasing order.
data Closure {
  closed: List<Int>,
  open: List<Int>,  // An edge's position in this is its NetworkEdge.
  hash: u64,        // This covers the graph's `listing_hash`, and the closed edges.
}

// A number that isn't an edge's.
pub data UnknownEdge { edge: Int }

UnknownEdge is Shown {
  fn text(self) -> Text { "can't close edge {@edge}, which isn't in the graph" }
}

// Returns this graph with these edges closed, as well as any that already were. No path uses a
// closed edge, and it scores 0. The list's order and its repeats make no difference.
pub fn Graph.with_closed(self, edges: [Int]) -> Graph fails UnknownEdge {
  claim match edges.find_where(edge => not (0 <= edge < @edge_count)) {
    some(at) => fails UnknownEdge { edge } and edge == edges[at]
    none => succeeds
  }

  claim if edges.is_empty() { succeeds and identical(result, self) }
  claim if succeeds {
    every edge: Int {
      result.is_closed(edge) == (@is_closed(edge) or edges.has(edge))
    }
  }

  // A search loses these edges and no others, and the rest keep their numbers, endpoints and
  // lengths.
  claim if succeeds {
    every step: Step {
      every length: Int {
        result.can_take(step, length) == (@can_take(step, length) and not edges.has(step.edge))
      }
    }
  }

  claim if succeeds {
    result.node_count == @node_count
      and result.edge_count == @edge_count
      and result.is_directed == @is_directed
      and result.listing_hash == @listing_hash
      and identical(result.demand, @demand)
  }

  claim never panics
  claim terminates

  if edges.is_empty() { return self }

  if edges.first_where(edge => not (0 <= edge < @edge_count)) is some(edge) {
    fail UnknownEdge { edge }
  }

  is_closed = @mark_closed(edges)
  closed = marked_edges(is_closed)
  hash = hash_closure(@listing_hash, closed)
  kept = @left_open(is_closed)
  open = kept.map(network_edge => @edge_of(network_edge))
  proof the_rest_stay_open(self, is_closed, kept, open)
  endpoints = @endpoints_of(kept)
  after = Graph {
    node_count: @node_count,
    edge_count: @edge_count,
    is_directed: @is_directed,
    network: connect(@node_count, endpoints, @is_directed),
    endpoints: proof_only(endpoints),
    lengths: @lengths.map(lengths => kept.map(network_edge => lengths[Int(network_edge)])),
    listing_hash: @listing_hash,
    demand: @demand,  // Sharing this by a Frozen would stop users from keeping a Graph in a const.
    closure: Closure { closed, open, hash },
  }

  proof kept_edges_are_the_same(self, after, kept)
  after
}

// Returns the numbers of the closed edges, in increasing order.
pub fn Graph.closed_edges(self) -> List<Int> {
  claim every edge: Int { result.has(edge) == @is_closed(edge) }
  claim are_increasing(result, @edge_count)

  if @closure is some(closure) { closure.closed } else { [] }
}

// Returns, for each edge, whether it's one of these or is already closed.
fn Graph.mark_closed(self, edges: [Int]) -> List<Bool> {
  proved require every edge in edges { 0 <= edge < @edge_count }
  claim result.size == @edge_count
  claim every edge, is_marked in result { is_marked == (@is_closed(edge) or edges.has(edge)) }

  var is_closed = List.filled(@edge_count, false)
  for edge in @closed_edges() + edges { is_closed[edge] = true }
  is_closed
}

fn marked_edges(is_marked: [Bool]) -> List<Int> {
  claim are_increasing(result, is_marked.size)
  claim every edge, mark in is_marked { result.has(edge) == mark }

  var edges = List<Int>()
  for edge, mark in is_marked {
    if mark { edges.push(edge) }
  }

  edges
}

// Returns the network's edges that aren't marked as closed, in order.
fn Graph.left_open(self, is_closed: [Bool]) -> List<NetworkEdge> {
  proved require is_closed.size == @edge_count
  claim @are_left_open(result, is_closed)

  var kept = List<NetworkEdge>()
  for network_edge in 0..NetworkEdge(@network.edge_count) {
    if not is_closed[@edge_of(network_edge)] { kept.push(network_edge) }
  }

  kept
}

// Returns the graph's number for one of the network's edges.
fn Graph.edge_of(self, network_edge: NetworkEdge) -> Int {
  proved require 0 <= Int(network_edge) < @network.edge_count

  if @closure is some(closure) { closure.open[Int(network_edge)] } else { Int(network_edge) }
}

// Turns the scores of the network's edges into those of the graph's.
fn Graph.by_edge(self, take scores: List<F64>) -> List<F64> {
  proved require scores.size == @network.edge_count
  claim result.size == @edge_count and identical(@open_scores(result), old scores)
  claim every edge, score in result {
    if @is_closed(edge) { score == 0.0 }
  }

  closure = @closure else return scores
  var numbered = List.filled(@edge_count, 0.0)
  for network_edge, edge in closure.open { numbered[edge] = scores[network_edge] }
  numbered
}

// Returns the endpoints of these edges. An undirected edge may have them swapped.
fn Graph.endpoints_of(self, wanted: [NetworkEdge]) -> List<(Int, Int)> {
  proved require every network_edge in wanted { 0 <= Int(network_edge) < @network.edge_count }
  claim result.size == wanted.size
  claim every at, (from, to) in result { @has_endpoints(wanted[at], from, to) }

  // This is written to in no order, so it's kept small.
  var endpoints = List.filled(@network.edge_count, (u32(0), u32(0)))
  for from in 0..@node_count {
    // An edge is right once its first node has been seen. Its second can only swap its endpoints.
    invariant every network_edge, pair in endpoints {
      if @endpoints[network_edge].0 < from {
        @has_endpoints(NetworkEdge(network_edge), pair.0, pair.1)
      }
    }

    network_edges = @network.out_edges(from)
    proof a_node_lists_its_edges(self, u32(from))
    for at, to in @network.successors(from) {
      invariant every network_edge, pair in endpoints {
        if @endpoints[network_edge].0 < from
            or any i in 0..at { network_edges[i] == network_edge } {
          @has_endpoints(NetworkEdge(network_edge), pair.0, pair.1)
        }
      }

      endpoints[network_edges[at]] = (u32(from), to)
    }
  }

  wanted.map(network_edge => {
    (from, to) = endpoints[Int(network_edge)]
    (Int(from), Int(to))
  })
}

// Saved batches hold this hash, so changing it would stop them from being resumed.
fn hash_closure(listing_hash: u64, closed: [Int]) -> u64 {
  claim result == hash_of(closure_words(listing_hash, closed))

  var hash = WordHash.new()
  hash.add(listing_hash)
  hash.add_each(closed, edge => u64.wrap(edge))
  hash.digest()
}
