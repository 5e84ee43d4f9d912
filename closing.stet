// Closes some of a graph's edges, while every edge keeps its number.
//
// The network is made again from just the open edges, so a search spends nothing on closed ones.

part of betweenness

// Both lists have edges' numbers, in increasing order.
data Closure {
  closed: List<Int>,
  open: List<Int>,  // The network numbers its edges by their places in this.
  hash: u64,        // A batch has this in place of the graph's `listing_hash`.
}

// A number that isn't an edge's.
pub data UnknownEdge { edge: Int }

UnknownEdge is Shown {
  fn text(self) -> Text { "can't close edge {@edge}, which isn't in the graph" }
}

// Returns this graph with these edges closed, as well as any that already were. No path uses a
// closed edge, and it scores 0. The list's order and its repeats make no difference.
pub fn Graph.with_closed(self, edges: [Int]) -> Graph fails UnknownEdge {
  claim match edges.find_where(edge => not (0 <= edge < @edge_count)) {
    some(at) => fails UnknownEdge { edge } and edge == edges[at]
    none => succeeds
  }

  claim if edges.is_empty() { succeeds and identical(result, self) }
  claim if succeeds {
    every edge: Int {
      result.is_closed(edge) == (@is_closed(edge) or edges.has(edge))
    }
  }

  // A search loses these edges and no others, and the rest keep their numbers, endpoints and
  // lengths.
  claim if succeeds {
    every step: Step {
      every length: Int {
        result.can_take(step, length) == (@can_take(step, length) and not edges.has(step.edge))
      }
    }
  }

  claim if succeeds {
    result.node_count == @node_count
      and result.edge_count == @edge_count
      and result.is_directed == @is_directed
      and result.listing_hash == @listing_hash
      and identical(result.demand, @demand)
  }

  claim never panics
  claim terminates

  if edges.is_empty() { return self }

  if edges.first_where(edge => not (0 <= edge < @edge_count)) is some(edge) {
    fail UnknownEdge { edge }
  }

  is_closed = @mark_closed(edges)
  closed = places_where(is_closed)
  hash = hash_closure(@listing_hash, closed)
  kept = places_where(List.filled_by(@network.edge_count, at => not is_closed[@number_of(at)]))
  open = kept.map(at => @number_of(at))
  proof the_rest_stay_open(self, is_closed, kept, open)
  endpoints = @endpoints_of(kept)
  after = Graph {
    node_count: @node_count,
    edge_count: @edge_count,
    is_directed: @is_directed,
    network: connect(@node_count, endpoints, @is_directed),
    endpoints: proof_only(endpoints),
    lengths: @lengths.map(lengths => kept.map(at => lengths[at])),
    listing_hash: @listing_hash,
    demand: @demand,  // Sharing this by a Frozen would stop users from keeping a Graph in a const.
    closure: Closure { closed, open, hash },
  }

  proof kept_edges_are_the_same(self, after, kept)
  after
}

// Returns the numbers of the closed edges, in increasing order.
pub fn Graph.closed_edges(self) -> List<Int> {
  claim every edge: Int { result.has(edge) == @is_closed(edge) }
  claim are_increasing(result, @edge_count)

  if @closure is some(closure) { closure.closed } else { [] }
}

// Returns, for each edge, whether it's one of these or is already closed.
fn Graph.mark_closed(self, edges: [Int]) -> List<Bool> {
  proved require every edge in edges { 0 <= edge < @edge_count }
  claim result.size == @edge_count
  claim every edge, is_marked in result { is_marked == (@is_closed(edge) or edges.has(edge)) }

  var is_closed = List.filled(@edge_count, false)
  for edge in @closed_edges() + edges { is_closed[edge] = true }
  is_closed
}

// Returns the graph's number for one of the network's edges.
fn Graph.number_of(self, place: Int) -> Int {
  proved require 0 <= place < @network.edge_count

  if @closure is some(closure) { closure.open[place] } else { place }
}

// Turns the scores of the network's edges into those of the graph's.
fn Graph.by_number(self, take scores: List<F64>) -> List<F64> {
  proved require scores.size == @network.edge_count
  claim result.size == @edge_count and identical(@open_scores(result), old scores)
  claim every edge, score in result {
    if @is_closed(edge) { score == 0.0 }
  }

  closure = @closure else return scores
  var numbered = List.filled(@edge_count, 0.0)
  for place, edge in closure.open { numbered[edge] = scores[place] }
  numbered
}

// Returns the endpoints of these edges of the network. An undirected edge may have them swapped.
fn Graph.endpoints_of(self, places: [Int]) -> List<(Int, Int)> {
  proved require every place in places { 0 <= place < @network.edge_count }
  claim result.size == places.size
  claim every at, (from, to) in result { @has_endpoints(places[at], from, to) }

  // This is written to in no order, so it's kept small.
  var endpoints = List.filled(@network.edge_count, (u32(0), u32(0)))
  for from in 0..@node_count {
    // An edge is right once its first node has been seen. Its second can only swap its endpoints.
    invariant every place, pair in endpoints {
      if @endpoints[place].0 < from { @has_endpoints(place, pair.0, pair.1) }
    }

    edges = @network.out_edges(from)
    proof a_node_lists_its_edges(self, u32(from))
    for at, to in @network.successors(from) {
      invariant every place, pair in endpoints {
        if @endpoints[place].0 < from or any i in 0..at { edges[i] == place } {
          @has_endpoints(place, pair.0, pair.1)
        }
      }

      endpoints[edges[at]] = (u32(from), to)
    }
  }

  places.map(at => (Int(endpoints[at].0), Int(endpoints[at].1)))
}

fn places_where(flags: [Bool]) -> List<Int> {
  claim are_increasing(result, flags.size)
  claim every place, flag in flags { result.has(place) == flag }

  var places = List<Int>()
  for place, flag in flags {
    if flag { places.push(place) }
  }

  places
}

// Saved batches hold this hash, so changing it would stop them from being resumed.
fn hash_closure(listing_hash: u64, closed: [Int]) -> u64 {
  claim result == hash_of(closure_words(listing_hash, closed))

  var hash = WordHash.new()
  hash.add(listing_hash)
  hash.add_each(closed, edge => u64.wrap(edge))
  hash.digest()
}
