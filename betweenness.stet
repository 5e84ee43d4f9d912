// Scores the nodes and edges of a graph by the shortest paths that cross them, with Brandes'
// algorithm.

pub module

part batches, closing, closing_rules, making, making_rules, origins, sampling, saving

import bytes { Bytes }
import format
import graph { Network }
import json { Json }
import ./brandes/credit { Credit }
import ./brandes/paths { is_edge_crossed, is_node_crossed }
import ./brandes/search { Search }
import ./brandes/steps { Step, is_edge, is_searchable, length_of, steps_from }
import ./demand { Demand, are_weights, is_table }
import ./word_hash { WordHash, hash_of }

// Its nodes are numbered from 0, and each edge by its position in the list that it was given in.
pub type Graph {
  pub readonly node_count: Size,
  pub readonly edge_count: Size,
  pub readonly is_directed: Bool,
  network: Network,                   // This has only the open edges.
  ends: ProofOnly<List<(Int, Int)>>,  // These and the lengths go by the network's numbers.
  lengths: List<Int>?,
  edges_hash: u64,
  demand: Demand? = none,
  closure: Closure? = none,
}
  claim @network.graph.node_count == @node_count and has_edges(@network, @ends, @is_directed)
  claim is_graph(@node_count, @ends, none)
  claim is_searchable(@network, @lengths)
  claim if @demand is some(given) { given.is_origin.size == @node_count }
  claim match @closure {
    some(closure) => closure.splits(@edge_count)
      and closure.open.size == @network.edge_count
      and closure.hash == hash_of(closure_words(@edges_hash, closure.closed))
    none => @network.edge_count == @edge_count
  }

// A score for each node and each edge, by its number.
pub data Scores {
  nodes: List<F64>,
  edges: List<F64>,

  // The total of a demand's trips that have no path. Without a demand, this is 0.
  stranded: F64 = 0.0,
}

// Scores that have nothing stranded keep the JSON that they had before there were demands.
Scores is Json { omits_defaults = true }

pub type Scale =
  // A score is a number of pairs, or under a demand, of trips.
  | unnormalized
  // A score is a fraction of all the pairs that a node could be between, or that an edge could
  // join, whether or not they have a path. An exact one is from 0 to 1, up to rounding, and an
  // estimate may be well above 1. Under a demand, it's a fraction of all the trips, stranded or
  // not.
  | normalized

// Returns the exact scores, which takes a search from every origin.
//
// Each pair of nodes that has a path is worth 1, which its shortest paths share equally. A path
// gives its share to each of its edges, and to each of its nodes but the two ends. In a directed
// graph, a to b and b to a are two pairs, and in an undirected graph they're one. Under a demand, a
// pair is worth its trips, which have a direction in any graph.
pub fn Graph.scores(self, scale: Scale = :unnormalized) -> Scores {
  claim result.nodes.size == @node_count and result.edges.size == @edge_count
  claim any raw: Scores {
    @has_raw_scores(@origins(), raw)
      and result.is_scaled(raw, scale, @is_directed, @demand?.total_trips)
  }

  claim @has_earned(@origins(), result)
  claim Search.new.calls.size == 1 and Search.find.calls.size == @origins().size
  claim never panics
  claim terminates

  @raw_scores(@origins()).on_scale(scale, @is_directed, @demand?.total_trips)
}

pub fn Graph.nodes(self) -> List<Int> {
  claim result == range_list(0, @node_count)

  List.filled_by(@node_count, node => node)
}

fn Graph.raw_scores(self, sources: [Int]) -> Scores {
  proved require every source in sources { 0 <= source < @node_count }
  claim @has_raw_scores(sources, result)
  claim @has_earned(sources, result)
  claim Search.new.calls.size == 1 and Search.find.calls.size == sources.size

  total = credit.from_sources(@network, @lengths, @demand, sources)
  scores = Scores { nodes: total.nodes, edges: @by_number(total.edges), stranded: total.stranded }

  // The prover can find this, but slowly, and each importer repeats the proof.
  prove @has_earned(sources, scores)

  // An undirected pair is found from both of its ends, so each end accounts for half. A trip is
  // only found from its start.
  if @is_directed or @demand is not none { scores } else { scores.times(0.5) }
}

fn Scores.times(self, factor: F64) -> Scores { @map(score => score * factor) }

fn Scores.map(self, change: pure fn(F64) -> F64) -> Scores {
  Scores { nodes: @nodes.map(change), edges: @edges.map(change), stranded: change(@stranded) }
}

// `total_trips` is none if there's no demand.
fn Scores.on_scale(take self, scale: Scale, is_directed: Bool, total_trips: F64?) -> Scores {
  claim result.is_scaled(old self, scale, is_directed, total_trips)
  claim keeps_zeros(old @nodes, result.nodes) and keeps_zeros(old @edges, result.edges)

  match scale {
    :unnormalized => self
    :normalized if total_trips is some(total) =>
      @map(score => if total > 0.0 { score / total } else { 0.0 })
    :normalized => Scores {
      nodes: per_pair(@nodes, @nodes.size - 1, is_directed),
      edges: per_pair(@edges, @nodes.size, is_directed),
      stranded: 0.0,
    }
  }
}

// Divides each score by the number of pairs that `node_count` nodes make.
fn per_pair(scores: [F64], node_count: Int, is_directed: Bool) -> List<F64> {
  if node_count < 2 { return scores }  // There are no pairs, so every score is 0.
  ordered_pairs = F64(node_count) * F64(node_count - 1)
  pairs = if is_directed { ordered_pairs } else { ordered_pairs / 2.0 }
  scores.map(score => score / pairs)
}

// The scores are the credit for the shortest paths from these sources, or half of it if the graph
// is undirected and has no demand.
spec fn Graph.has_raw_scores(self, sources: [Int], raw: Scores) -> Bool {
  edges = @open_scores(raw.edges)
  any total: Credit {
    total.is_from(@network, @lengths, @demand, sources)
      and (if @demand is none {
        raw.stranded == 0.0
      } else {
        identical(raw.stranded, total.stranded)
      })
      and if @is_directed or @demand is not none {
        identical(raw.nodes, total.nodes) and identical(edges, total.edges)
      } else {
        is_multiple(raw.nodes, total.nodes, 0.5) and is_multiple(edges, total.edges, 0.5)
      }
  }
}

// A closed edge scores exactly 0, and so does whatever no shortest path from the sources crosses.
spec fn Graph.has_earned(self, sources: [Int], scores: Scores) -> Bool {
  scores.edges.size == @edge_count
    and (every edge, score in scores.edges {
      if @is_closed(edge) { score == 0.0 }
    })
    and (every node, score in scores.nodes {
      score == 0.0 or is_node_crossed(@network, @lengths, sources, node)
    })
    and every place in 0..@network.edge_count {
      scores.edges[@number_of(place)] == 0.0 or is_edge_crossed(@network, @lengths, sources, place)
    }
}

spec fn is_multiple(scores: [F64], others: [F64], factor: F64) -> Bool {
  scores.size == others.size and every at, score in scores { identical(score, others[at] * factor) }
}

// With n nodes, a node is between at most (n-1)(n-2) ordered pairs, and an edge n(n-1).
spec fn Scores.is_scaled(
  self,
  raw: Scores,
  scale: Scale,
  is_directed: Bool,
  total_trips: F64?,
) -> Bool {
  n = raw.nodes.size
  match scale {
    :unnormalized => identical(self, raw)
    :normalized if total_trips is some(total) => @nodes.size == n
      and @edges.size == raw.edges.size
      and (every node, score in @nodes { is_per_trip(score, raw.nodes[node], total) })
      and (every edge, score in @edges { is_per_trip(score, raw.edges[edge], total) })
      and is_per_trip(@stranded, raw.stranded, total)
    :normalized => is_per_pair(@nodes, raw.nodes, n - 1, is_directed)
      and is_per_pair(@edges, raw.edges, n, is_directed)
      and @stranded == 0.0
  }
}

spec fn is_per_trip(score: F64, raw: F64, total_trips: F64) -> Bool {
  if total_trips > 0.0 { identical(score, raw / total_trips) } else { score == 0.0 }
}

spec fn is_per_pair(scores: [F64], raw: [F64], count: Int, is_directed: Bool) -> Bool {
  if count < 2 { return identical(scores, raw) }
  both_ways = F64(count) * F64(count - 1)
  pairs = if is_directed { both_ways } else { both_ways / 2.0 }
  scores.size == raw.size and every at, score in scores { identical(score, raw[at] / pairs) }
}

spec fn keeps_zeros(before: [F64], after: [F64]) -> Bool {
  before.size == after.size and every at, score in after { before[at] != 0.0 or score == 0.0 }
}
