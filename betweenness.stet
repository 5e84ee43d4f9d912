// Scores the nodes and edges of a graph by the shortest paths that cross them, with Brandes'
// algorithm.
//
// This file defines a Graph, and each part below does one job with it. A part's `_rules` file has
// the spec functions that its claims use, which are kept apart from the code that they check.

pub module

part making, making_rules
part origins
part closing, closing_rules
part scoring, scoring_rules
part scaling, scaling_rules
part batches, batches_rules
part sampling, sampling_rules
part saving, saving_rules

import bytes { Bytes }
import format
import graph { Network }
import json { Json }
import ./brandes/credit { Credit }
import ./brandes/paths { is_edge_crossed, is_node_crossed }
import ./brandes/search { Search }
import ./brandes/steps { Step, is_edge, is_searchable, length_of, steps_from }
import ./demand { Demand, are_weights, is_table }
import ./word_hash { WordHash, hash_of }

// Its nodes are numbered from 0, and each edge by its position in the list that it was given in.
pub type Graph {
  pub readonly node_count: Size,
  pub readonly edge_count: Size,
  pub readonly is_directed: Bool,
  network: Network,                        // This has only the open edges.
  endpoints: ProofOnly<List<(Int, Int)>>,  // These and the lengths go by the network's numbers.
  lengths: List<Int>?,

  // This covers every edge as it was listed, and doesn't change when some are closed.
  listing_hash: u64,
  demand: Demand? = none,
  closure: Closure? = none,
}
  claim @network.graph.node_count == @node_count and has_edges(@network, @endpoints, @is_directed)
  claim is_graph(@node_count, @endpoints, none)
  claim is_searchable(@network, @lengths)
  claim if @demand is some(given) { given.is_origin.size == @node_count }
  claim match @closure {
    some(closure) => closure.splits(@edge_count)
      and closure.open.size == @network.edge_count
      and closure.hash == hash_of(closure_words(@listing_hash, closure.closed))
    none => @network.edge_count == @edge_count
  }

pub fn Graph.nodes(self) -> List<Int> {
  claim result == range_list(0, @node_count)

  List.filled_by(@node_count, node => node)
}
