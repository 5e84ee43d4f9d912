// What a search finds, and what it means for that to be right.

part proofs/distances

import graph { Network }
import ./steps { Step, is_edge, is_searchable, length_of, lists_edges_once }

pub data Paths {
  // The nodes that the source reaches, starting with the source itself.
  nodes: List<u32> = [],

  // The edges that are on shortest paths. Every step into a node comes before any step out of it.
  steps: List<Step> = [],
}

// Any number of steps from some node. It may come back to a node that it has been to.
pub spec data Walk { start: u32, steps: List<Step> }

pub spec fn Walk.end(self) -> u32 {
  if @steps.is_empty() { @start } else { @steps[@steps.size - 1].to }
}

pub spec fn Walk.length(self, lengths: [Int]?) -> Int {
  @steps.sum(step => length_of(lengths, step.edge))
}

// It starts at the source, and each of its steps is an edge that starts where the last one ended.
pub spec fn Walk.is_from(self, network: Network, source: u32) -> Bool {
  @start == source and every at, step in @steps {
    is_edge(network, step) and step.from == if at == 0 { source } else { @steps[at - 1].to }
  }
}

pub spec fn Walk.is_shortest(self, network: Network, lengths: [Int]?, source: u32) -> Bool {
  @is_from(network, source) and every other: Walk {
    if other.is_from(network, source) and other.end() == @end() {
      @length(lengths) <= other.length(lengths)
    }
  }
}

pub spec fn is_reachable(network: Network, source: u32, node: u32) -> Bool {
  any walk: Walk { walk.is_from(network, source) and walk.end() == node }
}

pub spec fn is_on_a_shortest_path(
  network: Network,
  lengths: [Int]?,
  source: u32,
  step: Step,
) -> Bool {
  any walk: Walk {
    walk.is_shortest(network, lengths, source) and walk.steps.has(step)
  }
}

// A shortest path from one of the sources takes this edge.
pub spec fn is_edge_crossed(network: Network, lengths: [Int]?, sources: [Int], edge: Int) -> Bool {
  opaque

  any source: u32 {
    sources.has(source) and any step: Step {
      step.edge == edge and is_on_a_shortest_path(network, lengths, source, step)
    }
  }
}

// A shortest path from one of the sources goes through this node, and doesn't start or end there.
pub spec fn is_node_crossed(network: Network, lengths: [Int]?, sources: [Int], node: Int) -> Bool {
  opaque

  any source: u32 {
    sources.has(source) and source != node and any step: Step {
      step.from == node and is_on_a_shortest_path(network, lengths, source, step)
    }
  }
}

// All that a search promises.
pub spec fn Paths.are_right(self, network: Network, lengths: [Int]?, source: u32) -> Bool {
  @are_shortest(network, lengths, source)
    and @are_in_order(network.graph.node_count)
    and @nodes[0] == source
    and (every step in @steps { is_edge(network, step) })
    and if lists_edges_once(network) { @steps.all_distinct(step => step) }
}

// The nodes are those that the source can reach, and the steps make up all of its shortest paths,
// and no other path.
pub spec fn Paths.are_shortest(self, network: Network, lengths: [Int]?, source: u32) -> Bool {
  opaque

  (every node: u32 { @nodes.has(node) == is_reachable(network, source, node) })
    and (every step: Step {
      @steps.has(step) == is_on_a_shortest_path(network, lengths, source, step)
    })
    and every walk: Walk {
      if walk.is_from(network, source) {
        walk.is_shortest(network, lengths, source) == every step in walk.steps { @steps.has(step) }
      }
    }
}

// What sharing out the credit relies on. No node is listed twice, and no step leads to a node that
// an earlier step has left.
pub spec fn Paths.are_in_order(self, node_count: Int) -> Bool {
  @nodes.size > 0
    and @nodes.all_distinct(node => node)
    and (every node in @nodes { node < node_count })
    and (every step in @steps { @nodes.has(step.from) and @nodes.has(step.to) })
    and every later in 0..@steps.size {
      every earlier in 0..=later { @steps[later].to != @steps[earlier].from }
    }
}

// Whether `distances` shows that these are the shortest paths. The source is at 0, no edge is a
// shortcut, the steps are the edges that lose nothing, and one leads to each node but the source.
pub spec fn Paths.are_shown_by(
  self,
  network: Network,
  lengths: [Int]?,
  source: u32,
  distances: [i128],
) -> Bool {
  distances.size == network.graph.node_count
    and (every node in @nodes { node < distances.size and distances[node] >= 0 })
    and @nodes.has(source)
    and distances[source] == 0
    and (every step in @steps { is_edge(network, step) and @nodes.has(step.from) })
    and (every step: Step {
      if is_edge(network, step) and @nodes.has(step.from) {
        @nodes.has(step.to)
          and slack(lengths, distances, step) >= 0
          and @steps.has(step) == (slack(lengths, distances, step) == 0)
      }
    })
    and every node in @nodes {
      node == source or any step in @steps { step.to == node }
    }
}

// How much further it is to a node by way of this step.
pub spec fn slack(lengths: [Int]?, distances: [i128], step: Step) -> Int {
  (distances.get(step.from) else 0)
    + length_of(lengths, step.edge)
    - (distances.get(step.to) else 0)
}
