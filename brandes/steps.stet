// The terms that claims use for a network's edges and their lengths.

import graph { Network }

// An edge, in one direction that it can be taken.
pub data Step { from: u32, to: u32, edge: u32 }

pub spec fn is_edge(network: Network, step: Step) -> Bool {
  opaque

  claim if result {
    step.from < network.graph.node_count
      and step.to < network.graph.node_count
      and step.edge < network.edge_count
  }

  network.has_numbered_edge(step.from, step.to, step.edge)
}

pub spec fn length_of(lengths: [Int]?, edge: Int) -> Int {
  if lengths is some(given) and 0 <= edge < given.size { given[edge] } else { 1 }
}

// Whether this position in `network.graph.targets` holds one of the node's edges.
pub spec fn is_slot_of(network: Network, node: Int, slot: Int) -> Bool {
  0 <= node < network.graph.node_count
    and network.graph.first_edge(node) <= slot < network.graph.first_edge(node + 1)
}

// What a search needs of a graph: positive lengths, and slots that each belong to one node, and
// that a u32 can count.
pub spec fn is_searchable(network: Network, lengths: [Int]?) -> Bool {
  network.graph.targets.size <= 1 << 31
    and has_separate_slots(network)
    and if lengths is some(given) {
      given.size == network.edge_count and every length in given { 0 < length <= Int.max_value() }
    }
}

pub spec fn has_separate_slots(network: Network) -> Bool {
  every a in 0..network.graph.node_count {
    every b in 0..network.graph.node_count {
      every slot in 0..network.graph.targets.size {
        if is_slot_of(network, a, slot) and is_slot_of(network, b, slot) { a == b }
      }
    }
  }
}

// The edges that leave a node, in the order that a search takes them.
pub spec fn steps_from(network: Network, from: u32) -> [Step] {
  opaque

  claim if from < network.graph.node_count {
    result.size == network.successors(from).size and every at, step in result {
      step.to == network.successors(from)[at] and step.edge == network.out_edges(from)[at]
    }
  }

  claim every step in result { step.from == from and is_edge(network, step) }
  claim every step: Step {
    if is_edge(network, step) and step.from == from { result.has(step) }
  }

  if from >= network.graph.node_count { return [] }
  range_list(0, network.successors(from).size)
    .map(at => Step { from, to: network.successors(from)[at], edge: network.out_edges(from)[at] })
}

// No node has the same edge twice, unless it's a loop. lib/graph doesn't claim this.
pub spec fn lists_edges_once(network: Network) -> Bool {
  every node in 0..network.graph.node_count {
    every later in 0..network.out_edges(node).size {
      every earlier in 0..later {
        network.out_edges(node)[earlier] != network.out_edges(node)[later]
          or network.successors(node)[later] == node
      }
    }
  }
}
