// What's true partway through a breadth-first search.

part of search

// The nodes that have a depth are listed once each, nearest first.
spec fn are_queued(network: Network, source: u32, depths: [u32], nodes: [u32]) -> Bool {
  depths.size == network.graph.node_count
    and nodes.size > 0
    and nodes[0] == source
    and nodes.all_distinct(node => node)
    and (every at, node in nodes {
      node < depths.size and depths[node] <= at and depths[node] != unreached_depth
    })
    and (every node: u32 {
      if node < depths.size and depths[node] != unreached_depth { nodes.has(node) }
    })
    and every later in 0..nodes.size {
      every earlier in 0..later { depths[nodes[earlier]] <= depths[nodes[later]] }
    }
}

// Each step is an edge that goes one deeper, they're in order of depth, and one leads to each node
// but the source.
spec fn are_steps_down(network: Network, source: u32, depths: [u32], paths: Paths) -> Bool {
  depths.size == network.graph.node_count
    and (every step in paths.steps {
      is_edge(network, step)
        and depths[step.to] == depths[step.from] + 1
        and depths[step.to] != unreached_depth
    })
    and (every later in 0..paths.steps.size {
      every earlier in 0..later {
        depths[paths.steps[earlier].from] <= depths[paths.steps[later].from]
      }
    })
    and (every node in paths.nodes {
      node == source or any step in paths.steps { step.to == node }
    })
    and if lists_edges_once(network) { paths.steps.all_distinct(step => step) }
}

// The search hasn't gone on from any node that's deeper than this.
spec fn are_within(depths: [u32], paths: Paths, depth: Int) -> Bool {
  (every node in paths.nodes { node < depths.size and depths[node] <= depth + 1 })
    and every step in paths.steps { step.from < depths.size and depths[step.from] <= depth }
}

// The edge is one of the steps, unless it leads no deeper.
spec fn is_tried(depths: [u32], steps: [Step], step: Step) -> Bool {
  step.from < depths.size
    and step.to < depths.size
    and (depths[step.to] <= depths[step.from] or steps.has(step))
}

spec fn are_visited(network: Network, depths: [u32], paths: Paths, count: Int) -> Bool {
  0 <= count <= paths.nodes.size and every at in 0..count {
    every step in steps_from(network, paths.nodes[at]) { is_tried(depths, paths.steps, step) }
  }
}

proof fn depths_show_shortest_paths(network: Network, source: u32, depths: [u32], paths: Paths) {
  require is_searchable(network, none), are_queued(network, source, depths, paths.nodes)
  require are_steps_down(network, source, depths, paths)
  require are_visited(network, depths, paths, paths.nodes.size)
  claim paths.are_right(network, none, source)

  prove every step: Step {
    if is_edge(network, step) and paths.nodes.has(step.from) { is_tried(depths, paths.steps, step) }
  }

  distances_show_shortest_paths(network, none, source, paths, depths.map(depth => i128(depth)))
}
