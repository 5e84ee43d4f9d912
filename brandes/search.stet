// Finds all of the shortest paths from one source.
//
// A search keeps its memory from one source to the next, and resets only what it touched. So its
// cost depends on what the source reaches, and not on the size of the graph.

import graph { Network }

// An edge that's on a shortest path, in the direction that the path takes it.
pub data Step { from: u32, to: u32, edge: u32 }

pub data Paths {
  // The nodes that the source reaches, starting with the source itself.
  nodes: List<u32> = [],

  // Every step into a node comes before any step out of it.
  steps: List<Step> = [],
}

const unreached_depth: u32 = 0xffff_ffff

// The search for a graph whose edges all have length 1.
pub type BreadthFirst { depths: List<u32> }

pub fn BreadthFirst.new(node_count: Size) -> BreadthFirst {
  BreadthFirst { depths: List.filled(node_count, unreached_depth) }
}

// Replaces `paths` with those from `source`.
pub fn BreadthFirst.find(edit self, network: Network, source: u32, edit paths: Paths) {
  paths.nodes.clear()
  paths.steps.clear()
  paths.nodes.push(source)
  @depths[source] = 0

  var visited = 0
  while visited < paths.nodes.size {
    from = paths.nodes[visited]
    visited += 1
    depth = @depths[from] + 1
    edges = network.out_edges(from)
    for at, to in network.successors(from) {
      if @depths[to] < depth { continue }
      paths.steps.push(Step { from, to, edge: edges[at] })
      if @depths[to] == unreached_depth {
        @depths[to] = depth
        paths.nodes.push(to)
      }
    }
  }

  for node in paths.nodes { @depths[node] = unreached_depth }
}
