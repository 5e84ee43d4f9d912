// Brandes' algorithm: shares out the credit for each source's shortest paths, without listing them.

import graph { Network }
import ./path_count { PathCount }
import ./paths { Paths }
import ./search { Search }
import ./steps { is_searchable }

// The total credit of each node and each edge. A source hands out 1 for each node that it reaches.
pub data Credit { nodes: List<F64>, edges: List<F64> }

// What's known about one node, for the current source.
data Tally {
  // The number of shortest paths from the source to this node.
  paths: PathCount = path_count.zero,

  // The credit for the paths that go through this node to others.
  dependency: F64 = 0.0,
}

pub fn from_sources(network: Network, lengths: [Int]?, sources: [Int]) -> Credit {
  proved require is_searchable(network, lengths)
  proved require every source in sources { 0 <= source < network.graph.node_count }

  node_count = network.graph.node_count
  var credit = Credit {
    nodes: List.filled(node_count, 0.0),
    edges: List.filled(network.edge_count, 0.0),
  }

  var search = Search.new(network, lengths), paths = Paths {}
  var tallies = List.filled(node_count, Tally {})
  for source in sources {
    invariant search.is_ready(network, lengths)

    search.find(network, lengths, u32(source), edit paths)
    share_out(paths, edit tallies, edit credit.nodes, edit credit.edges)
  }

  credit
}

// Adds the credit for one source's paths. The tallies are blank before and after.
fn share_out(paths: Paths, edit tallies: [Tally], edit nodes: [F64], edit edges: [F64]) {
  source = paths.nodes[0]
  tallies[source].paths = path_count.one
  for step in paths.steps {
    tallies[step.to].paths = tallies[step.to].paths.plus(tallies[step.from].paths)
  }

  // Of the paths that end at a node or go through it, each step into it carries its own share.
  for step in reverse paths.steps {
    share = tallies[step.from].paths.share_of(tallies[step.to].paths)
    carried = share * (1.0 + tallies[step.to].dependency)
    tallies[step.from].dependency += carried
    edges[step.edge] += carried
  }

  // The source isn't between itself and anything, so it gets no credit.
  for node in paths.nodes[1..] { nodes[node] += tallies[node].dependency }
  for node in paths.nodes { tallies[node] = Tally {} }
}
