// Brandes' algorithm: shares out the credit for each source's shortest paths, without listing them.

part equations, proofs/tallies

import graph { Network }
import ../demand { Demand, Trips }
import ./path_count { PathCount }
import ./paths { Paths, is_edge_crossed, is_node_crossed, is_on_a_shortest_path }
import ./search { Search }
import ./steps { Step, is_searchable }

// The total credit of each node and each edge. A source hands out 1 for each node that it reaches,
// or under a demand, its trips to that node. Its other trips are stranded.
pub data Credit { nodes: List<F64>, edges: List<F64>, stranded: F64 = 0.0 }

// What's known about one node, for the current source.
data Tally {
  // The number of shortest paths from the source to this node.
  paths: PathCount = path_count.zero,

  // The credit for the paths that go through this node to others.
  dependency: F64 = 0.0,
}

pub fn from_sources(network: Network, lengths: [Int]?, demand: Demand?, sources: [Int]) -> Credit {
  proved require is_searchable(network, lengths)
  proved require every source in sources { 0 <= source < network.graph.node_count }
  proved require if demand is some(given) { given.is_origin.size == network.graph.node_count }
  claim result.nodes.size == network.graph.node_count and result.edges.size == network.edge_count
  claim result.is_from(network, lengths, demand, sources)
  claim are_earned(network, lengths, sources, result.nodes, result.edges)
  claim if demand is none { result.stranded == 0.0 }
  claim Search.new.calls.size == 1 and Search.find.calls.size == sources.size
  claim never panics
  claim terminates

  node_count = network.graph.node_count
  var credit = Credit {
    nodes: List.filled(node_count, 0.0),
    edges: List.filled(network.edge_count, 0.0),
  }

  var search = Search.new(network, lengths), paths = Paths {}
  var tallies = List.filled(node_count, Tally {})
  var trips = Trips.new(if demand is none { 0 } else { node_count })
  for at, source in sources {
    invariant search.is_ready(network, lengths) and are_blank(tallies)
    invariant credit.is_from(network, lengths, demand, sources[..at])
    invariant demand is none or trips.to_node.size == node_count
    invariant are_earned(network, lengths, sources, credit.nodes, credit.edges)

    spec before = credit
    search.find(network, lengths, u32(source), edit paths)
    count_paths(paths, edit tallies)
    spec var worths: List<F64>? = none, stranded = 0.0
    if demand is some(given) {
      unreached = trips.find(given, u32(source), paths.nodes)
      credit.stranded += unreached
      share_out(paths, trips.to_node, edit tallies, edit credit.nodes, edit credit.edges)
      spec worths = some(trips.to_node)
      spec stranded = unreached
    } else {
      share_out(paths, none, edit tallies, edit credit.nodes, edit credit.edges)
    }

    spec round = Round { before, source: u32(source), paths, tallies, worths, stranded }
    proof one_more_source(network, lengths, demand, sources[..at + 1], round, credit)
    proof only_steps_earn(
      network,
      lengths,
      sources,
      u32(source),
      paths,
      worths,
      tallies,
      before,
      credit,
    )
    clear(paths, edit tallies)
  }

  credit
}

// Whatever no shortest path crosses has a score of exactly 0.
pub spec fn are_earned(
  network: Network,
  lengths: [Int]?,
  sources: [Int],
  nodes: [F64],
  edges: [F64],
) -> Bool {
  (every node, score in nodes {
    score == 0.0 or is_node_crossed(network, lengths, sources, node)
  })
    and every edge, score in edges {
      score == 0.0 or is_edge_crossed(network, lengths, sources, edge)
    }
}

// Counts the shortest paths to each node.
fn count_paths(paths: Paths, edit tallies: [Tally]) {
  proved require paths.are_in_order(tallies.size) and are_blank(tallies)
  claim are_blank_outside(paths, tallies) and are_scaled_within(tallies, paths.steps.size)
  claim are_counted(paths, tallies) and every tally in tallies { identical(tally.dependency, 0.0) }

  source = paths.nodes[0]
  tallies[source].paths = path_count.one
  for at, step in paths.steps {
    invariant are_blank_outside(paths, tallies) and are_scaled_within(tallies, at)

    // The steps are in order, so a count that has been read is final.
    invariant every node, tally in tallies {
      identical(tally.paths, paths_into(node, source, paths.steps[..at], tallies))
    }

    tallies[step.to].paths = tallies[step.to].paths.plus(tallies[step.from].paths)
  }
}

// Adds the credit for one source's paths, once they've been counted. The paths to a node are worth
// its entry in `worths`, or 1 if there are none. It's inlined so that a run that has no demand
// doesn't test for one at each step.
inline fn share_out(
  paths: Paths,
  worths: [F64]?,
  edit tallies: [Tally],
  edit nodes: [F64],
  edit edges: [F64],
) {
  proved require paths.are_in_order(tallies.size) and nodes.size == tallies.size
  proved require every step in paths.steps { step.edge < edges.size }
  proved require if worths is some(given) { given.size == tallies.size }
  proved require are_blank_outside(paths, tallies) and are_scaled_within(tallies, paths.steps.size)
  proved require are_counted(paths, tallies)
    and every tally in tallies { identical(tally.dependency, 0.0) }
  claim are_blank_outside(paths, tallies)
    and are_counted(paths, tallies)
    and are_shared(paths, worths, tallies)
  claim are_added_to_nodes(paths, tallies, old nodes, nodes)
  claim are_added_to_edges(paths.steps, worths, tallies, old edges, edges)

  // Of the paths that end at a node or go through it, each step into it carries its own share.
  for step in reverse paths.steps {
    share = tallies[step.from].paths.share_of(tallies[step.to].paths)
    worth = if worths is some(given) { given[step.to] } else { 1.0 }
    carried = share * (worth + tallies[step.to].dependency)
    tallies[step.from].dependency += carried
    edges[step.edge] += carried
  }

  // The source isn't between itself and anything, so it gets no credit.
  for node in paths.nodes[1..] { nodes[node] += tallies[node].dependency }
}

// Leaves nothing of one source for the next, at a cost that depends only on what it reached.
fn clear(paths: Paths, edit tallies: [Tally]) {
  proved require paths.are_in_order(tallies.size) and are_blank_outside(paths, tallies)
  claim are_blank(tallies)

  for node in paths.nodes { tallies[node] = Tally {} }
}
