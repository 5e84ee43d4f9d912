// What's true of the tallies between sources, and how each source adds to the total.

part of credit

spec fn are_blank(tallies: [Tally]) -> Bool {
  every tally in tallies { identical(tally, Tally {}) }
}

spec fn are_blank_outside(paths: Paths, tallies: [Tally]) -> Bool {
  every node in 0..tallies.size {
    identical(tallies[node], Tally {}) or any reached in paths.nodes { reached == node }
  }
}

// A count's scale grows by at most 1 with each step, so it can't overflow.
spec fn are_scaled_within(tallies: [Tally], limit: Int) -> Bool {
  every tally in tallies { 0 <= tally.paths.scale <= limit }
}

proof fn one_more_source(
  network: Network,
  lengths: [Int]?,
  demand: Demand?,
  sources: [Int],
  round: Round,
  credit: Credit,
) {
  require sources.size > 0, round.source == sources[sources.size - 1]
  require round.before.is_from(network, lengths, demand, sources[..sources.size - 1])
  require round.paths.are_right(network, lengths, round.source)
  require are_counted(round.paths, round.tallies),
    are_shared(round.paths, round.worths, round.tallies)
  require are_added_to_nodes(round.paths, round.tallies, round.before.nodes, credit.nodes)
  require are_added_to_edges(
    round.paths.steps, round.worths, round.tallies, round.before.edges, credit.edges,
  )
  require round.is_under(demand), identical(credit.stranded, round.before.stranded + round.stranded)
  claim credit.is_from(network, lengths, demand, sources)
}

proof fn nothing_is_carried_elsewhere(
  steps: [Step],
  worths: [F64]?,
  tallies: [Tally],
  edges: [F64],
) {
  decreases steps.size
  claim every node in 0..tallies.size {
    carried_from(node, steps, worths, tallies) == 0.0 or any step in steps { step.from == node }
  }

  claim every edge, start in edges {
    identical(carried_along(edge, start, steps, worths, tallies), start)
      or any step in steps { step.edge == edge }
  }

  if steps.size > 0 {
    nothing_is_carried_elsewhere(steps[1..], worths, tallies, edges)
  }
}

proof fn only_steps_earn(
  network: Network,
  lengths: [Int]?,
  sources: [Int],
  source: u32,
  paths: Paths,
  worths: [F64]?,
  tallies: [Tally],
  before: Credit,
  after: Credit,
) {
  require sources.has(source), paths.are_right(network, lengths, source)
  require are_shared(paths, worths, tallies)
  require are_added_to_nodes(paths, tallies, before.nodes, after.nodes)
  require are_added_to_edges(paths.steps, worths, tallies, before.edges, after.edges)
  require are_earned(network, lengths, sources, before.nodes, before.edges)
  claim are_earned(network, lengths, sources, after.nodes, after.edges)

  nothing_is_carried_elsewhere(paths.steps, worths, tallies, before.edges)
  prove every step in paths.steps { is_on_a_shortest_path(network, lengths, source, step) }
  prove every step in paths.steps { is_edge_crossed(network, lengths, sources, step.edge) }
  prove every step in paths.steps {
    step.from == source or is_node_crossed(network, lengths, sources, step.from)
  }
}
