// Brandes' equations, which the claims hold the credit to. Each sum rounds, so it has an order.

part of credit

// The total starts at 0, and each source in turn adds a solution of the equations for its shortest
// paths.
pub spec fn Credit.is_from(
  self,
  network: Network,
  lengths: [Int]?,
  demand: Demand?,
  sources: [Int],
) -> Bool {
  source = sources.last()
    else return identical(@stranded, 0.0) and (@nodes + @edges).all(score => identical(score, 0.0))
  any round: Round {
    round.before.is_from(network, lengths, demand, sources[..sources.size - 1])
      and round.source == source
      and round.paths.are_right(network, lengths, round.source)
      and are_counted(round.paths, round.tallies)
      and round.is_under(demand)
      and are_shared(round.paths, round.worths, round.tallies)
      and are_added_to_nodes(round.paths, round.tallies, round.before.nodes, @nodes)
      and are_added_to_edges(
        round.paths.steps, round.worths, round.tallies, round.before.edges, @edges,
      )
      and identical(@stranded, round.before.stranded + round.stranded)
  }
}

data Round {
  before: Credit,
  source: u32,
  paths: Paths,
  tallies: List<Tally>,
  worths: List<F64>?,
  stranded: F64,
}

// Under a demand, the paths to a node are worth the source's trips to it.
spec fn Round.is_under(self, demand: Demand?) -> Bool {
  given = demand else return @worths is none and identical(@stranded, 0.0)
  @worths is some(trips) and given.has_trips(@source, @paths.nodes, trips, @stranded)
}

// The paths to a node are those to the start of each step into it. The source has one.
spec fn are_counted(paths: Paths, tallies: [Tally]) -> Bool {
  paths.nodes.size > 0 and every node, tally in tallies {
    identical(tally.paths, paths_into(node, paths.nodes[0], paths.steps, tallies))
  }
}

// A node's dependency is what the steps out of it carry.
spec fn are_shared(paths: Paths, worths: [F64]?, tallies: [Tally]) -> Bool {
  every node, tally in tallies {
    identical(tally.dependency, carried_from(node, paths.steps, worths, tallies))
  }
}

// Each node that's reached gains its dependency, apart from the source.
spec fn are_added_to_nodes(paths: Paths, tallies: [Tally], before: [F64], after: [F64]) -> Bool {
  before.size == tallies.size and after.size == tallies.size and every node, score in after {
    is_beyond = any at in 1..paths.nodes.size { paths.nodes[at] == node }
    identical(score, if is_beyond { before[node] + tallies[node].dependency } else { before[node] })
  }
}

// Each edge gains what its steps carry.
spec fn are_added_to_edges(
  steps: [Step],
  worths: [F64]?,
  tallies: [Tally],
  before: [F64],
  after: [F64],
) -> Bool {
  before.size == after.size and every edge, score in after {
    identical(score, carried_along(edge, before[edge], steps, worths, tallies))
  }
}

// A step carries its share of the paths to its end, and of those that go on.
spec fn carried_by(step: Step, worths: [F64]?, tallies: [Tally]) -> F64 {
  from = tallies.get(step.from) else return 0.0
  to = tallies.get(step.to) else return 0.0
  if not (from.paths.is_in_range() and to.paths.is_in_range()) { return 0.0 }
  worth = if worths is some(given) { given.get(step.to) else 0.0 } else { 1.0 }
  from.paths.share_of(to.paths) * (worth + to.dependency)
}

spec fn paths_into(node: Int, source: u32, steps: [Step], tallies: [Tally]) -> PathCount {
  last = steps.last() else return if node == source { path_count.one } else { path_count.zero }
  others = paths_into(node, source, steps[..steps.size - 1], tallies)
  from = tallies.get(last.from) else return others
  is_added = last.to == node and others.is_in_range() and from.paths.is_in_range()
  if is_added { others.plus(from.paths) } else { others }
}

spec fn carried_from(node: Int, steps: [Step], worths: [F64]?, tallies: [Tally]) -> F64 {
  first = steps.first() else return 0.0
  others = carried_from(node, steps[1..], worths, tallies)
  if first.from == node { others + carried_by(first, worths, tallies) } else { others }
}

spec fn carried_along(
  edge: Int,
  start: F64,
  steps: [Step],
  worths: [F64]?,
  tallies: [Tally],
) -> F64 {
  first = steps.first() else return start
  others = carried_along(edge, start, steps[1..], worths, tallies)
  if first.edge == edge { others + carried_by(first, worths, tallies) } else { others }
}
