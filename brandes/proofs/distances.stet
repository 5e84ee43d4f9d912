// Why a search only has to find distances that no edge can improve on.

part of paths

pub proof fn distances_show_shortest_paths(
  network: Network,
  lengths: [Int]?,
  source: u32,
  paths: Paths,
  distances: [i128],
) {
  require is_searchable(network, lengths), paths.are_shown_by(network, lengths, source, distances)
  claim paths.are_shortest(network, lengths, source)

  prove every node: u32 {
    if is_reachable(network, source, node) { paths.nodes.has(node) }
  } by {
    prove every walk: Walk {
      if walk.is_from(network, source) { paths.nodes.has(walk.end()) }
    } by {
      no_walk_is_shorter(network, lengths, source, paths, distances, walk)
    }
  }

  prove every node in paths.nodes { is_reachable(network, source, node) } by {
    steps_lead_to(network, lengths, source, paths, distances, node)
  }

  prove every walk: Walk {
    if walk.is_from(network, source) {
      walk.is_shortest(network, lengths, source) == walk.follows(paths)
    }
  } by {
    shortest_walks_follow_steps(network, lengths, source, paths, distances, walk)
  }

  prove every step in paths.steps { is_on_a_shortest_path(network, lengths, source, step) } by {
    steps_lead_to(network, lengths, source, paths, distances, step.from)
    prove every walk: Walk {
      if walk.is_from(network, source) and walk.end() == step.from and walk.follows(paths) {
        is_on_a_shortest_path(network, lengths, source, step)
      }
    } by {
      one_more_step(network, source, paths, walk, step)
    }
  }
}

spec fn Walk.follows(self, paths: Paths) -> Bool {
  every step in @steps { paths.steps.has(step) }
}

spec fn Walk.then(self, step: Step) -> Walk { Walk { start: @start, steps: @steps + [step] } }

proof fn one_more_step(network: Network, source: u32, paths: Paths, walk: Walk, step: Step) {
  require walk.is_from(network, source), walk.follows(paths), walk.end() == step.from
  require is_edge(network, step), paths.steps.has(step)

  spec longer = walk.then(step)
  claim longer.is_from(network, source) and longer.follows(paths)
  claim longer.end() == step.to and longer.steps.has(step)
}

// A walk is at least as long as its end's distance, and just as long if it keeps to the steps.
proof fn no_walk_is_shorter(
  network: Network,
  lengths: [Int]?,
  source: u32,
  paths: Paths,
  distances: [i128],
  walk: Walk,
) {
  require paths.are_shown_by(network, lengths, source, distances), walk.is_from(network, source)
  decreases walk.steps.size
  claim paths.nodes.has(walk.end())
  claim walk.length(lengths) >= distances[walk.end()]
  claim (walk.length(lengths) == distances[walk.end()]) == walk.follows(paths)

  if walk.steps.last() is some(last) {
    spec shorter = Walk { start: source, steps: walk.steps[..walk.steps.size - 1] }
    no_walk_is_shorter(network, lengths, source, paths, distances, shorter)
  }
}

// Going back along the steps gets nearer each time, so it ends at the source.
proof fn steps_lead_to(
  network: Network,
  lengths: [Int]?,
  source: u32,
  paths: Paths,
  distances: [i128],
  node: u32,
) {
  require is_searchable(network, lengths), paths.are_shown_by(network, lengths, source, distances)
  require paths.nodes.has(node)
  decreases distances[node]
  claim any walk: Walk {
    walk.is_from(network, source) and walk.end() == node and walk.follows(paths)
  }

  if node == source {
    spec empty = Walk { start: source, steps: [] }
    prove empty.is_from(network, source) and empty.end() == node and empty.follows(paths)
  } else if paths.steps.first_where(step => step.to == node) is some(last) {
    prove slack(lengths, distances, last) == 0
    steps_lead_to(network, lengths, source, paths, distances, last.from)
    prove every before: Walk {
      if before.is_from(network, source) and before.end() == last.from and before.follows(paths) {
        any walk: Walk {
          walk.is_from(network, source) and walk.end() == node and walk.follows(paths)
        }
      }
    } by {
      one_more_step(network, source, paths, before, last)
    }
  }
}

proof fn shortest_walks_follow_steps(
  network: Network,
  lengths: [Int]?,
  source: u32,
  paths: Paths,
  distances: [i128],
  walk: Walk,
) {
  require is_searchable(network, lengths), paths.are_shown_by(network, lengths, source, distances)
  require walk.is_from(network, source)
  claim walk.is_shortest(network, lengths, source) == walk.follows(paths)

  no_walk_is_shorter(network, lengths, source, paths, distances, walk)
  steps_lead_to(network, lengths, source, paths, distances, walk.end())
  prove every other: Walk {
    if other.is_from(network, source) and other.end() == walk.end() {
      other.length(lengths) >= distances[walk.end()]
        and (other.length(lengths) == distances[walk.end()]) == other.follows(paths)
    }
  } by {
    no_walk_is_shorter(network, lengths, source, paths, distances, other)
  }
}
