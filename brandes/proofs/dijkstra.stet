// What's true partway through Dijkstra's search.

part of search

// The slots of the first `count` nodes have their edges' lengths.
spec fn are_lengths_of(network: Network, edge_lengths: [Int]?, lengths: [Int], count: Int) -> Bool {
  lengths.size == network.graph.targets.size
    and 0 <= count <= network.graph.node_count
    and every node in 0..count {
      every at, edge in network.out_edges(node) {
        is_slot_of(network, node, network.graph.first_edge(node) + at)
          and lengths[network.graph.first_edge(node) + at] == length_of(edge_lengths, edge)
      }
    }
}

// The nodes that the search has gone on from are listed once each, and none is beyond the floor.
spec fn are_settled(
  network: Network,
  source: u32,
  distances: [i128],
  nodes: [u32],
  floor: Int,
) -> Bool {
  distances.size == network.graph.node_count
    and source < distances.size
    and distances[source] == 0
    and (if nodes.is_empty() {
      every node in 0..distances.size { node == source or distances[node] == unreached_distance }
    } else {
      nodes[0] == source
    })
    and nodes.all_distinct(node => node)
    and nodes.size <= distances.size
    and floor <= nodes.size * Int.max_value()
    and every node in nodes { node < distances.size and 0 <= distances[node] <= floor }
}

// Each other node that has been reached is in the frontier once at its distance, and perhaps at
// longer ones. No distance can overflow, since it has at most one edge for each settled node.
spec fn are_waiting(distances: [i128], nodes: [u32], frontier: Frontier) -> Bool {
  frontier.is_valid()
    and (every entry: Entry {
      if frontier.copies(entry) > 0 {
        frontier.copies(entry) == 1
          and entry.node < distances.size
          and distances[entry.node] <= entry.distance <= nodes.size * Int.max_value()
          and not (entry.distance == distances[entry.node] and nodes.has(entry.node))
      }
    })
    and every node: u32 {
      if node < distances.size and distances[node] != unreached_distance and not nodes.has(node) {
        frontier.copies(Entry { distance: distances[node], node }) > 0
      }
    }
}

spec fn distance_by(lengths: [Int]?, distances: [i128], step: Step) -> Int {
  (distances.get(step.from) else 0) + length_of(lengths, step.edge)
}

// The steps are edges of settled nodes, nearest first. Those into a node give it its distance from
// its best one on, and the earlier ones are detours.
spec fn are_candidates(
  network: Network,
  lengths: [Int]?,
  source: u32,
  distances: [i128],
  best_steps: [u32],
  paths: Paths,
) -> Bool {
  distances.size == network.graph.node_count
    and best_steps.size == distances.size
    and (every at, step in paths.steps {
      is_edge(network, step)
        and paths.nodes.has(step.from)
        and distances[step.to] <= distance_by(lengths, distances, step) < unreached_distance
        and (distances[step.to] == distance_by(lengths, distances, step))
          == (at >= best_steps[step.to])
    })
    and (every later in 0..paths.steps.size {
      every earlier in 0..later {
        distances[paths.steps[earlier].from] <= distances[paths.steps[later].from]
      }
    })
    and every node in 0..distances.size {
      node == source
        or distances[node] == unreached_distance
        or (best_steps[node] < paths.steps.size and paths.steps[best_steps[node]].to == node)
    }
}

// The edge is one of the steps, unless there's a shorter way to its end.
spec fn is_relaxed(lengths: [Int]?, distances: [i128], steps: [Step], step: Step) -> Bool {
  step.to < distances.size
    and (distances[step.to] < distance_by(lengths, distances, step) or steps.has(step))
}

spec fn are_relaxed(
  network: Network,
  lengths: [Int]?,
  distances: [i128],
  paths: Paths,
  count: Int,
) -> Bool {
  0 <= count <= paths.nodes.size and every at in 0..count {
    every step in steps_from(network, paths.nodes[at]) {
      is_relaxed(lengths, distances, paths.steps, step)
    }
  }
}

// Each step came from a slot of its own, so a u32 can count them.
spec fn are_slots_of(network: Network, steps: [Step], slots: [Int]) -> Bool {
  slots.size == steps.size
    and slots.all_distinct(slot => slot)
    and (every slot in slots { 0 <= slot < network.graph.targets.size })
    and every at, step in steps {
      is_slot_of(network, step.from, slots[at])
        and network.out_edges(step.from)[slots[at] - network.graph.first_edge(step.from)]
          == step.edge
        and network.successors(step.from)[slots[at] - network.graph.first_edge(step.from)]
          == step.to
    }
}

// The positions of the steps that aren't detours.
spec fn kept_positions(best_steps: [u32], steps: [Step]) -> [Int] {
  claim every at in result { 0 <= at < steps.size }
  claim every at, step in steps { result.has(at) == (at >= (best_steps.get(step.to) else 0)) }
  claim every later in 0..result.size {
    every earlier in 0..later { result[earlier] < result[later] }
  }

  last = steps.last() else return []
  before = kept_positions(best_steps, steps[..steps.size - 1])
  if steps.size - 1 >= (best_steps.get(last.to) else 0) {
    before + [steps.size - 1]
  } else {
    before
  }
}

spec fn without_detours(best_steps: [u32], steps: [Step]) -> [Step] {
  claim result.size == kept_positions(best_steps, steps).size
  claim every i, at in kept_positions(best_steps, steps) { result[i] == steps[at] }

  last = steps.last() else return []
  before = without_detours(best_steps, steps[..steps.size - 1])
  if steps.size - 1 >= (best_steps.get(last.to) else 0) { before + [last] } else { before }
}

proof fn the_best_steps_are_right(
  network: Network,
  lengths: [Int]?,
  source: u32,
  distances: [i128],
  best_steps: [u32],
  floor: i128,
  candidates: Paths,
  slots: [Int],
  paths: Paths,
) {
  require is_searchable(network, lengths)
  require are_settled(network, source, distances, candidates.nodes, floor)
  require every node: u32 {
    node >= distances.size or distances[node] == unreached_distance or candidates.nodes.has(node)
  }

  require are_candidates(network, lengths, source, distances, best_steps, candidates)
  require are_relaxed(network, lengths, distances, candidates, candidates.nodes.size)
  require are_slots_of(network, candidates.steps, slots)
  require paths.nodes == candidates.nodes,
    paths.steps == without_detours(best_steps, candidates.steps)
  claim paths.are_right(network, lengths, source)

  spec kept = kept_positions(best_steps, candidates.steps)
  prove every at, step in paths.steps {
    step == candidates.steps[kept[at]]
      and distances[step.to] == distance_by(lengths, distances, step)
  }

  prove every at, step in candidates.steps {
    if distances[step.to] == distance_by(lengths, distances, step) { paths.steps.has(step) }
  } by {
    prove kept.has(at)
  }

  prove every step: Step {
    if is_edge(network, step) and paths.nodes.has(step.from) {
      is_relaxed(lengths, distances, candidates.steps, step)
    }
  }

  // No edge leads out of what was reached, or is a shortcut.
  prove every step: Step {
    if is_edge(network, step) and paths.nodes.has(step.from) {
      distances[step.to] <= distance_by(lengths, distances, step)
        and distances[step.to] != unreached_distance
        and paths.nodes.has(step.to)
    }
  }

  // Those that lose nothing are the ones that were kept.
  prove every step: Step {
    if is_edge(network, step) and paths.nodes.has(step.from) {
      slack(lengths, distances, step) >= 0
        and paths.steps.has(step) == (slack(lengths, distances, step) == 0)
    }
  }

  prove every node in paths.nodes {
    if node != source {
      any step in paths.steps { step.to == node }
    }
  }

  prove if lists_edges_once(network) { paths.steps.all_distinct(step => step) }
  distances_show_shortest_paths(network, lengths, source, paths, distances)
}
