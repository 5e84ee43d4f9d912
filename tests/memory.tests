// Checks that a batch's memory stays in proportion to the graph.

import betweenness { Graph }
import random
import tasks

// Scores a star, whose center is node 0. All of its other nodes wait in the search's queue at once.
fn score_star(lengths: [Int], sources: [Int]) {
  star =
    Graph.undirected(lengths.size + 1, List.filled_by(lengths.size, at => (0, at + 1)), lengths)
  limits = tasks.Limits { memory: 400 * star.node_count }
  expect tasks.isolated(limits, () => star.batch(sources).source_count()) == sources.size
}

test "lengths that fall short of the longest by each power of 2 take no extra memory" {
  longest = Int.max_value()
  score_star(List.filled_by(63, bit => longest - (1 << bit)) + List.filled(50_000, longest), [0])
}

test "nor do any other lengths, however many sources share the search" (seed: u64) {
  var rng = random.new(seed)
  common = Int.max_value() >> rng.below(63)
  var lengths = List.filled(10_000, common)

  // The first edges are longer or shorter than the rest, by amounts of every size.
  for edit length in lengths[..200] {
    gap = rng.below(Int.max_value() >> rng.below(63))
    length = common.checked_add(if gap < common { -gap } else { gap }) else gap
  }

  score_star(lengths, rng.sample(List.filled_by(200, node => node), rng.between(1, 8)))
}

test "a demand and its run take memory for the nodes, and not for their pairs" {
  islands = Graph.undirected(20_000, List.filled_by(10_000, at => (2 * at, 2 * at + 1)))
  ones = List.filled(islands.node_count, 1.0)
  rows = islands.nodes().map(node => (node, 0, 1.0))
  limits = tasks.Limits { memory: 400 * islands.node_count }
  expect tasks.isolated(limits, () => islands.under_weights(ones, ones).scores().stranded)
    == 20_000.0 * 19_998.0
  expect tasks.isolated(limits, () => islands.under_table(rows).scores().stranded) == 19_998.0
}
