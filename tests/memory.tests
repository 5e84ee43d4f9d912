// Checks that a batch's memory stays in proportion to the graph.

import betweenness { Graph }
import tasks

// Scores a star, whose center is node 0. All of its other nodes wait in the search's queue at once.
fn score_star(lengths: [Int], sources: [Int]) {
  star =
    Graph.undirected(lengths.size + 1, List.filled_by(lengths.size, at => (0, at + 1)), lengths)
  limits = tasks.Limits { memory: 400 * star.node_count }
  expect tasks.isolated(limits, () => star.batch(sources).source_count()) == sources.size
}

test "lengths that fall short of the longest by each power of 2 take no extra memory" {
  longest = Int.max_value()
  score_star(List.filled_by(63, bit => longest - (1 << bit)) + List.filled(50_000, longest), [0])
}
