// The small graphs and demands whose answers the tests know by heart.

import betweenness { Batch, Graph, Scores }

// Two paths tie between nodes 0 and 2, and no road reaches node 4.
pub fn town(is_directed: Bool = false) -> Graph {
  edges = [(0, 1), (1, 2), (0, 2), (2, 3)]
  lengths = [1, 2, 3, 1]
  if is_directed { Graph.directed(5, edges, lengths) } else { Graph.undirected(5, edges, lengths) }
}

// The town without node 4.
pub fn roads() -> Graph {
  Graph.undirected(4, [(0, 1), (1, 2), (0, 2), (2, 3)], lengths: [1, 2, 3, 1])
}

pub fn line() -> Graph { Graph.undirected(4, [(0, 1), (1, 2), (2, 3)]) }

pub fn lane() -> Graph { Graph.undirected(3, [(0, 1), (1, 2)], lengths: [5, 6]) }

pub const town_table: List<(Int, Int, F64)> = [
  (0, 3, 120.0),
  (3, 0, 20.0),
  (1, 3, 7.5),
  (1, 4, 12.5),
]

// The same trips, but with the first row split in two, a row from a node to itself and a row of no
// trips. It has the same scores as `town_table`, and is a different demand.
pub const untidy_table: List<(Int, Int, F64)> = [
  (0, 3, 100.0),
  (3, 0, 20.0),
  (1, 3, 7.5),
  (0, 3, 20.0),
  (2, 2, 50.0),
  (1, 4, 12.5),
  (4, 0, 0.0),
]

pub fn town_batch() -> Batch { town().under_table(untidy_table).batch([1]) }

// The town's scores under either table.
pub const town_scores = Scores {
  nodes: [0.0, 70.0, 147.5, 0.0, 0.0],
  edges: [70.0, 77.5, 70.0, 147.5],
  stranded: 12.5,
}

// The same, with edge 0 closed.
pub const diverted_scores = Scores {
  nodes: [0.0, 0.0, 147.5, 0.0, 0.0],
  edges: [0.0, 7.5, 140.0, 147.5],
  stranded: 12.5,
}

// The town's weights.
pub const town_starts: List<F64> = [2.0, 1.0, 0.0, 0.0, 0.0]
pub const town_ends: List<F64> = [0.0, 2.0, 0.0, 10.0, 2.0]
