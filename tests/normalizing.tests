import betweenness { Graph, Scores }
import random
import ./helpers/comparing { expect_close }
import ./helpers/drawing { any_sketch }

test "a star's center is between all of the other pairs" {
  star = Graph.undirected(5, [(0, 1), (0, 2), (0, 3), (0, 4)])
  expected = Scores { nodes: [1.0, 0.0, 0.0, 0.0, 0.0], edges: [0.4, 0.4, 0.4, 0.4] }
  expect star.scores(:normalized) == expected
  expect star.batch(star.nodes()).estimate(:normalized) == expected
}

test "a directed graph has twice as many pairs, and those with no path count too" {
  line = Graph.directed(3, [(0, 1), (1, 2)])
  expected = Scores { nodes: [0.0, 0.5, 0.0], edges: [2.0 / 6.0, 2.0 / 6.0] }
  expect line.scores(:normalized) == expected
  expect line.batch(line.nodes()).estimate(:normalized) == expected
}

test "an estimate is normalized by the graph's size, and not by the sample's" {
  ring = Graph.directed(3, [(0, 1), (1, 2), (2, 0)])
  expected = Scores { nodes: [0.0, 1.5, 0.0], edges: [1.0, 0.5, 0.0] }
  expect ring.batch([0]).estimate(:normalized) == expected
}

test "an undirected estimate is divided by the number of unordered pairs" {
  line = Graph.undirected(3, [(0, 1), (1, 2)])
  expected = Scores { nodes: [0.0, 1.5, 0.0], edges: [1.0, 0.5] }
  expect line.batch([0]).estimate(:normalized) == expected
}

test "scores and estimates of any size are divided by a count of the pairs" (seed: u64) {
  var rng = random.new(seed)
  sketch = any_sketch(edit rng)
  graph = sketch.graph()
  expect_close(graph.scores(:normalized), sketch.normalized(sketch.counted_scores()))
  for size in 1..=graph.node_count {
    batch = graph.batch(rng.sample(graph.nodes(), size))
    expect_close(batch.estimate(:normalized), sketch.normalized(batch.estimate()))
  }
}

test "a graph that's too small to have pairs scores 0" {
  expect Graph.undirected(0, []).scores(:normalized) == Scores { nodes: [], edges: [] }
  expect Graph.undirected(1, [(0, 0)]).scores(:normalized) == Scores { nodes: [0.0], edges: [0.0] }
  pair = Graph.undirected(2, [(0, 1)])
  expect pair.scores(:normalized) == Scores { nodes: [0.0, 0.0], edges: [1.0] }
}

test "exact normalized scores are from 0 to 1" (seed: u64) {
  var rng = random.new(seed)
  scores = any_sketch(edit rng).graph().scores(:normalized)
  expect (scores.nodes + scores.edges).all(score => 0.0 <= score <= 1.0 + 1e-12)
}
