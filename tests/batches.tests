import betweenness { Graph, Scores }
import parallel
import random
import ./helpers/comparing { expect_close }
import ./helpers/drawing { any_sketch }
import ./helpers/town { line, roads }

test "a batch scores the paths that start at its sources" {
  batch = line().batch([0])
  expect batch.raw == Scores { nodes: [0.0, 1.0, 0.5, 0.0], edges: [1.5, 1.0, 0.5] }
  expect batch.source_count() == 1 and batch.has_source(0) and not batch.has_source(1)
  expect not batch.has_source(each(-1, 4))
}

test "however the sources are split, the batches add up to their union" (seed: u64) {
  var rng = random.new(seed)
  sketch = any_sketch(edit rng)
  graph = sketch.graph()
  var total = graph.batch([]), done = List<Int>()
  while done.size < graph.node_count {
    sources = rng.sample(graph.remaining_sources(total), rng.below(4))
    total.add(graph.batch(sources))
    done.extend(sources)
    expect total.source_count() == done.size
    expect_close(total.raw, graph.batch(done).raw)
    expect_close(total.raw, sketch.counted_from(done))
  }

  expect_close(total.raw, sketch.counted_scores())
  expect graph.remaining_sources(total).is_empty()
  expect graph.batch(done).raw == graph.scores()
}

test "several threads can score batches of one graph at once" (seed: u64) {
  var rng = random.new(seed)
  sketch = any_sketch(edit rng)
  graph = sketch.graph()
  var total = graph.batch([])
  for batch in parallel.map(graph.nodes(), source => graph.batch([source])) { total.add(batch) }
  expect_close(total.raw, sketch.counted_scores())
}

test "a batch's sources have to be different nodes of the graph" {
  expect line().batch([0, 4]) fails :unknown_source(4)
  expect line().batch([-1]) fails :unknown_source(-1)
  expect line().batch([2, 1, 2]) fails :repeated_source(2)
}

test "a batch that overlaps the total is refused, and changes nothing" {
  var total = line().batch([1, 3])
  expect total.add(line().batch([0, 3])) fails :repeated_source(3)
  expect total.raw == line().batch([1, 3]).raw
  expect line().remaining_sources(total) == [0, 2]
}

test "a batch of another graph is refused, however small the difference" {
  other = each(
    Graph.directed(4, [(0, 1), (1, 2), (2, 3)]),
    Graph.undirected(5, [(0, 1), (1, 2), (2, 3)]),
    Graph.undirected(4, [(0, 1), (1, 2), (1, 3)]),
    Graph.undirected(4, [(0, 1), (1, 2), (2, 0)]),
    Graph.undirected(4, [(1, 2), (0, 1), (2, 3)]),
    Graph.undirected(4, [(0, 1), (1, 2), (2, 3)], lengths: [1, 1, 2]),
  )

  var total = line().batch([0])
  expect total.add(other.batch([1])) fails :different_graph
  expect other.remaining_sources(total) fails :different_graph
}

test "swapping an undirected edge's ends makes another graph, though its scores are the same" {
  roads = Graph.undirected(4, [(0, 1), (1, 2), (0, 2), (2, 3)], lengths: [1, 2, 3, 1])
  swapped = Graph.undirected(4, [(1, 0), (1, 2), (0, 2), (2, 3)], lengths: [1, 2, 3, 1])
  expect swapped.scores() == roads.scores()

  var total = roads.batch([0, 1])
  expect total.add(swapped.batch([2, 3])) fails :different_graph
}

test "a change to any one bit of a length makes another graph" {
  edges = [(0, 1), (1, 2), (2, 3)]
  lengths = [3, 1000, Int.max_value()]
  var total = Graph.directed(4, edges, lengths).batch([0])
  for edge in 0..edges.size {
    for bit in 0..63 {
      var changed = copy lengths
      changed[edge] ^= 1 << bit
      expect total.add(Graph.directed(4, edges, changed).batch([1])) fails :different_graph
    }
  }
}

test "so does a change to any one edge of a long list" {
  edges = List.filled_by(300, node => (node, node + 1))
  var total = Graph.directed(301, edges).batch([])
  for edge, (from, to) in edges {
    var changed = copy edges
    changed[edge] = (to, from)
    expect total.add(Graph.directed(301, changed).batch([])) fails :different_graph
  }
}

test "so does a change to the last of 100,000 edges" {
  edges = List.filled_by(100_000, node => (node, node + 1))
  lengths = List.filled(100_000, 1)
  first = Graph.directed(100_001, edges, lengths)
  other = each(
    Graph.directed(100_001, edges, lengths[..99_999] + [2]),
    Graph.directed(100_001, edges[..99_999] + [(99_999, 0)], lengths),
  )

  var total = first.batch([0])
  expect total.add(other.batch([1])) fails :different_graph
  expect total.raw == first.batch([0]).raw
  expect total.source_count() == 1 and total.has_source(0)
}

test "no lengths and lengths of 1 make the same graph" {
  var total = line().batch([0, 1])
  total.add(Graph.undirected(4, [(0, 1), (1, 2), (2, 3)], lengths: [1, 1, 1]).batch([2, 3]))
  expect total.raw == line().scores()
}
