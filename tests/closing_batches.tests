import betweenness { Batch, Graph, Scores }
import json
import parallel
import random
import ./helpers/comparing { expect_close }
import ./helpers/drawing { any_sketch, any_survey, with_any_closed }
import ./helpers/formats { Format, reloaded }
import ./helpers/pinned
import ./helpers/town { diverted_scores, roads, town, town_table }

test "a batch with a closed edge is estimated, saved and resumed" {
  graph = town().under_table(town_table).with_closed([0])
  batch = graph.batch([0])
  var total = each(batch, reloaded(batch, :json), reloaded(batch, :bytes))
  expect total.raw == Scores { nodes: [0.0, 0.0, 120.0, 0.0, 0.0], edges: [0.0, 0.0, 120.0, 120.0] }
  expect total.estimate()
    == Scores { nodes: [0.0, 0.0, 360.0, 0.0, 0.0], edges: [0.0, 0.0, 360.0, 360.0] }
  expect graph.remaining_sources(total) == [1, 3]
  total.add(town().with_closed([0]).under_table(town_table).batch([1, 3]))
  expect total.raw == diverted_scores
}

test "a closure's hash stays the same, however its edges were listed" {
  graph = each(
    town().with_closed([1, 2]),
    town().with_closed([2, 1, 2]),
    town().with_closed([2]).with_closed([1]),
    town().with_closed([1, 2]).with_closed([1]).with_closed([]),
  )

  expect json.encode(graph.batch([0])) == pinned.closure_json
  expect graph.remaining_sources(json.decode<Batch>(pinned.closure_json)) == [1, 2, 3, 4]
}

test "an older save is resumed only if nothing is closed" {
  format = each(Format.all)
  graph = roads().with_closed([])
  expect format.save(graph.batch([0])) == format.save(roads().batch([0]))
  expect graph.remaining_sources(format.batch_before_checksums()) == [2, 3]
  expect graph.with_closed([0])
    .remaining_sources(format.batch_before_checksums()) fails :different_graph
}

fn expect_never_mixed(graph: Graph, other: Graph) {
  var total = graph.batch([0])
  expect total.add(other.batch([1])) fails :different_graph
  expect total.raw == graph.batch([0]).raw and total.source_count() == 1
  expect other.remaining_sources(total) fails :different_graph
}

test "no two closures of the town have batches that mix" {
  whole = each(town(), town().under_table(town_table))
  graphs = List.filled_by(16, bits => {
    whole.with_closed([0, 1, 2, 3].filter(edge => (bits >> edge) % 2 == 1))
  })

  for at, graph in graphs {
    for other in graphs[..at] + graphs[at + 1..] { expect_never_mixed(graph, other) }
  }
}

test "nor do graphs that differ only in a closed edge, though they score the same" {
  other = each(
    Graph.undirected(3, [(0, 1), (1, 2)]).with_closed([1]),
    Graph.undirected(3, [(0, 1), (2, 2)], lengths: [1, 2]).with_closed([1]),
    Graph.undirected(3, [(0, 1), (2, 2)]),
    Graph.undirected(3, [(0, 1)]),
  )

  expect_never_mixed(Graph.undirected(3, [(0, 1), (2, 2)]).with_closed([1]), other)
}

test "nor do closures that differ only in the last of 100,000 edges" {
  graph = Graph.directed(2, List.filled(100_001, (0, 1)))
  most = List.filled_by(99_999, edge => edge)
  expect_never_mixed(graph.with_closed(most + [99_999]), graph.with_closed(most + [100_000]))
}

test "a sample with closed edges can be saved, and finished on several threads" (seed: u64) {
  var rng = random.new(seed)
  sketch = with_any_closed(any_sketch(edit rng), edit rng)
  survey = any_survey(sketch, edit rng)
  (graph, expected) =
    each((sketch.graph(), sketch.counted_scores()), (survey.graph(), survey.counted_scores()))

  size = rng.below(graph.origins().size + 1)
  sample = graph.sample_sources(size, limit => rng.below(limit))
  var total = reloaded(graph.batch(sample), each(Format.all))
  remaining = graph.remaining_sources(total)
  for batch in parallel.map(remaining, source => graph.batch([source])) { total.add(batch) }
  expect_close(total.estimate(), expected)
}
