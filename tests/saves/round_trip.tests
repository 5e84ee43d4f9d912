// A batch that's saved has to load as it was, and its run can then be finished.

import betweenness { Batch, Graph, SavedBatch, Scores }
import bytes
import json
import parallel
import random
import ../helpers/comparing { expect_close, expect_resumes, expect_same }
import ../helpers/drawing { Kind, any_run, any_survey }
import ../helpers/formats { Format, reloaded }
import ../helpers/formatters { reformatted }
import ../helpers/pinned
import ../helpers/town {
  diverted_scores, roads, town, town_batch, town_scores, town_table, untidy_table,
}

test "the roads' batch resumes from either format" {
  expect_resumes(reloaded(roads().batch([0, 1]), each(Format.all)))
}

test "the town's batch resumes from JSON, reformatted JSON or bytes, and only under its demand" {
  var total = each(
    reloaded(town_batch(), :json),
    reloaded(town_batch(), :bytes),
    json.decode<Batch>(reformatted(json.parse(pinned.demand_json).root())),
  )

  graph = town().under_table(untidy_table)
  expect_same(total, town_batch(), graph)
  expect town().remaining_sources(total) fails :different_demand
  expect graph.remaining_sources(total) == [0, 3]
  total.add(graph.batch([0, 3]))
  expect total.raw == town_scores
}

test "a saved batch that has no demand isn't resumed under one" {
  loaded = reloaded(town().batch([1]), each(Format.all))
  expect town().under_table(untidy_table).remaining_sources(loaded) fails :different_demand
}

test "nor is one that has no closure resumed with an edge closed" {
  loaded = reloaded(town().batch([1, 0]), each(Format.all))
  expect town().remaining_sources(loaded) == [2, 3, 4]
  expect town().with_closed([0]).remaining_sources(loaded) fails :different_graph
}

test "batches with and without a demand read back from one list" {
  batches = [town().batch([1]), town_batch(), town().batch([])]
  loaded = bytes.try_decode<List<Batch>>(bytes.encode(batches)) else panic("the list didn't load")
  expect json.encode(loaded) == json.encode(batches)
}

test "a batch with a closed edge is estimated, saved and resumed" {
  graph = town().under_table(town_table).with_closed([0])
  batch = graph.batch([0])
  var total = each(batch, reloaded(batch, :json), reloaded(batch, :bytes))
  expect total.raw == Scores { nodes: [0.0, 0.0, 120.0, 0.0, 0.0], edges: [0.0, 0.0, 120.0, 120.0] }
  expect total.estimate()
    == Scores { nodes: [0.0, 0.0, 360.0, 0.0, 0.0], edges: [0.0, 0.0, 360.0, 360.0] }
  expect graph.remaining_sources(total) == [1, 3]
  total.add(town().with_closed([0]).under_table(town_table).batch([1, 3]))
  expect total.raw == diverted_scores
}

test "a run that's saved and resumed gives the full result" (seed: u64) {
  var rng = random.new(seed)
  (survey, started) = any_run(edit rng, each(Kind.all))
  var resumed = reloaded(started, each(Format.all))
  graph = survey.graph()
  expect_same(resumed, started, graph)
  resumed.add(graph.batch(graph.remaining_sources(resumed)))
  expect_close(resumed.estimate(), survey.counted_scores())
}

test "a sample with closed edges can be saved, and finished on several threads" (seed: u64) {
  var rng = random.new(seed)
  survey = any_survey(edit rng, each<Kind>(:closed, :closed_and_surveyed))
  graph = survey.graph()
  size = rng.below(graph.origins().size + 1)
  sample = graph.sample_sources(size, limit => rng.below(limit))
  var total = reloaded(graph.batch(sample), each(Format.all))
  remaining = graph.remaining_sources(total)
  for batch in parallel.map(remaining, source => graph.batch([source])) { total.add(batch) }
  expect_close(total.estimate(), survey.counted_scores())
}

test "a long road's batch reads back, with its scores in the millions" {
  node_count = 70_000
  road = Graph.undirected(node_count, List.filled_by(node_count - 1, node => (node, node + 1)))
  batch = road.batch(List.filled_by(50, at => node_count - 1 - 3 * at))
  expect batch.raw.nodes.any(score => score > 1e6) and batch.raw.edges.any(score => score > 1e6)

  loaded = reloaded(batch, each(Format.all))
  expect loaded.raw == batch.raw
  expect road.remaining_sources(loaded) == road.remaining_sources(batch)
}

// The largest graph has about 2^60 pairs, and a share of one can be as small as any float.
test "a score of any size reads back to the last bit" {
  for exponent in -1074..=60 {
    score = (4.0 / 3.0).ldexp(exponent)
    number = json.encode(score)
    text = pinned.lane_json_before_checksums
      .replace("[0,1,0]", "[0,{number},0]")
      .replace("[1.5,1.5]", "[1.5,{number}]")
    expected = Scores { nodes: [0.0, score, 0.0], edges: [1.5, score] }
    record = json.decode<SavedBatch>(text)
    expect json.decode<SavedBatch>(json.encode(record)).raw == expected
    expect bytes.try_decode<SavedBatch>(bytes.encode(record))?.raw == expected

    // Two sources of three nodes can't have a score above 12.
    if score > 12.0 {
      expect json.try_decode<Batch>(text) is none
    } else {
      for format in Format.all {
        expect reloaded(json.decode<Batch>(text), format).raw == expected
      }
    }
  }
}

test "a batch still loads if rounding takes a score above the number of its pairs" {
  // Every path from node 0 takes edge 0, and then one of 21 parallel edges.
  edges = [(0, 1)] + List.filled(21, (1, 2))
  batch = Graph.directed(3, edges).batch([0])
  expect batch.raw.edges[0] > 2.0
  expect reloaded(batch, each(Format.all)).raw == batch.raw
}

test "the largest amount is scored, and loads unchanged" {
  graph = town().under_table([(0, 3, 1e15)])
  batch = graph.batch([0])
  expect batch.raw == Scores { nodes: [0.0, 5e14, 1e15, 0.0, 0.0], edges: [5e14, 5e14, 5e14, 1e15] }
  expect_same(reloaded(batch, each(Format.all)), batch, graph)
}

test "so does a batch of the largest or smallest weights, or of no trips" {
  amount = each(1e15, 1e-160, 1e-200, 0.0, -0.0)
  graph = town().under_weights([amount; 5], [amount; 5])
  batch = graph.batch(graph.origins())
  expect_same(reloaded(batch, each(Format.all)), batch, graph)
  expect_same(json.decode<Batch>(reformatted(json.parse(json.encode(batch)).root())), batch, graph)
}

test "so does one in which rounding has multiplied the smallest amounts" {
  // Going back from node 4, each edge's share is just over half of the smallest float.
  var edges = List<(Int, Int)>()
  for from, width in [33, 17, 9, 5] { edges.grow_by(width, (from, from + 1)) }
  graph = Graph.directed(5, edges).under_table([(0, 4, F64(3).ldexp(-1074))])
  batch = graph.batch([0])
  expect batch.raw.nodes[1] > 2.0 * graph.total_trips()
  expect_same(reloaded(batch, each(Format.all)), batch, graph)
}
