import betweenness { Graph, NoSources, Scale, Scores }
import parallel
import random
import ./helpers/comparing { expect_close }
import ./helpers/drawing { any_sketch, any_survey }
import ./helpers/town { town, town_scores, untidy_table }
import ./sampling { every_sample }

test "a batch scores the trips that start at its sources" {
  graph = town().under_table(untidy_table)
  var total = graph.batch([1])
  expect total.raw
    == Scores { nodes: [0.0, 0.0, 7.5, 0.0, 0.0], edges: [0.0, 7.5, 0.0, 7.5], stranded: 12.5 }
  expect graph.remaining_sources(total) == [0, 3]
  total.add(graph.batch([0, 3]))
  expect total.raw == town_scores
}

test "an estimate stands for all of the origins, and is normalized by all of the trips" {
  batch = town().under_table(untidy_table).batch([1])
  expect batch.estimate()
    == Scores { nodes: [0.0, 0.0, 22.5, 0.0, 0.0], edges: [0.0, 22.5, 0.0, 22.5], stranded: 37.5 }
  expect batch.estimate(:normalized) == Scores {
    nodes: [0.0, 0.0, 0.140625, 0.0, 0.0],
    edges: [0.0, 0.140625, 0.0, 0.140625],
    stranded: 0.234375,
  }
}

test "a batch's sources have to be different origins" {
  graph = town().under_table(untidy_table)
  expect graph.batch([2]) fails :not_an_origin(2)
  expect graph.batch([0, 4]) fails :not_an_origin(4)
  expect graph.batch([5]) fails :unknown_source(5)
  expect graph.batch([1, 1]) fails :repeated_source(1)
}

test "a sample is of the origins, and each is equally likely, in every order" {
  graph = town().under_table(untidy_table)
  (size, expected) = each((0, 1), (1, 3), (2, 6), (3, 6))
  samples = every_sample(graph, size)
  expect samples.size == expected and Set.of(samples).size == expected
  expect samples.all(
    sample => Set.of(sample).size == size and sample.all(node => node is 0 | 1 | 3)
  )
  expect graph.sample_sources(4, _ => 0) fails :bad_origin_sample_size(4, 3)
  expect graph.sample_sources(-1, _ => 0) fails :bad_origin_sample_size(-1, 3)
}

test "an estimate needs a source, unless the demand has no origins" {
  expect town().under_table(untidy_table).batch([]).estimate() fails NoSources {}

  graph = town().under_table(each(List<(Int, Int, F64)>(), [(2, 2, 50.0)]))
  expect graph.batch([]).estimate(each(:unnormalized, :normalized))
    == Scores { nodes: [0.0; 5], edges: [0.0; 4] }
}

test "a batch of another demand, or of none, is refused, and changes nothing" {
  other = each(
    town(),
    town().under_table(untidy_table[..5] + [(1, 4, 13.0), untidy_table[6]]),
    town().under_table([untidy_table[1], untidy_table[0]] + untidy_table[2..]),
    town().under_table(untidy_table[..6]),
    town().under_weights([2.0, 1.0, 0.0, 0.0, 0.0], [0.0, 2.0, 0.0, 10.0, 2.0]),
  )

  graph = town().under_table(untidy_table)
  var total = graph.batch([1]), other_total = other.batch([0])
  expect total.add(other_total) fails :different_demand
  expect other_total.add(total) fails :different_demand
  expect total.raw == graph.batch([1]).raw and graph.remaining_sources(total) == [0, 3]
  expect other_total.raw == other.batch([0]).raw and other_total.source_count() == 1
  expect other.remaining_sources(total) fails :different_demand
  expect graph.remaining_sources(other_total) fails :different_demand
}

test "so is one whose demand differs only in the last of 100,000 rows or weights" {
  plain = Graph.directed(100_000, [])
  rows = List.filled_by(100_000, node => (node, 0, 1.0))
  ones = List.filled(100_000, 1.0)
  (graph, other) = each(
    (plain.under_table(rows), plain.under_table(rows[..99_999] + [(99_999, 1, 1.0)])),
    (plain.under_weights(ones, ones), plain.under_weights(ones, ones[..99_999] + [2.0])),
  )

  var total = graph.batch([1])
  expect total.add(other.batch([2])) fails :different_demand
}

test "the same demand on another graph is refused as another graph's" {
  var total = town().under_table(untidy_table).batch([1])
  expect total.add(town(is_directed: true)
    .under_table(untidy_table)
    .batch([0])) fails :different_graph
  expect total.add(town(is_directed: true).batch([0])) fails :different_graph
}

test "however the origins are split, the batches add up to the full run" (seed: u64) {
  var rng = random.new(seed)
  survey = any_survey(any_sketch(edit rng), edit rng)
  graph = survey.graph()
  var total = graph.batch([]), done = List<Int>()
  while done.size < survey.origins().size {
    sources = rng.sample(graph.remaining_sources(total), rng.below(4))
    total.add(survey.graph().batch(sources))
    done.extend(sources)
    expect_close(total.raw, survey.counted_from(done))
  }

  expect graph.remaining_sources(total).is_empty()
  expect_close(total.estimate(), survey.counted_scores())
  expect_close(total.estimate(:normalized), survey.normalized(survey.counted_scores()))
}

test "several threads can score batches under one demand at once" (seed: u64) {
  var rng = random.new(seed)
  survey = any_survey(any_sketch(edit rng), edit rng)
  graph = survey.graph()
  var total = graph.batch([])
  for batch in parallel.map(graph.origins(), source => graph.batch([source])) { total.add(batch) }
  expect_close(total.raw, survey.counted_scores())
}

test "the mean of all possible estimates is the exact score" (seed: u64) {
  var rng = random.new(seed)
  survey = any_survey(any_sketch(edit rng, max_nodes: 5), edit rng)
  graph = survey.graph()
  for size in 1..=survey.origins().size {
    samples = every_sample(graph, size)
    var mean = survey.sketch.no_scores()
    for sample in samples {
      estimate = graph.batch(sample).estimate()
      for node, score in estimate.nodes { mean.nodes[node] += score / F64(samples.size) }
      for edge, score in estimate.edges { mean.edges[edge] += score / F64(samples.size) }
      mean.stranded += estimate.stranded / F64(samples.size)
    }

    expect_close(mean, survey.counted_scores())
  }
}

test "a sample of every origin gives the exact scores, to the last bit" (seed: u64) {
  var rng = random.new(seed)
  graph = any_survey(any_sketch(edit rng, max_nodes: 40), edit rng).graph()
  sample = graph.sample_sources(graph.origins().size, limit => rng.below(limit))
  scale = each<Scale>(:unnormalized, :normalized)
  expect graph.batch(sample).estimate(scale) == graph.scores(scale)
}
