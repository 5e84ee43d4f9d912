import betweenness { Graph, NoSources, Scale, Scores }
import random
import ./helpers/comparing { expect_close }
import ./helpers/drawing { Kind, any_sketch, any_survey }
import ./helpers/town { town, town_table, untidy_table }

// Returns the sample for every sequence of random numbers, all of which are equally likely.
fn every_sample(graph: Graph, size: Int) -> List<List<Int>> {
  var sequence_count = 1
  _ = graph.sample_sources(size, limit => {
    sequence_count *= limit
    0
  })

  List.filled_by(sequence_count, sequence => {
    var digits = sequence
    graph.sample_sources(size, limit => {
      number = digits % limit
      digits /= limit
      number
    })
  })
}

test "every sample is equally likely, in every order" {
  (size, expected) = each((0, 1), (1, 5), (2, 20), (3, 60), (4, 120), (5, 120))
  samples = every_sample(Graph.directed(5, []), size)
  expect samples.size == expected and Set.of(samples).size == expected
  expect samples.all(sample => Set.of(sample).size == size and sample.all(node => 0 <= node < 5))
}

test "a sample is of the origins, and each is equally likely, in every order" {
  graph = town().under_table(untidy_table)
  (size, expected) = each((0, 1), (1, 3), (2, 6), (3, 6))
  samples = every_sample(graph, size)
  expect samples.size == expected and Set.of(samples).size == expected
  expect samples.all(
    sample => Set.of(sample).size == size and sample.all(node => node is 0 | 1 | 3)
  )
  expect graph.sample_sources(4, _ => 0) fails :bad_origin_sample_size(4, 3)
  expect graph.sample_sources(-1, _ => 0) fails :bad_origin_sample_size(-1, 3)
}

test "on a large graph too, each random number picks a different one of the nodes that are left" {
  graph = Graph.directed(3000, [])
  var rng = random.new(1)
  earlier = List.filled_by(each(0, 1, 50), picked => rng.below(graph.node_count - picked))
  left = graph.node_count - earlier.size
  var seen = Set<Int>()
  for number in 0..left {
    numbers = earlier + [number]
    sample = graph.sample_sources(numbers.size, limit => numbers[graph.node_count - limit])
    seen.add(sample[earlier.size])
  }

  expect seen.size == left
}

fn sample_given(graph: Graph, numbers: [Int]) -> List<Int> {
  var drawn = 0
  graph.sample_sources(numbers.size, _ => {
    drawn += 1
    numbers[drawn - 1]
  })
}

test "the same random numbers give the same sample, whatever is closed" {
  expect sample_given(town(), [3, 0, 2]) == [3, 1, 4]

  graph = town().under_table(town_table).with_closed(each(List<Int>(), [0]))
  expect sample_given(graph, [2, 1]) == [3, 0]
  expect sample_given(graph, [2, 2]) fails :bad_random_number(2, 2)
}

test "the mean of all possible estimates is the exact score" (seed: u64) {
  var rng = random.new(seed)
  survey = any_survey(edit rng, each(Kind.all), max_nodes: 5)
  graph = survey.graph()
  for size in 1..=survey.origins().size {
    samples = every_sample(graph, size)
    var mean = survey.sketch.no_scores()
    for sample in samples {
      estimate = graph.batch(sample).estimate()
      for node, score in estimate.nodes { mean.nodes[node] += score / F64(samples.size) }
      for edge, score in estimate.edges { mean.edges[edge] += score / F64(samples.size) }
      mean.stranded += estimate.stranded / F64(samples.size)
    }

    expect_close(mean, survey.counted_scores())
  }
}

test "a sample of every origin gives the exact scores, to the last bit" (seed: u64) {
  var rng = random.new(seed)
  graph = any_survey(edit rng, each(Kind.all), max_nodes: 40).graph()
  sample = graph.sample_sources(graph.origins().size, limit => rng.below(limit))
  scale = each<Scale>(:unnormalized, :normalized)
  expect graph.batch(sample).estimate(scale) == graph.scores(scale)
}

test "a sample that's scored in parts gives the same estimate" (seed: u64) {
  var rng = random.new(seed)
  graph = any_sketch(edit rng, max_nodes: 40).graph()
  sample = graph.sample_sources(rng.between(1, graph.node_count), limit => rng.below(limit))
  var total = graph.batch([])
  for sources in sample.chunks(3) { total.add(graph.batch(sources)) }
  expect_close(total.estimate(), graph.batch(sample).estimate())
}

test "an estimate stands for all of the origins, and is normalized by all of the trips" {
  batch = town().under_table(untidy_table).batch([1])
  expect batch.estimate()
    == Scores { nodes: [0.0, 0.0, 22.5, 0.0, 0.0], edges: [0.0, 22.5, 0.0, 22.5], stranded: 37.5 }
  expect batch.estimate(:normalized) == Scores {
    nodes: [0.0, 0.0, 0.140625, 0.0, 0.0],
    edges: [0.0, 0.140625, 0.0, 0.140625],
    stranded: 0.234375,
  }
}

test "an estimate can have nothing stranded, though its full run has" {
  graph = town().under_table(town_table)
  estimate = graph.batch([0, 3]).estimate()
  expect estimate.edges == [105.0, 105.0, 105.0, 210.0] and estimate.stranded == 0.0
  expect graph.scores().stranded == 12.5
}

test "an estimate needs a source, unless the graph has no nodes" {
  expect Graph.directed(1, []).batch([]).estimate() fails NoSources {}
  expect Graph.directed(0, []).batch([]).estimate() == Scores { nodes: [], edges: [] }
}

test "an estimate needs a source, unless the demand has no origins" {
  expect town().under_table(untidy_table).batch([]).estimate() fails NoSources {}

  graph = town().under_table(each(List<(Int, Int, F64)>(), [(2, 2, 50.0)]))
  expect graph.batch([]).estimate(each(:unnormalized, :normalized))
    == Scores { nodes: [0.0; 5], edges: [0.0; 4] }
}

test "a sample's size and its random numbers have to be in range" {
  graph = Graph.directed(3, [])
  expect graph.sample_sources(4, _ => 0) fails :bad_sample_size(4, 3)
  expect graph.sample_sources(-1, _ => 0) fails :bad_sample_size(-1, 3)
  expect graph.sample_sources(2, _ => 2) fails :bad_random_number(2, 2)
  expect graph.sample_sources(2, _ => -1) fails :bad_random_number(-1, 3)
}
