import betweenness { Graph, NoSources, Scores }
import random
import ./helpers/comparing { expect_close }
import ./helpers/drawing { any_sketch }

// Returns the sample for every sequence of random numbers, all of which are equally likely.
pub fn every_sample(graph: Graph, size: Int) -> List<List<Int>> {
  var sequence_count = 1
  _ = graph.sample_sources(size, limit => {
    sequence_count *= limit
    0
  })

  List.filled_by(sequence_count, sequence => {
    var digits = sequence
    graph.sample_sources(size, limit => {
      number = digits % limit
      digits /= limit
      number
    })
  })
}

test "every sample is equally likely, in every order" {
  (size, expected) = each((0, 1), (1, 5), (2, 20), (3, 60), (4, 120), (5, 120))
  samples = every_sample(Graph.directed(5, []), size)
  expect samples.size == expected and Set.of(samples).size == expected
  expect samples.all(sample => Set.of(sample).size == size and sample.all(node => 0 <= node < 5))
}

test "on a large graph too, each random number picks a different one of the nodes that are left" {
  graph = Graph.directed(3000, [])
  var rng = random.new(1)
  earlier = List.filled_by(each(0, 1, 50), picked => rng.below(graph.node_count - picked))
  left = graph.node_count - earlier.size
  var seen = Set<Int>()
  for number in 0..left {
    numbers = earlier + [number]
    sample = graph.sample_sources(numbers.size, limit => numbers[graph.node_count - limit])
    seen.add(sample[earlier.size])
  }

  expect seen.size == left
}

test "the mean of all possible estimates is the exact score" (seed: u64) {
  var rng = random.new(seed)
  sketch = any_sketch(edit rng, max_nodes: 5)
  graph = sketch.graph()
  for size in 1..=graph.node_count {
    samples = every_sample(graph, size)
    var mean = sketch.no_scores()
    for sample in samples {
      estimate = graph.batch(sample).estimate()
      for node, score in estimate.nodes { mean.nodes[node] += score / F64(samples.size) }
      for edge, score in estimate.edges { mean.edges[edge] += score / F64(samples.size) }
    }

    expect_close(mean, sketch.counted_scores())
  }
}

test "a sample of every node gives the exact scores, to the last bit" (seed: u64) {
  var rng = random.new(seed)
  graph = any_sketch(edit rng, max_nodes: 40).graph()
  sample = graph.sample_sources(graph.node_count, limit => rng.below(limit))
  expect graph.batch(sample).estimate() == graph.scores()
}

test "a sample that's scored in parts gives the same estimate" (seed: u64) {
  var rng = random.new(seed)
  graph = any_sketch(edit rng, max_nodes: 40).graph()
  sample = graph.sample_sources(rng.between(1, graph.node_count), limit => rng.below(limit))
  var total = graph.batch([])
  for sources in sample.chunks(3) { total.add(graph.batch(sources)) }
  expect_close(total.estimate(), graph.batch(sample).estimate())
}

test "an estimate needs a source, unless the graph has no nodes" {
  expect Graph.directed(1, []).batch([]).estimate() fails NoSources {}
  expect Graph.directed(0, []).batch([]).estimate() == Scores { nodes: [], edges: [] }
}

test "a sample's size and its random numbers have to be in range" {
  graph = Graph.directed(3, [])
  expect graph.sample_sources(4, _ => 0) fails :bad_sample_size(4, 3)
  expect graph.sample_sources(-1, _ => 0) fails :bad_sample_size(-1, 3)
  expect graph.sample_sources(2, _ => 2) fails :bad_random_number(2, 2)
  expect graph.sample_sources(2, _ => -1) fails :bad_random_number(-1, 3)
}
