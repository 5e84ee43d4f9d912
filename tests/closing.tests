import betweenness { Graph, Scale, Scores, UnknownEdge }
import random
import ./helpers/comparing { expect_close }
import ./helpers/drawing { Kind, all_lengths, any_roads, any_survey, with_any_closed }
import ./helpers/town { diverted_scores, town, town_ends, town_starts, town_table }
import ./models/demand_model { Survey }
import ./models/pair_model { scores_by_pairs }
import ./models/path_model { Sketch }

test "a closed edge scores 0, and the paths that tied with it take its share" {
  graph = town().with_closed([2])
  expect graph.scores() == Scores { nodes: [0.0, 2.0, 2.0, 0.0, 0.0], edges: [3.0, 4.0, 0.0, 3.0] }
  expect graph.scores(:normalized)
    == Scores { nodes: [0.0, 1.0 / 3.0, 1.0 / 3.0, 0.0, 0.0], edges: [0.3, 0.4, 0.0, 0.3] }
}

test "the first graph keeps its answers, and an empty list changes nothing" {
  first = town()
  expect first.with_closed([2]).with_closed([]).closed_edges() == [2]
  graph = each(first, first.with_closed([]))
  expect graph.closed_edges().is_empty()
  expect graph.scores() == Scores { nodes: [0.0, 1.0, 2.0, 0.0, 0.0], edges: [2.0, 3.0, 1.0, 3.0] }
}

test "paths go the long way round a closed edge, if there is one" {
  expect town().with_closed([1]).scores()
    == Scores { nodes: [2.0, 0.0, 2.0, 0.0, 0.0], edges: [3.0, 0.0, 4.0, 3.0] }
  expect town(is_directed: true).with_closed([1]).scores()
    == Scores { nodes: [0.0, 0.0, 1.0, 0.0, 0.0], edges: [1.0, 0.0, 2.0, 2.0] }
}

test "closures add up, whatever their order and repeats" {
  graph = each(
    town().with_closed([2, 1, 2]),
    town().with_closed([2]).with_closed([1]),
    town().with_closed([1]).with_closed([2, 1]),
  )

  expect graph.closed_edges() == [1, 2]
  expect graph.scores() == Scores { nodes: [0.0; 5], edges: [1.0, 0.0, 0.0, 1.0] }
}

test "with every edge closed, the nodes and edges are still there" {
  graph = town().with_closed([0, 1, 2, 3])
  expect graph.node_count == 5 and graph.edge_count == 4
  expect graph.scores() == Scores { nodes: [0.0; 5], edges: [0.0; 4] }
}

test "an edge that's parallel to a closed one stays open" {
  expect Graph.undirected(3, [(0, 1), (0, 1), (1, 2)]).with_closed([0]).scores()
    == Scores { nodes: [0.0, 1.0, 0.0], edges: [0.0, 2.0, 2.0] }
}

test "cutting off a node lowers the scores and strands nothing, but weights of 1 count its pairs" {
  scores = town().with_closed([3]).scores()
  expect scores.edges == [1.5, 1.5, 0.5, 0.0] and scores.stranded == 0.0

  every_pair = town().under_weights([1.0; 5], [1.0; 5])
  expect every_pair.scores().stranded == 8.0
  expect every_pair.with_closed([3]).scores().stranded == 14.0
}

test "trips are diverted or stranded, whether the demand came before the closure or after" {
  (edge, expected) =
    each((0, diverted_scores), (3, Scores { nodes: [0.0; 5], edges: [0.0; 4], stranded: 160.0 }))

  graph = each(
    town().under_table(town_table).with_closed([edge]),
    town().with_closed([edge]).under_table(town_table),
  )

  expect graph.closed_edges() == [edge]
  expect graph.origins() == [0, 1, 3] and graph.total_trips() == 160.0
  expect graph.scores() == expected
}

test "an edge stays closed when the demand is replaced" {
  graph = town().under_table(town_table).with_closed([0]).under_weights(town_starts, town_ends)
  expect graph.closed_edges() == [0] and graph.origins() == [0, 1]
  expect graph.scores()
    == Scores { nodes: [0.0, 0.0, 34.0, 0.0, 0.0], edges: [0.0, 14.0, 24.0, 30.0], stranded: 6.0 }
}

test "the trips that a closure strands are normalized and estimated, as scores are" {
  graph = town(is_directed: true).under_weights(town_starts, town_ends).with_closed([1])
  expect graph.scores(:normalized)
    == Scores { nodes: [0.0, 0.0, 0.5, 0.0, 0.0], edges: [0.1, 0.0, 0.5, 0.5], stranded: 0.4 }

  (scale, stranded) = each((Scale.unnormalized, 24.0), (Scale.normalized, 0.6))
  expect graph.batch([1]).estimate(scale) == Scores { nodes: [0.0; 5], edges: [0.0; 4], stranded }
}

test "the first number that isn't an edge's is reported" {
  graph = each(town(), town().with_closed([0, 3]))
  expect graph.with_closed([0, 4, -1]) fails UnknownEdge { edge: 4 }
  expect graph.with_closed([-1]) fails UnknownEdge { edge: -1 }
  expect graph.with_closed([each(Int.min_value(), 1 << 32, Int.max_value())]) fails UnknownEdge {
    ..,
  }

  expect Graph.directed(each(0, 3), []).with_closed([0]) fails UnknownEdge { edge: 0 }
}

test "a run with some of the roads closed agrees with counting by pairs" (seed: u64) {
  var rng = random.new(seed)
  sketch = with_any_closed(any_roads(edit rng, each(all_lengths)), edit rng)
  expect_close(sketch.graph().scores(), scores_by_pairs(sketch))
}

test "after each of several closures, the scores are a graph's without those edges" (seed: u64) {
  var rng = random.new(seed)
  survey = any_survey(edit rng, each<Kind>(:plain, :surveyed), max_nodes: 60)
  sketch = survey.sketch
  edges = List.filled_by(sketch.links.size, edge => edge)
  var graph = survey.graph(), listed = List<Int>()
  for _ in 0..4 {
    more = rng.sample(edges, rng.below(edges.size / 4 + 2))
    graph = graph.with_closed(more)
    listed.extend(more)
    expect graph.closed_edges() == edges.filter(edge => listed.has(edge))

    open = edges.filter(edge => not listed.has(edge))
    rest = Sketch { ..sketch, links: open.map(edge => sketch.links[edge]) }
    remade = Survey { ..survey, sketch: rest }.graph()
    expect graph.origins() == remade.origins() and graph.total_trips() == remade.total_trips()

    scores = graph.scores()
    expect scores.edges.size == edges.size and listed.all(edge => scores.edges[edge].bits() == 0)
    expect_close(Scores { ..scores, edges: open.map(edge => scores.edges[edge]) }, remade.scores())
  }
}
