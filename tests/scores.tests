import betweenness { Graph, Scores }
import random
import ./helpers/comparing { expect_close }
import ./helpers/drawing { Kind, all_lengths, any_roads, any_sketch, any_survey }
import ./models/pair_model { scores_by_pairs }
import ./models/path_model { Link, Sketch }

test "an undirected pair counts once, and a path's ends get no credit" {
  line = Graph.undirected(4, [(0, 1), (1, 2), (2, 3)])
  expect line.scores() == Scores { nodes: [0.0, 2.0, 2.0, 0.0], edges: [3.0, 4.0, 3.0] }
}

test "a directed edge leads one way" {
  ring = Graph.directed(3, [(0, 1), (1, 2), (2, 0)])
  expect ring.scores() == Scores { nodes: [1.0, 1.0, 1.0], edges: [3.0, 3.0, 3.0] }
}

test "tied paths share credit equally" {
  diamond = Graph.directed(4, [(0, 1), (0, 2), (1, 3), (2, 3)])
  expect diamond.scores() == Scores { nodes: [0.0, 0.5, 0.5, 0.0], edges: [1.5, 1.5, 1.5, 1.5] }
}

test "each parallel edge makes paths of its own, and a loop is on none" {
  graph = Graph.directed(4, [(0, 1), (0, 1), (0, 1), (0, 2), (1, 3), (2, 3), (1, 1)])
  expect graph.scores().nodes == [0.0, 0.75, 0.25, 0.0]
  expect graph.scores().edges[6] == 0.0
}

test "pairs with no path add nothing" {
  islands = Graph.undirected(5, [(0, 1), (2, 3)])
  expect islands.scores() == Scores { nodes: [0.0, 0.0, 0.0, 0.0, 0.0], edges: [1.0, 1.0] }
  expect Graph.undirected(0, []).scores() == Scores { nodes: [], edges: [] }
}

test "lengths decide which paths are shortest, and which tie" {
  edges = [(0, 1), (1, 2), (0, 2)]
  expect Graph.directed(3, edges, lengths: [1, 2, 4]).scores().edges == [2.0, 2.0, 0.0]
  expect Graph.directed(3, edges, lengths: [1, 2, 3]).scores().edges == [1.5, 1.5, 0.5]
  expect Graph.directed(3, edges, lengths: [1, 2, 2]).scores().edges == [1.0, 1.0, 1.0]
}

test "a difference of 1 between paths longer than 2^64 isn't a tie" {
  edges = [(0, 1), (1, 2), (2, 5), (0, 3), (3, 4), (4, 5)]
  long = Int.max_value()
  graph = Graph.directed(6, edges, lengths: [long, long, long, long, long - 1, long])
  expect graph.scores().nodes == [0.0, 1.0, 1.0, 2.0, 2.0, 0.0]
}

test "a full run agrees with listing every shortest path" (seed: u64) {
  var rng = random.new(seed)
  kind = each(Kind.all)
  for _ in 0..10 {
    survey = any_survey(edit rng, kind)
    graph = survey.graph()
    expect graph.origins() == survey.origins()
    expect (graph.total_trips() - survey.total_trips()).abs() <= 1e-12 * survey.total_trips()

    expected = survey.counted_scores()
    expect_close(graph.scores(), expected)
    expect_close(graph.scores(:normalized), survey.normalized(expected))
  }
}

test "so does every simple undirected graph of five nodes, and directed graph of three" {
  (is_directed, node_count) = each((false, 5), (true, 3))
  var possible = List<Link>()
  for from in 0..node_count {
    for to in 0..node_count {
      if from < to or (is_directed and from > to) { possible.push(Link { from, to }) }
    }
  }

  for chosen in 0..1 << possible.size {
    var links = List<Link>()
    for bit, link in possible {
      if ((chosen >> bit) & 1) == 1 { links.push(link) }
    }

    sketch = Sketch { is_directed, node_count, links }
    expect_close(sketch.graph().scores(), sketch.counted_scores())
  }
}

test "counting by pairs agrees with listing every shortest path" (seed: u64) {
  var rng = random.new(seed)
  sketch = any_sketch(edit rng)
  expect_close(scores_by_pairs(sketch), sketch.counted_scores())
}

test "a full run agrees with counting by pairs, whatever the lengths are like" (seed: u64) {
  var rng = random.new(seed)
  for lengths in all_lengths {
    sketch = any_roads(edit rng, lengths)
    expect_close(sketch.graph().scores(), scores_by_pairs(sketch))
  }
}

test "credit is shared fairly among more paths than a float can count" {
  // Three routes of equal length lead from node 0 to node 1. The first has 4^hops paths, the second
  // has a quarter as many, and the third has one.
  hops = 512
  var edges = List<(Int, Int)>()
  for route, (first_width, width) in [(4, 4), (1, 4), (1, 1)] {
    for hop in 0..hops {
      from = if hop == 0 { 0 } else { route * hops + hop + 1 }
      to = if hop == hops - 1 { 1 } else { route * hops + hop + 2 }
      edges.grow_by(if hop == 0 { first_width } else { width }, (from, to))
    }
  }

  lengths = each(none, some(List.filled(edges.size, 7)))
  scores = Graph.directed(3 * hops + 1, edges, lengths).scores()

  // A route's first node is on every path from node 0 to the route's other nodes.
  for route, share in [0.8, 0.2, 0.0] {
    expect (scores.nodes[route * hops + 2] - (F64(hops - 2) + share)).abs() <= 1e-10
  }

  expect scores.edges.all(score => score.is_finite())
}
