// Batches of different graphs, demands or closures must never be mixed.

import betweenness { Graph }
import ./helpers/town { line, roads, town, town_ends, town_starts, town_table, untidy_table }

test "a batch of another graph is refused, however small the difference" {
  other = each(
    Graph.directed(4, [(0, 1), (1, 2), (2, 3)]),
    Graph.undirected(5, [(0, 1), (1, 2), (2, 3)]),
    Graph.undirected(4, [(0, 1), (1, 2), (1, 3)]),
    Graph.undirected(4, [(0, 1), (1, 2), (2, 0)]),
    Graph.undirected(4, [(1, 2), (0, 1), (2, 3)]),
    Graph.undirected(4, [(0, 1), (1, 2), (2, 3)], lengths: [1, 1, 2]),
  )

  var total = line().batch([0])
  expect total.add(other.batch([1])) fails :different_graph
  expect other.remaining_sources(total) fails :different_graph
}

test "swapping an undirected edge's ends makes another graph, though its scores are the same" {
  swapped = Graph.undirected(4, [(1, 0), (1, 2), (0, 2), (2, 3)], lengths: [1, 2, 3, 1])
  expect swapped.scores() == roads().scores()

  var total = roads().batch([0, 1])
  expect total.add(swapped.batch([2, 3])) fails :different_graph
}

test "a change to any one bit of a length makes another graph" {
  edges = [(0, 1), (1, 2), (2, 3)]
  lengths = [3, 1000, Int.max_value()]
  var total = Graph.directed(4, edges, lengths).batch([0])
  for edge in 0..edges.size {
    for bit in 0..63 {
      var changed = copy lengths
      changed[edge] ^= 1 << bit
      expect total.add(Graph.directed(4, edges, changed).batch([1])) fails :different_graph
    }
  }
}

test "so does a change to any one edge of a long list" {
  edges = List.filled_by(300, node => (node, node + 1))
  var total = Graph.directed(301, edges).batch([])
  for edge, (from, to) in edges {
    var changed = copy edges
    changed[edge] = (to, from)
    expect total.add(Graph.directed(301, changed).batch([])) fails :different_graph
  }
}

test "so does a change to the last of 100,000 edges" {
  edges = List.filled_by(100_000, node => (node, node + 1))
  lengths = List.filled(100_000, 1)
  first = Graph.directed(100_001, edges, lengths)
  other = each(
    Graph.directed(100_001, edges, lengths[..99_999] + [2]),
    Graph.directed(100_001, edges[..99_999] + [(99_999, 0)], lengths),
  )

  var total = first.batch([0])
  expect total.add(other.batch([1])) fails :different_graph
  expect total.raw == first.batch([0]).raw
  expect total.source_count() == 1 and total.has_source(0)
}

test "no lengths and lengths of 1 make the same graph" {
  var total = line().batch([0, 1])
  total.add(Graph.undirected(4, [(0, 1), (1, 2), (2, 3)], lengths: [1, 1, 1]).batch([2, 3]))
  expect total.raw == line().scores()
}

test "a batch of another demand, or of none, is refused, and changes nothing" {
  other = each(
    town(),
    town().under_table(untidy_table[..5] + [(1, 4, 13.0), untidy_table[6]]),
    town().under_table([untidy_table[1], untidy_table[0]] + untidy_table[2..]),
    town().under_table(untidy_table[..6]),
    town().under_weights(town_starts, town_ends),
  )

  graph = town().under_table(untidy_table)
  var total = graph.batch([1]), other_total = other.batch([0])
  expect total.add(other_total) fails :different_demand
  expect other_total.add(total) fails :different_demand
  expect total.raw == graph.batch([1]).raw and graph.remaining_sources(total) == [0, 3]
  expect other_total.raw == other.batch([0]).raw and other_total.source_count() == 1
  expect other.remaining_sources(total) fails :different_demand
  expect graph.remaining_sources(other_total) fails :different_demand
}

test "so is one whose demand differs only in the last of 100,000 rows or weights" {
  plain = Graph.directed(100_000, [])
  rows = List.filled_by(100_000, node => (node, 0, 1.0))
  ones = List.filled(100_000, 1.0)
  (graph, other) = each(
    (plain.under_table(rows), plain.under_table(rows[..99_999] + [(99_999, 1, 1.0)])),
    (plain.under_weights(ones, ones), plain.under_weights(ones, ones[..99_999] + [2.0])),
  )

  var total = graph.batch([1])
  expect total.add(other.batch([2])) fails :different_demand
}

test "the same demand on another graph is refused as another graph's" {
  var total = town().under_table(untidy_table).batch([1])
  expect total.add(town(is_directed: true)
    .under_table(untidy_table)
    .batch([0])) fails :different_graph
  expect total.add(town(is_directed: true).batch([0])) fails :different_graph
}

fn expect_never_mixed(graph: Graph, other: Graph) {
  var total = graph.batch([0])
  expect total.add(other.batch([1])) fails :different_graph
  expect total.raw == graph.batch([0]).raw and total.source_count() == 1
  expect other.remaining_sources(total) fails :different_graph
}

test "no two closures of the town have batches that mix" {
  whole = each(town(), town().under_table(town_table))
  graphs = List.filled_by(16, bits => {
    whole.with_closed([0, 1, 2, 3].filter(edge => (bits >> edge) % 2 == 1))
  })

  for at, graph in graphs {
    for other in graphs[..at] + graphs[at + 1..] { expect_never_mixed(graph, other) }
  }
}

test "nor do graphs that differ only in a closed edge, though they score the same" {
  other = each(
    Graph.undirected(3, [(0, 1), (1, 2)]).with_closed([1]),
    Graph.undirected(3, [(0, 1), (2, 2)], lengths: [1, 2]).with_closed([1]),
    Graph.undirected(3, [(0, 1), (2, 2)]),
    Graph.undirected(3, [(0, 1)]),
  )

  expect_never_mixed(Graph.undirected(3, [(0, 1), (2, 2)]).with_closed([1]), other)
}

test "nor do closures that differ only in the last of 100,000 edges" {
  graph = Graph.directed(2, List.filled(100_001, (0, 1)))
  most = List.filled_by(99_999, edge => edge)
  expect_never_mixed(graph.with_closed(most + [99_999]), graph.with_closed(most + [100_000]))
}
