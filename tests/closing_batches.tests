import betweenness { Graph }
import ./helpers/town { town, town_table }

fn expect_never_mixed(graph: Graph, other: Graph) {
  var total = graph.batch([0])
  expect total.add(other.batch([1])) fails :different_graph
  expect total.raw == graph.batch([0]).raw and total.source_count() == 1
  expect other.remaining_sources(total) fails :different_graph
}

test "no two closures of the town have batches that mix" {
  whole = each(town(), town().under_table(town_table))
  graphs = List.filled_by(16, bits => {
    whole.with_closed([0, 1, 2, 3].filter(edge => (bits >> edge) % 2 == 1))
  })

  for at, graph in graphs {
    for other in graphs[..at] + graphs[at + 1..] { expect_never_mixed(graph, other) }
  }
}

test "nor do graphs that differ only in a closed edge, though they score the same" {
  other = each(
    Graph.undirected(3, [(0, 1), (1, 2)]).with_closed([1]),
    Graph.undirected(3, [(0, 1), (2, 2)], lengths: [1, 2]).with_closed([1]),
    Graph.undirected(3, [(0, 1), (2, 2)]),
    Graph.undirected(3, [(0, 1)]),
  )

  expect_never_mixed(Graph.undirected(3, [(0, 1), (2, 2)]).with_closed([1]), other)
}

test "nor do closures that differ only in the last of 100,000 edges" {
  graph = Graph.directed(2, List.filled(100_001, (0, 1)))
  most = List.filled_by(99_999, edge => edge)
  expect_never_mixed(graph.with_closed(most + [99_999]), graph.with_closed(most + [100_000]))
}
