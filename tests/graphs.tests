import betweenness { Graph, max_size }

test "a graph keeps its loops, its parallel edges and its lone nodes" {
  graph = Graph.undirected(4, [(0, 1), (1, 0), (2, 2)])
  expect graph.node_count == 4 and graph.edge_count == 3 and not graph.is_directed
  expect Graph.directed(0, []).is_directed
}

test "an edge has to end at the graph's nodes" {
  expect Graph.directed(2, [(0, 1), (1, 2)]) fails :unknown_node(1, 2)
  expect Graph.undirected(2, [(-1, 0)]) fails :unknown_node(0, -1)
}

test "a node count that can't be held is refused" {
  count = each(-1, max_size + 1)
  expect Graph.directed(count, []) fails :bad_node_count(_)
}

test "each edge needs one positive length" {
  edges = [(0, 1), (1, 2)]
  expect Graph.directed(3, edges, lengths: [4]) fails :wrong_length_count(2, 1)
  expect Graph.directed(3, edges, lengths: []) fails :wrong_length_count(2, 0)
  expect Graph.directed(3, edges, lengths: [4, 0]) fails :bad_length(1, 0)
  expect Graph.undirected(3, edges, lengths: [-4, 1]) fails :bad_length(0, -4)
}

test "an unknown node is reported before a bad length, even an earlier edge's" {
  expect Graph.directed(5, [(0, 1), (1, 5)], lengths: [0, 1]) fails :unknown_node(1, 5)
  expect Graph.undirected(5, [(0, 1), (1, 5)], lengths: [0, 1]) fails :unknown_node(1, 5)
}
