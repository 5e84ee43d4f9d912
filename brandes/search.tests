test "only a graph with lengths needs Dijkstra's search" {
  network = Network.from_edges(2, [(0, 1)]) else panic("the edge is in range")
  expect Search.new(network, none) is :breadth_first(_)
  expect Search.new(network, [5]) is :dijkstra(_)
}
