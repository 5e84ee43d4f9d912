import betweenness { BatchError, GraphError, NoSources, SampleError, UnknownEdge }

test "a message says which input was wrong" {
  expect "{GraphError.bad_node_count(-1)}" == "a graph has 0 to 1073741824 nodes, not -1"
  expect "{GraphError.unknown_node(1, 9)}" == "edge 1 ends at node 9, which isn't in the graph"
  expect "{GraphError.wrong_length_count(3, 2)}" == "3 edges were given, but 2 lengths"
  expect "{GraphError.bad_length(4, 0)}" == "edge 4 has length 0, which isn't positive"
  expect "{BatchError.unknown_source(7)}" == "source 7 isn't a node of the graph"
  expect "{BatchError.repeated_source(2)}" == "source 2 would be counted twice"
  expect "{SampleError.bad_sample_size(4, 3)}" == "can't sample 4 sources from 3 nodes"
  expect "{SampleError.bad_random_number(5, 5)}" == "the random number 5 isn't from 0 to 4"
  expect "{SampleError.bad_random_number(2, 2)}" == "the random number 2 isn't from 0 to 1"
  expect "{BatchError.different_graph}" == "the batch was made from a different graph"
  expect "{BatchError.not_an_origin(2)}" == "source 2 starts no trips to other nodes"
  expect "{BatchError.different_demand}" == "the batch was made under a different demand"
  expect "{SampleError.bad_origin_sample_size(4, 3)}" == "can't sample 4 sources from 3 origins"
  expect "{NoSources {}}" == "an estimate needs at least one source"
  expect "{UnknownEdge { edge: 4 }}" == "can't close edge 4, which isn't in the graph"
}
