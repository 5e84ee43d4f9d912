import betweenness { Graph, Scores }
import random
import ./helpers/drawing { any_survey }
import ./helpers/town { town, town_ends, town_scores, town_starts, town_table, untidy_table }

test "a table's trips count in full in each direction, and those with no path are stranded" {
  graph = town().under_table(untidy_table)
  expect graph.origins() == [0, 1, 3] and graph.total_trips() == 160.0
  expect graph.scores() == town_scores
  expect graph.scores(:normalized) == Scores {
    nodes: [0.0, 0.4375, 0.921875, 0.0, 0.0],
    edges: [0.4375, 0.484375, 0.4375, 0.921875],
    stranded: 0.078125,
  }
}

test "a trip against a directed graph's edges is stranded" {
  expect town(is_directed: true).under_table(untidy_table).scores() == Scores {
    nodes: [0.0, 60.0, 127.5, 0.0, 0.0],
    edges: [60.0, 67.5, 60.0, 127.5],
    stranded: 32.5,
  }
}

test "under weights, a pair's trips are a start amount times an end amount" {
  graph = town().under_weights(town_starts, town_ends)
  expect graph.origins() == [0, 1] and graph.total_trips() == 40.0
  expect graph.scores()
    == Scores { nodes: [0.0, 10.0, 30.0, 0.0, 0.0], edges: [14.0, 20.0, 10.0, 30.0], stranded: 6.0 }
}

test "weights of 1 give an undirected graph twice its scores" {
  graph = town().under_weights([1.0; 5], [1.0; 5])
  expect graph.total_trips() == 20.0
  expect graph.scores()
    == Scores { nodes: [0.0, 2.0, 4.0, 0.0, 0.0], edges: [4.0, 6.0, 2.0, 6.0], stranded: 8.0 }
}

test "weights of 1 and 0 pick out two groups, which may overlap" {
  graph = town().under_weights([1.0, 0.0, 0.0, 1.0, 0.0], [0.0, 0.0, 0.0, 1.0, 0.0])
  expect graph.origins() == [0] and graph.total_trips() == 1.0
  expect graph.scores() == Scores { nodes: [0.0, 0.5, 1.0, 0.0, 0.0], edges: [0.5, 0.5, 0.5, 1.0] }
}

test "a demand with no trips scores 0" {
  graph = town().under_table(each(List<(Int, Int, F64)>(), [(2, 2, 50.0)]))
  expect graph.origins().is_empty() and graph.total_trips() == 0.0
  expect graph.scores(each(:unnormalized, :normalized))
    == Scores { nodes: [0.0; 5], edges: [0.0; 4] }
  expect Graph.directed(0, []).under_weights([], []).scores(:normalized).stranded == 0.0
}

test "every node is an origin, until a demand says which are" {
  numbers = [-1, 0, 1, 2, 3, 4, 5]
  expect numbers.filter(node => town().is_origin(node)) == [0, 1, 2, 3, 4]
  expect numbers.filter(node => town().under_table(town_table).is_origin(node)) == [0, 1, 3]
}

test "a demand replaces an earlier one, and the graph that it was given for keeps its scores" {
  plain = town()
  graph = plain.under_weights([1.0; 5], [1.0; 5]).under_table(untidy_table)
  expect graph.scores() == town_scores
  expect plain.scores() == Scores { nodes: [0.0, 1.0, 2.0, 0.0, 0.0], edges: [2.0, 3.0, 1.0, 3.0] }
  expect plain.origins() == plain.nodes() and plain.total_trips() == 0.0
}

test "a row has to start and end at the graph's nodes" {
  expect town().under_table([(0, 1, 1.0), (5, 1, 1.0)]) fails :unknown_node(1, 5)
  expect town().under_table([(0, -1, 0.0)]) fails :unknown_node(0, -1)
  expect town().under_table([(5, 5, 1.0)]) fails :unknown_node(0, 5)
}

test "an amount has to be from 0 to 10^15, even if it would be ignored" {
  amount = each(-1.0, 2e15, F64(1e15).nextafter(2e15), F64.infinity(), F64.nan())
  expect town().under_table([(0, 1, 1.0), (0, 3, amount)]) fails :bad_amount(1, _)
  expect town().under_table([(2, 2, amount)]) fails :bad_amount(0, _)

  amounts = [1.0, 1.0, 1.0, amount, 1.0]
  expect town().under_weights(amounts, [0.0; 5]) fails :bad_start_amount(3, _)
  expect town().under_weights([0.0; 5], amounts) fails :bad_end_amount(3, _)
}

test "each node needs one start amount and one end amount" {
  expect town().under_weights([1.0; 4], [1.0; 5]) fails :wrong_start_count(5, 4)
  expect town().under_weights([1.0; 5], [1.0; 6]) fails :wrong_end_count(5, 6)
}

test "a tiny stranded amount isn't lost beside huge ones, and rounding doesn't make one up" {
  lost = each(0.0, 1e-300, 0.001)
  ends = [0.1, 1e15, 0.7, 1e15 / 3.0, lost]
  expect town().under_weights([0.0, 0.0, 0.0, 2.0, 0.0], ends).scores().stranded == 2.0 * lost

  rows = List.filled_by(5, node => (3, node, ends[node]))
  expect town().under_table(rows).scores().stranded == lost
}

// A trip gives its edges one more share than its nodes, so the difference is the trips carried.
test "every trip is either carried or stranded, on graphs too large for the model" (seed: u64) {
  var rng = random.new(seed)
  graph = any_survey(edit rng, :surveyed, max_nodes: 200).graph()
  scores = graph.scores()
  carried = scores.edges.sum() - scores.nodes.sum()
  expect (carried + scores.stranded - graph.total_trips()).abs() <= 1e-11 * graph.total_trips()
}
