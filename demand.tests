const rows: List<(Int, Int, F64)> = [(0, 1, 2.5), (1, 1, 9.0), (2, 0, 0.0), (0, 1, 1.0)]

test "a table's rows add up, without those from a node to itself" {
  demand = Demand.from_table(3, rows)
  expect demand.is_origin == [true, false, false] and demand.total_trips == 3.5
}

test "under weights, a node whose only end is its own isn't an origin" {
  (ends, is_origin, total) = each(
    ([0.0, 0.0, 0.0], [false, false, false], 0.0),
    ([0.0, 5.0, 0.0], [true, false, false], 10.0),
    ([7.0, 5.0, 0.0], [true, true, false], 31.0),
    ([0.0, 0.0, 5.0], [true, true, false], 25.0),
  )

  demand = Demand.from_weights(3, [2.0, 3.0, 0.0], ends)
  expect demand.is_origin == is_origin and demand.total_trips == total
}

test "a node's own huge end doesn't hide a tiny one elsewhere" {
  demand = Demand.from_weights(2, [1.0, 0.0], [1e15, 1e-15])
  expect demand.is_origin == [true, false] and demand.total_trips == 1e-15
}

test "a node is an origin even if its trips are too few for a float" {
  demand = Demand.from_weights(2, [1e-200, 0.0], [0.0, 1e-200])
  expect demand.is_origin == [true, false] and demand.total_trips == 0.0
}

test "a table's hash covers each part of each row, even one that has no trips" {
  var hashes = Set.of([hash_table(rows)])
  for row, (from, to, amount) in rows {
    more = amount.nextafter(max_amount)
    for changed in [(from + 1, to, amount), (from, to + 1, amount), (from, to, more)] {
      hashes.add(hash_table(rows[..row] + [changed] + rows[row + 1..]))
    }
  }

  expect hashes.size == 1 + 3 * rows.size
}

test "the weights' hash covers each amount in its place" {
  var hashes = Set<u64>()
  for place in 0..=6 {
    amounts = List.filled_by(6, at => if at == place { 1.0 } else { 0.0 })
    hashes.add(hash_weights(amounts[..3], amounts[3..]))
  }

  expect hashes.size == 7
}

test "a table and weights differ, even if they list the same numbers" {
  expect hash_table([]) != hash_weights([], [])
  expect hash_table([(0, 0, 0.0), (0, 0, 0.0)]) != hash_weights([0.0; 3], [0.0; 3])
}

test "-0 is the same amount as 0" {
  expect Demand.from_table(2, [(0, 1, -0.0)]).hash == Demand.from_table(2, [(0, 1, 0.0)]).hash
  expect Demand.from_weights(1, [-0.0], [-0.0]).hash == Demand.from_weights(1, [0.0], [0.0]).hash
}

test "a message says which row or node was wrong, or both counts" {
  expect "{DemandError.unknown_node(2, 5)}" == "row 2 has node 5, which isn't in the graph"
  expect "{DemandError.bad_amount(2, -1.0)}" == "row 2 has -1 trips, which isn't from 0 to 10^15"
  expect "{DemandError.wrong_start_count(5, 4)}" == "there are 5 nodes, but 4 start amounts"
  expect "{DemandError.wrong_end_count(5, 6)}" == "there are 5 nodes, but 6 end amounts"
  expect "{DemandError.bad_start_amount(3, -1.0)}"
    == "node 3 has start amount -1, which isn't from 0 to 10^15"
  expect "{DemandError.bad_end_amount(3, -1.0)}"
    == "node 3 has end amount -1, which isn't from 0 to 10^15"
}
