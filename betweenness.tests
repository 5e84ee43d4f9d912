// A graph that has nodes with these numbers would be too large for a test.
test "the hash of an edge covers every bit of its ends" {
  var hashes = Set.of([hash_edges([(0, 0)], none)])
  for bit in 0..30 {
    hashes.add(hash_edges([(1 << bit, 0)], none))
    hashes.add(hash_edges([(0, 1 << bit)], none))
  }

  expect hashes.size == 61
}
