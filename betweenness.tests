import random

// The proof that a search takes no step twice supposes this, as `lists_edges_once`.
test "a graph lists each edge once in each direction, apart from loops" (seed: u64) {
  var rng = random.new(seed)
  node_count = 1 + rng.below(200)
  edges = List.filled_by(rng.below(500), _ => (rng.below(node_count), rng.below(node_count)))
  is_directed = each(true, false)
  network = build(node_count, edges, none, is_directed).network
  var listings = List.filled(edges.size, 0)
  for node in 0..node_count {
    for edge in network.out_edges(node) { listings[edge] += 1 }
  }

  for edge, (from, to) in edges {
    expect from == to or listings[edge] == if is_directed { 1 } else { 2 }
  }
}

// A graph that has nodes with these numbers would be too large for a test.
test "the hash of an edge covers every bit of its endpoints" {
  var hashes = Set.of([hash_edges([(0, 0)], none)])
  for bit in 0..30 {
    hashes.add(hash_edges([(1 << bit, 0)], none))
    hashes.add(hash_edges([(0, 1 << bit)], none))
  }

  expect hashes.size == 61
}
