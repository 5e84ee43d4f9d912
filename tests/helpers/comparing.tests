// Compares scores, and batches that have been saved.

import betweenness { Batch, Graph, Scores }
import ./town { roads }

// Expects each score to be right to 12 digits, and so a score of 0 to be exactly 0.
pub fn expect_close(actual: Scores, expected: Scores) {
  expect actual.nodes.size == expected.nodes.size and actual.edges.size == expected.edges.size
  wanted = expected.nodes + expected.edges + [expected.stranded]
  for at, score in actual.nodes + actual.edges + [actual.stranded] {
    expect (score - wanted[at]).abs() <= 1e-12 * wanted[at]
  }
}

// Expects a batch of the graph, with the other's sources, and its scores to the last bit.
pub fn expect_same(loaded: Batch, batch: Batch, graph: Graph) {
  expect graph.remaining_sources(loaded) == graph.remaining_sources(batch)
  expect loaded.raw.nodes.map(score => score.bits()) == batch.raw.nodes.map(score => score.bits())
  expect loaded.raw.edges.map(score => score.bits()) == batch.raw.edges.map(score => score.bits())
  expect loaded.raw.stranded.bits() == batch.raw.stranded.bits()

  // This depends on a demand's origin count and total.
  if batch.source_count() > 0 {
    expect loaded.estimate(:normalized) == batch.estimate(:normalized)
  }
}

// Expects the roads' batch of sources 0 and 1, and finishes the run from it.
pub fn expect_resumes(take total: Batch) {
  expect total.raw == Scores { nodes: [0.0, 0.5, 1.0, 0.0], edges: [1.5, 1.5, 0.5, 1.0] }
  expect roads().remaining_sources(total) == [2, 3]
  total.add(roads().batch([2, 3]))
  expect total.raw == Scores { nodes: [0.0, 1.0, 2.0, 0.0], edges: [2.0, 3.0, 1.0, 3.0] }
}
