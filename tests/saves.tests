// README.md's roads, and helpers for the tests of saved batches.

import betweenness { Batch, Graph, Scores }
import bytes
import codec
import json

pub fn roads() -> Graph {
  Graph.undirected(4, [(0, 1), (1, 2), (0, 2), (2, 3)], lengths: [1, 2, 3, 1])
}

// Expects the roads' batch of sources 0 and 1, and finishes the run from it.
pub fn expect_resumes(take total: Batch) {
  expect total.raw == Scores { nodes: [0.0, 0.5, 1.0, 0.0], edges: [1.5, 1.5, 0.5, 1.0] }
  expect roads().remaining_sources(total) == [2, 3]
  total.add(roads().batch([2, 3]))
  expect total.raw == Scores { nodes: [0.0, 1.0, 2.0, 0.0], edges: [2.0, 3.0, 1.0, 3.0] }
}

// Expects a batch of the graph, with the other's sources, and its scores to the last bit.
pub fn expect_same(loaded: Batch, batch: Batch, graph: Graph) {
  expect graph.remaining_sources(loaded) == graph.remaining_sources(batch)
  expect loaded.raw.nodes.map(score => score.bits()) == batch.raw.nodes.map(score => score.bits())
  expect loaded.raw.edges.map(score => score.bits()) == batch.raw.edges.map(score => score.bits())
  expect loaded.raw.stranded.bits() == batch.raw.stranded.bits()

  // This depends on a demand's origin count and total.
  if batch.source_count() > 0 {
    expect loaded.estimate(:normalized) == batch.estimate(:normalized)
  }
}

// Two saves of the roads' batch, from before saves had checksums. Neither may ever be regenerated.
pub const older_json = `{"graph":{"is_directed":false,"node_count":4,"edge_count":4,`
  + `"edges_hash":9648204580223989769},`
  + `"sources":[0,1],"raw":{"nodes":[0,0.5,1,0],"edges":[1.5,1.5,0.5,1]}}`

const older_hex = "830e513fbf2fea82cbb114c1f104000000000000f83f000000000000f83f000000000000e03f"
  + "000000000000f03ff1040000000000000000000000000000e03f000000000000f03f0000000000000000"
  + "84bd00871e3e86ffa200041f09388c84f24ee58504420001"

pub type Format = json | bytes

pub fn Format.save(self, batch: Batch) -> List<u8> {
  match self {
    :json => json.encode(batch).into_bytes()
    :bytes => bytes.encode(batch)
  }
}

pub fn Format.load(self, saved: [u8]) -> Batch? {
  match self {
    :json => json.decode<Batch>(saved) catch _ { none }
    :bytes => bytes.try_decode<Batch>(saved)
  }
}

pub fn Format.older_batch(self) -> Batch {
  saved = match self {
    :json => copy older_json.bytes
    :bytes => codec.from_hex(older_hex) else panic("the sample isn't hex")
  }

  @load(saved) else panic("an older save didn't load")
}

pub fn reloaded(batch: Batch, format: Format) -> Batch {
  format.load(format.save(batch)) else panic("the batch didn't read back")
}
