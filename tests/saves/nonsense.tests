// A save has to make sense. These have no checksum, so nothing else can refuse them.

import betweenness { Batch, Graph }
import json
import random
import ../helpers/drawing { any_sketch }
import ../helpers/formats { Format, as_before_checksums, reloaded }
import ../helpers/pinned

test "a saved batch that makes no sense is refused" {
  (good, bad) = each(
    ("[0,2]", "[0,0]"),
    ("[0,2]", "[0,3]"),
    ("[0,2]", "[-1]"),
    ("[0,2]", "[0,1.5]"),
    ("[0,2]", "[0,1e300]"),
    ("[0,2]", `[0,"NaN"]`),
    ("[0,1,0]", "[0,1]"),
    ("[0,1,0]", "[0,-1,0]"),
    ("[1.5,1.5]", "[1.5,1.5,0]"),
    ("[1.5,1.5]", `[1.5,"NaN"]`),
    ("[1.5,1.5]", `["Infinity",1.5]`),
    (`"node_count":3`, `"node_count":30000000000000`),
    ("[1.5,1.5]", `[1.5,1.5],"stranded":1`),
    (`"node_count":3`, `"node_count":-3`),
    (`,"edges_hash":10668703049024964276`, ""),
    (`"edges_hash"`, `"hash":"10668703049024964276","edges_hash"`),
  )

  expect json.try_decode<Batch>(pinned.lane_json_before_checksums.replace(good, bad)) is none
}

test "a saved batch with no sources is refused, unless all of its scores are 0" {
  empty = Graph.undirected(3, [(0, 1), (1, 2)]).batch([])
  text = json.encode(as_before_checksums(empty))
  expect json.decode<Batch>(text).raw == empty.raw
  expect reloaded(empty, each(Format.all)).raw == empty.raw

  (good, bad) = each(("[0,0,0]", "[0,1,0]"), ("[0,0]", "[0,1e-300]"))
  expect json.try_decode<Batch>(text.replace(good, bad)) is none
}

test "a saved score that's far more than its sources could give is refused" {
  (good, bad) = each(("[0,1,0]", "[0,1e308,0]"), ("[1.5,1.5]", "[1.5,1e308]"))
  expect json.try_decode<Batch>(pinned.lane_json_before_checksums.replace(good, bad)) is none
}

// Loads the batch, with one of its scores replaced by a float of any size.
fn damaged(batch: Batch, edit rng: random.Rng) -> Batch? {
  var record = as_before_checksums(batch)
  exponent = if rng.chance(0.8) { rng.between(-2, 8) } else { rng.between(-1074, 1023) }
  edit scores = if record.raw.edges.is_empty() or rng.chance(0.5) {
    record.raw.nodes
  } else {
    record.raw.edges
  }

  scores[rng.below(scores.size)] = (1.0 + rng.float()).ldexp(exponent)
  json.try_decode<Batch>(json.encode(record))
}

test "whatever scores are loaded, the total can be resumed, and stays in scale" (seed: u64) {
  var rng = random.new(seed)
  graph = any_sketch(edit rng).graph()
  var total = graph.batch([])
  for sources in graph.nodes().chunks(rng.between(1, 3)) {
    batch = graph.batch(sources)
    total.add(damaged(batch, edit rng) else batch)
    total = reloaded(total, :bytes)

    // No score is far above the number of pairs.
    estimate = total.estimate()
    limit = 3.0 * F64(graph.node_count.pow(2))
    expect (estimate.nodes + estimate.edges).all(score => score < limit)
  }
}
