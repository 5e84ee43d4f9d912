import betweenness { Batch, Fingerprint, Graph, SavedBatch, Scores }
import bytes { Bytes }
import codec
import json { Json }
import random
import ./helpers/comparing { expect_close, expect_resumes, expect_same }
import ./helpers/drawing { any_sketch }
import ./helpers/formats { Format, from_hex, reloaded }
import ./helpers/pinned
import ./helpers/town { lane, roads }

test "the roads' batch resumes from either format" {
  expect_resumes(reloaded(roads().batch([0, 1]), each(Format.all)))
}

test "so does an older save of it, and it can be saved again" {
  batch = each(Format.all).batch_before_checksums()
  expect_resumes(batch)
  expect_resumes(reloaded(batch, each(Format.all)))
}

test "an older save also loads from inside another value" {
  expect_resumes(json.decode<List<Batch>>("[{pinned.roads_json_before_checksums}]")[0])
}

test "a run that's saved and resumed gives the full result" (seed: u64) {
  var rng = random.new(seed)
  sketch = any_sketch(edit rng)
  first = sketch.graph()
  started = first.batch(rng.sample(first.nodes(), rng.below(first.node_count + 1)))
  var resumed = reloaded(started, each(Format.all))
  expect resumed.raw == started.raw
  graph = sketch.graph()
  resumed.add(graph.batch(graph.remaining_sources(resumed)))
  expect_close(resumed.estimate(), sketch.counted_scores())
}

test "a long road's batch reads back, with its scores in the millions" {
  node_count = 70_000
  road = Graph.undirected(node_count, List.filled_by(node_count - 1, node => (node, node + 1)))
  batch = road.batch(List.filled_by(50, at => node_count - 1 - 3 * at))
  expect batch.raw.nodes.any(score => score > 1e6) and batch.raw.edges.any(score => score > 1e6)

  loaded = reloaded(batch, each(Format.all))
  expect loaded.raw == batch.raw
  expect road.remaining_sources(loaded) == road.remaining_sources(batch)
}

test "the saved form stays the same, so that old batches can be resumed" {
  graph = lane()
  expect json.encode(graph.batch([2, 0])) == pinned.lane_json
  expect bytes.try_decode<Batch>(from_hex(each(pinned.lane_hex, pinned.lane_hex_before_demands)))
      is some(loaded)
    and json.encode(loaded) == pinned.lane_json
  expect graph.remaining_sources(json.decode<Batch>(pinned.lane_json)) == [1]
  expect graph.remaining_sources(json.decode<Batch>(pinned.lane_json_before_checksums)) == [1]
}

// A record in bytes lists even the fields that are none, so any new field would show here.
test "a batch's bytes stay the same, alone or in a list" {
  batch = lane().batch([2, 0])
  expect codec.hex(bytes.encode(batch)) == pinned.lane_hex
  expect codec.hex(bytes.encode([batch, batch])) == "62{pinned.lane_hex}{pinned.lane_hex}"
  expect bytes.try_decode<List<Batch>>(bytes.encode([batch, batch])) is some([_, last])
    and json.encode(last) == pinned.lane_json
}

// The largest graph has about 2^60 pairs, and a share of one can be as small as any float.
test "a score of any size reads back to the last bit" {
  for exponent in -1074..=60 {
    score = (4.0 / 3.0).ldexp(exponent)
    number = json.encode(score)
    text = pinned.lane_json_before_checksums
      .replace("[0,1,0]", "[0,{number},0]")
      .replace("[1.5,1.5]", "[1.5,{number}]")
    expected = Scores { nodes: [0.0, score, 0.0], edges: [1.5, score] }
    record = json.decode<SavedBatch>(text)
    expect json.decode<SavedBatch>(json.encode(record)).raw == expected
    expect bytes.try_decode<SavedBatch>(bytes.encode(record))?.raw == expected

    // Two sources of three nodes can't have a score above 12.
    if score > 12.0 {
      expect json.try_decode<Batch>(text) is none
    } else {
      for format in Format.all {
        expect reloaded(json.decode<Batch>(text), format).raw == expected
      }
    }
  }
}

test "a batch still loads if rounding takes a score above the number of its pairs" {
  // Every path from node 0 takes edge 0, and then one of 21 parallel edges.
  edges = [(0, 1)] + List.filled(21, (1, 2))
  batch = Graph.directed(3, edges).batch([0])
  expect batch.raw.edges[0] > 2.0
  expect reloaded(batch, each(Format.all)).raw == batch.raw
}

test "a saved batch that makes no sense is refused" {
  (good, bad) = each(
    ("[0,2]", "[0,0]"),
    ("[0,2]", "[0,3]"),
    ("[0,2]", "[-1]"),
    ("[0,2]", "[0,1.5]"),
    ("[0,2]", "[0,1e300]"),
    ("[0,2]", `[0,"NaN"]`),
    ("[0,1,0]", "[0,1]"),
    ("[0,1,0]", "[0,-1,0]"),
    ("[1.5,1.5]", "[1.5,1.5,0]"),
    ("[1.5,1.5]", `[1.5,"NaN"]`),
    ("[1.5,1.5]", `["Infinity",1.5]`),
    (`"node_count":3`, `"node_count":30000000000000`),
    ("[1.5,1.5]", `[1.5,1.5],"stranded":1`),
    (`"node_count":3`, `"node_count":-3`),
    (`,"edges_hash":10668703049024964276`, ""),
    (`"edges_hash"`, `"hash":"10668703049024964276","edges_hash"`),
  )

  expect json.try_decode<Batch>(pinned.lane_json_before_checksums.replace(good, bad)) is none
}

// Returns the batch's save in the older form, so that it can be changed and still load.
fn as_older(batch: Batch) -> SavedBatch {
  var record = json.decode<SavedBatch>(json.encode(batch))
  record.graph.edges_hash = record.graph.hash.take().map(hash => u64(hash))
  record.checksum = none
  record
}

// The type that older saves were written from. Bytes pack its sources by the width of the largest.
data OlderSave is Json, Bytes { graph: Fingerprint, sources: List<Int>, raw: OlderScores }
data OlderScores { nodes: List<F64>, edges: List<F64> }

test "an older save reads back, however large its sources are" {
  road = Graph.undirected(70_000, List.filled_by(69_999, node => (node, node + 1)))
  batch = road.batch(each(List<Int>(), [255], [3, 256], [3, 69_999]))
  record = json.decode<OlderSave>(json.encode(as_older(batch)))
  for loaded in [Format.json.load(json.encode(record)), Format.bytes.load(bytes.encode(record))] {
    expect_same(loaded else panic("an older save didn't load"), batch, road)
  }
}

test "a saved batch with no sources is refused, unless all of its scores are 0" {
  empty = Graph.undirected(3, [(0, 1), (1, 2)]).batch([])
  text = json.encode(as_older(empty))
  expect json.decode<Batch>(text).raw == empty.raw
  expect reloaded(empty, each(Format.all)).raw == empty.raw

  (good, bad) = each(("[0,0,0]", "[0,1,0]"), ("[0,0]", "[0,1e-300]"))
  expect json.try_decode<Batch>(text.replace(good, bad)) is none
}

test "a saved score that's far more than its sources could give is refused" {
  (good, bad) = each(("[0,1,0]", "[0,1e308,0]"), ("[1.5,1.5]", "[1.5,1e308]"))
  expect json.try_decode<Batch>(pinned.lane_json_before_checksums.replace(good, bad)) is none
}

// Loads the batch, with one of its scores replaced by a float of any size.
fn damaged(batch: Batch, edit rng: random.Rng) -> Batch? {
  var record = as_older(batch)
  exponent = if rng.chance(0.8) { rng.between(-2, 8) } else { rng.between(-1074, 1023) }
  edit scores = if record.raw.edges.is_empty() or rng.chance(0.5) {
    record.raw.nodes
  } else {
    record.raw.edges
  }

  scores[rng.below(scores.size)] = (1.0 + rng.float()).ldexp(exponent)
  json.try_decode<Batch>(json.encode(record))
}

test "whatever scores are loaded, the total can be resumed, and stays in scale" (seed: u64) {
  var rng = random.new(seed)
  graph = any_sketch(edit rng).graph()
  var total = graph.batch([])
  for sources in graph.nodes().chunks(rng.between(1, 3)) {
    batch = graph.batch(sources)
    total.add(damaged(batch, edit rng) else batch)
    total = reloaded(total, :bytes)

    // No score is far above the number of pairs.
    estimate = total.estimate()
    limit = 3.0 * F64(graph.node_count.pow(2))
    expect (estimate.nodes + estimate.edges).all(score => score < limit)
  }
}
