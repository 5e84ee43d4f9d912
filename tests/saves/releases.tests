// The saved form has to stay as it is, and what any release wrote has to load.

import betweenness { Batch, Fingerprint, Graph }
import bytes { Bytes }
import codec
import json { Json }
import ../helpers/comparing { expect_resumes, expect_same }
import ../helpers/formats { Format, as_before_checksums, from_hex, reloaded }
import ../helpers/pinned
import ../helpers/town { lane, roads, town, town_batch }

test "the saved form stays the same, so that old batches can be resumed" {
  graph = lane()
  expect json.encode(graph.batch([2, 0])) == pinned.lane_json
  expect bytes.try_decode<Batch>(from_hex(each(pinned.lane_hex, pinned.lane_hex_before_demands)))
      is some(loaded)
    and json.encode(loaded) == pinned.lane_json
  expect graph.remaining_sources(json.decode<Batch>(pinned.lane_json)) == [1]
  expect graph.remaining_sources(json.decode<Batch>(pinned.lane_json_before_checksums)) == [1]
}

// A record in bytes lists even the fields that are none, so any new field would show here.
test "a batch's bytes stay the same, alone or in a list" {
  batch = lane().batch([2, 0])
  expect codec.hex(bytes.encode(batch)) == pinned.lane_hex
  expect codec.hex(bytes.encode([batch, batch])) == "62{pinned.lane_hex}{pinned.lane_hex}"
  expect bytes.try_decode<List<Batch>>(bytes.encode([batch, batch])) is some([_, last])
    and json.encode(last) == pinned.lane_json
}

test "the saved form under a demand stays the same, and so does the hash of each form of demand" {
  expect json.encode(town_batch()) == pinned.demand_json
  expect codec.hex(bytes.encode(town_batch())) == pinned.demand_hex
  weighted = town().under_weights([1.0; 5], [2.0; 5]).batch([])
  expect json.encode(weighted).contains(pinned.weights_hash_json)
}

test "a closure's hash stays the same, however its edges were listed" {
  graph = each(
    town().with_closed([1, 2]),
    town().with_closed([2, 1, 2]),
    town().with_closed([2]).with_closed([1]),
    town().with_closed([1, 2]).with_closed([1]).with_closed([]),
  )

  expect json.encode(graph.batch([0])) == pinned.closure_json
  expect graph.remaining_sources(json.decode<Batch>(pinned.closure_json)) == [1, 2, 3, 4]
}

test "a save from before the store fix loads as the same batch, whose JSON is the same text" {
  at = each(0..3)
  (graph, source) = pinned.runs_before_store_fix()[at]
  loaded = each(
    Format.json.load(pinned.town_json_before_store_fix[at]),
    Format.bytes.load(from_hex(pinned.town_hex_before_store_fix[at])),
  ) else panic("the save didn't load")

  expect_same(loaded, graph.batch([source]), graph)
  expect json.encode(loaded) == pinned.town_json_before_store_fix[at]
}

test "so does a list of them all" {
  text = "[{pinned.town_json_before_store_fix.join(",")}]"
  loaded = each(
    json.try_decode<List<Batch>>(text),
    bytes.try_decode<List<Batch>>(from_hex("63" + pinned.town_hex_before_store_fix.join(""))),
  )

  expect loaded is some(batches) and json.encode(batches) == text
}

test "a save from before checksums resumes, and can be saved again" {
  batch = each(Format.all).batch_before_checksums()
  expect_resumes(batch)
  expect_resumes(reloaded(batch, each(Format.all)))
}

test "a save from before checksums also loads from inside another value" {
  expect_resumes(json.decode<List<Batch>>("[{pinned.roads_json_before_checksums}]")[0])
}

test "a save from before checksums is resumed only if nothing is closed" {
  format = each(Format.all)
  graph = roads().with_closed([])
  expect format.save(graph.batch([0])) == format.save(roads().batch([0]))
  expect graph.remaining_sources(format.batch_before_checksums()) == [2, 3]
  expect graph.with_closed([0])
    .remaining_sources(format.batch_before_checksums()) fails :different_graph
}

// The type that those saves were written from. Bytes pack its sources by the width of the largest.
data SaveBeforeChecksums is Json, Bytes {
  graph: Fingerprint,
  sources: List<Int>,
  raw: ScoresBeforeDemands,
}

data ScoresBeforeDemands { nodes: List<F64>, edges: List<F64> }

test "a save from before checksums reads back, however large its sources are" {
  road = Graph.undirected(70_000, List.filled_by(69_999, node => (node, node + 1)))
  batch = road.batch(each(List<Int>(), [255], [3, 256], [3, 69_999]))
  record = json.decode<SaveBeforeChecksums>(json.encode(as_before_checksums(batch)))
  for loaded in [Format.json.load(json.encode(record)), Format.bytes.load(bytes.encode(record))] {
    expect_same(loaded else panic("the save didn't load"), batch, road)
  }
}
