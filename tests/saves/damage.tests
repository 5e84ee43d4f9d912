// A damaged save has to be refused, unless it still loads as exactly the batch that was saved.

import betweenness { Batch, Graph, SavedBatch }
import bytes
import json
import random
import ../helpers/comparing { expect_same }
import ../helpers/drawing { Kind, any_run }
import ../helpers/formats { Format, as_before_checksums, from_hex }
import ../helpers/pinned
import ../helpers/town { roads, town, town_batch, untidy_table }

test "a save whose sources, scores or direction have changed is refused" {
  (good, bad) = each(
    (`"sources":[0,1]`, `"sources":[0]`),
    (`"sources":[0,1]`, `"sources":[0,3]`),
    (`"sources":[0,1]`, `"sources":[0,1,2]`),
    (`"edges":[1.5,`, `"edges":[11.5,`),
    (`"edges":[1.5,`, `"edges":[1.5000000000000002,`),
    (`"edges":[1.5,1.5,0.5,`, `"edges":[0.5,1.5,1.5,`),
    (`"is_directed":false`, `"is_directed":true`),
  )

  expect json.try_decode<Batch>(json.encode(roads().batch([0, 1])).replace(good, bad)) is none
}

test "so is one whose sources have changed places, or whose 0 has changed its sign" {
  saved = json.encode(town().batch([1, 0]))
  (good, bad) = each((`"sources":[0,1]`, `"sources":[1,0]`), (`"nodes":[0,`, `"nodes":[-0,`))
  expect saved.contains(good)
  expect json.try_decode<Batch>(saved.replace(good, bad)) is none
}

test "so is one from before checksums that was saved again, and then lost a source" {
  saved = json.encode(each(Format.all).batch_before_checksums())
  expect json.try_decode<Batch>(saved.replace(`"sources":[0,1]`, `"sources":[0]`)) is none
}

test "a save that has lost its checksum isn't taken for one from before checksums" {
  batch = roads().batch([0, 1])
  var tree = json.parse(json.encode(batch)).tree()
  expect json.try_decode<Batch>(tree.json()) is not none
  expect tree.remove("checksum") is not none
  expect json.try_decode<Batch>(tree.json()) is none

  record = json.decode<SavedBatch>(json.encode(batch))
  expect bytes.try_decode<Batch>(bytes.encode(record)) is not none
  expect bytes.try_decode<Batch>(bytes.encode(SavedBatch { ..record, checksum: none })) is none
}

test "nor is one that has a demand, even if it has their form of hash" {
  record = as_before_checksums(json.decode<Batch>(pinned.demand_json))
  expect json.try_decode<Batch>(json.encode(record)) is none
}

test "a save whose stranded trips, origin count or total has changed is refused" {
  (good, bad) = each(
    (`"stranded":12.5`, `"stranded":2.5`),
    (`,"stranded":12.5`, ""),
    (`"origin_count":3`, `"origin_count":2`),
    (`"total_trips":160`, `"total_trips":161`),
  )

  expect json.try_decode<Batch>(pinned.demand_json.replace(good, bad)) is none
}

test "a save that has lost its demand is refused, even if nothing is stranded" {
  text = json.encode(town().under_table([(0, 3, 1.0), (1, 4, 1.0)]).batch(each([0], [1])))
  for whole in [text, pinned.demand_json] {
    var record = json.decode<SavedBatch>(whole)
    record.demand = none
    expect json.try_decode<Batch>(json.encode(record)) is none
    expect bytes.try_decode<Batch>(bytes.encode(record)) is none
  }
}

fn expect_harmless(format: Format, damaged: [u8], batch: Batch, graph: Graph) {
  if format.load(damaged) is some(loaded) { expect_same(loaded, batch, graph) }
}

// A save that's cut short has lost the run of bytes at its end.
fn expect_flips_and_losses_harmless(format: Format, whole: [u8], batch: Batch, graph: Graph) {
  expect format.load(whole) is not none
  for at in 0..whole.size {
    for end in at + 1..=whole.size {
      expect_harmless(format, whole[..at] + whole[end..], batch, graph)
    }

    for bit in 0..8 {
      var flipped = copy whole
      flipped[at] ^= u8(1 << bit)
      expect_harmless(format, flipped, batch, graph)
    }
  }
}

test "no flipped bit, and no lost run of bytes, makes a save load as another batch" {
  format = each(Format.all)
  (graph, batch) =
    each((roads(), roads().batch([0, 1])), (town().under_table(untidy_table), town_batch()))

  expect_flips_and_losses_harmless(format, format.save(batch), batch, graph)
}

test "nor one from before the store fix" {
  at = each(0..3)
  (graph, source) = pinned.runs_before_store_fix()[at]
  expect_flips_and_losses_harmless(
    :bytes,
    from_hex(pinned.town_hex_before_store_fix[at]),
    graph.batch([source]),
    graph,
  )
}

// Flips a bit, swaps two bytes, or loses or repeats a few.
fn damage(edit saved: List<u8>, edit rng: random.Rng) {
  at = rng.below(saved.size)
  end = min(at + rng.between(1, 8), saved.size)
  match rng.below(4) {
    0 => saved[at] ^= u8(1 << rng.below(8))
    1 => saved.swap(at, rng.below(saved.size))
    2 => saved.remove_range(at, end)
    else => saved = saved[..end] + saved[at..]
  }
}

test "nor do a few accidents, to any save" (seed: u64) {
  var rng = random.new(seed)
  (survey, batch) = any_run(edit rng, each(Kind.all))
  graph = survey.graph()
  format = each(Format.all)
  saved = format.save(batch)
  for _ in 0..100 {
    var damaged = copy saved
    for _ in 0..rng.between(1, 3) { damage(edit damaged, edit rng) }
    expect_harmless(format, damaged, batch, graph)
  }
}

test "a large save is refused if its last source or one of its last scores changes" {
  count = 50_000
  islands = Graph.undirected(2 * count, List.filled_by(count, at => (2 * at, 2 * at + 1)))
  saved = json.encode(islands.batch(List.filled_by(count, at => 2 * at)))
  (good, bad) = each(("99998]", "99999]"), (",0]", ",1]"), ("0.5]", "0.25]"))
  expect json.try_decode<Batch>(saved.replace(good, bad)) is none
}
