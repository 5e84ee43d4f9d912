// A damaged save has to be refused, unless it still loads as exactly the batch that was saved.

import betweenness { Batch, Graph, SavedBatch }
import bytes
import json
import random
import ./helpers/comparing { expect_same }
import ./helpers/drawing { any_sketch }
import ./helpers/formats { Format }
import ./helpers/town { roads }

test "a save whose sources, scores or direction have changed is refused" {
  (good, bad) = each(
    (`"sources":[0,1]`, `"sources":[0]`),
    (`"sources":[0,1]`, `"sources":[0,3]`),
    (`"sources":[0,1]`, `"sources":[0,1,2]`),
    (`"edges":[1.5,`, `"edges":[11.5,`),
    (`"edges":[1.5,`, `"edges":[1.5000000000000002,`),
    (`"edges":[1.5,1.5,0.5,`, `"edges":[0.5,1.5,1.5,`),
    (`"is_directed":false`, `"is_directed":true`),
  )

  expect json.try_decode<Batch>(json.encode(roads().batch([0, 1])).replace(good, bad)) is none
}

test "so is an older save that was saved again, and then lost a source" {
  saved = json.encode(each(Format.all).batch_before_checksums())
  expect json.try_decode<Batch>(saved.replace(`"sources":[0,1]`, `"sources":[0]`)) is none
}

test "a new save that has lost its checksum isn't taken for an older one" {
  batch = roads().batch([0, 1])
  var tree = json.parse(json.encode(batch)).tree()
  expect json.try_decode<Batch>(tree.json()) is not none
  expect tree.remove("checksum") is not none
  expect json.try_decode<Batch>(tree.json()) is none

  record = json.decode<SavedBatch>(json.encode(batch))
  expect bytes.try_decode<Batch>(bytes.encode(record)) is not none
  expect bytes.try_decode<Batch>(bytes.encode(SavedBatch { ..record, checksum: none })) is none
}

pub fn expect_harmless(format: Format, damaged: [u8], batch: Batch, graph: Graph) {
  if format.load(damaged) is some(loaded) { expect_same(loaded, batch, graph) }
}

pub fn expect_flips_and_losses_harmless(format: Format, whole: [u8], batch: Batch, graph: Graph) {
  expect format.load(whole) is not none
  for at in 0..whole.size {
    for end in at + 1..=whole.size {
      expect_harmless(format, whole[..at] + whole[end..], batch, graph)
    }

    for bit in 0..8 {
      var flipped = copy whole
      flipped[at] ^= u8(1 << bit)
      expect_harmless(format, flipped, batch, graph)
    }
  }
}

test "no flipped bit, and no cut, makes the roads' save load as another batch" {
  format = each(Format.all)
  graph = roads()
  batch = graph.batch([0, 1])
  saved = format.save(batch)
  expect format.load(saved) is not none
  for at in 0..saved.size {
    expect_harmless(format, saved[..at], batch, graph)
    for bit in 0..8 {
      var flipped = copy saved
      flipped[at] ^= u8(1 << bit)
      expect_harmless(format, flipped, batch, graph)
    }
  }
}

test "nor does losing any run of its bytes" {
  format = each(Format.all)
  graph = roads()
  batch = graph.batch([0, 1])
  saved = format.save(batch)
  expect format.load(saved) is not none
  for end in 1..=saved.size {
    for start in 0..end {
      expect_harmless(format, saved[..start] + saved[end..], batch, graph)
    }
  }
}

// Flips a bit, swaps two bytes, or loses or repeats a few.
pub fn damage(edit saved: List<u8>, edit rng: random.Rng) {
  at = rng.below(saved.size)
  end = min(at + rng.between(1, 8), saved.size)
  match rng.below(4) {
    0 => saved[at] ^= u8(1 << rng.below(8))
    1 => saved.swap(at, rng.below(saved.size))
    2 => saved.remove_range(at, end)
    else => saved = saved[..end] + saved[at..]
  }
}

test "nor do a few accidents, to any save" (seed: u64) {
  var rng = random.new(seed)
  graph = any_sketch(edit rng).graph()
  batch = graph.batch(rng.sample(graph.nodes(), rng.below(graph.node_count + 1)))
  format = each(Format.all)
  saved = format.save(batch)
  for _ in 0..100 {
    var damaged = copy saved
    for _ in 0..rng.between(1, 3) { damage(edit damaged, edit rng) }
    expect_harmless(format, damaged, batch, graph)
  }
}

test "a large save is refused if its last source or one of its last scores changes" {
  count = 50_000
  islands = Graph.undirected(2 * count, List.filled_by(count, at => (2 * at, 2 * at + 1)))
  saved = json.encode(islands.batch(List.filled_by(count, at => 2 * at)))
  (good, bad) = each(("99998]", "99999]"), (",0]", ",1]"), ("0.5]", "0.25]"))
  expect json.try_decode<Batch>(saved.replace(good, bad)) is none
}
