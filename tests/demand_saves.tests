import betweenness { Batch, Graph, SavedBatch, Scores }
import bytes
import codec
import json
import random
import ./damage { damage, expect_flips_and_losses_harmless, expect_harmless }
import ./helpers/comparing { expect_same }
import ./helpers/drawing { any_sketch, any_survey }
import ./helpers/formats { Format, reloaded }
import ./helpers/pinned
import ./helpers/town { town, town_scores, untidy_table }
import ./reformatting { reformatted, rewritten }

fn town_batch() -> Batch { town().under_table(untidy_table).batch([1]) }

test "the saved form stays the same, and so does the hash of each form of demand" {
  expect json.encode(town_batch()) == pinned.demand_json
  expect codec.hex(bytes.encode(town_batch())) == pinned.demand_hex
  weighted = town().under_weights([1.0; 5], [2.0; 5]).batch([])
  expect json.encode(weighted).contains(pinned.weights_hash_json)
}

test "the town's batch resumes from JSON, reformatted JSON or bytes, and only under its demand" {
  var total = each(
    reloaded(town_batch(), :json),
    reloaded(town_batch(), :bytes),
    json.decode<Batch>(reformatted(json.parse(pinned.demand_json).root())),
  )

  graph = town().under_table(untidy_table)
  expect_same(total, town_batch(), graph)
  expect town().remaining_sources(total) fails :different_demand
  expect graph.remaining_sources(total) == [0, 3]
  total.add(graph.batch([0, 3]))
  expect total.raw == town_scores
}

test "a saved batch that has no demand isn't resumed under one" {
  loaded = reloaded(town().batch([1]), each(Format.all))
  expect town().under_table(untidy_table).remaining_sources(loaded) fails :different_demand
}

test "batches with and without a demand read back from one list" {
  batches = [town().batch([1]), town_batch(), town().batch([])]
  loaded = bytes.try_decode<List<Batch>>(bytes.encode(batches)) else panic("the list didn't load")
  expect json.encode(loaded) == json.encode(batches)
}

test "a save whose stranded trips, origin count or total has changed is refused" {
  (good, bad) = each(
    (`"stranded":12.5`, `"stranded":2.5`),
    (`,"stranded":12.5`, ""),
    (`"origin_count":3`, `"origin_count":2`),
    (`"total_trips":160`, `"total_trips":161`),
  )

  expect json.try_decode<Batch>(pinned.demand_json.replace(good, bad)) is none
}

test "a save that has lost its demand is refused, even if nothing is stranded" {
  text = json.encode(town().under_table([(0, 3, 1.0), (1, 4, 1.0)]).batch(each([0], [1])))
  for whole in [text, pinned.demand_json] {
    var record = json.decode<SavedBatch>(whole)
    record.demand = none
    expect json.try_decode<Batch>(json.encode(record)) is none
    expect bytes.try_decode<Batch>(bytes.encode(record)) is none
  }
}

test "a save that has a demand isn't taken for an older one, which needs no checksum" {
  var record = json.decode<SavedBatch>(pinned.demand_json)
  record.graph.edges_hash = record.graph.hash.take().map(hash => u64(hash))
  record.checksum = none
  expect json.try_decode<Batch>(json.encode(record)) is none
}

test "the largest amount is scored, and loads unchanged" {
  graph = town().under_table([(0, 3, 1e15)])
  batch = graph.batch([0])
  expect batch.raw == Scores { nodes: [0.0, 5e14, 1e15, 0.0, 0.0], edges: [5e14, 5e14, 5e14, 1e15] }
  expect_same(reloaded(batch, each(Format.all)), batch, graph)
}

test "so does a batch of the largest or smallest weights, or of no trips" {
  amount = each(1e15, 1e-160, 1e-200, 0.0, -0.0)
  graph = town().under_weights([amount; 5], [amount; 5])
  batch = graph.batch(graph.origins())
  expect_same(reloaded(batch, each(Format.all)), batch, graph)
  expect_same(json.decode<Batch>(reformatted(json.parse(json.encode(batch)).root())), batch, graph)
}

test "so does one in which rounding has multiplied the smallest amounts" {
  // Going back from node 4, each edge's share is just over half of the smallest float.
  var edges = List<(Int, Int)>()
  for from, width in [33, 17, 9, 5] { edges.grow_by(width, (from, from + 1)) }
  graph = Graph.directed(5, edges).under_table([(0, 4, F64(3).ldexp(-1074))])
  batch = graph.batch([0])
  expect batch.raw.nodes[1] > 2.0 * graph.total_trips()
  expect_same(reloaded(batch, each(Format.all)), batch, graph)
}

test "no flipped bit, and no lost run of bytes, makes the town's save load as another batch" {
  format = each(Format.all)
  graph = town().under_table(untidy_table)
  expect_flips_and_losses_harmless(format, format.save(town_batch()), town_batch(), graph)
}

test "any save under a demand reads back, survives a formatter, and is safe from damage" (
  seed: u64,
) {
  var rng = random.new(seed)
  graph = any_survey(any_sketch(edit rng), edit rng).graph()
  batch = graph.batch(rng.sample(graph.origins(), rng.below(graph.origins().size + 1)))
  tree = json.parse(json.encode(batch))
  expect_same(json.decode<Batch>(rewritten(tree.root(), edit rng)), batch, graph)
  for format in Format.all {
    expect_same(reloaded(batch, format), batch, graph)
    for _ in 0..50 {
      var damaged = format.save(batch)
      for _ in 0..rng.between(1, 3) { damage(edit damaged, edit rng) }
      expect_harmless(format, damaged, batch, graph)
    }
  }
}
