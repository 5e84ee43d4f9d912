// Saves that release 226da2b wrote. None of them may ever be regenerated.

import betweenness { Batch, Graph }
import bytes
import json
import ./damage { expect_flips_and_losses_harmless }
import ./helpers/comparing { expect_same }
import ./helpers/formats { Format, from_hex }
import ./helpers/pinned
import ./helpers/town { town, town_table }

// The graph and the source of each saved batch.
fn runs() -> List<(Graph, Int)> {
  surveyed = town().under_table(town_table)
  [(town(), 0), (surveyed, 1), (surveyed.with_closed([0]), 0)]
}

test "each loads as the same batch, whose JSON is the same text" {
  at = each(0..3)
  (graph, source) = runs()[at]
  loaded = each(
    Format.json.load(pinned.town_json_before_store_fix[at]),
    Format.bytes.load(from_hex(pinned.town_hex_before_store_fix[at])),
  ) else panic("the save didn't load")

  expect_same(loaded, graph.batch([source]), graph)
  expect json.encode(loaded) == pinned.town_json_before_store_fix[at]
}

test "so does a list of them all" {
  text = "[{pinned.town_json_before_store_fix.join(",")}]"
  loaded = each(
    json.try_decode<List<Batch>>(text),
    bytes.try_decode<List<Batch>>(from_hex("63" + pinned.town_hex_before_store_fix.join(""))),
  )

  expect loaded is some(batches) and json.encode(batches) == text
}

test "no flipped bit, and no lost run of bytes, makes one load as another batch" {
  at = each(0..3)
  (graph, source) = runs()[at]
  expect_flips_and_losses_harmless(
    :bytes,
    from_hex(pinned.town_hex_before_store_fix[at]),
    graph.batch([source]),
    graph,
  )
}
