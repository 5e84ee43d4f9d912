// Saves that release 226da2b wrote. None of them may ever be regenerated.

import betweenness { Batch, Graph }
import bytes
import codec
import json
import ./damage { expect_flips_and_losses_harmless }
import ./helpers/comparing { expect_same }
import ./helpers/town { town, town_table }
import ./saves { Format }

// The graph and the source of each saved batch.
fn runs() -> List<(Graph, Int)> {
  surveyed = town().under_table(town_table)
  [(town(), 0), (surveyed, 1), (surveyed.with_closed([0]), 0)]
}

const saved_json: List<Text> = [
  `{"graph":{"is_directed":false,"node_count":5,"edge_count":4,`
    + `"hash":"9648204580223989769"},`
    + `"sources":[0],"raw":{"nodes":[0,0.5,0.5,0,0],"edges":[1,0.5,0.5,0.5]},`
    + `"checksum":"7762710589994733114"}`,
  `{"graph":{"is_directed":false,"node_count":5,"edge_count":4,`
    + `"hash":"9648204580223989769"},`
    + `"demand":{"hash":"10764800609720667183","origin_count":3,"total_trips":160},`
    + `"sources":[1],"raw":{"nodes":[0,0,7.5,0,0],"edges":[0,7.5,0,7.5],"stranded":12.5},`
    + `"checksum":"8907569937178319421"}`,
  `{"graph":{"is_directed":false,"node_count":5,"edge_count":4,`
    + `"hash":"15369898558763266432"},`
    + `"demand":{"hash":"10764800609720667183","origin_count":3,"total_trips":160},`
    + `"sources":[0],"raw":{"nodes":[0,0,120,0,0],"edges":[0,0,120,120]},`
    + `"checksum":"6798109252462280226"}`,
]

const saved_hex: List<Text> = [
  "840e5187ab3fbf2fea82cbb114c1f104000000000000f03f000000000000e03f000000000000e03f000000"
    + "000000e03ff1050000000000000000000000000000e03f000000000000e03f000000000000000000000000"
    + "000000001f3a8ecc2a27b0ba6b85bd00871e3e86ffa214b90004e00562001f09388c84f24ee5854100",
  "850e517b7a87ab3fbf2fea834f5ecbb114c1e20000000000002940f1040000000000000000000000000000"
    + "1e4000000000000000000000000000001e40f105000000000000000000000000000000000000000000001e"
    + "400000000000000000000000000000000083bf1414b969e10362001f2f0c4fc41e416495e2000000000000"
    + "64401f3d5a76dda90b9e7b85bd00871e3e86ffa214b90004e00562001f09388c84f24ee5854101",
  "850e517b7a87ab3fbf2fea834f5ecbb114c1e20000000000000000f1040000000000000000000000000000"
    + "00000000000000005e400000000000005e40f105000000000000000000000000000000000000000000005e"
    + "400000000000000000000000000000000083bf1414b969e10362001f2f0c4fc41e416495e2000000000000"
    + "64401f227e4fe158bc575e85bd00871e3e86ffa214b90004e00562001f8071df544ed94cd54100",
]

fn from_hex(hex: Str) -> List<u8> { codec.from_hex(hex) else panic("the sample isn't hex") }

test "each loads as the same batch, whose JSON is the same text" {
  at = each(0..3)
  (graph, source) = runs()[at]
  loaded = each(Format.json.load(saved_json[at]), Format.bytes.load(from_hex(saved_hex[at])))
    else panic("the save didn't load")

  expect_same(loaded, graph.batch([source]), graph)
  expect json.encode(loaded) == saved_json[at]
}

test "so does a list of them all" {
  text = "[{saved_json.join(",")}]"
  loaded = each(
    json.try_decode<List<Batch>>(text),
    bytes.try_decode<List<Batch>>(from_hex("63" + saved_hex.join(""))),
  )

  expect loaded is some(batches) and json.encode(batches) == text
}

test "no flipped bit, and no lost run of bytes, makes one load as another batch" {
  at = each(0..3)
  (graph, source) = runs()[at]
  expect_flips_and_losses_harmless(:bytes, from_hex(saved_hex[at]), graph.batch([source]), graph)
}
