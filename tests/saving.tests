import betweenness { Batch, Graph }
import bytes
import json
import random
import ./model { any_sketch, expect_close }

test "a run that's saved and resumed gives the full result" (seed: u64) {
  var rng = random.new(seed)
  sketch = any_sketch(edit rng)
  first = sketch.graph()
  started = first.batch(rng.sample(first.nodes(), rng.below(first.node_count + 1)))
  var resumed = if each(true, false) {
    json.decode<Batch>(json.encode(started))
  } else {
    bytes.try_decode<Batch>(bytes.encode(started)) else panic("the batch didn't read back")
  }

  expect resumed.raw == started.raw
  graph = sketch.graph()
  resumed.add(graph.batch(graph.remaining_sources(resumed)))
  expect_close(resumed.estimate(), sketch.counted_scores())
}

const saved = `{"graph":{"is_directed":false,"node_count":3,"edge_count":2,`
  + `"edges_hash":10668703049024964276},`
  + `"sources":[0,2],"raw":{"nodes":[0,1,0],"edges":[1.5,1.5]}}`

test "the saved form stays the same, so that old batches can be resumed" {
  graph = Graph.undirected(3, [(0, 1), (1, 2)], lengths: [5, 6])
  expect json.encode(graph.batch([2, 0])) == saved
  expect graph.remaining_sources(json.decode<Batch>(saved)) == [1]
}

test "a saved batch that makes no sense is refused" {
  (good, bad) = each(
    ("[0,2]", "[0,0]"),
    ("[0,2]", "[0,3]"),
    ("[0,2]", "[-1]"),
    ("[0,1,0]", "[0,1]"),
    ("[0,1,0]", "[0,-1,0]"),
    ("[1.5,1.5]", "[1.5,1.5,0]"),
    ("[1.5,1.5]", `[1.5,"NaN"]`),
    ("[1.5,1.5]", `["Infinity",1.5]`),
    (`"node_count":3`, `"node_count":30000000000000`),
  )

  expect json.try_decode<Batch>(saved.replace(good, bad)) is none
}

test "a saved batch with no sources is refused, unless all of its scores are 0" {
  empty = Graph.undirected(3, [(0, 1), (1, 2)]).batch([])
  text = json.encode(empty)
  expect json.decode<Batch>(text).raw == empty.raw

  (good, bad) = each(("[0,0,0]", "[0,1,0]"), ("[0,0]", "[0,1e-300]"))
  expect json.try_decode<Batch>(text.replace(good, bad)) is none
}
