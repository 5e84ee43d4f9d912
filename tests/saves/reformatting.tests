// A save has to load as the same batch after a JSON tool has rewritten it.

import betweenness { Batch }
import json
import random
import ../helpers/comparing { expect_resumes, expect_same }
import ../helpers/drawing { Kind, any_run }
import ../helpers/formatters { reformatted, rewritten }
import ../helpers/pinned
import ../helpers/town { roads }

test "a save resumes after its numbers have been rounded to floats" {
  saved = json.parse(json.encode(roads().batch([0, 1])))
  expect_resumes(json.decode<Batch>(reformatted(saved.root())))
}

test "a save from before checksums whose hash was rounded is refused when it's resumed" {
  rounded = json.decode<Batch>(reformatted(json.parse(pinned.roads_json_before_checksums).root()))
  expect roads().remaining_sources(rounded) fails :different_graph
}

test "any save loads as the same batch, however such a formatter rewrites it" (seed: u64) {
  var rng = random.new(seed)
  (survey, batch) = any_run(edit rng, each(Kind.all))
  graph = survey.graph()
  saved = json.parse(json.encode(batch))
  expect_same(json.decode<Batch>(rewritten(saved.root(), edit rng)), batch, graph)
}
