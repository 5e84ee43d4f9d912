// A damaged save has to be refused, unless it still loads as exactly the batch that was saved.

import betweenness { Batch }
import json
import ./saves { Format, roads }

test "a save whose sources, scores or direction have changed is refused" {
  (good, bad) = each(
    (`"sources":[0,1]`, `"sources":[0]`),
    (`"sources":[0,1]`, `"sources":[0,3]`),
    (`"sources":[0,1]`, `"sources":[0,1,2]`),
    (`"edges":[1.5,`, `"edges":[11.5,`),
    (`"edges":[1.5,`, `"edges":[1.5000000000000002,`),
    (`"edges":[1.5,1.5,0.5,`, `"edges":[0.5,1.5,1.5,`),
    (`"is_directed":false`, `"is_directed":true`),
  )

  expect json.try_decode<Batch>(json.encode(roads().batch([0, 1])).replace(good, bad)) is none
}

test "so is an older save that was saved again, and then lost a source" {
  saved = json.encode(each(Format.all).older_batch())
  expect json.try_decode<Batch>(saved.replace(`"sources":[0,1]`, `"sources":[0]`)) is none
}
