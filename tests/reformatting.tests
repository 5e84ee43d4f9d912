// Passes saves through formatters that hold every number as a 64-bit float, as many JSON tools do.

import betweenness { Batch }
import json
import ./saves { expect_resumes, roads }

// Reverses each object's fields, starts a line after each comma, and spells 0.5 as 5e-1.
fn reformatted(node: json.Node) -> Text {
  match node.value() {
    :number(_) => if node.float() == 0.5 { "5e-1" } else { "{node.float()}" }
    :list(items) => "[" + items.map(item => reformatted(item)).join(",\n") + "]"
    :object(members) => {
      fields = members.map(member => "{json.quote(member.name)}:{reformatted(member.value)}")
      "\{" + fields.reversed().join(",\n") + "}"
    }
    else => node.json()
  }
}

test "a save resumes after its numbers have been rounded to floats" {
  saved = json.parse(json.encode(roads().batch([0, 1])))
  expect_resumes(json.decode<Batch>(reformatted(saved.root())))
}

test "an older save whose hash was rounded is refused when it's resumed" {
  rounded = json.decode<Batch>(reformatted(json.parse(saves.older_json).root()))
  expect roads().remaining_sources(rounded) fails :different_graph
}
