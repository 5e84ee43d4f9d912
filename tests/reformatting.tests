// Passes saves through formatters that hold every number as a 64-bit float, as many JSON tools do.

import betweenness { Batch }
import json
import printf
import random
import ./helpers/comparing { expect_resumes, expect_same }
import ./helpers/drawing { any_sketch }
import ./helpers/pinned
import ./helpers/town { roads }

// Reverses each object's fields, starts a line after each comma, and spells 0.5 as 5e-1.
pub fn reformatted(node: json.Node) -> Text {
  match node.value() {
    :number(_) => if node.float() == 0.5 { "5e-1" } else { "{node.float()}" }
    :list(items) => "[" + items.map(item => reformatted(item)).join(",\n") + "]"
    :object(members) => {
      fields = members.map(member => "{json.quote(member.name)}:{reformatted(member.value)}")
      "\{" + fields.reversed().join(",\n") + "}"
    }
    else => node.json()
  }
}

test "a save resumes after its numbers have been rounded to floats" {
  saved = json.parse(json.encode(roads().batch([0, 1])))
  expect_resumes(json.decode<Batch>(reformatted(saved.root())))
}

test "an older save whose hash was rounded is refused when it's resumed" {
  rounded = json.decode<Batch>(reformatted(json.parse(pinned.roads_json_before_checksums).root()))
  expect roads().remaining_sources(rounded) fails :different_graph
}

// Draws the spacing, the order of each object's fields, and the spelling of each number.
pub fn rewritten(node: json.Node, edit rng: random.Rng) -> Text {
  var parts = List<Text>()
  text = match node.value() {
    :number(_) => any_spelling(node.float(), edit rng)
    :list(items) => {
      for item in items { parts.push(rewritten(item, edit rng)) }
      "[" + parts.join(",") + "]"
    }
    :object(members) => {
      for member in members {
        parts.push("{json.quote(member.name)}:{rewritten(member.value, edit rng)}")
      }

      rng.shuffle(edit parts)
      "\{" + parts.join(",") + "}"
    }
    else => node.json()
  }

  space = ["", " ", "\t", "\r\n"][rng.below(4)]
  "{space}{text}{space}"
}

fn any_spelling(number: F64, edit rng: random.Rng) -> Text {
  match rng.below(4) {
    0 => "{number}"
    1 => printf.format_double(number, 'g', 17)
    2 => printf.format_double(number, 'E', 16)
    else => printf.format_double(number, 'f', 60)
  }
}

test "any save loads as the same batch, however such a formatter rewrites it" (seed: u64) {
  var rng = random.new(seed)
  graph = any_sketch(edit rng).graph()
  batch = graph.batch(rng.sample(graph.nodes(), rng.below(graph.node_count + 1)))
  saved = json.parse(json.encode(batch))
  expect_same(json.decode<Batch>(rewritten(saved.root(), edit rng)), batch, graph)
}
