// Formatters that hold every number as a 64-bit float, as many JSON tools do.

import json
import printf
import random

// Reverses each object's fields, starts a line after each comma, and spells 0.5 as 5e-1.
pub fn reformatted(node: json.Node) -> Text {
  match node.value() {
    :number(_) => if node.float() == 0.5 { "5e-1" } else { "{node.float()}" }
    :list(items) => "[" + items.map(item => reformatted(item)).join(",\n") + "]"
    :object(members) => {
      fields = members.map(member => "{json.quote(member.name)}:{reformatted(member.value)}")
      "\{" + fields.reversed().join(",\n") + "}"
    }
    else => node.json()
  }
}

// Draws the spacing, the order of each object's fields, and the spelling of each number.
pub fn rewritten(node: json.Node, edit rng: random.Rng) -> Text {
  var parts = List<Text>()
  text = match node.value() {
    :number(_) => any_spelling(node.float(), edit rng)
    :list(items) => {
      for item in items { parts.push(rewritten(item, edit rng)) }
      "[" + parts.join(",") + "]"
    }
    :object(members) => {
      for member in members {
        parts.push("{json.quote(member.name)}:{rewritten(member.value, edit rng)}")
      }

      rng.shuffle(edit parts)
      "\{" + parts.join(",") + "}"
    }
    else => node.json()
  }

  space = ["", " ", "\t", "\r\n"][rng.below(4)]
  "{space}{text}{space}"
}

fn any_spelling(number: F64, edit rng: random.Rng) -> Text {
  match rng.below(4) {
    0 => "{number}"
    1 => printf.format_double(number, 'g', 17)
    2 => printf.format_double(number, 'E', 16)
    else => printf.format_double(number, 'f', 60)
  }
}
