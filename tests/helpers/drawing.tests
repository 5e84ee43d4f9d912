// Draws graphs, demands and batches at random.

import betweenness { Batch }
import random
import ../models/demand_model { Listing, Survey }
import ../models/path_model { Link, Sketch }

// Draws a graph with so few nodes that ties, loops and parallel edges are common.
pub fn any_sketch(edit rng: random.Rng, max_nodes: Int = 7) -> Sketch {
  node_count = 1 + rng.below(max_nodes)
  has_lengths = rng.chance(0.7)

  // With the larger unit, a path's length doesn't fit in an Int.
  unit = if rng.chance(0.7) { 1 } else { Int.max_value() / 4 }
  var links = List<Link>()
  for _ in 0..rng.below(2 * node_count + 2) {
    length = if has_lengths { unit * rng.between(1, 4) } else { 1 }
    links.push(Link { from: rng.below(node_count), to: rng.below(node_count), length })
  }

  Sketch { is_directed: rng.below(2) == 1, node_count, links, has_lengths }
}

pub type Lengths =
  | absent
  | meters
  // Round numbers that are sometimes off by 1, so that long paths tie, or only just miss.
  | nearly_tied(unit: Int)
  // From 1 to the largest Int, with each number of bits as likely as any other.
  | any_magnitude

pub const all_lengths: List<Lengths> = [
  :absent,
  :meters,
  :nearly_tied(100),
  :nearly_tied(1000),
  :nearly_tied(1 << 32),
  :nearly_tied(1 << 60),
  :any_magnitude,
]

fn Lengths.draw(self, edit rng: random.Rng) -> Int {
  match self {
    :absent => 1
    :meters => rng.between(20, 5000)
    :nearly_tied(unit) => unit * rng.between(1, 4) + rng.below(2)
    :any_magnitude => 1 + rng.below(Int.max_value() >> rng.below(63))
  }
}

// Draws roads that mostly join nearby nodes, so that its paths have many edges.
pub fn any_roads(edit rng: random.Rng, lengths: Lengths) -> Sketch {
  node_count = rng.between(20, 40)
  var links = List<Link>()
  for _ in 0..rng.between(node_count, 4 * node_count) {
    from = rng.below(node_count)
    offset = if rng.chance(0.9) { rng.between(-4, 4) } else { rng.below(node_count) }
    to = (from + offset).floor_mod(node_count)
    links.push(Link { from, to, length: lengths.draw(edit rng) })
  }

  Sketch { is_directed: rng.chance(0.5), node_count, links, has_lengths: lengths is not :absent }
}

// Closes anything from none of the links to all of them.
pub fn with_any_closed(take sketch: Sketch, edit rng: random.Rng) -> Sketch {
  share = rng.float()
  for edit link in sketch.links { link.is_closed = rng.chance(share) }
  sketch
}

// Draws a demand of either form, in which repeated rows and trips to the same node are common.
fn any_listing(count: Int, edit rng: random.Rng) -> Listing {
  if rng.chance(0.5) {
    size = rng.below(3 * count)
    :rows(List.filled_by(size, _ => (rng.below(count), rng.below(count), any_amount(edit rng))))
  } else {
    starts = List.filled_by(count, _ => any_amount(edit rng))
    :weights(starts, List.filled_by(count, _ => any_amount(edit rng)))
  }
}

// These differ so much in size that a sum which was taken from a larger one would have no digits.
fn any_amount(edit rng: random.Rng) -> F64 {
  match rng.below(5) {
    0 => 0.0
    1 => 1.0
    2 => 1e15
    3 => 100.0 * rng.float()
    else => (1.0 + rng.float()).ldexp(rng.between(-60, 48))
  }
}

// A test of a rule that holds for any graph tries `each(Kind.all)`.
pub table Kind        | has_closure: Bool | has_demand: Bool {
  plain               | false             | false
  closed              | true              | false
  surveyed            | false             | true
  closed_and_surveyed | true              | true
}

pub fn any_survey(edit rng: random.Rng, kind: Kind, max_nodes: Int = 7) -> Survey {
  var sketch = any_sketch(edit rng, max_nodes)
  if kind.has_closure { sketch = with_any_closed(sketch, edit rng) }
  listing = if kind.has_demand { some(any_listing(sketch.node_count, edit rng)) } else { none }
  Survey { sketch, listing }
}

// Draws a survey, and a batch of anything from none of its origins to all of them.
pub fn any_run(edit rng: random.Rng, kind: Kind) -> (Survey, Batch) {
  survey = any_survey(edit rng, kind)
  graph = survey.graph()
  (survey, graph.batch(rng.sample(graph.origins(), rng.below(graph.origins().size + 1))))
}
