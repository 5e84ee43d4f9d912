// Checks graphs that are too large to list the paths of, with lengths like those of real roads.

import betweenness { Scores }
import random
import ./model { Link, Sketch, any_sketch, expect_close }

// The shortest paths from one node to another.
data Routes { length: i128, count: F64 }

// Floyd and Warshall's algorithm, which has no queue and no source, unlike the package's searches.
fn all_routes(sketch: Sketch) -> List<List<Routes?>> {
  node_count = sketch.node_count
  var routes = List.filled(node_count, List<Routes?>.filled(node_count, none))
  for link in sketch.links {
    if link.is_closed { continue }
    direct = Routes { length: link.length, count: 1.0 }
    merge(edit routes[link.from][link.to], direct)
    if not sketch.is_directed { merge(edit routes[link.to][link.from], direct) }
  }

  for via in 0..node_count {
    for from in 0..node_count {
      first = routes[from][via] else continue
      for to in 0..node_count {
        second = routes[via][to] else continue
        both = Routes { length: first.length + second.length, count: first.count * second.count }
        merge(edit routes[from][to], both)
      }
    }
  }

  for node in 0..node_count { routes[node][node] = Routes { length: 0, count: 1.0 } }
  routes
}

fn merge(edit best: Routes?, more: Routes) {
  if best is some(known) and known.length <= more.length {
    if known.length == more.length { best = Routes { ..known, count: known.count + more.count } }
  } else {
    best = more
  }
}

// The fraction of `whole` that follows `before`, then goes `gap` further, and then follows `after`.
fn fraction(whole: Routes, before: Routes?, gap: Int, after: Routes?) -> F64 {
  first = before else return 0.0
  second = after else return 0.0
  if first.length + gap + second.length != whole.length { return 0.0 }
  first.count * second.count / whole.count
}

// Works out each pair's share of each node and edge, from the numbers of paths on either side.
fn scores_by_pairs(sketch: Sketch) -> Scores {
  routes = all_routes(sketch)
  var scores = sketch.no_scores()
  for source, outward in routes {
    for target in 0..sketch.node_count {
      if target == source or (target < source and not sketch.is_directed) { continue }
      whole = outward[target] else continue
      for node in 0..sketch.node_count {
        if node == source or node == target { continue }
        scores.nodes[node] += fraction(whole, outward[node], 0, routes[node][target])
      }

      for edge, Link { from, to, length, is_closed } in sketch.links {
        if is_closed { continue }
        scores.edges[edge] += fraction(whole, outward[from], length, routes[to][target])
        if sketch.is_directed { continue }
        scores.edges[edge] += fraction(whole, outward[to], length, routes[from][target])
      }
    }
  }

  scores
}

type Lengths =
  | absent
  | meters
  // Round numbers that are sometimes off by 1, so that long paths tie, or only just miss.
  | nearly_tied(unit: Int)
  // From 1 to the largest Int, with each number of bits as likely as any other.
  | any_magnitude

fn Lengths.draw(self, edit rng: random.Rng) -> Int {
  match self {
    :absent => 1
    :meters => rng.between(20, 5000)
    :nearly_tied(unit) => unit * rng.between(1, 4) + rng.below(2)
    :any_magnitude => 1 + rng.below(Int.max_value() >> rng.below(63))
  }
}

// Draws roads that mostly join nearby nodes, so that its paths have many edges.
fn any_roads(edit rng: random.Rng, lengths: Lengths) -> Sketch {
  node_count = rng.between(20, 40)
  var links = List<Link>()
  for _ in 0..rng.between(node_count, 4 * node_count) {
    from = rng.below(node_count)
    offset = if rng.chance(0.9) { rng.between(-4, 4) } else { rng.below(node_count) }
    to = (from + offset).floor_mod(node_count)
    links.push(Link { from, to, length: lengths.draw(edit rng) })
  }

  Sketch { is_directed: rng.chance(0.5), node_count, links, has_lengths: lengths is not :absent }
}

test "counting by pairs agrees with listing every shortest path" (seed: u64) {
  var rng = random.new(seed)
  sketch = any_sketch(edit rng)
  expect_close(scores_by_pairs(sketch), sketch.counted_scores())
}

const all_lengths: List<Lengths> = [
  :absent,
  :meters,
  :nearly_tied(100),
  :nearly_tied(1000),
  :nearly_tied(1 << 32),
  :nearly_tied(1 << 60),
  :any_magnitude,
]

test "a full run agrees with counting by pairs, whatever the lengths are like" (seed: u64) {
  var rng = random.new(seed)
  for lengths in all_lengths {
    sketch = any_roads(edit rng, lengths)
    expect_close(sketch.graph().scores(), scores_by_pairs(sketch))
  }
}

test "so does one with some of the roads closed" (seed: u64) {
  var rng = random.new(seed)
  sketch = any_roads(edit rng, each(all_lengths)).with_any_closed(edit rng)
  expect_close(sketch.graph().scores(), scores_by_pairs(sketch))
}
