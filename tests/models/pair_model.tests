// A second slow model, for graphs that are too large to list the paths of. It counts each pair's
// shortest paths.

import betweenness { Scores }
import ./path_model { Link, Sketch }

// The shortest paths from one node to another.
data Routes { length: i128, count: F64 }

// Floyd and Warshall's algorithm, which has no queue and no source, unlike the package's searches.
fn all_routes(sketch: Sketch) -> List<List<Routes?>> {
  node_count = sketch.node_count
  var routes = List.filled(node_count, List<Routes?>.filled(node_count, none))
  for link in sketch.links {
    if link.is_closed { continue }
    direct = Routes { length: link.length, count: 1.0 }
    merge(edit routes[link.from][link.to], direct)
    if not sketch.is_directed { merge(edit routes[link.to][link.from], direct) }
  }

  for via in 0..node_count {
    for from in 0..node_count {
      first = routes[from][via] else continue
      for to in 0..node_count {
        second = routes[via][to] else continue
        both = Routes { length: first.length + second.length, count: first.count * second.count }
        merge(edit routes[from][to], both)
      }
    }
  }

  for node in 0..node_count { routes[node][node] = Routes { length: 0, count: 1.0 } }
  routes
}

fn merge(edit best: Routes?, more: Routes) {
  if best is some(known) and known.length <= more.length {
    if known.length == more.length { best = Routes { ..known, count: known.count + more.count } }
  } else {
    best = more
  }
}

// The fraction of `whole` that follows `before`, then goes `gap` further, and then follows `after`.
fn fraction(whole: Routes, before: Routes?, gap: Int, after: Routes?) -> F64 {
  first = before else return 0.0
  second = after else return 0.0
  if first.length + gap + second.length != whole.length { return 0.0 }
  first.count * second.count / whole.count
}

// Works out each pair's share of each node and edge, from the numbers of paths on either side.
pub fn scores_by_pairs(sketch: Sketch) -> Scores {
  routes = all_routes(sketch)
  var scores = sketch.no_scores()
  for source, outward in routes {
    for target in 0..sketch.node_count {
      if target == source or (target < source and not sketch.is_directed) { continue }
      whole = outward[target] else continue
      for node in 0..sketch.node_count {
        if node == source or node == target { continue }
        scores.nodes[node] += fraction(whole, outward[node], 0, routes[node][target])
      }

      for edge, Link { from, to, length, is_closed } in sketch.links {
        if is_closed { continue }
        scores.edges[edge] += fraction(whole, outward[from], length, routes[to][target])
        if sketch.is_directed { continue }
        scores.edges[edge] += fraction(whole, outward[to], length, routes[from][target])
      }
    }
  }

  scores
}
