// Scores large graphs whose answers are known, and checks what a source costs.

import betweenness { Batch, Graph }
import bytes
import graph { Network }
import json
import math
import random

data Failed { check: Text }

fn verify(holds: Bool, check: Str) {
  if not holds { fail Failed { check } }
}

fn grid_edges(side: Int) -> List<(Int, Int)> {
  var edges = List<(Int, Int)>()
  for node in 0..side * side {
    if node % side > 0 { edges.push((node - 1, node)) }
    if node >= side { edges.push((node - side, node)) }
  }

  edges
}

// About 2^1990 shortest paths join this grid's opposite corners.
fn score_grid(has_lengths: Bool) {
  side = 1000
  edges = grid_edges(side)
  lengths = if has_lengths { some(List.filled(edges.size, Int.max_value())) } else { none }
  raw = Graph.undirected(side * side, edges, lengths).batch([0]).raw

  // Each path gives its share to all of its edges, so the scores add up to half of the distances.
  expected = F64(side * side * (side - 1)) / 2.0
  verify((math.sum(raw.edges) / expected - 1.0).abs() < 1e-9, "a grid's total")

  // A corner's two edges mirror each other, and between them they lead to every other node.
  for score in [raw.edges[0], raw.edges[side - 1]] {
    verify((score / (F64(side * side - 1) / 4.0) - 1.0).abs() < 1e-9, "a corner's edges")
  }
}

// This would take hours if each source cost as much as the whole graph.
fn score_islands(has_lengths: Bool) {
  count = 1_000_000
  edges = List.filled_by(count, island => (2 * island, 2 * island + 1))
  lengths = if has_lengths { some(List.filled(count, 3)) } else { none }
  scores = Graph.undirected(2 * count, edges, lengths).scores()
  verify(scores.edges.all(score => score == 1.0), "the islands' edges")
  verify(scores.nodes.all(score => score == 0.0), "the islands' nodes")
}

// Saves a million sources, and three million scores.
fn save_islands() {
  count = 1_000_000
  islands = Graph.undirected(2 * count, List.filled_by(count, at => (2 * at, 2 * at + 1)))
  started = islands.batch(islands.nodes().filter(node => node % 2 == 1))
  from_json = json.try_decode<Batch>(json.encode(started))
  for loaded in [from_json, bytes.try_decode<Batch>(bytes.encode(started))] {
    var total = copy loaded else fail Failed { check: "loading a large batch" }
    total.add(islands.batch(islands.remaining_sources(total)))
    verify(total.raw == islands.scores(), "resuming a large batch")
  }
}

// This would take hours if a node that isn't an origin had a search.
fn score_long_trip() {
  count = 1_000_000
  road = Graph.undirected(count, List.filled_by(count - 1, node => (node, node + 1)))
  scores = road.under_table([(0, count - 1, 3.0)]).scores()
  verify(scores.edges.all(score => score == 3.0), "the long trip's edges")
  verify(scores.nodes == [0.0] + List.filled(count - 2, 3.0) + [0.0], "the long trip's nodes")
  verify(scores.stranded == 0.0, "the long trip's stranded total")
}

// These would take hours if an origin's cost depended on other origins' rows, or on the nodes that
// it doesn't reach.
fn strand_islands() {
  count = 1_000_000
  islands = Graph.directed(count, List.filled_by(count / 2, at => (2 * at, 2 * at + 1)))
  ones = List.filled(count, 1.0)
  rows = List.filled_by(count, node => (node, (node + 1) % count, 1.0))
  for (graph, stranded) in [
    (islands.under_weights(ones, ones), 999_998_500_000.0),
    (islands.under_table(rows), 500_000.0),
  ] {
    scores = graph.scores()
    verify(scores.edges.all(score => score == 1.0), "the islands' edges under a demand")
    verify(scores.nodes.all(score => score == 0.0), "the islands' nodes under a demand")
    verify(scores.stranded == stranded, "the islands' stranded total")

    saved = json.encode(graph.batch([0]))
    verify(saved.size < json.encode(islands.batch([0])).size + 200, "the size of a demand's save")
  }
}

fn close_ring() {
  count = 1_000_000
  edges = List.filled_by(count, node => (node, (node + 1) % count))
  ring = Graph.undirected(count, edges).under_table([(0, 1, 3.0)])
  detour = ring.with_closed([0]).scores()
  verify(detour.edges == [0.0] + List.filled(count - 1, 3.0), "the detour's edges")
  verify(detour.nodes == [0.0, 0.0] + List.filled(count - 2, 3.0), "the detour's nodes")
  verify(detour.stranded == 0.0, "the detour's stranded total")

  broken = ring.with_closed(List.filled_by(count / 2, at => 2 * at)).scores()
  zeros = List.filled(count, 0.0)
  verify(broken.edges == zeros and broken.nodes == zeros, "the broken ring's scores")
  verify(broken.stranded == 3.0, "the broken ring's stranded total")
}

// Every node leads to the hub, so this would take hours if a search looked at its closed exits.
fn close_hub() {
  count = 2_000_000
  exits = List.filled_by(count, at => (0, at + 1))
  hub = Graph.directed(count + 1, exits + exits.map(((from, to)) => (to, from)))
  scores = hub.with_closed(List.filled_by(count, edge => edge)).scores()
  verify(scores.edges == List.filled(count, 0.0) + List.filled(count, 1.0), "the hub's edges")
}

// The job has to take less than `limit` times as long as its baseline. Each is timed at its best,
// as the machine may be busy.
fn compare_times<E>(
  name: Str,
  limit: F64,
  runs: Int,
  job: fn(Int) fails E,
  baseline: fn(Int) fails E,
) {
  var best_job = 1h, best_baseline = 1h
  for run in 0..runs {
    start = Clock.monotonic()
    job(run)
    middle = Clock.monotonic()
    baseline(run)
    best_job = min(best_job, middle - start)
    best_baseline = min(best_baseline, Clock.monotonic() - middle)
  }

  Console.print("{name}: the job takes {best_job}, and its baseline takes {best_baseline}")
  verify(best_job.float_seconds() < limit * best_baseline.float_seconds(), "the cost {name}")
}

fn random_edges(node_count: Int, edit rng: random.Rng) -> List<(Int, Int)> {
  List.filled_by(5 * node_count, _ => (rng.below(node_count), rng.below(node_count)))
}

fn compare_with_dijkstra() {
  node_count = 100_000
  var rng = random.new(1)
  edges = random_edges(node_count, edit rng)
  lengths = edges.map(_ => rng.between(1, 1000))
  scored = Graph.undirected(node_count, edges, lengths)
  searched = Network.undirected(node_count, edges) else panic("the edges are in range")
  costs = lengths.map(length => u32(length))
  compare_times(
    "with lengths",
    limit: 3.0,
    runs: 10,
    source => verify(scored.batch([source]).raw.edges.any(score => score > 0.0), "some credit"),
    // allow(slow-guard): The check is of one start.
    source => verify(searched.shortest_paths([source], costs).cost(source) == 0, "a start"),
  )
}

fn compare_with_breadth_first(name: Str, limit: F64, node_count: Int, edges: [(Int, Int)]) {
  scored = Graph.undirected(node_count, edges)
  searched = Network.undirected(node_count, edges) else panic("the edges are in range")
  sources = List.filled_by(10, source => source)
  compare_times(
    name,
    limit,
    runs: 100,
    _ => verify(scored.batch(sources).raw.edges.any(score => score > 0.0), "some credit"),
    _ => for source in sources {
      // allow(slow-guard): The check is of one start.
      verify(searched.graph.reachable([source]).size > 1, "a search")
    },
  )
}

fn compare_under_demands() {
  node_count = 1000
  var rng = random.new(1)
  plain = Graph.undirected(node_count, random_edges(node_count, edit rng))
  sources = List.filled_by(10, source => source)
  amounts = List.filled_by(node_count, _ => 1.0 + rng.float())
  rows = List.filled_by(10 * node_count, at => (at % 10, at / 10, 1.0))
  for (name, graph) in [
    ("under a table", plain.under_table(rows)),
    ("under weights", plain.under_weights(amounts, amounts)),
  ] {
    compare_times(
      name,
      limit: 2.0,
      runs: 100,
      _ => verify(graph.batch(sources).raw.edges.any(score => score > 0.0), "some credit"),
      _ => verify(plain.batch(sources).raw.edges.any(score => score > 0.0), "some credit"),
    )
  }
}

// Closing one edge leaves the most to make again, and closing all of them the most to hash.
fn compare_closing_with_making() {
  node_count = 2000
  var rng = random.new(1)
  edges = random_edges(node_count, edit rng)
  lengths = edges.map(_ => rng.between(1, 1000))
  graph = Graph.undirected(node_count, edges, lengths)
  for count in [1, edges.size] {
    closed = rng.sample(List.filled_by(edges.size, edge => edge), count)
    compare_times(
      "with {count} closed",
      limit: 2.0,
      runs: 100,
      _ => verify(graph.with_closed(closed).closed_edges().size == count, "a closure"),
      _ => verify(Graph.undirected(node_count, edges, lengths).edge_count > 0, "a graph"),
    )
  }

  // A closure copies the demand, which has to cost less than taking it in did.
  rows = List.filled_by(50 * node_count, at => (at % node_count, at / node_count, 1.0))
  surveyed = graph.under_table(rows)
  compare_times(
    "with 1 closed under a table",
    limit: 1.0,
    runs: 100,
    _ => verify(surveyed.with_closed([0]).total_trips() > 0.0, "a closure"),
    _ => verify(graph.under_table(rows).total_trips() > 0.0, "a table"),
  )
}

// These graphs are small, so that even a busy machine lets some run finish without a pause.
fn compare_without_lengths() {
  var rng = random.new(1)
  compare_with_breadth_first("with few edges", limit: 5.0, 1000, random_edges(1000, edit rng))

  // Few of these edges are on a source's shortest paths, so its cost is nearly all in the search.
  // That's about 1.4 plain searches if it's breadth first, and 3.7 if it's Dijkstra's.
  every_pair = List.filled_by(300 * 300, pair => (pair / 300, pair % 300))
  compare_with_breadth_first("with many edges", limit: 2.4, 300, every_pair)
}

fn main() {
  for has_lengths in [false, true] {
    score_grid(has_lengths)
    score_islands(has_lengths)
  }

  save_islands()
  score_long_trip()
  strand_islands()
  close_ring()
  close_hub()
  compare_with_dijkstra()
  compare_without_lengths()
  compare_under_demands()
  compare_closing_with_making()
}
