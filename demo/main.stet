// Finds the roads that a small town depends on. A river splits it, and two bridges cross the river.

import betweenness { Batch, Graph }
import json
import random

const places = ["Mill", "Market", "School", "Church", "Station", "Harbor", "Hospital", "Park"]

// Each road joins two places, and takes some minutes to drive.
const roads = [
  ("Mill", "Market", 4),
  ("Mill", "School", 3),
  ("School", "Market", 2),
  ("School", "Church", 5),
  ("Market", "Church", 3),
  ("Market", "Station", 6),
  ("Church", "Harbor", 9),
  ("Station", "Harbor", 4),
  ("Station", "Hospital", 2),
  ("Harbor", "Park", 3),
  ("Hospital", "Park", 5),
]

fn node_of(place: Str) -> Int {
  places.find(place) else panic("a road leads to an unknown place")
}

fn print_top_three(title: Str, names: [Text], scores: [F64]) {
  Console.print(title)
  ranked = List.filled_by(scores.size, at => at).sorted_by(at => -scores[at])
  for at in ranked.first_items(3) {
    Console.print("  {names[at].pad_end(20)}{(100.0 * scores[at]).to_fixed(0)}%")
  }
}

fn main() {
  edges = roads.map(((from, to, _)) => (node_of(from), node_of(to)))
  town = Graph.undirected(places.size, edges, lengths: roads.map(road => road.2))
  road_names = roads.map(((from, to, _)) => "{from} - {to}")

  exact = town.scores(:normalized)
  print_top_three("Share of trips that use each road", road_names, exact.edges)
  print_top_three(
    "Share of other trips that pass each place",
    places.map(place => "{place}"),
    exact.nodes,
  )

  // On a large graph, start with a sample.
  var rng = random.new(1)
  sample = town.batch(town.sample_sources(4, limit => rng.below(limit)))
  print_top_three("Roads, estimated from 4 sources", road_names, sample.estimate(:normalized).edges)

  // The sample's work isn't wasted. Save it, and finish the run later.
  saved = json.encode(sample)
  var total = json.decode<Batch>(saved)
  total.add(town.batch(town.remaining_sources(total)))
  print_top_three("Roads, after resuming", road_names, total.estimate(:normalized).edges)
}
