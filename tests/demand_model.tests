// A slow model of a demand, which works out the trips of every pair, and the town that the tests of
// demands share.

import betweenness { Graph, Scores }
import random
import ./model { Sketch }

pub fn town(is_directed: Bool = false) -> Graph {
  edges = [(0, 1), (1, 2), (0, 2), (2, 3)]
  lengths = [1, 2, 3, 1]
  if is_directed { Graph.directed(5, edges, lengths) } else { Graph.undirected(5, edges, lengths) }
}

pub const town_rows: List<(Int, Int, F64)> = [
  (0, 3, 100.0),
  (3, 0, 20.0),
  (1, 3, 7.5),
  (0, 3, 20.0),
  (2, 2, 50.0),
  (1, 4, 12.5),
  (4, 0, 0.0),
]

pub const town_scores = Scores {
  nodes: [0.0, 70.0, 147.5, 0.0, 0.0],
  edges: [70.0, 77.5, 70.0, 147.5],
  stranded: 12.5,
}

// A demand as plain data, which both the model and the package can be given.
pub type Listing = rows(List<(Int, Int, F64)>) | weights(starts: List<F64>, ends: List<F64>)

pub data Survey { sketch: Sketch, listing: Listing }

pub fn Survey.graph(self) -> Graph {
  match @listing {
    :rows(rows) => @sketch.graph().under_table(rows)
    :weights(starts, ends) => @sketch.graph().under_weights(starts, ends)
  }
}

// Draws a demand of either form, in which repeated rows and trips to the same node are common.
pub fn any_survey(take sketch: Sketch, edit rng: random.Rng) -> Survey {
  count = sketch.node_count
  listing: Listing = if rng.chance(0.5) {
    size = rng.below(3 * count)
    :rows(List.filled_by(size, _ => (rng.below(count), rng.below(count), any_amount(edit rng))))
  } else {
    starts = List.filled_by(count, _ => any_amount(edit rng))
    :weights(starts, List.filled_by(count, _ => any_amount(edit rng)))
  }

  Survey { sketch, listing }
}

// These differ so much in size that a sum which was taken from a larger one would have no digits.
fn any_amount(edit rng: random.Rng) -> F64 {
  match rng.below(5) {
    0 => 0.0
    1 => 1.0
    2 => 1e15
    3 => 100.0 * rng.float()
    else => (1.0 + rng.float()).ldexp(rng.between(-60, 48))
  }
}

fn Survey.trips(self, from: Int, to: Int) -> F64 {
  if from == to { return 0.0 }
  match @listing {
    :rows(rows) => rows.filter(row => row.0 == from and row.1 == to).sum(row => row.2)
    :weights(starts, ends) => starts[from] * ends[to]
  }
}

fn Survey.nodes(self) -> List<Int> { List.filled_by(@sketch.node_count, node => node) }

fn Survey.trips_from(self, from: Int) -> F64 { @nodes().sum(to => @trips(from, to)) }

pub fn Survey.origins(self) -> List<Int> { @nodes().filter(node => @trips_from(node) > 0.0) }

pub fn Survey.total_trips(self) -> F64 { @nodes().sum(node => @trips_from(node)) }

pub fn Survey.counted_scores(self) -> Scores { @counted_from(@nodes()) }

// The part of the scores that comes from trips that start at `sources`.
pub fn Survey.counted_from(self, sources: [Int]) -> Scores {
  var scores = @sketch.no_scores()
  for from in sources {
    for to in @nodes().filter(to => to != from) {
      if @sketch.has_path(from, to) {
        @sketch.count_pair(from, to, @trips(from, to), edit scores)
      } else {
        scores.stranded += @trips(from, to)
      }
    }
  }

  scores
}

pub fn Survey.normalized(self, scores: Scores) -> Scores {
  total = @total_trips()
  if total == 0.0 { return @sketch.no_scores() }
  Scores {
    nodes: scores.nodes.map(score => score / total),
    edges: scores.edges.map(score => score / total),
    stranded: scores.stranded / total,
  }
}
