// A slow model of a demand, which works out the trips of every pair.

import betweenness { Graph, Scores }
import ./path_model { Sketch }

// A demand as plain data, which both the model and the package can be given.
pub type Listing = rows(List<(Int, Int, F64)>) | weights(starts: List<F64>, ends: List<F64>)

// A graph, and its demand if it has one. Without one, its answers are the path model's.
pub data Survey { sketch: Sketch, listing: Listing? }

pub fn Survey.graph(self) -> Graph {
  listing = @listing else return @sketch.graph()
  match listing {
    :rows(rows) => @sketch.graph().under_table(rows)
    :weights(starts, ends) => @sketch.graph().under_weights(starts, ends)
  }
}

fn Survey.trips(self, from: Int, to: Int) -> F64 {
  listing = @listing else return 0.0
  if from == to { return 0.0 }
  match listing {
    :rows(rows) => rows.filter(row => row.0 == from and row.1 == to).sum(row => row.2)
    :weights(starts, ends) => starts[from] * ends[to]
  }
}

fn Survey.nodes(self) -> List<Int> { List.filled_by(@sketch.node_count, node => node) }

fn Survey.trips_from(self, from: Int) -> F64 { @nodes().sum(to => @trips(from, to)) }

pub fn Survey.origins(self) -> List<Int> {
  @nodes().filter(node => @listing is none or @trips_from(node) > 0.0)
}

pub fn Survey.total_trips(self) -> F64 { @nodes().sum(node => @trips_from(node)) }

pub fn Survey.counted_scores(self) -> Scores {
  if @listing is none { @sketch.counted_scores() } else { @counted_from(@nodes()) }
}

// The part of the scores that comes from trips that start at `sources`.
pub fn Survey.counted_from(self, sources: [Int]) -> Scores {
  if @listing is none { return @sketch.counted_from(sources) }
  var scores = @sketch.no_scores()
  for from in sources {
    for to in @nodes().filter(to => to != from) {
      if @sketch.has_path(from, to) {
        @sketch.count_pair(from, to, @trips(from, to), edit scores)
      } else {
        scores.stranded += @trips(from, to)
      }
    }
  }

  scores
}

pub fn Survey.normalized(self, scores: Scores) -> Scores {
  if @listing is none { return @sketch.normalized(scores) }
  total = @total_trips()
  if total == 0.0 { return @sketch.no_scores() }
  Scores {
    nodes: scores.nodes.map(score => score / total),
    edges: scores.edges.map(score => score / total),
    stranded: scores.stranded / total,
  }
}
