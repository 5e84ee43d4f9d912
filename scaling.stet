// Defines Scores, and how they're multiplied and normalized.

part of betweenness

// A score for each node and each edge, by its number.
pub data Scores {
  nodes: List<F64>,
  edges: List<F64>,

  // The total of a demand's trips that have no path. Without a demand, this is 0.
  stranded: F64 = 0.0,
}

// Scores that have nothing stranded keep the JSON that they had before there were demands.
Scores is Json { omits_defaults = true }

pub type Scale =
  // A score is a number of pairs, or under a demand, of trips.
  | unnormalized
  // A score is a fraction of all the pairs that a node could be between, or that an edge could
  // join, whether or not they have a path. An exact one is from 0 to 1, up to rounding, and an
  // estimate may be well above 1. Under a demand, it's a fraction of all the trips, stranded or
  // not.
  | normalized

fn Scores.times(self, factor: F64) -> Scores { @map(score => score * factor) }

fn Scores.map(self, change: pure fn(F64) -> F64) -> Scores {
  Scores { nodes: @nodes.map(change), edges: @edges.map(change), stranded: change(@stranded) }
}

// `total_trips` is none if there's no demand.
fn Scores.on_scale(take self, scale: Scale, is_directed: Bool, total_trips: F64?) -> Scores {
  claim result.is_scaled(old self, scale, is_directed, total_trips)
  claim keeps_zeros(old @nodes, result.nodes) and keeps_zeros(old @edges, result.edges)

  match scale {
    :unnormalized => self
    :normalized if total_trips is some(total) =>
      @map(score => if total > 0.0 { score / total } else { 0.0 })
    :normalized => Scores {
      nodes: per_pair(@nodes, @nodes.size - 1, is_directed),
      edges: per_pair(@edges, @nodes.size, is_directed),
      stranded: 0.0,
    }
  }
}

// Divides each score by the number of pairs that `node_count` nodes make.
fn per_pair(scores: [F64], node_count: Int, is_directed: Bool) -> List<F64> {
  if node_count < 2 { return scores }  // There are no pairs, so every score is 0.
  ordered_pairs = F64(node_count) * F64(node_count - 1)
  pairs = if is_directed { ordered_pairs } else { ordered_pairs / 2.0 }
  scores.map(score => score / pairs)
}
