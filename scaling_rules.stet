// What the claims hold scaled scores to.

part of betweenness

spec fn is_multiple(scores: [F64], others: [F64], factor: F64) -> Bool {
  scores.size == others.size and every at, score in scores { identical(score, others[at] * factor) }
}

// With n nodes, a node is between at most (n-1)(n-2) ordered pairs, and an edge n(n-1).
spec fn Scores.is_scaled(
  self,
  raw: Scores,
  scale: Scale,
  is_directed: Bool,
  total_trips: F64?,
) -> Bool {
  n = raw.nodes.size
  match scale {
    :unnormalized => identical(self, raw)
    :normalized if total_trips is some(total) => @nodes.size == n
      and @edges.size == raw.edges.size
      and (every node, score in @nodes { is_per_trip(score, raw.nodes[node], total) })
      and (every edge, score in @edges { is_per_trip(score, raw.edges[edge], total) })
      and is_per_trip(@stranded, raw.stranded, total)
    :normalized => is_per_pair(@nodes, raw.nodes, n - 1, is_directed)
      and is_per_pair(@edges, raw.edges, n, is_directed)
      and @stranded == 0.0
  }
}

spec fn is_per_trip(score: F64, raw: F64, total_trips: F64) -> Bool {
  if total_trips > 0.0 { identical(score, raw / total_trips) } else { score == 0.0 }
}

spec fn is_per_pair(scores: [F64], raw: [F64], count: Int, is_directed: Bool) -> Bool {
  if count < 2 { return identical(scores, raw) }
  both_ways = F64(count) * F64(count - 1)
  pairs = if is_directed { both_ways } else { both_ways / 2.0 }
  scores.size == raw.size and every at, score in scores { identical(score, raw[at] / pairs) }
}

spec fn keeps_zeros(before: [F64], after: [F64]) -> Bool {
  before.size == after.size and every at, score in after { before[at] != 0.0 or score == 0.0 }
}
