// Puts a graph under a demand, which decides the nodes that a run searches from. demand.stet checks
// and holds the demand itself.

part of betweenness

pub type DemandError = demand.DemandError

// Returns this graph under a demand, in place of any that it had. Each row has a node to start
// from, a node to end at, and an amount of trips from 0 to 10^15. Rows for the same two nodes add
// up, and trips from a node to itself are ignored.
pub fn Graph.under_table(take self, rows: [(Int, Int, F64)]) -> Graph fails DemandError {
  claim succeeds == is_table(old @node_count, rows)
  claim if succeeds {
    result.demand is some(given)
      and given.is_of_table(rows)
      and identical(result, Graph { ..old self, demand: result.demand })
  }

  claim never panics
  claim terminates

  @demand = Demand.from_table(@node_count, rows)
  self
}

// Like `under_table`, but the trips from a to b are `starts[a] * ends[b]`. Each list has an amount
// for each node, so `ends` says how strongly each attracts trips, and has nothing to do with edges.
pub fn Graph.under_weights(take self, starts: [F64], ends: [F64]) -> Graph fails DemandError {
  claim succeeds == are_weights(old @node_count, starts, ends)
  claim if succeeds {
    result.demand is some(given)
      and given.is_of_weights(starts, ends)
      and identical(result, Graph { ..old self, demand: result.demand })
  }

  claim never panics
  claim terminates

  @demand = Demand.from_weights(@node_count, starts, ends)
  self
}

// Returns the total of the demand's trips, stranded or not, or 0 if there's no demand.
pub fn Graph.total_trips(self) -> F64 { @demand?.total_trips else 0.0 }

// Returns the nodes that start trips to other nodes, in order. Without a demand, that's every node.
pub fn Graph.origins(self) -> List<Int> {
  claim every node: Int { result.has(node) == @is_origin(node) }
  claim result.is_sorted() and are_distinct_nodes(result, @node_count)
  claim match @demand {
    some(given) => every node, is_origin in given.is_origin { result.has(node) == is_origin }
    none => result == range_list(0, @node_count)
  }

  if @demand is none { @nodes() } else { @nodes().filter(node => @is_origin(node)) }
}

pub fn Graph.is_origin(self, node: Int) -> Bool {
  0 <= node < @node_count and if @demand is some(given) { given.is_origin[node] } else { true }
}
