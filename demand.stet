// Takes in a demand, which says how many trips are made from each node to each other node.

part demand_rules

import math { ExactSum }
import ./word_hash { WordHash, hash_of }

pub const max_amount = 1e15

pub type Demand {
  // For each node, whether it starts any trips to other nodes.
  pub readonly is_origin: List<Bool>,
  pub readonly total_trips: F64,

  // This covers the form, and the rows or weights as they were listed. Saved batches hold it, so
  // changing it would stop them from being resumed.
  pub readonly hash: u64,
  form: Form,
}
  claim match @form {
    :rows(rows_from) => rows_from.size == @is_origin.size
      and every own in rows_from { are_rows(own, @is_origin.size) }
    :weights(weights) =>
      weights.starts.size == @is_origin.size and weights.ends.size == @is_origin.size
  }

// A table's rows are kept by their start, without those that have no trips to another node.
type Form = rows(List<List<Row>>) | weights(Weights)

data Row { to: Int, amount: F64 }
data Weights { starts: List<F64>, ends: List<F64>, all_ends: ExactSum }

pub type DemandError =
  | unknown_node(row: Int, node: Int)
  | bad_amount(row: Int, amount: F64)
  | wrong_start_count(nodes: Int, amounts: Int)
  | wrong_end_count(nodes: Int, amounts: Int)
  | bad_start_amount(node: Int, amount: F64)
  | bad_end_amount(node: Int, amount: F64)

DemandError is Shown {
  fn text(self) -> Text {
    range = "which isn't from 0 to 10^15"
    match self {
      :unknown_node(row, node) => "row {row} has node {node}, which isn't in the graph"
      :bad_amount(row, amount) => "row {row} has {amount} trips, {range}"
      :wrong_start_count(nodes, amounts) => "there are {nodes} nodes, but {amounts} start amounts"
      :wrong_end_count(nodes, amounts) => "there are {nodes} nodes, but {amounts} end amounts"
      :bad_start_amount(node, amount) => "node {node} has start amount {amount}, {range}"
      :bad_end_amount(node, amount) => "node {node} has end amount {amount}, {range}"
    }
  }
}

pub fn Demand.from_table(node_count: Size, rows: [(Int, Int, F64)]) -> Demand fails DemandError {
  claim succeeds == is_table(node_count, rows)
  claim if succeeds {
    result.is_origin.size == node_count and result.is_of_table(rows)
  }

  claim never panics
  claim terminates

  for row, (from, to, amount) in rows {
    if not (0 <= from < node_count) { fail :unknown_node(row, from) }
    if not (0 <= to < node_count) { fail :unknown_node(row, to) }
    if not is_amount(amount) { fail :bad_amount(row, amount) }
  }

  var rows_from = List.filled(node_count, List<Row>()), total = ExactSum.new()
  for at, (from, to, amount) in rows {
    invariant every node, own in rows_from { are_kept(own, rows_of(node, rows[..at])) }

    // The prover can find this, but slowly, and each importer repeats the proof.
    invariant rows_from.size == node_count and every own in rows_from { are_rows(own, node_count) }

    if from == to or amount == 0.0 { continue }
    rows_from[from].push(Row { to, amount })
    total.add(amount)
  }

  Demand {
    is_origin: rows_from.map(own => not own.is_empty()),
    total_trips: total.value(),
    hash: hash_table(rows),
    form: :rows(rows_from),
  }
}

pub fn Demand.from_weights(node_count: Size, starts: [F64], ends: [F64]) -> Demand
    fails DemandError {
  proved require node_count <= u32.max_value()
  claim succeeds == are_weights(node_count, starts, ends)
  claim if succeeds {
    result.is_origin.size == node_count and result.is_of_weights(starts, ends)
  }

  claim never panics
  claim terminates

  if starts.size != node_count { fail :wrong_start_count(node_count, starts.size) }
  if ends.size != node_count { fail :wrong_end_count(node_count, ends.size) }
  for node in 0..node_count {
    if not is_amount(starts[node]) { fail :bad_start_amount(node, starts[node]) }
    if not is_amount(ends[node]) { fail :bad_end_amount(node, ends[node]) }
  }

  // A node has somewhere else to go, unless the only end is its own.
  first_end = ends.find_where(amount => amount > 0.0)
  last_end = ends.find_last_where(amount => amount > 0.0)
  is_origin = List.filled_by(node_count, node => {
    starts[node] > 0.0 and first_end is not none and (first_end != node or last_end != node)
  })

  var all_ends = ExactSum.new(), total = ExactSum.new()
  all_ends.add_all(ends)
  weights = Weights { starts, ends, all_ends }
  for node in 0..node_count {
    if is_origin[node] { total.add(weights.trips_beyond(u32(node), [u32(node)])) }
  }

  hash = hash_weights(starts, ends)
  Demand { is_origin, total_trips: total.value(), hash, form: :weights(weights) }
}

// One source's trips. It's kept from one source to the next, so that a source's cost depends only
// on its own rows and on what it reaches.
pub type Trips {
  // The trips to each node that the source reaches. The others are left from earlier sources.
  pub readonly to_node: List<F64>,
  is_reached: List<Bool>,
}
  claim @is_reached.size == @to_node.size and every is_reached in @is_reached { not is_reached }

pub fn Trips.new(node_count: Size) -> Trips {
  Trips { to_node: List.filled(node_count, 0.0), is_reached: List.filled(node_count, false) }
}

// Finds the trips from `source` to each node that it reaches, and returns the total of the rest,
// which are stranded. `reached` has the source too, and no node twice.
pub fn Trips.find(edit self, demand: Demand, source: u32, reached: [u32]) -> F64 {
  proved require @to_node.size == demand.is_origin.size and source < @to_node.size
  proved require every node in reached { node < @to_node.size }
  proved require reached.has(source) and reached.all_distinct(node => node)
  claim @to_node.size == old @to_node.size
  claim demand.has_trips(source, reached, @to_node, stranded: result)
  claim never panics
  claim terminates

  match demand.form {
    :rows(rows_from) => @find_in_rows(rows_from[source], reached)
    :weights(weights) => {
      for node in reached { @to_node[node] = weights.starts[source] * weights.ends[node] }
      weights.trips_beyond(source, reached)
    }
  }
}

fn Trips.find_in_rows(edit self, rows: [Row], reached: [u32]) -> F64 {
  proved require are_rows(rows, @to_node.size) and every node in reached { node < @to_node.size }
  claim @to_node.size == old @to_node.size
  claim every node in reached { identical(@to_node[node], amount_to(node, rows)) }
  claim identical(result, amount_beyond(reached, rows))
  claim result >= 0.0 and (result == 0.0) == every row in rows { is_among(reached, row.to) }

  for at, node in reached {
    invariant every other in reached[..at] { identical(@to_node[other], 0.0) }
    invariant every other, is_reached in @is_reached {
      is_reached == is_among(reached[..at], other)
    }

    @to_node[node] = 0.0
    @is_reached[node] = true
  }

  var stranded = 0.0
  for at, row in rows {
    invariant every node in reached { identical(@to_node[node], amount_to(node, rows[..at])) }
    invariant identical(stranded, amount_beyond(reached, rows[..at]))
    invariant stranded >= 0.0
      and (stranded == 0.0) == every other in rows[..at] { is_among(reached, other.to) }

    if @is_reached[row.to] { @to_node[row.to] += row.amount } else { stranded += row.amount }
  }

  for node in reached { @is_reached[node] = false }
  stranded
}

// Returns the trips from `source` to all but these nodes, at a cost that depends only on how many
// are given. The sum is exact, since floats would lose a small end beside large ones, or leave a
// remainder where there's none.
fn Weights.trips_beyond(self, source: u32, nodes: [u32]) -> F64 {
  proved require source < @starts.size and every node in nodes { node < @ends.size }

  var other_ends = @all_ends
  for node in nodes { other_ends.add(-@ends[node]) }
  @starts[source] * other_ends.value()
}

fn is_amount(amount: F64) -> Bool { 0.0 <= amount <= max_amount }

// Each hash starts with a word that says which form it's of.
const table_word: u64 = 0
const weights_word: u64 = 1

fn hash_table(rows: [(Int, Int, F64)]) -> u64 {
  claim result == hash_of(table_words(rows))

  var hash = WordHash.new()
  hash.add(table_word)
  for row, (from, to, amount) in rows {
    invariant hash.words == table_words(rows[..row])

    hash.add(u64.wrap(from))
    hash.add(u64.wrap(to))
    hash.add(word_of(amount))
  }

  hash.digest()
}

fn hash_weights(starts: [F64], ends: [F64]) -> u64 {
  claim result == hash_of(weight_words(starts, ends))

  var hash = WordHash.new()
  hash.add(weights_word)
  hash.add_each(starts, word_of)
  hash.add_each(ends, word_of)
  hash.digest()
}

// -0 is the same amount as 0, though its bits differ.
fn word_of(amount: F64) -> u64 {
  if amount == 0.0 { 0 } else { amount.bits() }
}
