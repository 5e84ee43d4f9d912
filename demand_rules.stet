// What the claims hold a demand to. Each sum rounds, so it has an order.

part of demand

pub spec fn is_table(node_count: Int, rows: [(Int, Int, F64)]) -> Bool {
  every (from, to, amount) in rows {
    0 <= from < node_count and 0 <= to < node_count and 0.0 <= amount <= 1e15
  }
}

pub spec fn are_weights(node_count: Int, starts: [F64], ends: [F64]) -> Bool {
  starts.size == node_count
    and ends.size == node_count
    and every node in 0..node_count { 0.0 <= starts[node] <= 1e15 and 0.0 <= ends[node] <= 1e15 }
}

// The demand has these rows and their origins, and its hash covers all of them.
pub spec fn Demand.is_of_table(self, rows: [(Int, Int, F64)]) -> Bool {
  @form is :rows(rows_from)
    and (every node, own in rows_from { are_kept(own, rows_of(node, rows)) })
    and (every node, is_origin in @is_origin { is_origin == starts_trips(node, rows) })
    and @hash == hash_of(table_words(rows))
}

pub spec fn Demand.is_of_weights(self, starts: [F64], ends: [F64]) -> Bool {
  @form is :weights(weights)
    and identical(weights.starts, starts)
    and identical(weights.ends, ends)
    and starts.size == @is_origin.size
    and (every node, is_origin in @is_origin {
      is_origin == (starts[node] > 0.0 and any other, end in ends { other != node and end > 0.0 })
    })
    and @hash == hash_of(weight_words(starts, ends))
}

// `to_node` has the source's trips to each node that it reaches, and a table's other rows are
// stranded. This doesn't say what's stranded under weights, as math.ExactSum has no claims.
pub spec fn Demand.has_trips(
  self,
  source: u32,
  reached: [u32],
  to_node: [F64],
  stranded: F64,
) -> Bool {
  if source >= @is_origin.size or to_node.size != @is_origin.size { return false }
  if any node in reached { node >= to_node.size } { return false }
  match @form {
    :rows(rows_from) => identical(stranded, amount_beyond(reached, rows_from[source]))
      and every node in reached { identical(to_node[node], amount_to(node, rows_from[source])) }
    :weights(weights) => every node in reached {
      identical(to_node[node], weights.starts[source] * weights.ends[node])
    }
  }
}

spec fn starts_trips(node: Int, rows: [(Int, Int, F64)]) -> Bool {
  any (from, to, amount) in rows { from == node and to != node and amount > 0.0 }
}

// The rows that start trips from this node to others, in the order that they were listed.
spec fn rows_of(node: Int, rows: [(Int, Int, F64)]) -> [(Int, Int, F64)] {
  claim (result.size > 0) == starts_trips(node, rows)

  (from, to, amount) = rows.last() else return []
  others = rows_of(node, rows[..rows.size - 1])
  if from == node and to != node and amount > 0.0 { others + [(from, to, amount)] } else { others }
}

spec fn are_kept(kept: [Row], rows: [(Int, Int, F64)]) -> Bool {
  kept.size == rows.size and every at, (_, to, amount) in rows {
    kept[at].to == to and identical(kept[at].amount, amount)
  }
}

spec fn are_rows(rows: [Row], node_count: Int) -> Bool {
  every row in rows { 0 <= row.to < node_count and row.amount > 0.0 }
}

spec fn amount_to(node: Int, rows: [Row]) -> F64 {
  last = rows.last() else return 0.0
  others = amount_to(node, rows[..rows.size - 1])
  if last.to == node { others + last.amount } else { others }
}

spec fn amount_beyond(nodes: [u32], rows: [Row]) -> F64 {
  last = rows.last() else return 0.0
  others = amount_beyond(nodes, rows[..rows.size - 1])
  if is_among(nodes, last.to) { others } else { others + last.amount }
}

spec fn is_among(nodes: [u32], node: Int) -> Bool {
  any other in nodes { other == node }
}

// The form, and each part of each row, have their own places here, however many rows there are.
spec fn table_words(rows: [(Int, Int, F64)]) -> [u64] {
  (from, to, amount) = rows.last() else return [0]
  table_words(rows[..rows.size - 1]) + [u64.wrap(from), u64.wrap(to), amount_word(amount)]
}

spec fn weight_words(starts: [F64], ends: [F64]) -> [u64] {
  form: u64 = 1
  [form] + starts.map(amount => amount_word(amount)) + ends.map(amount => amount_word(amount))
}

spec fn amount_word(amount: F64) -> u64 {
  if amount == 0.0 { 0 } else { amount.bits() }
}
