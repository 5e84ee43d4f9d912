// Lets a batch be stored, or written as JSON or bytes, to resume a run or send it between machines.
//
// A save is of one of two kinds, and one that mixes them is refused. So a save that has lost its
// checksum isn't taken for one that never had any.
//
//   Kind                   graph.hash  graph.edges_hash  checksum      demand
//   with a checksum        some        none              has to match  either
//   from before checksums  none        some              none          none
//
// saving_rules.stet states this, and `from_stand_in` is proved to load just those that also make
// sense.
//
// A program that saves batches records the code in this file, and all that it calls. Any edit to
// that code, even to a local's name, makes its owner run `stet accept` before their next release.
// Comments, claims and proof steps aren't recorded. slow/upgrade.sh checks for this.

part of betweenness

// Every format has to go through this, since a store refuses a type that writes its bytes by hand.
pub Batch is StandIn {
  fn stand_in(self) -> SavedBatch {
    claim result.is_record_of(self) and are_distinct_nodes(result.source_nodes(), @graph.node_count)
    claim result.has_right_checksum()
    claim never panics

    sources = List.filled_by(@is_source.size, node => node).filter(node => @is_source[node])
    graph = SavedGraph {
      is_directed: @graph.is_directed,
      node_count: SavedInt(@graph.node_count),
      edge_count: SavedInt(@graph.edge_count),
      hash: @graph.edges_hash,
    }

    var saved = SavedBatch { graph, sources: sources.map(source => SavedInt(source)), raw: @raw }
    saved.demand = @demand.map(summary => SavedDemand {
      hash: summary.hash,
      origin_count: SavedInt(summary.origin_count),
      total_trips: summary.total_trips,
    })

    saved.checksum = saved.due_checksum()
    saved
  }

  rejection = "must match its checksum, and have distinct nodes as sources, and a score for each "
    + "node and edge, from 0 to twice the number of sources times the number of nodes or trips"

  fn from_stand_in(take saved: SavedBatch) -> Batch? {
    claim (result is not none) == ((old saved).is_of_either_kind() and (old saved).makes_sense())
    claim if result is some(batch) { (old saved).is_record_of(batch) }
    claim never panics
    claim terminates

    // A save that has `graph.hash` needs the right checksum. Any other is due none, and passes only
    // if it has none.
    if saved.checksum != saved.due_checksum() { return none }

    // This refuses a graph that has both hashes, or neither.
    graph = try saved.graph.fingerprint()
    sources = saved.sources.map(source => Int(source))
    prove sources == saved.source_nodes()
    summary = if saved.demand is some(given) { some(try given.summary()) } else { none }

    // Demands came after checksums, so a save that has one can't be from before them.
    if summary is not none and saved.checksum is none { return none }

    // Those three checks are the whole rule for old saves. From here on, both kinds are alike.
    prove saved.has_right_checksum() or saved.is_from_before_checksums()
    sensible_batch(graph, summary, sources, take saved.raw)
  }
}

pub data SavedBatch {
  graph: SavedGraph,
  demand: SavedDemand? = none,
  sources: List<SavedInt>,
  raw: Scores,
  checksum: SavedHash? = none,
}

SavedBatch is Json { is_saved = true }
SavedBatch is Bytes

// A Fingerprint, as it's saved. Its `edges_hash` is saved as `hash`. The field of that name here is
// where saves from before checksums had it, and so now marks such a save.
pub data SavedGraph {
  is_directed: Bool,
  node_count: SavedInt,
  edge_count: SavedInt,
  hash: SavedHash? = none,
  edges_hash: u64? = none,
}

pub data SavedDemand { hash: SavedHash, origin_count: SavedInt, total_trips: F64 }

// Many JSON tools hold every number as a float. That would round a u64, but an i128 is in quotes.
pub type SavedHash = i128 where 0 <= it <= u64.max_value()

// A node or a count. Those tools may spell one as 1.0E7, which isn't read as an Int.
pub type SavedInt = distinct Int

pub SavedInt is Json {
  fn put_to(self, edit out: json.Out, _: format.Levels) { out.put_int(Int(self)) }

  fn get_from<I: format.Reader of json.In>(edit input: I, _: format.Levels) -> SavedInt? {
    number = try input.float()
    whole = if number == number.floor() { number.to_int() } else { none }
    SavedInt(try input.read_or_unfit(whole, "must be a whole number"))
  }
}

// Takes the hash from whichever field this kind of save has it in.
fn SavedGraph.fingerprint(self) -> Fingerprint? {
  edges_hash = match (@hash, @edges_hash) {
    (some(hash), none) => u64(hash)
    (none, some(hash)) => hash
    else => return none
  }

  node_count = try Size.of(Int(@node_count))
  edge_count = try Size.of(Int(@edge_count))
  Fingerprint { is_directed: @is_directed, node_count, edge_count, edges_hash }
}

fn SavedDemand.summary(self) -> DemandSummary? {
  origin_count = try Size.of(Int(@origin_count))
  DemandSummary { hash: u64(@hash), origin_count, total_trips: @total_trips }
}

// Returns the checksum that this save has to have, or none if it has no `graph.hash`, as one from
// before checksums doesn't. It's of the values, and not of their text or bytes, so that it survives
// a formatter or a new release of Stet.
fn SavedBatch.due_checksum(self) -> SavedHash? {
  claim match @graph.hash {
    some(edges_hash) => result is some(checksum) and checksum == hash_of(@words(edges_hash))
    none => result is none
  }

  edges_hash = try @graph.hash
  var hash = WordHash.new()
  hash.add(if @graph.is_directed { 1 } else { 0 })
  hash.add(u64.wrap(Int(@graph.node_count)))
  hash.add(u64.wrap(Int(@graph.edge_count)))
  hash.add(u64(edges_hash))
  hash.add(u64(@sources.size))
  hash.add_each(@sources, source => u64.wrap(Int(source)))
  hash.add_each(@raw.nodes, score => score.bits())
  hash.add_each(@raw.edges, score => score.bits())

  // Without a demand, the checksum has to be what it was before there were demands, so it leaves
  // out `stranded`. That hides no damage, since `sensible_batch` then requires every bit of it to
  // be 0.
  if @demand is some(given) {
    hash.add(u64(given.hash))
    hash.add(u64.wrap(Int(given.origin_count)))
    hash.add(given.total_trips.bits())
    hash.add(@raw.stranded.bits())
  }

  hash.digest()
}

// Returns the batch that has these parts, or none if they make no sense.
fn sensible_batch(
  graph: Fingerprint,
  summary: DemandSummary?,
  sources: [Int],
  take raw: Scores,
) -> Batch? {
  claim if result is some(batch) {
    batch.graph == graph
      and identical(batch.demand, summary)
      and identical(batch.raw, old raw)
      and every node: Int { sources.has(node) == batch.has_source(node) }
  }

  // First, a demand sets the limit on a score: a source starts at most all of its trips, or without
  // one, fewer pairs than there are nodes. Tiny amounts can round to many times their size, so the
  // limit allows for at least one trip.
  per_source = if summary is some(given) {
    max(given.total_trips, 1.0)
  } else {
    F64(graph.node_count)
  }

  max_score = 2.0 * F64(sources.size) * per_source

  // Then its own fields are checked, and only under a demand may anything be stranded.
  if summary is some(given) {
    if not (sources.size <= given.origin_count <= graph.node_count) { return none }
    if not (0.0 <= given.total_trips <= F64.max_value()) { return none }
    if not (0.0 <= raw.stranded <= max_score) { return none }
  } else if raw.stranded.bits() != 0 {
    return none
  }

  if not are_scores(raw.nodes, graph.node_count, max_score) { return none }
  if not are_scores(raw.edges, graph.edge_count, max_score) { return none }
  is_source = mark_sources(sources, graph.node_count) catch _ { return none }
  Batch { raw, is_source, graph, demand: summary }
}

fn are_scores(scores: [F64], count: Size, max_score: F64) -> Bool {
  scores.size == count and scores.all(score => 0.0 <= score <= max_score)
}
