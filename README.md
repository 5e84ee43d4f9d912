# betweenness

Which nodes and edges do a network's shortest paths depend on? This Stet package scores them with
Brandes' algorithm: exactly, from a sample of sources, or in batches that add together.

Add it to your program with `stet add PATH/TO/THIS/FOLDER local/betweenness`.

```stet
import local/betweenness { Graph }

fn main() {
  // Four nodes, numbered from 0. The lengths are optional.
  roads = Graph.undirected(4, [(0, 1), (1, 2), (0, 2), (2, 3)], lengths: [1, 2, 3, 1])
  scores = roads.scores()
  Console.print("{scores.nodes}")  // [0, 1, 2, 0]
  Console.print("{scores.edges}")  // [2, 3, 1, 3], in the order that the edges were given
}
```

demo/main.stet finds a town's critical roads. Build it with `stet build demo/main.stet -o tmp/demo`.

## What a score means
Each pair of nodes that has a path is worth 1, which its shortest paths share equally. A path gives
its share to each of its edges, and to each of its nodes but the two ends.

- In a `Graph.directed`, a to b and b to a are two pairs. In a `Graph.undirected` they're one.
- Parallel edges make separate paths, so **list an undirected edge only once**. A loop scores 0.
- A length is any positive Int. Neither a path's length nor the number of tied paths can overflow.
- `scores(:normalized)` and `estimate(:normalized)` divide by the number of pairs, whether or not
  they have a path. With n nodes, that's (n-1)(n-2) for a node and n(n-1) for an edge, or half of
  that if the graph is undirected.

## Scoring the trips that are really made
Under a *demand*, a pair of nodes is worth its trips. Give a table, in which each row has a node to
start from, a node to end at, and an amount of trips. Rows for the same two nodes add up.

```stet
// No road reaches node 4.
town = Graph.undirected(5, [(0, 1), (1, 2), (0, 2), (2, 3)], lengths: [1, 2, 3, 1])
surveyed = town.under_table([(0, 3, 120.0), (3, 0, 20.0), (1, 3, 7.5), (1, 4, 12.5)])
traffic = surveyed.scores()
Console.print("{traffic.edges}")  // [70, 77.5, 70, 147.5]
Console.print("{traffic.stranded}")  // 12.5
Console.print("{surveyed.origins()}")  // [0, 1, 3]
Console.print("{surveyed.total_trips()}")  // 160
```

Or give weights: a start amount and an end amount for each node. The trips from a to b are a's start
amount times b's end amount, so amounts of 1 and 0 pick out two groups, which may overlap.

```stet
// The paths from nodes 0 and 1 to nodes 2 and 3.
groups = town.under_weights(starts: [1.0, 1.0, 0.0, 0.0, 0.0], ends: [0.0, 0.0, 1.0, 1.0, 0.0])
Console.print("{groups.scores().edges}")  // [1, 3, 1, 2]
```

- An amount is any number from 0 to 10^15. Trips from a node to itself are ignored.
- Trips have a direction, even in an undirected graph, and nothing is halved.
- Trips that have no path are *stranded*. They add to no score, and `stranded` has their total. **A
  total of 0 shows that every trip has a path only in a full run under a demand.** With no demand
  it's always 0. A batch or an estimate only sees the trips from its own sources, so the estimate
  from origins 0 and 3 of the table above has 0 stranded, where the full run has 12.5.
- Trips below about 10^-308, such as the product of two tiny weights, can vanish without being
  stranded, even in a full run.
- Small rows can round away when they're added to a huge one, as 0.05 trips do after 10^15.
- Normalizing divides every score, and `stranded`, by the total of all trips, stranded or not. If
  that's 0, so are they.
- An *origin* is a node that starts trips to other nodes. Samples, batches and saves work as below,
  with the origins in place of all the nodes. A source that isn't an origin is refused, and
  `stranded` is added, saved and estimated as a score is.
- A batch belongs to its demand, so to resume, list the rows or weights just as you did before. A
  save holds the demand's hash, its number of origins and its total, and not the demand itself.

`under_table` and `under_weights` return a Graph, which is a copy if you go on using the first.

## Closing edges
To see where a road's traffic goes when it's shut, close its edge and score again. No path uses a
closed edge, in either direction, and it scores 0. Every edge keeps its number.

```stet
diverted = surveyed.with_closed([0])
Console.print("{diverted.scores().edges}")  // [0, 7.5, 140, 147.5]
Console.print("{surveyed.scores().edges}")  // [70, 77.5, 70, 147.5], as before

cut_off = diverted.with_closed([3])
Console.print("{cut_off.closed_edges()}")  // [0, 3]
Console.print("{cut_off.scores().stranded}")  // 160
```

**Scores fall when pairs are cut off,** since a pair that has no path adds nothing. With no demand,
nothing is stranded either, so a closure that cuts off a place can seem to ease traffic. To count
those pairs, give every node weights of 1, and compare what's stranded before and after.

```stet
// Edge 3 is the only road to node 3.
severed = town.with_closed([3]).scores()
Console.print("{town.scores().edges}")  // [2, 3, 1, 3]
Console.print("{severed.edges}")  // [1.5, 1.5, 0.5, 0]
Console.print("{severed.stranded}")  // 0

ones = List.filled(town.node_count, 1.0)
every_pair = town.under_weights(starts: ones, ends: ones)
Console.print("{every_pair.scores().stranded}")  // 8, to and from node 4
Console.print("{every_pair.with_closed([3]).scores().stranded}")  // 14
```

That counts a to b and b to a apart, so the 6 more trips are 3 pairs of this undirected town.

- The graph keeps its nodes, its lengths and any demand, which you can give before or after. So its
  origins, its total of trips and what normalizing divides by don't change.
- An edge that's parallel to a closed one stays open.
- The list's order and its repeats make no difference. The first number in it that isn't an edge's
  is refused, as an `UnknownEdge`.
- Samples, batches and saves work as below. A batch belongs to its closure, so to resume, make the
  graph as you did before and close the same edges, in any order and in any number of steps.

## Sampling
A full run searches from every node. On a large graph, search from a sample. You bring the random
numbers, as a function that returns one from 0 to `limit - 1`. This uses `import random`.

```stet
var rng = random.new(42)
sources = roads.sample_sources(2, limit => rng.below(limit))
estimate = roads.batch(sources).estimate()
```

The estimate is unbiased, and it's exact if the sample is every node. To refine one as you go, or to
share it among workers, draw one large sample and score it in parts. Separate samples may overlap,
and a source that's repeated is refused.

## Splitting and resuming
A `Batch` holds the `raw` scores from some sources, and knows which sources and which graph. Batches
can be added together, and saved as JSON or bytes. This uses `import json`, `import parallel` and
`import local/betweenness { Batch, Graph }`.

```stet
saved = json.encode(roads.batch([0]))

// Later, or on another machine, with the same edges in the same order:
var total = json.decode<Batch>(saved)
remaining = roads.remaining_sources(total)

// Each batch is as large as the graph, so make only a few. This makes at most 8.
parts = remaining.chunks(remaining.size / 8 + 1).list()
for batch in parallel.map(parts, part => roads.batch(part)) { total.add(batch) }
Console.print("{total.raw.edges}")  // [2, 3, 1, 3]
```

To resume, list the edges just as you did before. Swapping the ends of an edge makes a different
graph, even if it's undirected, and that graph's batches are refused.

A save has a checksum of its graph, its sources and each score in its place. If it doesn't match, or
has been lost, the save is refused on loading. That catches accidents, and not forgery. The JSON
still loads after a tool has changed its spacing, its order of fields or the spelling of its
numbers, even if the tool holds every number as a 64-bit float.

**Older saves, which have no checksum, aren't protected.** They still load if they make sense, so
one that has a changed digit, or has lost a source, may give wrong scores. Saving one again protects
it from then on.

## Keeping batches in a server's store
A batch can be a row, as in `store.Table<Int, Batch>`, or a field of one, with or without a demand
or a closure. It's stored as a save is, with its checksum. Batches have `==`, so a rule that uses
`all_changes` can cover those rows.

The store refuses a row over 64 MiB, and by default a change that writes more than that in all. A
batch takes 8 bytes for each node and edge, and up to 4 for each source. So it always fits if its
graph has up to 5,500,000 nodes and edges in all. Keep a larger one in a file.

## Upgrading
Every undamaged batch that an earlier release saved or stored still loads. If your program ran
`stet accept` on a store or a type that holds a Batch, `stet check` asks you to confirm that the old
data reads the same. It does, so give all the `=` and `:same` words that it prints to one
`stet accept`, and none of the `:lost` ones. Each command can take a few minutes. Your code doesn't
have to change. If you confirmed this before, and your server then didn't build, confirm it again.

You can't always go back to an earlier release:
- One from before checksums can't load a new save.
- **One from before demands refuses a new save's bytes, and a newly stored row, even if the batch
  has no demand.** Bytes always have fields for a demand and for `stranded`, and the bytes of any
  Scores in a type of your own have `stranded` too.
- The JSON of a batch that has no demand is exactly as it was before demands, so such a release
  loads that. It refuses the JSON of one that has a demand.

## Cost
A source costs one search of what it reaches (breadth first, or Dijkstra's if there are lengths),
and two passes over the edges on its shortest paths. Each batch also takes time and memory in
proportion to the graph, so give it many sources. A graph can have up to 2^30 nodes and 2^30 edges.
These times are for a source on one core, in random undirected graphs.

| Nodes | Edges | No lengths | Lengths |
|-:|-:|-:|-:|
| 10,000 | 50,000 | 0.8 ms | 1.6 ms |
| 1,000,000 | 5,000,000 | 0.2 s | 0.4 s |
| 20,000,000 | 100,000,000 | 7 s | 13 s |

Under a demand, a full run searches only from the origins, and each also reads its own rows. Taking
in a demand costs time and memory in proportion to the nodes and rows: about 3 s for 50,000,000
rows, or 1.5 s for the weights of 10,000,000 nodes.

`with_closed` makes a new graph from the open edges, with a copy of any demand. Each call costs up
to about what making the first did, so close many edges in one list. A search never sees them.

## What's proved
The proofs rely on the claims of Stet's own libraries, such as lib/graph, which stores the edges.
Your program's first `stet prove` repeats those of the searches, which takes about half a minute.

**Graphs and scores**
- A graph is accepted exactly when it's within the size limit, its edges end at its nodes, and any
  lengths are positive and one for each edge.
- It's then the graph that you gave. It has your nodes and lengths, and a search can take your edges
  and no others: forward, and also backward if the graph is undirected.
- Each source takes one search, which finds exactly the nodes that it can reach and its shortest
  paths to them, ties included. This holds for any lengths, or none. That no edge is counted twice
  relies on lib/graph listing none twice, which is only tested.
- The raw scores of a run or a batch are the sum of what
  [Brandes' equations](brandes/equations.stet) give for each source's shortest paths. They're halved
  if the graph is undirected and has no demand. The code that adds and divides counts of paths is
  only tested, as is the size of the rounding errors. So **it isn't proved that a score is the right
  share of the paths.**
- A node or an edge that no shortest path from the sources crosses scores exactly 0, in a run and in
  the raw scores that `batch` returns. A path doesn't cross its own ends.
- An estimate from k of m origins is the raw scores and stranded trips times m/k. Without a demand,
  every node is an origin. Once all are used, the unnormalized estimate is the raw scores, bit for
  bit. It's refused exactly when there are origins and none has been used.
- Normalizing divides by the number of pairs, as in "What a score means", unless there are none.
  Under a demand, it divides by the total of all trips, or gives 0 if that total is 0.

**Demands**
- A table is accepted exactly when its rows have the graph's nodes and amounts from 0 to 10^15, and
  weights exactly when each node has two such amounts. The rest of the graph doesn't change.
- The origins are exactly the nodes that start trips to other nodes, in order. A full run takes one
  search for each, and no other.
- In Brandes' equations, the paths to a node are then worth the sum of the rows from the source to
  it, or the product of the two weights.
- Under a table, a source's stranded trips are the sum of its rows to the nodes that it can't reach.
  That's never negative, and it's 0 exactly when each of its trips has a path. What's stranded under
  weights, and the total of all trips in either form, are only tested.

**Closures**
- A list of edges to close is accepted exactly when the graph has them all. Otherwise the error
  gives the first that it doesn't have. An empty list gives the same graph.
- The closed edges are then those that you listed and those that were closed before, and
  `closed_edges` gives each once, in increasing order. A new graph has none.
- A search loses those edges and no others. The rest keep their numbers, ends and lengths, and the
  graph keeps its sizes, its direction and its demand. So what's proved above of searches and scores
  holds for the open edges, with each score under its edge's own number.
- A closed edge scores exactly 0, in a run and in the raw scores that `batch` returns.

**Batches and samples**
- A batch is accepted exactly when its sources are different origins, and it records just those
  sources. If it has none, its raw scores and stranded trips are 0, however it was made, added up or
  loaded.
- A batch records which graph it's from: its direction, its sizes, and a hash of every edge's ends
  and length, in order, and of which edges are closed. Under a demand, it also records the number of
  origins, the total of trips, and a hash of the demand's form and every row or weight, in order.
  Adding never changes any of these.
- Two batches can be added exactly when they share no source, and their graphs and demands match.
  Each raw score is then the sum of the two, as is what's stranded, and the total has the sources of
  both. If they're refused, the total doesn't change.
- A batch that has a source can't be added twice, whatever is added in between.
- A batch can be finished, by adding a batch of its remaining sources, exactly when it matches the
  graph and its demand. Then no origin is missing.
- With the `random` package's numbers, a sample of any size from 0 to the number of origins can be
  drawn and scored, without a panic. It has that many different origins.

Graphs *match* if they have the same direction, sizes and hash. Demands match if they have the same
hash, or if neither side has one. The hashes are XXH64, and it's only tested that they tell
different graphs, closures and demands apart.

**Saves**

These cover the record that's made for saving, and the checks on it once it's been read. **Writing
it as JSON or bytes and reading it back are only tested,** as is that a real batch always makes
sense.
- The record has the batch's sources, scores and stranded trips, and what it records of its graph
  and demand. Its checksum is XXH64 of those, apart from the stranded 0 of a batch with no demand.
- It's accepted, unchanged, exactly when it matches its checksum and makes sense. An older save,
  from before checksums, only has to make sense, and can't have a demand. A new save that has lost
  its checksum isn't taken for an older one.
- To make sense, its sources are different nodes, and each node and edge has a score that isn't
  negative or impossibly large. With k sources, n nodes and no demand, the limit is 2kn, and nothing
  is stranded.
- Under a demand, it also needs from k to n origins, and a finite total t that isn't negative. The
  limit on each score, and on what's stranded, is then 2kt, or 2k if t is under 1.

**Ending.** Making a graph, giving it a demand, closing edges, `scores`, `batch`,
`remaining_sources`, `add` and `estimate` always end, and never panic, though they can run out of
memory. So no distance or index overflows.

## What's only tested
- **That the scores are the shares of the shortest paths, up to rounding,** and so that they're
  finite, and that batches add up to their union. Graphs of up to 7 nodes are checked against a
  model that lists every shortest path. Those of 20 to 40, with lengths from 1 to the largest Int,
  are checked against one that counts each pair's paths. Huge path counts are tested against exact
  integers, and on a 1000 by 1000 grid.
- **That no trip is lost or made up.** Scores, stranded trips and totals under both forms of demand
  are checked against that first model, with amounts from 2^-60 to 10^15. On graphs of up to 200
  nodes, what's carried and what's stranded have to add up to the total.
- That a closure's scores and stranded trips are those of a graph made without its edges, up to
  rounding. That's checked against both models, and against such graphs of up to 60 nodes.
- That sampling is uniform and estimates are unbiased, by trying every sample of small graphs, and
  every random number for some picks from 3,000 nodes. And that a sample of every origin gives the
  same bits as a full run.
- That a batch's scores are within the limit for loading, and that JSON and bytes read back, for
  scores from the smallest float to 2^60, and for a million sources. That older saves read back,
  and JSON that a formatter has rewritten. That the JSON of a save with no demand is as it was.
- That a batch comes back unchanged from a store, in memory or on disk, and after a server is
  killed. slow/upgrade.sh upgrades stores and files that earlier releases wrote.
- That damage changes the checksum, as all but about one accident in 2^64 should. The tests try
  every flipped bit, cut and lost run of bytes in a save with a demand and one without, and drawn
  accidents in others.
- What a source costs, against a plain search, with lengths and without, and that a batch's memory
  stays in proportion to the graph, for lengths of every size. That a demand's time and memory don't
  depend on the number of pairs. What closing costs, against making the graph.
- That different graphs, demands and closures have different hashes, with up to 100,000 edges, rows
  or weights. A 64-bit hash catches accidents, and not forgery.
