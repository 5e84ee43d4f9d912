# betweenness

Which nodes and edges do a network's shortest paths depend on? This Stet package gives each of them
a score, called its betweenness, with Brandes' algorithm. A transport planner can use it to find
critical roads, and a researcher to find the people who connect communities.

It can also count the trips that are really made, and show where they go when a road is closed. If a
graph is very large, it can estimate the scores, or split the work and resume it later.

## Getting started
Make a program, and add this package to it.

    stet new planner tool empty
    cd planner
    stet add PATH/TO/THIS/FOLDER local/betweenness

Put this in src/main.stet, and run it with `stet run src/main.stet`.

```stet
import local/betweenness { Graph }

fn main() {
  // There are four nodes, numbered from 0, and four edges. The lengths are optional.
  roads = Graph.undirected(4, [(0, 1), (1, 2), (0, 2), (2, 3)], lengths: [1, 2, 3, 1])
  scores = roads.scores()
  Console.print("{scores.nodes}")  // [0, 1, 2, 0]
  Console.print("{scores.edges}")  // [2, 3, 1, 3]
}
```

Node 2 scores the most, as it's on the way to node 3 from both of the others. The edges are numbered
from 0 too, in the order that you listed them. The examples below continue this `main`. For a longer
one, `stet run demo/main.stet` in this folder finds a town's critical roads.

It's proved that the package finds exactly the shortest paths, ties included, and that scoring never
panics. That each score is the right share of those paths is only tested, against slow models.
[What's proved](#whats-proved) and [What's only tested](#whats-only-tested) have the details.

## What a score means
Each pair of nodes that has a path is worth 1, which its shortest paths share equally. A path gives
its share to each of its edges, and to each of its nodes but the first and the last.

- In a `Graph.directed`, a to b and b to a are two pairs. In a `Graph.undirected` they're one.
- Parallel edges make separate paths, so **list an undirected edge only once**. A loop scores 0.
- If you give lengths, each edge needs one, which is any positive Int.
- `scores(:normalized)` divides by the number of pairs, whether or not they have a path. With n
  nodes, that's (n-1)(n-2) for a node and n(n-1) for an edge, or half of that if the graph is
  undirected.

## Counting the trips that are really made
A *demand* says how many trips are made between each two nodes. Under one, a pair is worth its
trips. You can give it as a table, in which each row has a node to start from, a node to end at, and
an amount of trips. Rows for the same two nodes add up.

Trips that have no path are *stranded*. They add to no score, and `stranded` has their total. A node
that starts trips to other nodes is an *origin*. With no demand, every node is an origin.

```stet
// No road reaches node 4.
town = Graph.undirected(5, [(0, 1), (1, 2), (0, 2), (2, 3)], lengths: [1, 2, 3, 1])
surveyed = town.under_table([(0, 3, 120.0), (3, 0, 20.0), (1, 3, 7.5), (1, 4, 12.5)])
traffic = surveyed.scores()
Console.print("{traffic.edges}")  // [70, 77.5, 70, 147.5]
Console.print("{traffic.stranded}")  // 12.5
Console.print("{surveyed.origins()}")  // [0, 1, 3]
Console.print("{surveyed.total_trips()}")  // 160
```

Or you can give weights, which are a start amount and an end amount for each node. The trips from a
to b are a's start amount times b's end amount, so amounts of 1 and 0 pick out two groups, which may
overlap.

```stet
// These are the paths from nodes 0 and 1 to nodes 2 and 3.
groups = town.under_weights(starts: [1.0, 1.0, 0.0, 0.0, 0.0], ends: [0.0, 0.0, 1.0, 1.0, 0.0])
Console.print("{groups.scores().edges}")  // [1, 3, 1, 2]
```

Trips have a direction, even in an undirected graph, and those from a node to itself are ignored.
Nothing is halved. Normalizing divides every score, and `stranded`, by the total of all trips,
stranded or not. If that total is 0, so are they.

## Closing edges
To see where a road's traffic goes when it's shut, close its edge and score again. No path uses a
closed edge, in either direction, and it scores 0. Every edge keeps its number.

```stet
diverted = surveyed.with_closed([0])
Console.print("{diverted.scores().edges}")  // [0, 7.5, 140, 147.5]
Console.print("{surveyed.scores().edges}")  // [70, 77.5, 70, 147.5], as before
Console.print("{diverted.with_closed([3]).closed_edges()}")  // [0, 3]
```

- The graph keeps its nodes, its lengths and any demand, which you can give before or after. So its
  origins, its total of trips and what normalizing divides by don't change.
- An edge that's parallel to a closed one stays open. If you listed a road twice, close both.
- The list's order and its repeats make no difference. The first number in it that isn't an edge's
  is refused, as an `UnknownEdge`.

**Scores fall when pairs are cut off,** since a pair that has no path adds nothing. With no demand,
`stranded` is always 0, so a closure that cuts off a place can seem to ease traffic. To count those
pairs, give every node weights of 1, and compare what's stranded before and after.

```stet
// Edge 3 is the only road to node 3.
Console.print("{town.with_closed([3]).scores().edges}")  // [1.5, 1.5, 0.5, 0], down from 2, 3, 1, 3

ones = List.filled(town.node_count, 1.0)
every_pair = town.under_weights(starts: ones, ends: ones)
Console.print("{every_pair.scores().stranded}")  // 8, to and from node 4
Console.print("{every_pair.with_closed([3]).scores().stranded}")  // 14
```

That counts a to b and b to a apart, so the 6 more trips are 3 pairs of this undirected town.

## Large graphs
`scores` makes a *full run*, which searches for the shortest paths from every origin in turn. That
can take too long, so you can search from just some of the origins, which are then called *sources*.
`graph.batch(sources)` returns a *batch*, whose `raw` scores and stranded trips count only the paths
that start at those sources. A source that's repeated, or isn't an origin, is refused.

The examples from here on need these imports: `json`, `parallel`, `random` and
`local/betweenness { Batch, Graph }`.

### Estimating from a sample
An *estimate* scales a batch's scores up to stand for all of the origins. Pick its sources with
`sample_sources`, and give that a function that returns a random number from 0 to `limit - 1`.

```stet
var rng = random.new(42)
sources = roads.sample_sources(2, limit => rng.below(limit))
estimate = roads.batch(sources).estimate()  // Or estimate(:normalized).
```

The estimate is right on average, and it's exact if the sample is every origin. To refine one as you
go, or to share it among workers, draw one large sample and score it in parts. Separate samples may
overlap, and their batches can't then be added.

- **A sample gives a poor estimate when a few origins start most of the trips.** Every origin is
  equally likely to be picked, so a small sample either misses those or counts them many times over.
  Make a full run if you can.
- **A stranded total of 0 shows that every trip has a path only in a full run under a demand.** A
  batch or an estimate only sees the trips from its own sources. The estimate from origins 0 and 3
  of the table above has 0 stranded, where the full run has 12.5.

### Splitting and resuming a run
Batches that share no source can be added together, and a batch can be saved as JSON or bytes.

```stet
saved = json.encode(roads.batch([0]))

// This can be done later, or on another machine.
var total = json.decode<Batch>(saved)
remaining = roads.remaining_sources(total)

// Each batch is as large as the graph, so make only a few. This makes at most 8.
parts = remaining.chunks(remaining.size / 8 + 1).list()
for batch in parallel.map(parts, part => roads.batch(part)) { total.add(batch) }
Console.print("{total.raw.edges}")  // [2, 3, 1, 3]
```

A save doesn't hold its graph or its demand, so to resume, you make them again. **List the edges,
and any rows or weights, just as you did before,** and close the same edges, in any order or steps.
Otherwise the batch is refused, even if you only swapped the two nodes of an undirected edge.

A save has a checksum of its graph, its demand, its sources and each score in its place. If that
doesn't match, or has been lost, the save is refused on loading. The JSON still loads after a tool
has changed its spacing, its order of fields or the spelling of its numbers, even if the tool holds
every number as a 64-bit float.

### Keeping batches in a server's store
A batch can be a row, as in `store.Table<Int, Batch>`, or a field of one, with or without a demand
or a closure. It's stored as a save is, with its checksum. Batches have `==`, so a rule that uses
`all_changes` can cover those rows.

The store refuses a row over 64 MiB, and by default a change that writes more than that in all. A
batch takes 8 bytes for each node and edge, and up to 4 for each source. So it always fits if its
graph has up to 5,500,000 nodes and edges in all, and never if it has 8,400,000. Keep one that's too
large in a file.

## Limits
- A graph can have up to 2^30 nodes and 2^30 edges. Neither a path's length nor the number of tied
  paths can overflow.
- A demand's amounts are from 0 to 10^15. Small rows can round away when they're added to a huge
  one, as 0.05 trips do after 10^15.
- Trips below about 10^-308, such as the product of two tiny weights, can vanish without being
  stranded, even in a full run.
- A save is refused unless it *makes sense*, as any real batch's should. Its k sources have to be
  different ones of its n nodes, and each node and edge needs a score from 0 to a limit. With no
  demand, that's 2kn, and nothing is stranded. A demand needs from k to n origins, and a finite
  total t that isn't negative. The limit is then 2kt, or 2k if t is under 1, and covers `stranded`.
- Checksums, and the hashes that tell graphs and demands apart, are 64 bits of XXH64. They catch
  accidents, and not forgery.

## Time and memory
A source costs one search of what it reaches (breadth first, or Dijkstra's if there are lengths),
and two passes over the edges on its shortest paths. Each batch also takes time and memory in
proportion to the graph, so give it many sources. These times are for a source on one core, in
random undirected graphs.

| Nodes | Edges | No lengths | Lengths |
|-:|-:|-:|-:|
| 10,000 | 50,000 | 0.8 ms | 1.6 ms |
| 1,000,000 | 5,000,000 | 0.2 s | 0.4 s |
| 20,000,000 | 100,000,000 | 7 s | 13 s |

Under a demand, each source also reads its own rows. Taking in a demand costs time and memory in
proportion to the nodes and rows. That's about 3 s for 50,000,000 rows, or 1.5 s for the weights of
10,000,000 nodes. `under_table` and `under_weights` copy the graph if you go on using the first.

`with_closed` makes a new graph from the open edges, with a copy of any demand, so a search never
sees the closed ones. Each call costs up to about what making the first did, so close many edges in
one list.

## Upgrading
Every undamaged batch that an earlier release saved or stored still loads, and your code doesn't
have to change.

If your program ran `stet accept` on a store or a type that holds a Batch, `stet check` may ask you
to confirm that the old data reads the same. It does, so give all the `=` and `:same` words that it
prints to one `stet accept`, and none of the `:lost` ones. Each command can take a few minutes. If
you confirmed this before, and your server then didn't build, confirm it again.

**Saves from before checksums aren't protected.** They still load if they make sense, so one that
has a changed digit, or has lost a source, may give wrong scores. Saving one again protects it from
then on.

You can't always go back to an earlier release.
- One from before checksums can't load a new save.
- **One from before demands refuses a new save's bytes, and a newly stored row, even if the batch
  has no demand.** Bytes always have fields for a demand and for `stranded`, and the bytes of any
  Scores in a type of your own have `stranded` too.
- The JSON of a batch that has no demand is exactly as it was before demands, so such a release
  loads that. It refuses the JSON of one that has a demand.

## What's proved
The proofs rely on the claims of Stet's own libraries, such as lib/graph, which stores the edges.
Your program's first `stet prove` repeats those of the searches, which takes about half a minute.

- **Mistakes are refused.** A graph, a demand, a list of edges to close and a batch's sources are
  each accepted exactly when they keep to the rules and limits above.
- **The right paths are found.** A search can take your open edges and no others, under their own
  numbers and lengths. A run searches once from each origin, and a batch once from each source. Each
  search finds exactly the nodes that it can reach and its shortest paths to them, ties included.
- **The scores follow [Brandes' equations](brandes/equations.stet)** for those paths and your trips,
  and are halved if the graph is undirected and has no demand. They're normalized as described
  above. In a run, and in the raw scores that `batch` returns, a closed edge scores exactly 0, and
  so does whatever no shortest path from the sources crosses.
- **The origins are the nodes that start trips to others.** Under a table, a source's stranded trips
  are the sum of its rows to the nodes that it can't reach, which is 0 only if no trip is cut off.
- **No source is counted twice.** Two batches can be added exactly when they share no source, and
  have the same direction, sizes and hashes. Those cover every edge, length, closed edge, row and
  weight. The total then has the sources of both and the sums of their raw scores, and a refused
  batch doesn't change it. Adding a batch of the remaining sources leaves no origin missing. A batch
  with no sources has raw scores of 0.
- **An estimate from k of m origins is the raw scores times m/k,** and is those scores, bit for bit,
  once all are used. It's refused exactly when there are origins and none has been used. With the
  `random` package, a sample of any size up to m can be drawn and scored, and repeats no origin.
- **A save's record has all that's in the batch, and a checksum of it.** Once read, it's accepted,
  unchanged, exactly when it matches its checksum and makes sense. One from before checksums only
  has to make sense, and can't have a demand. One that has lost its checksum isn't taken for that.
- **Scoring doesn't panic or hang.** Making a graph, giving it a demand, closing edges, `scores`,
  `batch`, `remaining_sources`, `add` and `estimate` always end, and never panic, though they can
  run out of memory.

## What's only tested
- **That a score is the right share of the paths,** up to rounding, and so that scores are finite
  and batches add up to the full run. The proofs leave out the code that adds and divides counts of
  paths, the size of rounding errors, and that lib/graph lists no edge twice. Graphs of up to 7
  nodes are checked against a model that lists every shortest path, and those of 20 to 40 against
  one that counts each pair's paths. Huge counts are checked against exact integers, and on a grid.
- **That no trip is lost or made up.** The proofs leave out `total_trips`, and what's stranded under
  weights. These are checked against the first model, and have to add up on up to 200 nodes.
- That a closure's scores and stranded trips are those of a graph made without its edges.
- That sampling is uniform and estimates are right on average, which is checked by trying every
  sample of small graphs, and that a sample of every origin gives the same bits as a full run.
- **That a batch is written and read back unchanged,** as JSON, as bytes or in a store, and always
  makes sense. The tests include reformatted JSON, a killed server and earlier releases' saves.
- That damage changes a checksum, as all but about one accident in 2^64 should, and that different
  graphs, demands and closures have different hashes.
- That time and memory grow only as described above.
