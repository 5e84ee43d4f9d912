# betweenness

Which nodes and edges do a network's shortest paths depend on? This Stet package scores them with
Brandes' algorithm: exactly, from a sample of sources, or in batches that add together.

Add it to your program with `stet add PATH/TO/THIS/FOLDER local/betweenness`.

```stet
import local/betweenness { Graph }

fn main() {
  // Four nodes, numbered from 0. The lengths are optional.
  roads = Graph.undirected(4, [(0, 1), (1, 2), (0, 2), (2, 3)], lengths: [1, 2, 3, 1])
  scores = roads.scores()
  Console.print("{scores.nodes}")  // [0, 1, 2, 0]
  Console.print("{scores.edges}")  // [2, 3, 1, 3], in the order that the edges were given
}
```

demo/main.stet finds a town's critical roads. Build it with `stet build demo/main.stet -o tmp/demo`.

## What a score means
Each pair of nodes that has a path is worth 1, which its shortest paths share equally. A path gives
its share to each of its edges, and to each of its nodes but the two ends.

- In a `Graph.directed`, a to b and b to a are two pairs. In a `Graph.undirected` they're one.
- Parallel edges make separate paths, so **list an undirected edge only once**. A loop scores 0.
- A length is any positive Int. Neither a path's length nor the number of tied paths can overflow.
- `scores(:normalized)` and `estimate(:normalized)` divide by the number of pairs, whether or not
  they have a path. With n nodes, that's (n-1)(n-2) for a node and n(n-1) for an edge, or half of
  that if the graph is undirected.

## Sampling
A full run searches from every node. On a large graph, search from a sample. You bring the random
numbers, as a function that returns one from 0 to `limit - 1`. This uses `import random`.

```stet
var rng = random.new(42)
sources = roads.sample_sources(2, limit => rng.below(limit))
estimate = roads.batch(sources).estimate()
```

The estimate is unbiased, and it's exact if the sample is every node. To refine one as you go, or to
share it among workers, draw one large sample and score it in parts. Separate samples may overlap,
and a source that's repeated is refused.

## Splitting and resuming
A `Batch` holds the `raw` scores from some sources, and knows which sources and which graph. Batches
can be added together, and saved as JSON or bytes. This uses `import json`, `import parallel` and
`import local/betweenness { Batch, Graph }`.

```stet
saved = json.encode(roads.batch([0]))

// Later, or on another machine, with the same edges in the same order:
var total = json.decode<Batch>(saved)
parts = roads.remaining_sources(total).chunks(2).list()
for batch in parallel.map(parts, part => roads.batch(part)) { total.add(batch) }
Console.print("{total.raw.edges}")  // [2, 3, 1, 3]
```

## Cost
A source costs one search of what it reaches (breadth first, or Dijkstra's if there are lengths),
and two passes over the edges on its shortest paths. Each batch also takes time and memory in
proportion to the graph, so give it many sources. A graph can have up to 2^30 nodes and 2^30 edges.
These times are for a source on one core, in random undirected graphs.

| Nodes | Edges | No lengths | Lengths |
|-:|-:|-:|-:|
| 10,000 | 50,000 | 0.8 ms | 1.6 ms |
| 1,000,000 | 5,000,000 | 0.2 s | 0.4 s |
| 20,000,000 | 100,000,000 | 7 s | 13 s |

## What's proved
These hold for every call that returns.
- A graph is accepted exactly when it's within the size limit, its edges end at its nodes, and any
  lengths are positive and one for each edge.
- A batch is accepted exactly when its sources are different nodes of the graph, and it records just
  those sources.
- Two batches can be added exactly when they share no source and have the same fingerprint of a
  graph. Then each raw score is the sum of the two, and the total has the sources of both. If
  they're refused, the total doesn't change.
- A batch that has a source can't be added twice, whatever is added in between.
- Any of a graph's batches can be finished by adding a batch of its remaining sources, and then none
  is missing.
- With the `random` package's numbers, a sample of any size from 0 to the node count can be drawn
  and scored. It has that many different nodes.
- Once a batch has every source, its unnormalized estimate is its raw scores, bit for bit.

## What's only tested
- **The scores themselves,** for full runs and for batches, against a model that lists every shortest
  path. Huge path counts are tested against exact integers, and on a 1000 by 1000 grid.
- That sampling is uniform and estimates are unbiased, by trying every sample of small graphs.
- Normalizing, saving and loading, and what a source costs.
- That different graphs have different fingerprints. One includes a 64-bit hash of the edges, which
  catches accidents, and not forgery.

Indexes and sums that the compiler couldn't prove safe are checked at run time, and so are a loaded
batch's sizes, sources and signs.
