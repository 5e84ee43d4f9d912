# Notes

## Rules that must always hold
1. A full run gives the scores that I'd get by listing every shortest path and counting, up to
   rounding, however many paths tie and however long my edges are. Tied paths share credit equally,
   and pairs with no path add nothing.
2. Under a demand, no trip is lost or made up. Each is either stranded or carried in full along its
   shortest paths, up to rounding. The stranded total is never negative, and is exactly 0 if every
   trip has a path.
3. A closed edge scores exactly 0, and every edge keeps its number. Every other score, and the
   stranded total, is what I'd get from a graph made without the closed edges, up to rounding. The
   graph that I closed them in keeps its own answers.
4. With or without a demand, batches add up to the full run, up to rounding, however I split the
   sources. A sampled estimate is right on average, and exact once every origin has been used.
5. No source is counted twice, and a refused batch leaves my total as it was. Batches of different
   graphs or demands are never mixed, however large they are, and wherever they differ. Nor is one
   that has a demand mixed with one that has none.
6. A mistake in my input is reported, and never scored.
7. A save that has a checksum, damaged by accident or not, either loads as exactly the batch that I
   saved or is refused.
8. Work that I saved or stored, under this release or an earlier one, can be resumed if it's
   undamaged. I can keep any batch in a server's store, up to the store's limit on a row's size, and
   it comes back as exactly that batch.
9. A run searches only from its origins, and each costs about one shortest-path search, even if it
   reaches only a little of a huge graph.
10. Taking in a demand costs time and memory in proportion to the graph and what I listed, never to
    the number of pairs. Closing edges costs no more than about what making the graph did, with its
    demand if it has one.

## Other rules
- Giving no lengths makes the same graph as giving lengths of 1, so their batches can be added.
- Closing an edge makes a different graph even if it changes no score, as with a loop. A closed
  edge's nodes and length still help to identify the graph.
- A demand's rows from a node to itself, and its rows of 0 trips, are checked, and are part of what
  identifies it. An amount of -0 is the same as 0.
- If two tiny weights multiply to 0 trips, their start is still an origin.
- Where a graph is too small to have any pairs to divide by, its normalized scores are 0.
- A normalized estimate isn't capped at 1, since that would bias it. Nor is an exact score, which
  rounding can take just above 1.
- A sample that's larger than the number of origins is refused, and isn't cut down to fit.
- The order of a batch's sources doesn't change its scores, even in the last bit.
- Two batches are `==` if their graphs, demands, sources and raw scores are the same. Those that
  were added up in another order may differ by rounding.
- Of two mistakes, an edge's unknown node is reported before a bad length, an unknown or repeated
  source before one that isn't an origin, and a different graph before a different demand. If two
  batches share several sources, the lowest is reported.
- A formatter may respell a saved source or count as 4.0 or 4e0. One that isn't whole is refused.
- The checksum covers the order of a save's sources, and every bit of a score, even the sign of a 0.
- A save from before checksums whose hash a tool has rounded is refused, at the latest when it's
  resumed.
