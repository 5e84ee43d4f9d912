# Notes

## Open question
- You asked to store any batch, but Stet's store refuses a row over 64 MiB, and no setting raises
  that. A graph with 5,500,000 nodes and edges in all always fits, and one with 8,400,000 never
  does. Do you need to store larger ones? For now, README.md says to keep those in files.

## Rules that must always hold
1. A full run gives the scores that I'd get by listing every shortest path and counting, up to
   rounding. Tied paths share credit equally, and pairs with no path add nothing.
2. My scores stay right however many paths tie, and however long my edges are.
3. However I split the sources into batches, they add up to the same result, up to rounding.
4. No source is counted twice, and a refused batch leaves my total as it was. Batches of different
   graphs are never mixed, however large they are, and wherever they differ.
5. A sampled estimate is right on average, and exact once every source has been used.
6. A source costs about one shortest-path search, even if it reaches only a little of a huge graph.
7. A mistake in my input is reported, and never scored.
8. A save that has a checksum, damaged by accident or not, either loads as exactly the batch that I
   saved or is refused.
9. Work that I saved or stored, under this release or an earlier one, can be resumed if it's
   undamaged.
10. Under a demand, no trip is lost or made up. Each is either stranded or carried in full along its
    shortest paths, up to rounding. The stranded total is never negative, and is exactly 0 if every
    trip has a path.
11. Under a demand too, batches add up to the full run, and an estimate is right on average, and
    exact once every origin is used.
12. Batches of different demands are never mixed, nor one that has a demand with one that has none.
13. A run under a demand searches only from its origins. Taking in a demand costs time and memory in
    proportion to the graph and what I listed, never to the number of pairs.
14. A closed edge scores exactly 0, and every edge keeps its number.
15. With edges closed, every other score, and the stranded total, is what I'd get from a graph made
    without them, up to rounding.
16. Closing edges costs no more than about what making the graph did, with its demand if it has one,
    and leaves that graph's answers as they were.
17. I can keep any batch in a server's store, up to the store's limit on a row's size, and it comes
    back as exactly that batch.

## Other rules
- A sample never repeats a source, and a repeated source is refused.
- A graph is identified by its edges as they were listed. Swapping the ends of an undirected edge
  makes a different graph, whose batches are refused.
- A graph is also identified by which of its edges are closed, even if closing them changes no
  score, as with a loop. A closed edge's ends and length still count.
- A sample that's larger than the graph, or under a demand than its origins, is refused, and isn't
  cut down to fit.
- A batch with no sources has raw scores of 0, and no estimate, unless the graph has no nodes or its
  demand has no origins.
- The order of a batch's sources doesn't change its scores, even in the last bit.
- Giving no lengths makes the same graph as giving lengths of 1, so their batches can be added.
- Where a graph is too small to have any pairs to divide by, its normalized scores are 0.
- A normalized estimate isn't capped at 1, since that would bias it. Nor is an exact score, which
  rounding can take just above 1.
- A formatter may respell a saved source or count too, as 4.0 or 4e0. One that isn't whole is
  refused.
- The checksum covers the order of a save's sources, and every bit of a score, even the sign of a 0.
- An older save whose hash a tool has rounded is refused, at the latest when it's resumed.
- A demand's rows from a node to itself, and its rows of 0 trips, are checked, and are part of what
  identifies it. An amount of -0 is the same as 0.
- A batch of a different graph is refused as that, even if its demand differs too.
- If two tiny weights multiply to 0 trips, their start is still an origin.
- Two batches are `==` if their graphs, demands, sources and raw scores are the same. Those that
  were added up in another order may differ by rounding.
