# Notes

## Open questions
- **May a sample repeat a source?** SPEC.md says "uniform sampling", and not whether it's with
  replacement. Here it's without, and a repeated source is refused: a repeat can't be told from a
  resumed job that counts a source twice, and a sample without repeats is the more accurate one.

## Rules that must always hold
1. A full run gives the scores that I'd get by listing every shortest path and counting, up to
   rounding. Tied paths share credit equally, and pairs with no path add nothing.
2. My scores stay right however many paths tie, and however long my edges are.
3. However I split the sources into batches, they add up to the same result, up to rounding.
4. No source is counted twice, batches of different graphs are never mixed, and a refused batch
   leaves my total as it was.
5. A sampled estimate is right on average, and exact once every source has been used.
6. A source costs about one shortest-path search, even if it reaches only a little of a huge graph.
7. A mistake in my input is reported, and never scored.

## Other rules
- A sample that's larger than the graph is refused, and isn't cut down to fit.
- A batch with no sources has raw scores of 0, and no estimate, unless the graph has no nodes.
- The order of a batch's sources doesn't change its scores, even in the last bit.
- Giving no lengths makes the same graph as giving lengths of 1, so their batches can be added.
- Where a graph is too small to have any pairs to divide by, its normalized scores are 0.
- A normalized estimate isn't capped at 1, since that would bias it.
