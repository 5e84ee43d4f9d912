# Reviews

## 2027-01-06, at f573624, after "Close a road and score again"
**No bug found.** I tried these from programs that import the package.
- 6,000 drawn graphs of 0 to 18 nodes, against a separate model in exact fractions. They had loops,
  parallel edges, lengths up to the largest Int, either form of demand or none, and closures before
  and after it. Raw, normalized, estimated and resumed scores agreed to 12 digits, and each 0 exactly.
- Their saves, inside records, lists and maps, as JSON and bytes, and after a formatter. Also 120,000
  accidents to that JSON, and every value of every byte in 16 byte saves. None loaded as another batch.
- Adding batches from every pair of the town's 16 closures. Only the same closure's were added.
- Saves from the release before closures, which are the same as today's, and from the release before
  checksums, which load unchanged.
- A ring of 4,000,000 nodes with one, half or all of its edges closed, a graph of 2^30 nodes, and
  3^300,000 tied paths beside one bypass, closed a step at a time. Edge numbers at Int's limits.
- The cost of closing, on five shapes of 4,000,000 edges: 0.5 to 1.3 times that of making the graph.
  With 40,000,000 nodes and two edges it was twice, 0.2 s against 0.1 s.

### Known gaps, for the owner to decide
README.md or NOTES.md names each of these, so none is counted as a bug.
1. **A road that's listed in both directions stays open if one of them is closed.** Take undirected
   edges (0, 1), (1, 0), (1, 2) and (2, 1), and close edge 0. Edges score 0, 2, 1, 1, so the traffic
   seems to need no detour. That's the ticket's rule for parallel edges, and README.md says to list
   an edge once, but road data often comes this way and the package gives no sign of it.
2. **A damaged save from before checksums still gives wrong scores.** In such a save of the README's
   roads, change sources `[0,3]` to `[0]`. It loads, and the run finishes with edges 2.25, 3.75, 1.25,
   4.5 in place of 2, 3, 1, 3. You asked for these saves to load, but loading gives no sign that one
   was unprotected.
3. **Extremely small trips vanish, and aren't reported as stranded.** Take 3 nodes, edge (0, 1), start
   amounts 1e-170, 0, 0 and end amounts 0, 1e-170, 1e-170. Normalized, the edge and the stranded total
   are both 0, where each should be 0.5. Real counts of trips won't come near this.
