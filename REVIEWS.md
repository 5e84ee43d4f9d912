# Reviews

## 2027-01-06, at f573624, after "Close a road and score again"
**No bug found.** I tried these from programs that import the package.
- 6,000 drawn graphs of 0 to 18 nodes, against a separate model in exact fractions. They had loops,
  parallel edges, lengths up to the largest Int, either form of demand or none, and closures before
  and after it. Raw, normalized, estimated and resumed scores agreed to 12 digits, and each 0 exactly.
- Their saves, inside records, lists and maps, as JSON and bytes, and after a formatter. Also 120,000
  accidents to that JSON, and every value of every byte in 16 byte saves. None loaded as another batch.
- Adding batches from every pair of the town's 16 closures. Only the same closure's were added.
- Saves from the release before closures, which are the same as today's, and from the release before
  checksums, which load unchanged.
- A ring of 4,000,000 nodes with one, half or all of its edges closed, a graph of 2^30 nodes, and
  3^300,000 tied paths beside one bypass, closed a step at a time. Edge numbers at Int's limits.
- The cost of closing, on five shapes of 4,000,000 edges: 0.5 to 1.3 times that of making the graph.
  With 40,000,000 nodes and two edges it was twice, 0.2 s against 0.1 s.

### Known gaps, for the owner to decide
README.md or NOTES.md names each of these, so none is counted as a bug.
1. **A road that's listed in both directions stays open if one of them is closed.** Take undirected
   edges (0, 1), (1, 0), (1, 2) and (2, 1), and close edge 0. Edges score 0, 2, 1, 1, so the traffic
   seems to need no detour. That's the ticket's rule for parallel edges, and README.md says to list
   an edge once, but road data often comes this way and the package gives no sign of it.
2. **A damaged save from before checksums still gives wrong scores.** In such a save of the README's
   roads, change sources `[0,3]` to `[0]`. It loads, and the run finishes with edges 2.25, 3.75, 1.25,
   4.5 in place of 2, 3, 1, 3. You asked for these saves to load, but loading gives no sign that one
   was unprotected.
3. **Extremely small trips vanish, and aren't reported as stranded.** Take 3 nodes, edge (0, 1), start
   amounts 1e-170, 0, 0 and end amounts 0, 1e-170, 1e-170. Normalized, the edge and the stranded total
   are both 0, where each should be 0.5. Real counts of trips won't come near this.

## 2027-01-06, at 2dd6c41, a second look, where the first review didn't go
**One bug found,** in upgrading. I found no wrong score.

### Bug: a server that keeps batches in Stet's store no longer builds
- **Input.** Make a server with `stet new DIR server no-accounts`, and `stet add` this package as it
  was at 653b78e, the release before demands. In src/state.stet, import `Batch`, give State the field
  `pub runs: store.Table<Int, Batch> = store.Table()`, and list `runs: _` in `rules`. `stet build`
  passes. Then `stet add` today's package, and build again.
- **Right answer.** It builds, and its stored batches resume. NOTES.md's rule 9 says that saved work
  can be resumed, and README.md that a program whose type holds a Batch upgrades by confirming the
  `:same` words. The ticket for demands asked that, without one, every save be as it was.
- **What it did.** The build fails: "The field `…` can't be saved, because it contains `Batch`, whose
  line writes it by hand." I also ran a server with a Batch as a field of a row, on 653b78e and on
  035b1bd. Each stored the town's batch of source 0, restarted, and added source 1. After the upgrade
  and README.md's `stet accept`, neither builds. A new server is refused too, as it was at 115525b.
- The rows aren't destroyed. The run stored by 653b78e finished with edges 2, 3, 1, 3 once I'd
  rewritten the server to hold a `SavedBatch`, and convert it by hand. README.md doesn't mention that.

### What else I tried, from programs that import the package
- 240 graphs of 80 to 6,000 nodes, from up to four sources each, against a separate model with exact
  path counts. They had up to 2^2,961 tied paths, lengths near 2^32, 2^53 and 2^63, closures, and
  amounts from 10^-140 to 10^15. Scores above 10^-270 agreed to 13 digits, and each 0 exactly.
- The same graphs in JavaScript and Wasm builds, whose scores, samples and saves matched the native
  ones byte for byte. Their saves also survived Node's and Python's JSON, and Stet's other JSON readers.
- 46,604 saves with one or two fields dropped, nulled or replaced, or spliced with another save. Each
  was refused, or loaded as a batch that it was made from.
- Saves of README.md's largest graph, as JSON (2.2 GB) and bytes, and a JSON save of 4.6 GB. All read
  back. Cut short, the last is refused, though Stet's JSON reader gives "too large" as the reason.
- Upgrading a program that saves batches in files, from three earlier releases, as README.md says.
  Releasing an importer, with `must only panic explicitly` and without, and `stet prove deps`. All work.
- Eight awkward shapes of 4,000,000 edges, such as stars, and parallel edges that each beat the last.
  A demand made them at most 2.5 times as slow, or 6 times with trips below 10^-308.
- A graph in a `const`, a batch added to itself, closures on several threads, and 1,200,000 samples
  from consecutive seeds, which were uniform.

### Known gaps, for the owner to decide
README.md allows each of these, so none is counted as a bug. The first review's three still stand.
1. **A stranded total of 0 doesn't show that everything has a path.** Without a demand, closing the
   town's edge 3 cuts off node 3. Edges fall to 1.5, 1.5, 0.5, 0, and `stranded` is 0, so the closure
   seems to ease every road. Under the ticket's table, an estimate from origins 0 and 3 also has 0
   stranded, where the full run has 12.5. README.md says to check `stranded` for a missing road.
2. **A table's small rows can round away after a huge one.** With 3 nodes and directed edge (0, 1),
   give each of (0, 1) and (0, 2) a row of 10^15 trips, and then 19,999,999 rows of 0.05. The edge and
   `stranded` are each 10^15, while `total_trips` is 2,000,000 above their sum. That's a part in 10^9.
