// Laws about how the package's calls fit together. Its users can't import this file.

import random
import ./betweenness { Batch, Graph }

// Any sample that fits in the graph can be drawn and scored.
pub fn sampled_batch(graph: Graph, size: Int, edit rng: random.Rng) -> Batch {
  claim succeeds == (0 <= size <= graph.node_count)

  graph.batch(graph.sample_sources(size, limit => rng.below(limit)))
}
