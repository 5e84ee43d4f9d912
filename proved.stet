// Laws about how the package's calls fit together. Its users can't import this file.

import random
import ./betweenness { Batch, Graph }

// Any sample that fits in the graph's origins can be drawn and scored.
pub fn sampled_batch(graph: Graph, size: Int, edit rng: random.Rng) -> Batch {
  claim succeeds == (0 <= size <= graph.origins().size)
  claim never panics

  graph.batch(graph.sample_sources(size, limit => rng.below(limit)))
}

// A run can be finished from any of the graph's batches, and then no source is missing.
pub fn resume(graph: Graph, edit total: Batch) {
  claim succeeds == (old total).is_of(graph)
  claim if succeeds {
    every node in 0..graph.node_count {
      if graph.is_origin(node) { total.has_source(node) }
    }
  }

  total.add(graph.batch(graph.remaining_sources(total)))
}

// A batch that's delivered again is refused, whatever was added in between.
pub fn add_again(edit total: Batch, batch: Batch, between: [Batch], source: Int) {
  require batch.has_source(source)

  claim fails

  total.add(batch)
  for other in between {
    invariant total.has_source(source)

    total.add(other) catch _ { continue }
  }

  total.add(batch)
}
