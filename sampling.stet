// Estimates the scores from a random sample of sources.

part of betweenness

pub type SampleError =
  | bad_sample_size(size: Int, node_count: Int)
  | bad_random_number(number: Int, limit: Int)
  | bad_origin_sample_size(size: Int, origin_count: Int)

SampleError is Shown {
  fn text(self) -> Text {
    match self {
      :bad_sample_size(size, node_count) => "can't sample {size} sources from {node_count} nodes"
      :bad_random_number(number, limit) => "the random number {number} isn't from 0 to {limit - 1}"
      :bad_origin_sample_size(size, count) => "can't sample {size} sources from {count} origins"
    }
  }
}

// There's nothing to estimate from.
pub data NoSources {}

NoSources is Shown {
  fn text(self) -> Text { "an estimate needs at least one source" }
}

// Picks `size` different origins. `below(n)` has to return a number from 0 to n - 1, and if those
// are equally likely, then so is every sample, in every order. So the start of a sample is a fair
// sample too, and you can score a large one in parts, and stop after any of them.
pub fn Graph.sample_sources(self, size: Int, below: fn(Int) -> Int) -> List<Int> fails SampleError {
  claim if succeeds {
    result.size == size
      and are_distinct_nodes(result, @node_count)
      and every source in result { @is_origin(source) }
  }

  var nodes = @origins()
  if not (0 <= size <= nodes.size) {
    if @demand is none { fail :bad_sample_size(size, nodes.size) }
    fail :bad_origin_sample_size(size, nodes.size)
  }

  // These are the first steps of a Fisher-Yates shuffle.
  for picked in 0..size {
    limit = nodes.size - picked
    number = below(limit)
    if not (0 <= number < limit) { fail :bad_random_number(number, limit) }
    nodes.swap(picked, picked + number)
  }

  nodes.truncate(size)
  nodes
}

// Scales the raw scores up to stand for all of the graph's origins. That's unbiased if the sources
// were sampled uniformly, and exact if they're all of the origins.
pub fn Batch.estimate(self, scale: Scale = :unnormalized) -> Scores fails NoSources {
  claim fails == (@source_count() == 0 and @origin_count() > 0)
  claim if scale == :unnormalized and @has_every_origin() { succeeds and identical(result, @raw) }
  claim if succeeds {
    any whole: Scores {
      @stands_for(whole)
        and result.is_scaled(whole, scale, @graph.is_directed, @demand?.total_trips)
    }
  }

  claim never panics
  claim terminates

  source_count = @source_count()
  total_trips = @demand?.total_trips
  if source_count == @origin_count() {
    return @raw.on_scale(scale, @graph.is_directed, total_trips)
  }

  if source_count == 0 { fail NoSources {} }
  whole = @raw.times(F64(@origin_count()) / F64(source_count))
  whole.on_scale(scale, @graph.is_directed, total_trips)
}

fn Batch.origin_count(self) -> Size { @demand?.origin_count else @graph.node_count }
