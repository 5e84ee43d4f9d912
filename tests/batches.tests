import betweenness { Scores }
import parallel
import random
import ./helpers/comparing { expect_close }
import ./helpers/drawing { Kind, any_survey }
import ./helpers/town { line, town, town_scores, town_table, untidy_table }

test "a batch scores the paths that start at its sources" {
  batch = line().batch([0])
  expect batch.raw == Scores { nodes: [0.0, 1.0, 0.5, 0.0], edges: [1.5, 1.0, 0.5] }
  expect batch.source_count() == 1 and batch.has_source(0) and not batch.has_source(1)
  expect not batch.has_source(each(-1, 4))
}

test "a batch scores the trips that start at its sources" {
  graph = town().under_table(untidy_table)
  var total = graph.batch([1])
  expect total.raw
    == Scores { nodes: [0.0, 0.0, 7.5, 0.0, 0.0], edges: [0.0, 7.5, 0.0, 7.5], stranded: 12.5 }
  expect graph.remaining_sources(total) == [0, 3]
  total.add(graph.batch([0, 3]))
  expect total.raw == town_scores
}

test "however the sources are split, the batches add up to their union" (seed: u64) {
  var rng = random.new(seed)
  survey = any_survey(edit rng, each(Kind.all))
  graph = survey.graph()
  var total = graph.batch([]), done = List<Int>()
  while done.size < survey.origins().size {
    sources = rng.sample(graph.remaining_sources(total), rng.below(4))

    // A worker makes the graph again for itself.
    total.add(survey.graph().batch(sources))
    done.extend(sources)
    expect total.source_count() == done.size
    expect_close(total.raw, graph.batch(done).raw)
    expect_close(total.raw, survey.counted_from(done))
  }

  expected = survey.counted_scores()
  expect_close(total.raw, expected)
  expect_close(total.estimate(), expected)
  expect_close(total.estimate(:normalized), survey.normalized(expected))
  expect graph.remaining_sources(total).is_empty()
  expect graph.batch(done).raw == graph.scores()
}

test "several threads can score batches of one graph at once" (seed: u64) {
  var rng = random.new(seed)
  survey = any_survey(edit rng, each(Kind.all))
  graph = survey.graph()
  var total = graph.batch([])
  for batch in parallel.map(graph.origins(), source => graph.batch([source])) { total.add(batch) }
  expect_close(total.raw, survey.counted_scores())
}

test "a batch's sources have to be different nodes of the graph" {
  expect line().batch([0, 4]) fails :unknown_source(4)
  expect line().batch([-1]) fails :unknown_source(-1)
  expect line().batch([2, 1, 2]) fails :repeated_source(2)
}

test "a batch's sources have to be different origins" {
  graph = town().under_table(untidy_table)
  expect graph.batch([2]) fails :not_an_origin(2)
  expect graph.batch([0, 4]) fails :not_an_origin(4)
  expect graph.batch([5]) fails :unknown_source(5)
  expect graph.batch([1, 1]) fails :repeated_source(1)
}

test "an unknown or repeated source is reported before one that isn't an origin" {
  graph = town().under_table(town_table)
  expect graph.batch([2, 5]) fails :unknown_source(5)
  expect graph.batch([2, 1, 1]) fails :repeated_source(1)
}

test "a batch that overlaps the total is refused, and changes nothing" {
  var total = line().batch([1, 3])
  expect total.add(line().batch([0, 3])) fails :repeated_source(3)
  expect total.raw == line().batch([1, 3]).raw
  expect line().remaining_sources(total) == [0, 2]
}

test "of several sources that overlap, the lowest is reported" {
  graph = town().under_table(town_table)
  var total = graph.batch([0, 1, 3])
  expect total.add(graph.batch([3, 1])) fails :repeated_source(1)
}

test "a source that reaches nothing still counts, and a batch of none can be added twice" {
  zeros = Scores { nodes: [0.0; 5], edges: [0.0; 4] }
  empty = town().batch([])
  var total = town().batch([4])
  expect total.raw == zeros and total != empty and total.estimate() == zeros

  total.add(empty)
  total.add(empty)
  expect town().remaining_sources(total) == [0, 1, 2, 3]
}
