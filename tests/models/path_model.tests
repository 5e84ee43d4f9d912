// A slow model, written from SPEC.md's words: it lists every shortest path, and counts.

import betweenness { Graph, Scores }

pub data Link { from: Int, to: Int, length: Int = 1, is_closed: Bool = false }

// A graph as plain data, which both the model and the package can be given.
pub data Sketch { is_directed: Bool, node_count: Int, links: List<Link>, has_lengths: Bool = false }

pub fn Sketch.graph(self) -> Graph {
  edges = @links.map(link => (link.from, link.to))
  lengths = if @has_lengths { some(@links.map(link => link.length)) } else { none }
  graph = if @is_directed {
    Graph.directed(@node_count, edges, lengths)
  } else {
    Graph.undirected(@node_count, edges, lengths)
  }

  graph.with_closed(@closed_edges())
}

pub fn Sketch.closed_edges(self) -> List<Int> {
  List.filled_by(@links.size, edge => edge).filter(edge => @links[edge].is_closed)
}

data Walk { nodes: List<Int>, edges: List<Int> }

// Lists `walk` and every way to continue it that visits no node twice.
fn Sketch.continuations(self, walk: Walk) -> List<Walk> {
  var found: List<Walk> = [walk]
  here = walk.nodes[walk.nodes.size - 1]
  for edge, link in @links {
    if link.is_closed { continue }
    is_forward = link.from == here
    is_backward = link.to == here and not @is_directed
    next = if is_forward { link.to } else { link.from }
    if (is_forward or is_backward) and not walk.nodes.has(next) {
      found.append(@continuations(Walk { nodes: walk.nodes + [next], edges: walk.edges + [edge] }))
    }
  }

  found
}

pub fn Sketch.has_path(self, source: Int, target: Int) -> Bool {
  not @shortest_paths(source, target).is_empty()
}

fn Sketch.shortest_paths(self, source: Int, target: Int) -> List<Walk> {
  walks = @continuations(Walk { nodes: [source], edges: [] })
  paths = walks.filter(walk => walk.nodes.last() == target)
  paths.filter(path => paths.all(other => @length(path) <= @length(other)))
}

fn Sketch.length(self, walk: Walk) -> i128 {
  var total: i128 = 0
  for edge in walk.edges { total += @links[edge].length }
  total
}

pub fn Sketch.counted_scores(self) -> Scores {
  var scores = @no_scores()
  for source in 0..@node_count {
    for target in 0..@node_count {
      if target == source or (target < source and not @is_directed) { continue }
      @count_pair(source, target, 1.0, edit scores)
    }
  }

  scores
}

// The part of the scores that comes from paths that start at `sources`.
pub fn Sketch.counted_from(self, sources: [Int]) -> Scores {
  var scores = @no_scores()
  for source in sources {
    for target in 0..@node_count {
      if target == source { continue }
      @count_pair(source, target, if @is_directed { 1.0 } else { 0.5 }, edit scores)
    }
  }

  scores
}

// Divides an edge's score by the number of pairs, and a node's by the number that it isn't one of.
pub fn Sketch.normalized(self, scores: Scores) -> Scores {
  var pairs = List<(Int, Int)>()
  for from in 0..@node_count {
    for to in 0..@node_count {
      if from < to or (@is_directed and from > to) { pairs.push((from, to)) }
    }
  }

  other_pairs = pairs.count(((from, to)) => from != 0 and to != 0)
  Scores {
    nodes: scores.nodes.map(score => if other_pairs == 0 { 0.0 } else { score / F64(other_pairs) }),
    edges: scores.edges.map(score => if pairs.is_empty() { 0.0 } else { score / F64(pairs.size) }),
  }
}

pub fn Sketch.no_scores(self) -> Scores {
  Scores { nodes: List.filled(@node_count, 0.0), edges: List.filled(@links.size, 0.0) }
}

pub fn Sketch.count_pair(self, source: Int, target: Int, worth: F64, edit scores: Scores) {
  paths = @shortest_paths(source, target)
  for path in paths {
    share = worth / F64(paths.size)
    for node in path.nodes[1..path.nodes.size - 1] { scores.nodes[node] += share }
    for edge in path.edges { scores.edges[edge] += share }
  }
}
