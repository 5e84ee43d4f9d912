#!/bin/sh
# Proves a program that imports this package. That repeats the searches' proofs, without the help of
# proofs/found or --thorough, so it can fail when the gate passes. Run it after you change a proof.
# It isn't in test/, where it would take every core while large.stet is timing things.
set -e
package=$(cd "$(dirname "$0")/.." && pwd)
program=$(mktemp -d)
trap 'rm -rf "$program"' EXIT
cd "$program"
cp "$package/package.stet" .
stet add "$package" local/betweenness
mkdir src
cat > src/main.stet <<'END'
import json
import local/betweenness { Batch, Graph }
import random

fn main() {
  roads = Graph.undirected(4, [(0, 1), (1, 2), (0, 2), (2, 3)], lengths: [1, 2, 3, 1])
  var rng = random.new(42)
  sample = roads.batch(roads.sample_sources(2, limit => rng.below(limit)))
  var total = json.decode<Batch>(json.encode(sample))
  total.add(roads.batch(roads.remaining_sources(total)))
  Console.print("{total.estimate().edges} {Graph.directed(3, [(0, 1), (1, 2)]).scores().nodes}")
  groups = roads.under_weights([1.0, 0.0, 0.0, 0.0], [0.0, 0.0, 0.0, 1.0])
  Console.print("{roads.under_table([(0, 3, 2.0)]).scores().nodes} {groups.scores().nodes}")
  shut = roads.with_closed([2])
  Console.print("{shut.closed_edges()} {shut.scores().edges}")

  // A store's rules compare its rows. Inside the package, == would work with no line for Equal.
  Console.print("{json.decode<Batch>(json.encode(total)) == total} {sample == total}")
}
END
stet prove --fresh
test "$(stet run src/main.stet)" = "[2, 3, 1, 3] [0, 1, 0]
[0, 1, 2, 0] [0, 0.5, 1, 0]
[2] [3, 4, 0, 3]
true false"
