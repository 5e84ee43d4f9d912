#!/bin/sh
# Runs README.md's example of splitting on a large graph, since callers will copy it for theirs.
set -e
mkdir -p tmp/readme
trap 'rm -rf tmp/readme' EXIT

example() { awk -v wanted="$1" '/^```/ { fences++; next } fences == 2 * wanted - 1' README.md; }

cat > tmp/readme/main.stet <<END
import betweenness { Batch, Graph }
import json
import parallel
import tasks

fn run_example(roads: Graph) {
$(example 3 | sed 's/^./  &/')
}

fn main() {
  islands = Graph.undirected(10_000, List.filled_by(5000, at => (2 * at, 2 * at + 1)))
  tasks.isolated(tasks.Limits { memory: 20 << 20 }, () => run_example(islands))
}
END
stet build tmp/readme/main.stet --dev -o tmp/readme/main
tmp/readme/main > /dev/null
