#!/bin/sh
# Runs README.md's examples, and checks that they print what their comments say. Callers will copy
# them, so those that are given a graph also have to score a large one in little memory.
set -e
mkdir -p tmp/readme
trap 'rm -rf tmp/readme' EXIT

# The first example is a whole program, and the others use its `roads`.
first=$(awk '/^```/ { fences++; next } fences == 1' README.md)
others=$(awk '/^```/ { fences++; next } fences > 1 && fences % 2' README.md)

cat > tmp/readme/main.stet <<END
import betweenness { Batch, Graph }
import json
import parallel
import random
import tasks

$(echo "$first" | sed '/^import/d; s/^fn main/fn run_first/; s/^}/  run_others(roads)\
}/')

fn run_others(roads: Graph) {
$(echo "$others" | sed 's/^./  &/')
}

fn main() {
  run_first()
  islands = Graph.undirected(10_000, List.filled_by(5000, at => (2 * at, 2 * at + 1)))
  tasks.isolated(tasks.Limits { memory: 20 << 20 }, () => run_others(islands))
}
END
stet build tmp/readme/main.stet --dev -o tmp/readme/main
tmp/readme/main > tmp/readme/printed

sed -nE 's#.*Console.print.*// (\[[^]]*\]|[0-9.]+).*#\1#p' README.md > tmp/readme/expected
head -n "$(grep -c Console.print README.md)" tmp/readme/printed | diff tmp/readme/expected -
