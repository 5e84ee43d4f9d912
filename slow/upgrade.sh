#!/bin/sh
# Has programs keep batches under earlier releases, upgrades them as README.md says, with their code
# unchanged, and finishes their runs. Run it after you change a saved type, or the code that writes
# or loads one. It needs the git history, and takes several minutes.
set -e
package=$(cd "$(dirname "$0")/.." && pwd)
work=$(mktemp -d)
trap 'rm -rf "$work"' EXIT
for release in 035b1bd 653b78e 226da2b 200fbc5; do
  mkdir "$work/$release"
  git -C "$package" archive "$release" | tar -x -C "$work/$release"
done

# Adds each of its arguments as a source, to a batch that's a store's row and one that's a field.
cat > "$work/store.stet" <<'END'
import local/betweenness { Batch, Graph }
import server/rules
import server/saved_state { Tx }
import server/store

data Run { total: Batch }

type State {
  batches: store.Table<Int, Batch> = store.Table(),
  runs: store.Table<Int, Run> = store.Table(),
}

State is store.Tables

State is saved_state.Stored {
  fn rules(_before: State, _after: State, edit _tx: Tx) {}
}

const database = saved_state.Database<State>.new()

fn main() {
  town = Graph.undirected(5, [(0, 1), (1, 2), (0, 2), (2, 3)], lengths: [1, 2, 3, 1])
  with saved_state.Store = database.open() {
    var row = database.state().batches.get(0) else town.batch([])
    var field = database.state().runs.get(0)?.total else town.batch([])
    for arg in Env.args() {
      batch = town.batch([arg.to_int() else panic("a source is a number")])
      row.add(batch) catch e { Console.print("{e}") }
      field.add(batch) catch e { Console.print("{e}") }
    }

    database.change(rules.no_caller(), (state, _) => {
      state.batches.put(0, row)
      state.runs.put(0, Run { total: field })
    })

    for total in [row, field] { Console.print("{total.raw.nodes} {total.raw.edges}") }
  }
}
END

# Saves batches in a type of its own, or with no argument, says whether they load as they were.
cat > "$work/files.stet" <<'END'
import bytes { Bytes }
import io
import json { Json }
import local/betweenness { Batch, Graph }

data Work { first: Batch, others: List<Batch> }
Work is Json { is_saved = true }
Work is Bytes

fn main() {
  town = Graph.undirected(5, [(0, 1), (1, 2), (0, 2), (2, 3)], lengths: [1, 2, 3, 1])
  surveyed = town.under_table([(0, 3, 120.0), (3, 0, 20.0), (1, 3, 7.5), (1, 4, 12.5)])
  others: List<Batch> = [surveyed.batch([1]), surveyed.with_closed([0]).batch([0])]
  work = Work { first: town.batch([0]), others }
  if not Env.args().is_empty() {
    io.save("work.json", json.encode(work))
    io.save("work.bytes", bytes.encode(work))
    return
  }

  from_bytes = bytes.try_decode<Work>(io.read("work.bytes")) else panic("the bytes didn't load")
  for loaded in [json.decode<Work>(io.read("work.json")), from_bytes] {
    Console.print("{json.encode(loaded) == json.encode(work)}")
  }
}
END

# Makes a project of the program $1, which imports the release $2.
begin() {
  cd "$(mktemp -d "$work/program.XXXXXX")"
  mkdir src
  cp "$work/$1.stet" src/main.stet
  cp "$package/package.stet" .
  upgrade "$work/$2"
}

# Adds the package in $1, and gives the `=` and `:same` words that stet asks for.
upgrade() {
  stet add "$1" local/betweenness
  stet accept > asked 2>&1 && return
  words=$(grep -o 'stet accept [^`]*' asked | grep -oE '[^ ]+(=.+|:same)$' | sort -u)
  stet accept src/main.stet $words
}

run() { stet run src/main.stet -- "$@"; }

finish_stored_run() {
  upgrade "$package"
  test "$(run 0 1 2 3 4)" = "source 0 would be counted twice
source 0 would be counted twice
[0, 1, 2, 0, 0] [2, 3, 1, 3]
[0, 1, 2, 0, 0] [2, 3, 1, 3]"
}

# What importers record hasn't changed since 200fbc5, so they have nothing new to accept.
for program in store files; do
  begin "$program" 200fbc5
  recorded=$(ls saved)
  upgrade "$package"
  test "$(ls saved)" = "$recorded"
done

for release in 035b1bd 653b78e; do
  begin store "$release"
  run 0
  finish_stored_run
done

# No store builds with 226da2b, but its owner may have accepted that release on the way.
begin store 653b78e
run 0
upgrade "$work/226da2b"
finish_stored_run

begin files 226da2b
run save
upgrade "$package"
test "$(run)" = "true
true"
