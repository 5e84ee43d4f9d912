// A store has to give back exactly the batch that it was given, wherever in its state that's kept.

import betweenness { Batch, SavedBatch, Scores }
import json
import random
import system { FakeDisk, FakeEnv }
import server/rules
import server/saved_state { Tx }
import server/saved_state_disk
import server/store
import ../helpers/comparing { expect_same }
import ../helpers/drawing { Kind, any_run }

type Progress = split(List<Batch>) | finished(Scores)
data Run { total: Batch, record: SavedBatch, steps: List<Progress> }

type State {
  latest: Batch? = none,
  in_memory: store.Table<Int, Batch> = store.Table(),
  on_disk: store.Table<Int, Batch, store.OnDisk> = store.Table(),
  runs: store.Table<Int, Run> = store.Table(),
}

State is store.Tables

State is saved_state.Stored {
  fn rules(_before: State, _after: State, edit _tx: Tx) {}
}

const database = saved_state.Database<State>.new()

with Fs, Disk, FileInfo, FileControl = FakeDisk.new(), Env = FakeEnv.new()

// A store's rules use == to find the rows that have changed.
test "two batches are equal exactly when they're saved alike" (seed: u64) {
  var rng = random.new(seed)
  (survey, batch) = any_run(edit rng, each(Kind.all))
  graph = survey.graph()
  empty = graph.batch([])
  (_, other) = any_run(edit rng, Kind.all[rng.below(Kind.all.size)])
  batches = [batch, empty, graph.under_table([]).batch([]), other]
  for first in batches {
    for second in batches {
      expect (first == second) == (json.encode(first) == json.encode(second))
    }
  }
}

test "any batch comes back from a store that's opened again" (seed: u64) {
  var rng = random.new(seed)
  (survey, batch) = any_run(edit rng, each(Kind.all))
  graph = survey.graph()

  with saved_state.Store = saved_state_disk.open_in(database, "data") {
    database.change(rules.no_caller(), (state, _) => {
      state.latest = batch
      state.in_memory.put(0, batch)
      state.on_disk.put(0, batch)
      state.runs.put(0, Run {
        total: batch,
        record: batch.stand_in(),
        steps: [:split([batch, batch]), :finished(batch.raw)],
      })
    })
  }

  with saved_state.Store = saved_state_disk.open_in(database, "data") {
    (rows, run) = store.read_state(database.state(), state => {
      ([state.latest, state.in_memory.get(0), state.on_disk.get(0)], state.runs.get(0))
    })

    Run { total, record, steps: [:split(parts), :finished(scores)] } =
      run else panic("the run was lost")
    for found in rows[..] + [some(total), parts.get(0), parts.get(1), Batch.from_stand_in(record)] {
      loaded = found else panic("a batch was lost")
      expect_same(loaded, batch, graph)
      expect loaded == batch and json.encode(loaded) == json.encode(batch)
    }

    expect scores == batch.raw
  }
}
