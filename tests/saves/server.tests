// A server that keeps each unfinished run in its store twice: as a row, and as a field of one.

import betweenness { Batch }
import error
import json
import server/auth
import server/http { Anyone, NoLimit, Request, Response }
import server/rules
import server/saved_state { Tx }
import server/scenarios { anonymous, kill, start }
import server/store
import server/verbs { Verbs }
import ../helpers/town { diverted_scores, town, town_scores, town_table }

data Run { name: Text, total: Batch }

type State {
  batches: store.Table<Int, Batch> = store.Table(),
  runs: store.Table<Int, Run> = store.Table(),
}

State is store.Tables

State is saved_state.Stored {
  // A new server starts with rules like this one, which have to compare its rows.
  fn rules(before: State, after: State, edit tx: Tx) {
    none_lost = after.runs.all_changes(before.runs, (_, _, new_run) => new_run is not none)
    tx.guard_rule("a run is never removed", none_lost, message: "That run isn't finished.")
  }
}

const database = saved_state.Database<State>.new()

fn keep(_: Anyone<NoLimit>, request: Request, batch: Batch) -> Response {
  database.write(request, rules.no_caller(), (state, _) => {
    state.batches.put(0, batch)
    state.runs.put(0, Run { name: "town", total: batch })
    http.empty(204)
  })
}

fn add_routes(edit router: http.Router<()>) {
  router.write("PUT /run", keep)
  router.read("GET /row", (_: Anyone) => error.found(database.state().batches.get(0)))
  router.read("GET /field", (_: Anyone) => error.found(database.state().runs.get(0)).total)
}

fn main() {
  with saved_state.Store = database.open() {
    http.serve(
      "127.0.0.1",
      8090,
      http.Config {},
      auth.no_sign_in,
      http.coded_errors,
      add_routes,
      store: database.upkeep(),
    )
  }
}

// Returns the batch as the server has it once it has been killed and started again.
fn after_restart(batch: Batch) -> Batch {
  expect anonymous().put("/run", json.encode(batch)).status() == 204
  kill()
  start([])
  json.decode<Batch>(anonymous().get(each("/row", "/field")).body)
}

with scenarios

test "a stored run is finished after a restart" {
  scenarios.run(main, () => {
    var total = after_restart(town().batch([0]))
    expect total.raw.nodes == [0.0, 0.5, 0.5, 0.0, 0.0] and total.raw.edges == [1.0, 0.5, 0.5, 0.5]
    expect town().remaining_sources(total) == [1, 2, 3, 4]
    total.add(town().batch([1, 2, 3, 4]))
    expect total.raw.nodes == [0.0, 1.0, 2.0, 0.0, 0.0] and total.raw.edges == [2.0, 3.0, 1.0, 3.0]
  })
}

test "so is one that has a demand, and only under that demand" {
  scenarios.run(main, () => {
    graph = town().under_table(town_table)
    var total = after_restart(graph.batch([1]))
    expect total.raw.edges == [0.0, 7.5, 0.0, 7.5] and total.raw.stranded == 12.5
    expect town().remaining_sources(total) fails :different_demand
    total.add(graph.batch([0, 3]))
    expect total.raw == town_scores
  })
}

test "so is one that has a closure, and only with that closure" {
  scenarios.run(main, () => {
    graph = town().under_table(town_table).with_closed([0])
    var total = after_restart(graph.batch([0]))
    expect total.raw.edges == [0.0, 0.0, 120.0, 120.0]
    expect town().under_table(town_table).remaining_sources(total) fails :different_graph
    total.add(graph.batch([1, 3]))
    expect total.raw == diverted_scores
  })
}
