// Saves that a release really wrote, newest first. Users have saves like these, so none of them may
// ever be changed or regenerated. A name that has no `before` is of the form that's written today.

import betweenness { Graph }
import ./town { town, town_table }

// The lane's batch of sources 0 and 2.
pub const lane_json = `{"graph":{"is_directed":false,"node_count":3,"edge_count":2,`
  + `"hash":"10668703049024964276"},`
  + `"sources":[0,2],"raw":{"nodes":[0,1,0],"edges":[1.5,1.5]},"checksum":"13627867548195677020"}`

pub const lane_hex = "850e517b7a87ab3fbf2fea834f5ecbb114c1e20000000000000000f102000000000000f83f"
  + "000000000000f83ff1030000000000000000000000000000f03f0000000000000000e062001f"
  + "5ce346e054e91fbd85bd00871e3e86ffa214b90002e00362001fb48642dbe5d80e94420002"

// The town's batch of source 1, under `untidy_table`.
pub const demand_json = `{"graph":{"is_directed":false,"node_count":5,"edge_count":4,`
  + `"hash":"9648204580223989769"},`
  + `"demand":{"hash":"10785024015678996607","origin_count":3,"total_trips":160},`
  + `"sources":[1],"raw":{"nodes":[0,0,7.5,0,0],"edges":[0,7.5,0,7.5],"stranded":12.5},`
  + `"checksum":"7700941306028097553"}`

pub const demand_hex =
  "850e517b7a87ab3fbf2fea834f5ecbb114c1e20000000000002940f10400000000000000000000"
    + "000000001e4000000000000000000000000000001e40f105000000000000000000000000000000"
    + "000000000000001e400000000000000000000000000000000083bf1414b969e10362001f7f809a"
    + "64331aac95e200000000000064401f1100f005513ddf6a85bd00871e3e86ffa214b90004e00562"
    + "001f09388c84f24ee5854101"

// Part of any save of the town whose start amounts are all 1, and whose end amounts are all 2.
pub const weights_hash_json = `"hash":"8232539252321356855"`

// The town's batch of source 0, with edges 1 and 2 closed.
pub const closure_json = `{"graph":{"is_directed":false,"node_count":5,"edge_count":4,`
  + `"hash":"5748125361494838958"},`
  + `"sources":[0],"raw":{"nodes":[0,0,0,0,0],"edges":[0.5,0,0,0]},`
  + `"checksum":"464263050022255385"}`

// Release 226da2b wrote its bytes by hand, so no store could keep a batch. This gives the graph and
// the source of each of its saves below.
pub fn runs_before_store_fix() -> List<(Graph, Int)> {
  surveyed = town().under_table(town_table)
  [(town(), 0), (surveyed, 1), (surveyed.with_closed([0]), 0)]
}

pub const town_json_before_store_fix: List<Text> = [
  `{"graph":{"is_directed":false,"node_count":5,"edge_count":4,`
    + `"hash":"9648204580223989769"},`
    + `"sources":[0],"raw":{"nodes":[0,0.5,0.5,0,0],"edges":[1,0.5,0.5,0.5]},`
    + `"checksum":"7762710589994733114"}`,
  `{"graph":{"is_directed":false,"node_count":5,"edge_count":4,`
    + `"hash":"9648204580223989769"},`
    + `"demand":{"hash":"10764800609720667183","origin_count":3,"total_trips":160},`
    + `"sources":[1],"raw":{"nodes":[0,0,7.5,0,0],"edges":[0,7.5,0,7.5],"stranded":12.5},`
    + `"checksum":"8907569937178319421"}`,
  `{"graph":{"is_directed":false,"node_count":5,"edge_count":4,`
    + `"hash":"15369898558763266432"},`
    + `"demand":{"hash":"10764800609720667183","origin_count":3,"total_trips":160},`
    + `"sources":[0],"raw":{"nodes":[0,0,120,0,0],"edges":[0,0,120,120]},`
    + `"checksum":"6798109252462280226"}`,
]

pub const town_hex_before_store_fix: List<Text> = [
  "840e5187ab3fbf2fea82cbb114c1f104000000000000f03f000000000000e03f000000000000e03f000000"
    + "000000e03ff1050000000000000000000000000000e03f000000000000e03f000000000000000000000000"
    + "000000001f3a8ecc2a27b0ba6b85bd00871e3e86ffa214b90004e00562001f09388c84f24ee5854100",
  "850e517b7a87ab3fbf2fea834f5ecbb114c1e20000000000002940f1040000000000000000000000000000"
    + "1e4000000000000000000000000000001e40f105000000000000000000000000000000000000000000001e"
    + "400000000000000000000000000000000083bf1414b969e10362001f2f0c4fc41e416495e2000000000000"
    + "64401f3d5a76dda90b9e7b85bd00871e3e86ffa214b90004e00562001f09388c84f24ee5854101",
  "850e517b7a87ab3fbf2fea834f5ecbb114c1e20000000000000000f1040000000000000000000000000000"
    + "00000000000000005e400000000000005e40f105000000000000000000000000000000000000000000005e"
    + "400000000000000000000000000000000083bf1414b969e10362001f2f0c4fc41e416495e2000000000000"
    + "64401f227e4fe158bc575e85bd00871e3e86ffa214b90004e00562001f8071df544ed94cd54100",
]

// The lane's batch again. These bytes have no fields for a demand or for stranded trips.
pub const lane_hex_before_demands =
  "840e5187ab3fbf2fea82cbb114c1f102000000000000f83f000000000000f83ff1030000"
    + "000000000000000000000000f03f000000000000000062001f5ce346e054e91fbd85bd00"
    + "871e3e86ffa214b90002e00362001fb48642dbe5d80e94420002"

// The lane's batch again. Only the checks of what makes sense can refuse a change to this one.
pub const lane_json_before_checksums =
  `{"graph":{"is_directed":false,"node_count":3,"edge_count":2,`
    + `"edges_hash":10668703049024964276},`
    + `"sources":[0,2],"raw":{"nodes":[0,1,0],"edges":[1.5,1.5]}}`

// The roads' batch of sources 0 and 1.
pub const roads_json_before_checksums =
  `{"graph":{"is_directed":false,"node_count":4,"edge_count":4,`
    + `"edges_hash":9648204580223989769},`
    + `"sources":[0,1],"raw":{"nodes":[0,0.5,1,0],"edges":[1.5,1.5,0.5,1]}}`

pub const roads_hex_before_checksums =
  "830e513fbf2fea82cbb114c1f104000000000000f83f000000000000f83f000000000000e03f"
    + "000000000000f03ff1040000000000000000000000000000e03f000000000000f03f0000000000000000"
    + "84bd00871e3e86ffa200041f09388c84f24ee58504420001"
