// Helpers for the tests of saved batches.

import betweenness { Batch }
import bytes
import codec
import json

// Two saves of the roads' batch, from before saves had checksums. Neither may ever be regenerated.
pub const older_json = `{"graph":{"is_directed":false,"node_count":4,"edge_count":4,`
  + `"edges_hash":9648204580223989769},`
  + `"sources":[0,1],"raw":{"nodes":[0,0.5,1,0],"edges":[1.5,1.5,0.5,1]}}`

const older_hex = "830e513fbf2fea82cbb114c1f104000000000000f83f000000000000f83f000000000000e03f"
  + "000000000000f03ff1040000000000000000000000000000e03f000000000000f03f0000000000000000"
  + "84bd00871e3e86ffa200041f09388c84f24ee58504420001"

pub type Format = json | bytes

pub fn Format.save(self, batch: Batch) -> List<u8> {
  match self {
    :json => json.encode(batch).into_bytes()
    :bytes => bytes.encode(batch)
  }
}

pub fn Format.load(self, saved: [u8]) -> Batch? {
  match self {
    :json => json.decode<Batch>(saved) catch _ { none }
    :bytes => bytes.try_decode<Batch>(saved)
  }
}

pub fn Format.older_batch(self) -> Batch {
  saved = match self {
    :json => copy older_json.bytes
    :bytes => codec.from_hex(older_hex) else panic("the sample isn't hex")
  }

  @load(saved) else panic("an older save didn't load")
}

pub fn reloaded(batch: Batch, format: Format) -> Batch {
  format.load(format.save(batch)) else panic("the batch didn't read back")
}
