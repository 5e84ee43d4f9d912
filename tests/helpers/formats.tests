// Saves and loads a batch, as JSON or as bytes.

import betweenness { Batch, SavedBatch }
import bytes
import codec
import json
import ./pinned

pub type Format = json | bytes

pub fn Format.save(self, batch: Batch) -> List<u8> {
  match self {
    :json => json.encode(batch).into_bytes()
    :bytes => bytes.encode(batch)
  }
}

pub fn Format.load(self, saved: [u8]) -> Batch? {
  match self {
    :json => json.decode<Batch>(saved) catch _ { none }
    :bytes => bytes.try_decode<Batch>(saved)
  }
}

// Loads the roads' batch of sources 0 and 1, as it was saved before there were checksums.
pub fn Format.batch_before_checksums(self) -> Batch {
  saved = match self {
    :json => copy pinned.roads_json_before_checksums.bytes
    :bytes => from_hex(pinned.roads_hex_before_checksums)
  }

  @load(saved) else panic("the save didn't load")
}

// Returns the batch's save as it would have been before checksums, so that it can be changed and
// still load.
pub fn as_before_checksums(batch: Batch) -> SavedBatch {
  var record = json.decode<SavedBatch>(json.encode(batch))
  record.graph.edges_hash = record.graph.hash.take().map(hash => u64(hash))
  record.checksum = none
  record
}

pub fn reloaded(batch: Batch, format: Format) -> Batch {
  format.load(format.save(batch)) else panic("the batch didn't read back")
}

pub fn from_hex(hex: Str) -> List<u8> { codec.from_hex(hex) else panic("the sample isn't hex") }
