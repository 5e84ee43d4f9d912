// The priority queue for Dijkstra's search, which is a radix heap. It relies on that search never
// adding a distance below the last one that it removed, and on large graphs it's about twice as
// fast as a binary heap.

// A distance is a sum of Int lengths, so it needs more than an Int.
pub data Entry { distance: i128, node: u32 }

pub type Frontier {
  // The distance that was removed last.
  floor: i128 = 0,

  // The entries whose distance is the floor.
  nearest: List<u32> = [],

  // Bucket b has the entries whose distance differs from the floor in bit b, and in no higher bit.
  buckets: List<List<Entry>>,

  // Bit b is set if bucket b has any entries.
  occupied: u64 = 0,
}

pub fn Frontier.new() -> Frontier { Frontier { buckets: List.filled(64, List<Entry>()) } }

// Begins a search, with its source at distance 0.
pub fn Frontier.start(edit self, source: u32) {
  require @nearest.is_empty(), @occupied == 0

  @floor = 0
  @nearest.push(source)
}

// Adds an entry, whose distance is at least the floor, and at most one edge's length beyond it.
pub inline fn Frontier.push(edit self, entry: Entry) {
  // A length is below 2^63, so adding it can only change a bit above 63 by carrying out of bit 63,
  // which changes that too. So the low 64 bits are enough to choose a bucket.
  difference = u64.wrap(entry.distance) ^ u64.wrap(@floor)
  if difference == 0 {
    @nearest.push(entry.node)
  } else {
    bucket = difference.bit_width() - 1
    @buckets[bucket].push(entry)
    @occupied |= u64(1) << bucket
  }
}

// Removes an entry that has the least distance.
pub inline fn Frontier.pop(edit self) -> Entry? {
  if @nearest.is_empty() and @occupied != 0 { @raise_floor() }
  Entry { distance: @floor, node: try @nearest.pop() }
}

// Raises the floor to the least distance. That's in the lowest bucket, whose entries all move down.
fn Frontier.raise_floor(edit self) {
  bucket = @occupied.trailing_zeros()
  @occupied &= @occupied - 1
  var least = i128.max_value()
  for entry in @buckets[bucket] { least = min(least, entry.distance) }
  @floor = least
  while @buckets[bucket].pop() is some(entry) { @push(entry) }
}
