// The priority queue for Dijkstra's search, which is a radix heap. It relies on that search never
// adding a distance below the last one that it removed, and on large graphs it's about twice as
// fast as a binary heap.

part proofs/buckets

// A distance is a sum of Int lengths, so it needs more than an Int.
pub data Entry { distance: i128, node: u32 }

// A bucket that had more entries than this gives up their room once it's empty. Otherwise the same
// entries could leave room for themselves in all 64 buckets, on their way down.
const max_idle_entries = 1024

pub type Frontier {
  // The distance that was removed last.
  pub readonly floor: i128 = 0,

  // The entries whose distance is the floor.
  nearest: List<u32> = [],

  // Bucket b has the entries whose distance differs from the floor in bit b, and in no higher bit.
  buckets: List<List<Entry>>,

  // Bit b is set if bucket b has any entries.
  occupied: u64 = 0,
} where buckets.size == 64

// The number of times that the frontier holds this entry.
pub spec fn Frontier.copies(self, entry: Entry) -> Int {
  claim 0 <= result <= @size()

  (if entry.distance == @floor { @nearest.count_of(entry.node) } else { 0 })
    + @buckets.sum(bucket => bucket.count_of(entry))
}

pub spec fn Frontier.size(self) -> Int {
  claim result >= 0

  @nearest.size + @buckets.sum(bucket => bucket.size)
}

// A distance that's at least the floor, and at most one edge's length beyond it.
pub spec fn is_near(distance: Int, floor: Int) -> Bool {
  0 <= floor <= distance <= floor + Int.max_value()
}

pub spec fn Frontier.is_valid(self) -> Bool {
  @floor >= 0 and every bucket in 0..64 { @is_in_order(bucket) }
}

pub fn Frontier.new() -> Frontier {
  claim result.is_valid() and result.size() == 0

  Frontier { buckets: List.filled(64, List<Entry>()) }
}

// Begins a search, with its source at distance 0.
pub fn Frontier.start(edit self, source: u32) {
  proved require @is_valid() and @size() == 0
  claim @is_valid() and @floor == 0 and @size() == 1
  claim every entry: Entry {
    @copies(entry) == Int(entry.distance == 0 and entry.node == source)
  }

  @floor = 0
  @nearest.push(source)
}

// Adds an entry, whose distance is at least the floor, and at most one edge's length beyond it.
pub inline fn Frontier.push(edit self, entry: Entry) {
  proved require is_near(entry.distance, @floor)
  claim if (old self).is_valid() { @is_valid() }
  claim @floor == old @floor and @size() == (old self).size() + 1
  claim every other: Entry {
    @copies(other) == (old self).copies(other) + Int(other == entry)
  }

  // A length is below 2^63, so adding it can only change a bit above 63 by carrying out of bit 63,
  // which changes that too. So the low 64 bits are enough to choose a bucket.
  difference = u64.wrap(entry.distance) ^ u64.wrap(@floor)
  proof only_the_floor_has_no_bucket(@floor, entry.distance)
  if difference == 0 {
    @nearest.push(entry.node)
  } else {
    bucket = difference.bit_width() - 1
    @buckets[bucket].push(entry)
    proof setting_a_bit(@occupied, bucket)
    @occupied |= u64(1) << bucket
  }
}

// Removes an entry that has the least distance.
pub inline fn Frontier.pop(edit self) -> Entry? {
  proved require @is_valid()
  claim never panics
  claim terminates
  claim @is_valid() and @floor >= old @floor
  claim (result is none) == ((old self).size() == 0)
  claim if result is none { identical(self, old self) }
  claim if result is some(entry) {
    @floor == entry.distance and @size() == (old self).size() - 1 and every other: Entry {
      @copies(other) == (old self).copies(other) - Int(other == entry)
    }
  }

  claim every other: Entry {
    if @copies(other) > 0 { other.distance >= @floor }
  }

  if @nearest.is_empty() and @occupied != 0 { @raise_floor() }
  Entry { distance: @floor, node: try @nearest.pop() }
}

// Raises the floor to the least distance. That's in the lowest bucket, whose entries all move down.
fn Frontier.raise_floor(edit self) {
  proved require @is_valid() and @nearest.is_empty() and @occupied != 0
  claim never panics
  claim terminates
  claim @is_valid() and @floor >= old @floor and not @nearest.is_empty()
  claim @size() == (old self).size()
  claim every entry: Entry { @copies(entry) == (old self).copies(entry) }

  bucket = @occupied.trailing_zeros()
  proof clearing_the_lowest_bit(@occupied)
  @occupied &= @occupied - 1
  var least = i128.max_value()
  for at, entry in @buckets[bucket] {
    invariant every i in 0..at { least <= @buckets[bucket][i].distance }
    invariant if at == 0 {
      least == i128.max_value()
    } else {
      any i in 0..at { least == @buckets[bucket][i].distance }
    }

    least = min(least, entry.distance)
  }

  prove is_near(least, @floor) and bucket_of(least, @floor) == bucket
  prove every entry in @buckets[bucket] {
    is_near(entry.distance, least) and bucket_of(entry.distance, least) < bucket
  } by {
    the_same_bucket_splits(@floor, least, entry.distance)
  }

  prove every higher in bucket + 1..64 {
    every entry in @buckets[higher] {
      is_near(entry.distance, least) and bucket_of(entry.distance, least) == higher
    }
  } by {
    a_higher_bucket_stays(@floor, least, entry.distance)
  }

  is_large = @buckets[bucket].size > max_idle_entries
  @floor = least
  while @buckets[bucket].pop() is some(entry) {
    invariant @floor == least and not has_bit(@occupied, bucket)
    invariant every other in 0..64 { other == bucket or @is_in_order(other) }
    invariant every left in @buckets[bucket] {
      is_near(left.distance, least) and bucket_of(left.distance, least) < bucket
    }

    invariant not @nearest.is_empty() or any left in @buckets[bucket] { left.distance == least }
    invariant @size() == (old self).size()
    invariant every other: Entry { @copies(other) == (old self).copies(other) }
    decreases @buckets[bucket].size

    @push(entry)
  }

  if is_large { @buckets[bucket].shrink_to_fit() }
}
