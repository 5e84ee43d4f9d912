// Why the radix heap's buckets keep its entries in order.

part of frontier

spec fn has_bit(mask: u64, bit: Int) -> Bool { 0 <= bit < 64 and ((mask >> bit) & 1) == 1 }

// The highest of the low 64 bits in which two distances differ, or -1 if there's none.
spec fn bucket_of(distance: Int, floor: Int) -> Int {
  opaque

  claim -1 <= result < 64

  (u64.wrap(distance) ^ u64.wrap(floor)).bit_width() - 1
}

// A bucket has only the entries that belong in it, and its bit says whether it has any.
spec fn Frontier.is_in_order(self, bucket: Int) -> Bool {
  0 <= bucket < 64
    and has_bit(@occupied, bucket) == (@buckets[bucket].size > 0)
    and every entry in @buckets[bucket] {
      is_near(entry.distance, @floor) and bucket_of(entry.distance, @floor) == bucket
    }
}

proof fn setting_a_bit(mask: u64, bit: Int) {
  require 0 <= bit < 64
  claim every other in 0..64 {
    has_bit(mask | (u64(1) <<% bit), other) == (has_bit(mask, other) or other == bit)
  }
}

proof fn clearing_the_lowest_bit(mask: u64) {
  require mask != 0

  spec lowest = mask.trailing_zeros()
  claim lowest < 64 and has_bit(mask, lowest)
  claim every bit in 0..64 {
    if bit < lowest { not has_bit(mask, bit) }
  }

  claim every bit in 0..64 {
    has_bit(mask & (mask -% 1), bit) == (has_bit(mask, bit) and bit != lowest)
  }
}

proof fn only_the_floor_has_no_bucket(floor: i128, distance: i128) {
  require is_near(distance, floor)
  claim (bucket_of(distance, floor) == -1) == (distance == floor)

  equal_words(u64.wrap(distance), u64.wrap(floor))
}

// When the floor rises to `least`, the other entries of its bucket move to lower ones.
proof fn the_same_bucket_splits(floor: i128, least: i128, distance: i128) {
  require bucket_of(distance, floor) == bucket_of(least, floor), bucket_of(least, floor) >= 0
  claim bucket_of(distance, least) < bucket_of(distance, floor)

  comparing_words(u64.wrap(floor), u64.wrap(least), u64.wrap(distance))
}

// An entry of a higher bucket is further away, and stays where it is.
proof fn a_higher_bucket_stays(floor: i128, least: i128, distance: i128) {
  require is_near(least, floor), is_near(distance, floor)
  require bucket_of(least, floor) < bucket_of(distance, floor)
  claim least < distance and bucket_of(distance, least) == bucket_of(distance, floor)

  comparing_words(u64.wrap(floor), u64.wrap(least), u64.wrap(distance))
}

proof fn comparing_words(floor: u64, a: u64, b: u64) {
  spec a_width = (a ^ floor).bit_width()
  spec b_width = (b ^ floor).bit_width()
  claim if a_width == b_width and a_width > 0 { (b ^ a).bit_width() < b_width } by bits
  claim if a_width < b_width { (b ^ a).bit_width() == b_width } by bits
  claim if a_width < b_width and a -% floor < 1 << 63 and b -% floor < 1 << 63 {
    a -% floor < b -% floor
  } by bits
}

proof fn equal_words(a: u64, b: u64) { claim ((a ^ b) == 0) == (a == b) by bits }
