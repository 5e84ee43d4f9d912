// Counts paths to a float's precision, with no limit on how many there are.
//
// A plain F64 isn't enough: the opposite corners of a 520 by 520 grid are joined by more shortest
// paths than it can hold. Nor is one scale for a whole search, since a node that has 2^2000 paths
// can be as far from the source as a node that has one.

const scale_bits = 512
const scale_unit = F64(1).ldexp(scale_bits)

// The count is `units * scale_unit^scale`. Unless it's zero, 1 <= units < scale_unit.
pub type PathCount { units: F64, pub readonly scale: Int }

pub const zero = PathCount { units: 0.0, scale: 0 }
pub const one = PathCount { units: 1.0, scale: 0 }

pub inline fn PathCount.plus(self, other: PathCount) -> PathCount {
  proved require @is_in_range() and other.is_in_range()
  claim never panics

  scale = max(@scale, other.scale)
  units = @units_at(scale) + other.units_at(scale)
  if units < scale_unit { return PathCount { units, scale } }
  PathCount { units: units / scale_unit, scale: scale + 1 }
}

// Returns the fraction that this count is of `whole`, which is at least as large, and isn't zero.
pub inline fn PathCount.share_of(self, whole: PathCount) -> F64 {
  proved require @is_in_range() and whole.is_in_range()
  claim never panics

  @units_at(whole.scale) / whole.units
}

// Converts to a scale that's at least this count's own.
inline fn PathCount.units_at(self, scale: Int) -> F64 {
  if scale == @scale { @units } else { @units.ldexp((@scale - scale) * scale_bits) }
}

// No list has enough steps to reach this scale, and up to it, working with a count can't overflow.
pub spec fn PathCount.is_in_range(self) -> Bool { 0 <= @scale <= 1 << 48 }
