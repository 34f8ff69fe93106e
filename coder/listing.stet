// Chooses the level that a reader lists for a stretch.
//
// Levels are stored modulo 2^32, and the one that codes a stretch best can be a little off its
// samples. So next to one limit of the range, it may have wrapped around to the other.

// Whether a level is no more than 2^31 away from at least half of some samples.
pub spec fn is_near(level: i32, samples: [i32]) -> Bool {
  2 * samples.count(sample => (Int(sample) - Int(level)).abs() > 1 << 31) <= samples.size
}

// The lowest and the highest of a block's samples, which spare nearly every stretch a count.
pub data Extent { low: i32, high: i32 }

pub spec fn Extent.holds(self, samples: [i32]) -> Bool {
  every sample in samples { @low <= sample <= @high }
}

pub simd fn Extent.of(samples: [i32]) -> Extent {
  claim result.holds(samples)

  var low = i32.max_value(), high = i32.min_value()
  for sample in samples { (low, high) = (min(low, sample), max(high, sample)) }

  Extent { low, high }
}

// Returns the stored level, or the limit that it has wrapped around from.
pub inline fn level(stored: i32, samples: [i32], extent: Extent) -> i32 {
  proved require extent.holds(samples)
  claim is_near(result, samples)
  claim if is_near(stored, samples) { result == stored }

  if not (is_far(extent.low, stored) or is_far(extent.high, stored)) { return stored }
  if 2 * samples.count(sample => is_far(sample, stored)) <= samples.size { return stored }
  if stored < 0 { i32.max_value() } else { i32.min_value() }
}

inline fn is_far(a: i32, b: i32) -> Bool { Int(max(a, b)) - Int(min(a, b)) > 1 << 31 }
