// Finds the levels that recur in a block.

import cpu/simd512
import ./block { Block }
import ./frames { max_samples }
import ./levels { Level, Levels, max_levels }
import ./rice
import ./rows
import ./tariff { Priced, Tariff }

// More are tracked than can be kept, since it takes a while to see which will recur.
const max_groups = 2 * max_levels

// Coding a sample around a level that's off by d divisors takes about 0.87 d² more bits.
const misfit_bits = 0.87

// Stretches that could share a level. `level` and `shift` are means over their samples.
// `first` is where its first stretch starts, and a tie between groups goes to the earlier.
data Group {
  first: Int = 0,
  level: F64 = 0.0,
  shift: F64 = 0.0,
  samples: F64 = 0.0,
  uses: Int = 0,
  saved_bits: F64 = 0.0,
}

// Estimates the leftover bits that two groups would lose by sharing a level and a shift.
inline fn Group.sharing_cost(self, other: Group, per_divisor: F64) -> F64 {
  offset = (other.level - @level) * per_divisor
  widening = max((other.shift - @shift).abs() - 1.0, 0.0)
  weight = @samples * other.samples / (@samples + other.samples)
  weight * (misfit_bits * offset * offset + widening)
}

inline fn Group.absorb(edit self, other: Group, cost: F64) {
  @samples += other.samples
  @level += (other.level - @level) * other.samples / @samples
  @shift += (other.shift - @shift) * other.samples / @samples
  @uses += other.uses
  @saved_bits += other.saved_bits - cost
}

// Returns the levels that look worth remembering, in rising order. The stretches have been fitted
// with `prices`, which remember none.
pub fn find_levels(block: Block, prices: Tariff, stretches: [Priced]) -> Levels {
  require stretches.size <= max_samples
  claim never panics
  claim terminates

  var groups = gather(block, prices, stretches)
  groups.sort_with((a, b) => {
    (a.saved_bits > b.saved_bits) | ((a.saved_bits == b.saved_bits) & (a.first < b.first))
  })

  // Each level has to be sent, each use needs an index, and every stretch needs a flag.
  entry_bits = prices.jump_shift + 2 + rice.shift_width
  var saved = 0.0, uses = 0, best_count = 0, most_saved = 0.0
  for at, group in groups.first_items(max_levels) {
    invariant 0 <= uses <= at * max_samples

    saved += group.saved_bits - F64(entry_bits)
    uses += group.uses
    net = saved - F64(uses * levels.index_width(at + 1) + stretches.size)
    if net > most_saved { (best_count, most_saved) = (at + 1, net) }
  }

  // Means stay in range. Any level could be coded, so one that rounding took out would do no harm.
  groups[..best_count].sorted_by(group => group.level).map(group => Level {
    value: i32(group.level.round().to_int_clamped(-(1 << 31), (1 << 31) - 1)),
    shift: group.shift.round().to_int_clamped(0, 31),
  })
}

// The groups in rough numbers, which are enough to rule most of them out for a stretch.
type Sketch {
  levels: [i32; max_groups] = [0; max_groups],
  samples: [F32; max_groups] = [0.0; max_groups],
}

inline fn Sketch.set(edit self, slot: Int, level: i32, samples: F32) {
  for lane in 0..max_groups {
    is_set = u32(lane) == u32(slot)
    @levels[lane] = if is_set { level } else { @levels[lane] }
    @samples[lane] = if is_set { samples } else { @samples[lane] }
  }
}

// Returns a bit for each group whose misfit might be under `limit`, in bits times divisors squared.
inline fn Sketch.within(self, level: i32, samples: F32, limit: F32) -> u32 {
  var near: u32 = 0
  for lane in 0..max_groups {
    // The levels have been cut to whole numbers, and the 0.99 allows for rounding.
    apart = F32(@levels[lane] -% level).abs() - 1.0
    distance = if apart > 0.0 { apart } else { 0.0 }
    misfit = @samples[lane] * (F32(0.99 * misfit_bits) * samples) * (distance * distance)
    near |= if misfit < limit * (@samples[lane] + samples) { u32(1) << lane } else { 0 }
  }

  near
}

// Puts each stretch in the group that suits it best, or else in a new one. The groups are returned
// in no particular order.
simd fn gather(block: Block, prices: Tariff, stretches: [Priced]) -> List<Group> {
  require stretches.size <= max_samples
  claim every group in result { 0 <= group.uses <= max_samples }

  simd512.enable()
  var groups = [Group {}; max_groups], sketch = Sketch {}, count = 0

  // A ring of the slots in the order that they were filled, apart from some that have recurred.
  var queue = [0; max_groups], queued: u32 = 0, unqueued: u32 = 0
  for index, Priced { stretch, .. } in stretches {
    invariant queued <= index, every each in groups { 0 <= each.uses <= index }

    jump_bits = prices.jump_bits(block.before(stretch.start), stretch.level)
    alone = Group {
      first: stretch.start,
      level: F64(stretch.level),
      shift: F64(stretch.shift),
      samples: F64(stretch.size()),
      uses: 1,
      saved_bits: F64(jump_bits +% prices.shift_bits(u32(stretch.shift))),
    }

    limit = F32(alone.saved_bits) * rows.power_of_two(u32(2 * stretch.shift))
    var near =
      u64(sketch.within(stretch.level, F32(stretch.size()), limit)) & ((u64(1) << count) - 1)
    var slot = -1, lowest_cost = alone.saved_bits, earliest = 0
    per_divisor = F64.from_bits(u64(1023 - stretch.shift) << 52)
    while near != 0 {
      at = near.trailing_zeros()
      near &= near - 1
      cost = groups[at].sharing_cost(alone, per_divisor)
      if (cost < lowest_cost) | ((cost == lowest_cost) & (groups[at].first < earliest)) {
        (slot, lowest_cost, earliest) = (at, cost, groups[at].first)
      }
    }

    if slot >= 0 {
      edit group = groups[slot]
      group.absorb(alone, lowest_cost)
      sketch.set(slot, i32.wrap(group.level.to_int_clamped()), F32(group.samples))
      continue
    }

    if count < max_groups {
      slot = count
      count += 1
    }

    // Otherwise it replaces the oldest that hasn't recurred, if there is one.
    while slot < 0 and unqueued < queued {
      oldest = queue[unqueued % max_groups]
      unqueued += 1
      if groups[oldest].uses == 1 { slot = oldest }
    }

    if slot < 0 { continue }
    groups[slot] = alone
    sketch.set(slot, stretch.level, F32(stretch.size()))
    queue[queued % max_groups] = slot
    queued += 1
  }

  copy groups[..count]
}
