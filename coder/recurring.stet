// Finds the levels that recur in a block.

import ./block { Block }
import ./levels { Level, Levels, max_levels }
import ./rice
import ./steps { Stretch }
import ./tariff { Priced, Tariff }

// More are tracked than can be kept, since it takes a while to see which will recur.
const max_groups = 2 * max_levels

// Coding a sample around a level that's off by d divisors takes about 0.87 d² more bits.
const misfit_bits = 0.87

// Stretches that could share a level. `level` and `shift` are means over their samples.
data Group { level: F64, shift: F64, samples: F64, uses: Int, saved_bits: F64 }

// Estimates the leftover bits that two groups would lose by sharing a level and a shift.
inline fn Group.sharing_cost(self, other: Group, divisor: F64) -> F64 {
  offset = (other.level - @level) / divisor
  widening = max((other.shift - @shift).abs() - 1.0, 0.0)
  weight = @samples * other.samples / (@samples + other.samples)
  weight * (misfit_bits * offset * offset + widening)
}

fn Group.absorb(edit self, other: Group, cost: F64) {
  @samples += other.samples
  @level += (other.level - @level) * other.samples / @samples
  @shift += (other.shift - @shift) * other.samples / @samples
  @uses += other.uses
  @saved_bits += other.saved_bits - cost
}

// Returns the levels that look worth remembering, in rising order. The stretches have been fitted
// with `prices`, which remember none.
pub fn find_levels(block: Block, prices: Tariff, stretches: [Priced]) -> Levels {
  var groups = gather(block, prices, stretches)
  groups.sort_by(group => -group.saved_bits)

  // Each level has to be sent, each use needs an index, and every stretch needs a flag.
  entry_bits = prices.jump_shift + 2 + rice.shift_width
  var saved = 0.0, uses = 0, best_count = 0, most_saved = 0.0
  for at, group in groups.first_items(max_levels) {
    saved += group.saved_bits - F64(entry_bits)
    uses += group.uses
    net = saved - F64(uses * levels.index_width(at + 1) + stretches.size)
    if net > most_saved { (best_count, most_saved) = (at + 1, net) }
  }

  groups[..best_count].sorted_by(group => group.level).map(group => Level {
    value: i32(group.level.round().to_int() else panic("a mean of levels is finite")),
    shift: group.shift.round().to_int() else panic("a mean of shifts is finite"),
  })
}

// Puts each stretch in the group that suits it best, or else in a new one.
fn gather(block: Block, prices: Tariff, stretches: [Priced]) -> List<Group> {
  var groups = List<Group>()
  for Priced { stretch, .. } in stretches {
    alone = Group {
      level: F64(stretch.level),
      shift: F64(stretch.shift),
      samples: F64(stretch.size()),
      uses: 1,
      saved_bits: F64(prices.level_bits(block, stretch)),
    }

    divisor = F64(1 << stretch.shift)
    var nearest: Int? = none, lowest_cost = alone.saved_bits
    for at, group in groups {
      cost = group.sharing_cost(alone, divisor)
      if cost < lowest_cost { (nearest, lowest_cost) = (at, cost) }
    }

    if nearest is some(at) {
      groups[at].absorb(alone, lowest_cost)
    } else if groups.size < max_groups {
      groups.push(alone)
    } else if groups.find_where(group => group.uses == 1) is some(at) {
      groups.remove(at)  // It's the oldest that hasn't recurred.
      groups.push(alone)
    }
  }

  groups
}
