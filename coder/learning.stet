// Learns the settling curve from the jumps in a block.

import cpu/simd512
import ./block { Block }
import ./frames { SampleCount, max_samples }
import ./rice
import ./rows { Counts, LaneCount, Samples, row_size }
import ./settling { Curve, max_taps, whole }
import ./steps { Stretch }
import ./tariff { BitCount, Priced }

const fitting_rounds = 8

// The most samples that a jump may take to reach its level. A tall one's tail stands out from the
// noise well after the last tap, and its first samples are still worth learning.
const max_settling = 2 * max_taps

// No jump is taken to follow the curve more closely than this part of its height, so that a huge
// one can't outvote the rest.
const tolerance: F32 = 0.02

// Moves from one settled stretch to the next, with one in each lane. The curve would begin at a
// move's start. The lanes from `count` on are meaningless.
data Jumps {
  count: LaneCount = 0,
  starts: Counts = [0; row_size],
  origins: Samples = [0; row_size],
  levels: Samples = [0; row_size],
  shifts: Counts = [0; row_size],
  samples: [Samples; max_taps] = [[0; row_size]; max_taps],  // With a row for each age.
}

spec fn Jumps.are_in_block(self) -> Bool {
  every start in @starts { start <= max_samples }
}

// Returns a curve that looks as if it would save more bits than it takes to send, if there is one.
pub simd fn better_curve(block: Block, current: Curve, stretches: [Priced]) -> Curve? {
  require stretches.size <= max_samples
  claim never panics
  claim terminates

  simd512.enable()
  jumps = find_jumps(block, stretches)
  if jumps.is_empty() { return none }

  var curve = fit_curve(block, jumps)
  with_taps = bits_by_age(jumps, curve)
  without_taps = bits_by_age(jumps, Curve {})

  // Keep as many taps as pay for themselves.
  var count = 0, saved = 0, most_saved = 0
  for age in 0..max_taps {
    saved += without_taps[age] - with_taps[age] - settling.tap_width
    if saved > most_saved { (count, most_saved) = (age + 1, saved) }
  }

  for age in count..max_taps { curve.taps[age] = 0 }
  new_bits = with_taps[..count].sum() + without_taps[count..].sum() + curve.bits()
  if new_bits < bits_by_age(jumps, current).sum() { curve } else { none }
}

// Until the curve is known, the search codes the middle of a jump as brief stretches, and its start
// as spikes at the end of the stretch before. So this looks past both.
inline fn find_jumps(block: Block, stretches: [Priced]) -> List<Jumps> {
  require stretches.size <= max_samples
  claim every jumps in result { jumps.are_in_block() }

  var settled = List.filled(stretches.size + 1, u16(0)), settled_count = 0
  for at, one in stretches {
    invariant every i in 0..settled_count {
      settled[i] < at and stretches[settled[i]].stretch.size() > max_taps
    }

    settled[settled_count] = u16(at)
    settled_count += Int(one.stretch.size() > max_taps)
  }

  // Each pair is stored, and then counted only if it's close, which needs no branch.
  var all = List.filled(settled_count / row_size + 1, Jumps {}), count = 0
  for at in 1..settled_count {
    invariant 0 <= count < at, every each in all { each.are_in_block() }

    (before, after) = (stretches[settled[at - 1]].stretch, stretches[settled[at]].stretch)
    start = departure(block, before, after.level)
    edit jumps = all[count >> 4]
    lane = count & (row_size - 1)
    (jumps.starts[lane], jumps.origins[lane]) = (u32(start), block.before(start))
    (jumps.levels[lane], jumps.shifts[lane]) = (after.level, u32(after.shift))
    count += Int(after.start - before.end <= max_settling)
  }

  all.truncate(count.ceil_div(row_size))
  for index, edit jumps in all {
    invariant every each in all { each.are_in_block() }

    jumps.count = min(count - index * row_size, row_size)
    columns = block.columns(jumps.starts, 0)
    for age in 0..max_taps { jumps.samples[age] = columns[age] }
  }

  all
}

// Returns where the samples at the end of a stretch have clearly left for the next level.
inline fn departure(block: Block, stretch: Stretch, next_level: i32) -> SampleCount {
  require stretch.size() > max_taps

  direction = (Int(next_level) - Int(stretch.level)).sign()
  last = block.row(stretch.end - max_taps)
  var have_stayed: u32 = 0
  for lane in 0..max_taps {
    moved = direction * (Int(last[lane]) - Int(stretch.level))
    have_stayed |= if moved <= 3 << stretch.shift { u32(1) << lane } else { 0 }
  }

  if have_stayed == 0 { stretch.end } else { stretch.end - max_taps + have_stayed.bit_width() }
}

// Fits the taps by least squares, and then repeatedly gives less weight to the jumps that they fit
// badly. Those are the ones with a spike or a brief level in the middle.
inline fn fit_curve(block: Block, all: [Jumps]) -> Curve {
  var parts = [F32(0); max_taps]
  for _ in 0..fitting_rounds {
    var sums = [F32(0); max_taps], total: F32 = 0.0
    for jumps in all {
      var heights = [F32(0); row_size], misfits = [F32(0); row_size]
      for lane in 0..row_size {
        heights[lane] = F32(jumps.origins[lane] -% jumps.levels[lane])
      }

      for age in 0..max_taps {
        for lane in 0..row_size {
          error = F32(jumps.samples[age][lane] -% jumps.levels[lane]) - parts[age] * heights[lane]
          misfits[lane] += error * error
        }
      }

      var weights = [F32(0); row_size], moments = [F32(0); row_size]
      for lane in 0..row_size {
        expected_error = rows.power_of_two(jumps.shifts[lane]) + tolerance * heights[lane].abs()
        weights[lane] =
          heights[lane] / (misfits[lane] + F32(max_taps) * expected_error * expected_error)
        moments[lane] = weights[lane] * heights[lane]
      }

      for lane in 0..jumps.count {
        row = block.row(jumps.starts[lane])
        (weight, level) = (weights[lane], jumps.levels[lane])
        for age in 0..max_taps { sums[age] += weight * F32(row[age] -% level) }
        total += moments[lane]
      }
    }

    if total == 0.0 { break }
    for age in 0..max_taps { parts[age] = sums[age] / total }
  }

  // A part that's out of range isn't settling, and the nearest tap is as good as any.
  var curve = Curve {}
  for age, part in parts {
    curve.taps[age] = i32((part * F32(whole)).round().to_int_clamped(-2 * whole, 2 * whole - 1))
  }

  curve
}

// Returns the bits of all the jumps' first leftovers, of their second ones, and so on.
inline fn bits_by_age(all: [Jumps], curve: Curve) -> [BitCount; max_taps] {
  var totals = [BitCount(0); max_taps]
  for age, tap in curve.taps {
    var sums = [u32(0); row_size]
    for jumps in all {
      for lane in 0..row_size {
        expected = settling.expected(jumps.origins[lane], jumps.levels[lane], tap)
        size = rice.lane_size(rice.fold(jumps.samples[age][lane], expected), jumps.shifts[lane])
        sums[lane] = if u32(lane) < u32(jumps.count) { sums[lane] +% size } else { sums[lane] }
      }
    }

    totals[age] = rows.total(sums)
  }

  totals
}
