// Learns the settling curve from the jumps in a block.

import ./block { Block }
import ./frames { SampleCount }
import ./rice { Shift }
import ./settling { Curve, max_taps, whole }
import ./steps { Stretch }

const fitting_rounds = 8

// The most samples that a jump may take to reach its level. A tall one's tail stands out from the
// noise well after the last tap, and its first samples are still worth learning.
const max_settling = 2 * max_taps

// No jump is taken to follow the curve more closely than this part of its height, so that a huge
// one can't outvote the rest.
const tolerance: F32 = 0.02

// A move from one settled stretch to the next. The curve would begin at `start`.
data Jump { start: SampleCount, level: i32, shift: Shift }

// Returns a curve that looks as if it would save more bits than it takes to send, if there is one.
pub simd fn better_curve(block: Block, current: Curve, stretches: [Stretch]) -> Curve? {
  jumps = find_jumps(block, stretches)
  if jumps.is_empty() { return none }

  var curve = fit_curve(block, jumps)
  with_taps = bits_by_age(block, jumps, curve)
  without_taps = bits_by_age(block, jumps, Curve {})

  // Keep as many taps as pay for themselves.
  var count = 0, saved = 0, most_saved = 0
  for age in 0..max_taps {
    saved += without_taps[age] - with_taps[age] - settling.tap_width
    if saved > most_saved { (count, most_saved) = (age + 1, saved) }
  }

  for age in count..max_taps { curve.taps[age] = 0 }
  new_bits = with_taps[..count].sum() + without_taps[count..].sum() + curve.bits()
  if new_bits < bits_by_age(block, jumps, current).sum() { curve } else { none }
}

// Until the curve is known, the search codes the middle of a jump as brief stretches, and its start
// as spikes at the end of the stretch before. So this looks past both.
fn find_jumps(block: Block, stretches: [Stretch]) -> List<Jump> {
  var jumps = List<Jump>(), last_settled: Stretch? = none
  for stretch in stretches {
    if stretch.size() <= max_taps { continue }
    if last_settled is some(before) and stretch.start - before.end <= max_settling {
      start = departure(block, before, stretch.level)
      jumps.push(Jump { start, level: stretch.level, shift: stretch.shift })
    }

    last_settled = stretch
  }

  jumps
}

// Returns where the samples at the end of a stretch have clearly left for the next level.
fn departure(block: Block, stretch: Stretch, next_level: i32) -> SampleCount {
  require stretch.size() > max_taps

  direction = (Int(next_level) - Int(stretch.level)).sign()
  for start in reverse stretch.end - max_taps + 1..=stretch.end {
    moved = direction * (Int(block.before(start)) - Int(stretch.level))
    if moved <= 3 << stretch.shift { return start }
  }

  stretch.end
}

// Fits the taps by least squares, and then repeatedly gives less weight to the jumps that they fit
// badly. Those are the ones with a spike or a brief level in the middle.
inline fn fit_curve(block: Block, jumps: [Jump]) -> Curve {
  var parts = [F32(0); max_taps]
  for _ in 0..fitting_rounds {
    var sums = [F32(0); max_taps], total: F32 = 0.0
    for jump in jumps {
      height = F32(block.before(jump.start) -% jump.level)
      row = block.row(jump.start)
      var remaining = [F32(0); max_taps], misfits = [F32(0); max_taps]
      for age in 0..max_taps {
        remaining[age] = F32(row[age] -% jump.level)
        error = remaining[age] - parts[age] * height
        misfits[age] = error * error
      }

      expected_error = F32(1 << jump.shift) + tolerance * height.abs()
      weight = height / (misfits.sum() + F32(max_taps) * expected_error * expected_error)
      for age in 0..max_taps { sums[age] += weight * remaining[age] }
      total += weight * height
    }

    if total == 0.0 { break }
    for age in 0..max_taps { parts[age] = sums[age] / total }
  }

  // A part that's out of range isn't settling, and the nearest tap is as good as any.
  var curve = Curve {}
  for age, part in parts {
    curve.taps[age] = i32((part * F32(whole)).round().to_int_clamped(-2 * whole, 2 * whole - 1))
  }

  curve
}

// Returns the bits of all the jumps' first leftovers, of their second ones, and so on.
inline fn bits_by_age(block: Block, jumps: [Jump], curve: Curve) -> [Int; max_taps] {
  var totals = [0; max_taps]
  for jump in jumps {
    row = block.row(jump.start)
    expected = curve.expected_row(block.before(jump.start), jump.level)
    for age in 0..max_taps {
      totals[age] += rice.code_size(rice.fold(row[age], expected[age]), jump.shift)
    }
  }

  totals
}
