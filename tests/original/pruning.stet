// Removes each step that doesn't save more bits than it costs, by an exact count.

import ./block { Block }
import ./fitting { Priced }
import ./steps { Codebook, Stretch }

// Fitting seldom improves on `between` by more than this many bits, and a quarter for each sample.
const fitting_gain = 4

// A stretch's size doesn't depend on its neighbors, so joining some can only change the worth of
// the steps near them. One pass with a stack therefore leaves no step that should go.
pub simd fn prune(block: Block, codebook: Codebook, stretches: [Stretch]) -> List<Stretch> {
  var kept = List<Priced>()
  for stretch in stretches {
    kept.push(fitting.price(block, codebook, stretch))
    loop {
      if kept.last_items(2) is [left, right]
          and join(block, codebook, left, right) is some(joined) {
        kept.truncate(kept.size - 2)
        kept.push(joined)
      } else if kept.last_items(3) is [left, blip, right]
          and run_on(block, codebook, left, right, left.bits + blip.bits + right.bits)
            is some(joined) {
        // The steps into and out of a spike can each need the other, and still not pay as a pair.
        kept.truncate(kept.size - 3)
        kept.push(joined)
      } else {
        break
      }
    }
  }

  kept.map(priced => priced.stretch)
}

// Returns one stretch that's no larger than the two, if one of theirs or a level between will do.
inline fn join(block: Block, codebook: Codebook, left: Priced, right: Priced) -> Priced? {
  apart_bits = left.bits + right.bits
  var middle = fitting.price(block, codebook, between(left.stretch, right.stretch))

  // Most steps are worth far more than fitting could win back, and fitting is slow.
  if middle.bits <= apart_bits + fitting_gain + middle.stretch.size() / 4 {
    middle = fitting.improve(block, codebook, middle)
  }

  if run_on(block, codebook, left, right, min(middle.bits, apart_bits)) is some(side) {
    return side
  }

  if middle.bits <= apart_bits { middle } else { none }
}

// Lets the first or the last of some stretches cover them all, if that takes at most `limit` bits.
inline fn run_on(
  block: Block,
  codebook: Codebook,
  first: Priced,
  last: Priced,
  limit: Int,
) -> Priced? {
  (start, end) = (first.stretch.start, last.stretch.end)
  forward = fitting.price(block, codebook, Stretch { ..first.stretch, end })
  backward = fitting.price(block, codebook, Stretch { ..last.stretch, start })
  best = if forward.bits <= backward.bits { forward } else { backward }
  if best.bits <= limit { best } else { none }
}

// Guesses the level and the shift of two stretches taken as one.
inline fn between(left: Stretch, right: Stretch) -> Stretch {
  size = left.size() + right.size()
  height = Int(right.level) - Int(left.level)
  rise = height * right.size() / size

  // The two levels' distances from their mean add to the noise.
  mean_distance = 2 * rise.abs() * left.size() / size
  shift = max(max(left.shift, right.shift), Int(mean_distance).bit_width() - 1)
  Stretch { start: left.start, end: right.end, level: i32(Int(left.level) + rise), shift }
}
