// Removes each step that doesn't save more bits than it costs, by an exact count.

import ./block { Block }
import ./fitting { Priced }
import ./steps { Codebook, Stretch }

// Fitting seldom improves on `between` by more than this many bits, and a quarter for each sample.
const fitting_gain = 4

// A stretch's size doesn't depend on its neighbors, so joining two can only change the worth of the
// steps on either side. One pass with a stack therefore leaves no step that should go.
pub simd fn prune(block: Block, codebook: Codebook, stretches: [Stretch]) -> List<Stretch> {
  var kept = List<Priced>()
  for stretch in stretches {
    var right = fitting.price(block, codebook, stretch)
    while kept.last() is some(left) {
      apart_bits = left.bits + right.bits
      joined = join(block, codebook, left.stretch, right.stretch, apart_bits)
      if joined.bits > apart_bits { break }
      right = joined
      _ = kept.pop()
    }

    kept.push(right)
  }

  kept.map(priced => priced.stretch)
}

// Returns the cheapest of three ways to do without the step between two stretches: the left one
// runs on, the right one starts early, or a level is fitted between them.
inline fn join(
  block: Block,
  codebook: Codebook,
  left: Stretch,
  right: Stretch,
  apart_bits: Int,
) -> Priced {
  (start, end) = (left.start, right.end)
  var best = fitting.price(block, codebook, between(left, right))

  // Most steps are worth far more than fitting could win back, and fitting is slow.
  if best.bits <= apart_bits + fitting_gain + (end - start) / 4 {
    best = fitting.improve(block, codebook, best)
  }

  for side in [left, right] {
    priced = fitting.price(block, codebook, Stretch { ..side, start, end })
    if priced.bits < best.bits { best = priced }
  }

  best
}

// Guesses the level and the shift of two stretches taken as one.
inline fn between(left: Stretch, right: Stretch) -> Stretch {
  size = left.size() + right.size()
  height = Int(right.level) - Int(left.level)
  rise = height * right.size() / size

  // The two levels' distances from their mean add to the noise.
  mean_distance = 2 * rise.abs() * left.size() / size
  shift = max(max(left.shift, right.shift), Int(mean_distance).bit_width() - 1)
  Stretch { start: left.start, end: right.end, level: i32(Int(left.level) + rise), shift }
}
