// Finds the level and the shift that code one stretch in the fewest bits.

import ./block { Block, row_size }
import ./rice { Shift, escape_quotient }
import ./settling { Curve }
import ./steps { Codebook, Stretch }

// A stretch with its exact size under some codebook.
pub data Priced { stretch: Stretch, bits: Int }

pub inline fn price(block: Block, codebook: Codebook, stretch: Stretch) -> Priced {
  Priced { stretch, bits: codebook.stretch_bits(block, stretch) }
}

// Improves on a guess, and never returns anything larger than it.
pub simd fn fit(block: Block, codebook: Codebook, guess: Stretch) -> Priced {
  improve(block, codebook, price(block, codebook, guess))
}

pub simd fn improve(block: Block, codebook: Codebook, guess: Priced) -> Priced {
  var best = with_best_shift(block, codebook, guess)
  loop {
    level = center(block, codebook.curve, best.stretch)
    if level == best.stretch.level { return best }

    // A level that's off can make the best divisor twice its folded error. A smaller move than that
    // is small beside the noise, so it's the last, and won't change the shift.
    is_far = 2 * Int(rice.fold(level, best.stretch.level)) >= 1 << best.stretch.shift
    var moved = price(block, codebook, Stretch { ..best.stretch, level })
    if is_far { moved = with_best_shift(block, codebook, moved) }
    if moved.bits >= best.bits { return best }
    if not is_far { return moved }
    best = moved
  }
}

inline fn with_best_shift(block: Block, codebook: Codebook, start: Priced) -> Priced {
  var best = start
  stretch = start.stretch
  for shift in stretch.shift + 1..1 << rice.shift_width {
    wider = price(block, codebook, Stretch { ..stretch, shift })
    if wider.bits < best.bits {
      best = wider
    } else if wider.bits < stretch.size() * (shift + escape_quotient) {
      // While most codes are escapes, the size stays flat, so only now is the best shift behind us.
      break
    }
  }

  if best.bits < start.bits { return best }
  for shift in reverse 0..stretch.shift {
    narrower = price(block, codebook, Stretch { ..stretch, shift })
    if narrower.bits > best.bits { break }
    best = narrower  // A tie goes to the narrower shift, which gives a spike less reach.
  }

  best
}

// Returns the level that fits a stretch by least squares, with each leftover held to the size of an
// escape so that a spike can't drag it away.
inline fn center(block: Block, curve: Curve, stretch: Stretch) -> i32 {
  reach = F32((escape_quotient / 2) << stretch.shift)
  var expected = curve.expected_row(block.before(stretch.start), stretch.level)
  var gains = [F32(0); row_size], pulls = [F32(0); row_size], weights = [F32(0); row_size]
  for lane in 0..row_size { gains[lane] = curve.gain(lane) }
  for at in stretch.start..stretch.end by row_size {
    row = block.row(at)
    left = u32(stretch.end - at)
    for lane in 0..row_size {
      gain = if u32(lane) < left { gains[lane] } else { 0.0 }
      pulls[lane] += gain * F32(row[lane] -% expected[lane]).clamp(-reach, reach)
      weights[lane] += gain * gain
      expected[lane] = stretch.level
      gains[lane] = 1.0
    }
  }

  // A stretch that ends before its curve has moved says nothing about its level.
  weight = weights.sum()
  if weight == 0.0 { return stretch.level }

  // Folding makes -1 as cheap as 0, so the best level is a little above the mean.
  lean: F32 = if stretch.shift == 0 { 0.25 } else { 0.5 }
  stretch.level +% i32.wrap((pulls.sum() / weight + lean + 0.5).floor().to_int_clamped())
}
