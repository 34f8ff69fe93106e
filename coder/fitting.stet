// Finds the level and the shift that code one stretch in the fewest bits.

import cpu/simd512
import ./block { Block }
import ./rice { Shift, escape_quotient }
import ./rows
import ./settling { max_taps }
import ./steps { Stretch }
import ./tariff { Priced, Tariff }

// Improves on a guess, and never returns anything larger than it.
pub simd fn fit(block: Block, prices: Tariff, guess: Stretch) -> Priced {
  claim result.spans(guess), result.is_exact(block, prices.codebook)
  claim never panics
  claim terminates

  simd512.enable()
  improve(block, prices, prices.price(block, guess))
}

pub simd fn improve(block: Block, prices: Tariff, guess: Priced) -> Priced {
  claim result.spans(guess.stretch), result.is_exact(block, prices.codebook)
  proved require guess.is_exact(block, prices.codebook)
  claim never panics
  claim terminates

  simd512.enable()
  var best = with_best_shift(block, prices, guess)
  loop {
    decreases best.bits

    level = center(block, prices, best.stretch)
    if level == best.stretch.level { return best }

    // A level that's off can make the best divisor twice its folded error. A smaller move than that
    // is small beside the noise, so it's the last, and won't change the shift.
    is_far = 2 * Int(rice.fold(level, best.stretch.level)) >= 1 << best.stretch.shift
    var moved = prices.price(block, Stretch { ..best.stretch, level })
    if is_far { moved = with_best_shift(block, prices, moved) }
    if moved.bits >= best.bits { return best }
    if not is_far { return moved }
    best = moved
  }
}

inline fn with_best_shift(block: Block, prices: Tariff, start: Priced) -> Priced {
  proved require start.is_exact(block, prices.codebook)
  claim result.spans(start.stretch), result.is_exact(block, prices.codebook)

  var best = start
  stretch = start.stretch
  least_header = prices.least_header_bits(stretch.size())
  for shift in stretch.shift + 1..1 << rice.shift_width {
    // Each code is longer than its shift, so no larger shift can do better.
    if least_header + stretch.size() * (shift + 1) >= best.bits { break }
    wider = prices.price(block, Stretch { ..stretch, shift })
    if wider.bits < best.bits {
      best = wider
    } else if wider.bits < stretch.size() * (shift + escape_quotient) {
      // While most codes are escapes, the size stays flat, so only now is the best shift behind us.
      break
    }
  }

  if best.bits < start.bits { return best }
  for shift in reverse 0..stretch.shift {
    narrower = prices.price(block, Stretch { ..stretch, shift })
    if narrower.bits > best.bits { break }
    best = narrower  // A tie goes to the narrower shift, which gives a spike less reach.
  }

  best
}

// Returns the level that fits a stretch by least squares, with each leftover held to the size of an
// escape so that a spike can't drag it away.
inline fn center(block: Block, prices: Tariff, stretch: Stretch) -> i32 {
  origin = block.before(stretch.start)
  var expected = [i32(0); max_taps], gains = copy prices.gains
  var pulls = [F32(0); max_taps], weights = [F32(0); max_taps]
  for lane in 0..max_taps {
    expected[lane] = settling.expected(origin, stretch.level, prices.taps[lane])
  }

  for at in stretch.start..stretch.end by max_taps {
    row = block.row(at)
    left = u32(stretch.end - at)
    for lane in 0..max_taps {
      gain = if u32(lane) < left { gains[lane] } else { 0.0 }
      pulls[lane] += gain * held(row[lane] -% expected[lane], u32(stretch.shift))
      weights[lane] += gain * gain
      expected[lane] = stretch.level
      gains[lane] = 1.0
    }
  }

  pulled(stretch.level, u32(stretch.shift), pulls.sum(), weights.sum())
}

// Holds a leftover to the size of an escape.
pub inline fn held(leftover: i32, shift: u32) -> F32 {
  reach = F32(escape_quotient / 2) * rows.power_of_two(shift)
  below = if F32(leftover) < reach { F32(leftover) } else { reach }
  if below > -reach { below } else { -reach }
}

// Moves a level by the weighted mean of its leftovers.
pub inline fn pulled(level: i32, shift: u32, pull: F32, weight: F32) -> i32 {
  // Folding makes -1 as cheap as 0, so the best level is a little above the mean.
  lean: F32 = if shift == 0 { 0.25 } else { 0.5 }
  moved = level +% i32.wrap((pull / weight + lean + 0.5).floor().to_int_clamped())

  // A stretch that ends before its curve has moved says nothing about its level.
  if weight == 0.0 { level } else { moved }
}
