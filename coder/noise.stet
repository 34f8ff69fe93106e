// Estimates how noisy each part of a block is, before its steps are known.
//
// It takes the smallest of every three differences in a row, which passes over a jump or a spike,
// and averages their widths in bits, so that what does get through counts for little however tall
// it is.

import cpu/simd512
import ./block { Block }
import ./frames { max_samples }
import ./rice
import ./rows { row_size }

pub const part_size = 16

// The most that the widths of a part's differences can add up to.
const max_width = 32 * part_size

// An estimate from two parts is off by about half a bit. Unless it's further than this from the
// whole block's, the block's is the better one.
const max_scatter: F32 = 1.0

// These are Rice divisors, which haven't been rounded to a power of two.
pub data Noise {
  typical: F32,
  ahead: List<F32>,  // For the stretches that start in each part, from the two parts after it.
}

pub simd fn Noise.of(block: Block) -> Noise {
  claim result.ahead.size == block.size.ceil_div(part_size)
  claim never panics
  claim terminates

  simd512.enable()
  count = max(block.size - 2, 0) / part_size
  var widths = [u32(0); max_samples / part_size], total = 0
  for part in 0..count {
    widths[part] = total_width(block, part * part_size)
    total += widths[part]
  }

  // A block of under 18 samples gives too little to go on, and the search learns the noise anyway.
  overall = if count == 0 { 2.0 } else { F32(total) / F32(part_size) / F32(count) }
  typical = divisor_for(overall)
  var ahead = List.filled(block.size.ceil_div(part_size), typical)
  if count == 0 { return Noise { typical, ahead } }

  // Few parts are far from the block's estimate, so they're picked out a row at a time.
  var near = [u32(0); max_samples / part_size]
  for part in 0..count - 2 { near[part] = widths[part + 1] +% widths[part + 2] }
  near[max(count - 2, 0)..ahead.size].fill(widths[max(count - 2, 0)] + widths[count - 1])
  for first in 0..ahead.size by row_size {
    var means = [F32(0); row_size]
    for lane in 0..row_size {
      means[lane] = F32(i32.wrap(near[first + lane])) / F32(2 * part_size)
    }

    var are_far = rows.mask(lane => (means[lane] - overall).abs() > max_scatter)

    while are_far != 0 {
      part = first + are_far.trailing_zeros()
      if part < ahead.size { ahead[part] = divisors[near[part]] }
      are_far &= are_far - 1
    }
  }

  Noise { typical, ahead }
}

// The constants were measured on rounded Gaussian noise.
fn divisor_for(width: F32) -> F32 { max(1.27 * width.exp2() - 0.8, 1.0) }

// The divisor for each total that the widths of two parts can have.
const divisors: List<F32> =
  List.filled_by(2 * max_width + 1, total => divisor_for(F32(total) / F32(2 * part_size)))

inline fn total_width(block: Block, start: Int) -> u32 {
  require 0 <= start, start + part_size + 2 <= block.size
  claim result <= max_width

  var widths = [u32(0); part_size]
  for lane in 0..part_size {
    at = start + lane
    smallest = min(min(difference(block, at), difference(block, at + 1)), difference(block, at + 2))
    widths[lane] = u32(smallest.bit_width())
  }

  prove every width in widths { width <= 32 }
  rows.total(widths)
}

inline fn difference(block: Block, at: Int) -> u32 {
  rice.fold(block.before(at + 1), block.before(at))
}
