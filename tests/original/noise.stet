// Estimates how noisy each part of a block is, before its steps are known.
//
// It takes the smallest of every three differences in a row, which passes over a jump or a spike,
// and averages their widths in bits, so that what does get through counts for little however tall
// it is.

import ./block { Block }
import ./rice

pub const part_size = 16

// An estimate from two parts is off by about half a bit. Unless it's further than this from the
// whole block's, the block's is the better one.
const max_scatter: F32 = 1.0

// Each estimate is a Rice divisor, which hasn't been rounded to a power of two.
pub data Noise {
  typical: F32,
  ahead: List<F32>,  // For the stretches that start in each part, from the two parts after it.
}

pub simd fn Noise.of(block: Block) -> Noise {
  widths = List.filled_by(max(block.size - 2, 0) / part_size, i => mean_width(block, i * part_size))

  // A block of under 18 samples gives too little to go on, and the search learns the noise anyway.
  overall = if widths.is_empty() { 2.0 } else { widths.sum() / F32(widths.size) }
  typical = divisor_for(overall)
  ahead = List.filled_by(block.size.ceil_div(part_size), i => {
    near = widths.first_items(i + 3).last_items(2)
    local = if near.is_empty() { overall } else { near.sum() / F32(near.size) }
    if (local - overall).abs() > max_scatter { divisor_for(local) } else { typical }
  })

  Noise { typical, ahead }
}

// The constants were measured on rounded Gaussian noise.
fn divisor_for(width: F32) -> F32 { max(1.27 * width.exp2() - 0.8, 1.0) }

inline fn mean_width(block: Block, start: Int) -> F32 {
  require 0 <= start, start + part_size + 2 <= block.size

  var total: u32 = 0
  for at in start..start + part_size {
    smallest = min(min(difference(block, at), difference(block, at + 1)), difference(block, at + 2))
    total += u32(32 - smallest.leading_zeros())
  }

  F32(total) / F32(part_size)
}

inline fn difference(block: Block, at: Int) -> u32 {
  rice.fold(block.before(at + 1), block.before(at))
}
