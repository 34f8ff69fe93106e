// Stores a block as plain differences: a shift, and then a code for each sample's change.

import cpu/simd512
import ./block { Block }
import ./frames { max_samples }
import ./packing { Codes }
import ./rice { Shift }
import ./rows { row_size }

pub type Differences { numbers: List<u32>, shift: Shift, pub readonly bits: Int }

pub simd fn Differences.of(block: Block) -> Differences {
  simd512.enable()
  var numbers = List.filled(block.size, u32(0))
  for at, sample in block.samples() { numbers[at] = rice.fold(sample, block.before(at)) }
  (shift, bits) = rice.best_shift(numbers)
  Differences { numbers, shift, bits: rice.shift_width + bits }
}

pub fn Differences.write(self, edit writer: rice.Writer) {
  writer.put(u64(@shift), rice.shift_width)
  Codes.of(@numbers, @shift).write(edit writer)
}

// `padded` has a row to spare after the samples.
pub simd fn read(edit reader: rice.Reader, before: i32, edit padded: [i32]) {
  require reader.position <= 40, row_size <= padded.size <= max_samples + row_size

  count = padded.size - row_size
  shift = reader.get(rice.shift_width)
  var windows = List.filled(padded.size, u32(0))
  reader.find_codes(shift, count, edit windows, edit padded)
  for at, edit change in padded[..count] {
    change = rice.unfold(rice.number_in(windows[at], shift, change), 0)
  }

  var previous = before
  for edit sample in padded[..count] {
    previous = previous +% sample
    sample = previous
  }
}
