// Stores a block as plain differences: a shift, and then a code for each sample's change.

import cpu/simd512
import ./bit_lists { field }
import ./block { Block }
import ./frames { max_samples }
import ./layout
import ./packing { Codes }
import ./parsing
import ./rice { Shift }
import ./rows { row_size }

pub type Differences { numbers: List<u32>, pub readonly shift: Shift, pub readonly bits: Int }
  claim @bits == rice.shift_width + rice.total_size(@numbers, @shift)

// The bits that `write` would write.
pub spec fn Differences.coded(self) -> [Bool] {
  claim result.size == @bits

  field(u64(@shift), rice.shift_width) + rice.codes(@numbers, @shift)
}

pub simd fn Differences.of(block: Block) -> Differences {
  spec before = block.before(0)
  claim result.coded() == layout.differences(before, block.samples(), result.shift)
  claim every other in 0..32 {
    result.bits <= layout.differences(before, block.samples(), other).size
  }

  claim 0 <= result.bits <= rice.shift_width + 48 * max_samples
  claim never panics
  claim terminates

  simd512.enable()
  var numbers = List.filled(block.size, u32(0))
  for at, sample in block.samples() { numbers[at] = rice.fold(sample, block.before(at)) }
  prove numbers == layout.changes(before, block.samples())
  (shift, bits) = rice.best_shift(numbers)
  Differences { numbers, shift, bits: rice.shift_width + bits }
}

pub fn Differences.write(self, edit writer: rice.Writer) {
  proved require @bits <= writer.room()
  claim writer.written == old writer.written + @coded()
  claim never panics
  claim terminates

  writer.put(u64(@shift), rice.shift_width)
  Codes.of(@numbers, @shift).write(edit writer)
}

// `padded` has a row to spare after the samples.
pub simd fn read(edit reader: rice.Reader, before: i32, edit padded: [i32]) {
  require reader.position <= 40, row_size <= padded.size <= max_samples + row_size
  spec size = old padded.size - row_size
  spec parsed = parsing.differences(old reader.bytes, old reader.position, before, size)
  claim padded[..size] == parsed.samples, reader.position == parsed.end

  count = padded.size - row_size
  shift = reader.get(rice.shift_width)
  var windows = List.filled(padded.size, u32(0))
  reader.find_codes(shift, count, edit windows, edit padded)
  for at, edit change in padded[..count] {
    change = rice.unfold(rice.number_in(windows[at], shift, change), 0)
  }

  var previous = before
  spec (bytes, start) = (reader.bytes, old reader.position)
  for at, edit sample in padded[..count] {
    invariant previous == parsing.summed_sample(bytes, start, before, at - 1)
    invariant every i in 0..at { padded[i] == parsing.summed_sample(bytes, start, before, i) }
    invariant every i in at..count {
      padded[i] == rice.unfold(rice.nth_number(bytes, start + rice.shift_width, shift, i), 0)
    }

    previous = previous +% sample
    sample = previous
  }
}
