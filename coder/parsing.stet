// Reads the format a field at a time. The decoder is proved to read what this does, and
// proofs/parsing.stet proves that this undoes layout.stet. None of it is compiled.

part proofs/parsing

import cursor/low_bits { number_at }
import ./bit_lists { field, has_bits, has_both }
import ./layout
import ./rice { Shift, shift_width }

// Some samples, and the position of the bit after them.
pub spec data Samples { samples: List<i32>, end: Int }

pub spec fn shift_at(bytes: [u8], position: Int) -> Shift {
  number_at(bytes, position, shift_width)
}

// The sample that's `index` into the differences at a position.
pub spec fn summed_sample(bytes: [u8], position: Int, before: i32, index: Int) -> i32 {
  if index < 0 { return before }
  number = rice.nth_number(bytes, position + shift_width, shift_at(bytes, position), index)
  rice.unfold(number, summed_sample(bytes, position, before, index - 1))
}

pub spec fn differences(bytes: [u8], position: Int, before: i32, count: Int) -> Samples {
  Samples {
    samples: range_list(0, count).map(index => summed_sample(bytes, position, before, index)),
    end: rice.codes_end(bytes, position + shift_width, shift_at(bytes, position), count),
  }
}
