// The bits that FORMAT.md gives to each part of a block. The encoder is proved to write these, and
// to count them exactly. None of this is compiled.

import ./bit_lists { field }
import ./rice { Shift, shift_width }

// The folded change at each sample.
pub spec fn changes(before: i32, samples: [i32]) -> [u32] {
  claim result.size == samples.size

  range_list(0, samples.size).map(at => {
    rice.fold(samples[at], if at == 0 { before } else { samples[at - 1] })
  })
}

pub spec fn differences(before: i32, samples: [i32], shift: Shift) -> [Bool] {
  field(u64(shift), shift_width) + rice.codes(changes(before, samples), shift)
}
