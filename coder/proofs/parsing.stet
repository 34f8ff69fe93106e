part of parsing

pub proof fn differences_read_back(
  bytes: [u8],
  position: Int,
  before: i32,
  samples: [i32],
  shift: Shift,
) {
  spec bits = layout.differences(before, samples, shift)

  require has_bits(bytes, position, bits)

  claim differences(bytes, position, before, samples.size)
    == Samples { samples, end: position + bits.size }

  numbers = layout.changes(before, samples)
  has_both(bytes, position, field(u64(shift), shift_width), rice.codes(numbers, shift))
  bit_lists.field_reads_back(bytes, position, u64(shift), shift_width)
  rice.series_reads_back(bytes, position + shift_width, numbers, shift)
  prove every at in 0..samples.size { summed_sample(bytes, position, before, at) == samples[at] }
}
