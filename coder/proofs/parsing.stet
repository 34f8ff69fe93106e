part of parsing

// A payload of differences is read as the samples that it was made from.
pub proof fn plain_payload_reads_back(
  bytes: [u8],
  block: Block,
  shift: Shift,
  previous: Codebook,
  last_sample: i32?,
) {
  spec before = block.sample(-1)
  spec head = layout.opening(last_sample, before, false)
  spec body = layout.differences(before, block.samples(), shift)

  require last_sample is none or last_sample == before, is_padded(bytes, head + body)

  claim payload(bytes, block.size, previous, last_sample)
    == Payload { samples: block.samples(), codebook: previous }

  opening_reads_back(bytes, last_sample, before, false, body)
  differences_read_back(bytes, head.size, before, block.samples(), shift)
}

// So is a payload of steps, by any plan that covers the block.
pub proof fn stepped_payload_reads_back(bytes: [u8], block: Block, plan: Plan, last_sample: i32?) {
  spec before = block.sample(-1)
  spec head = layout.opening(last_sample, before, true)

  require last_sample is none or last_sample == before
  require steps.cover(plan.stretches, 0, block.size), is_padded(bytes, head + plan.coded(block))

  claim payload(bytes, block.size, plan.previous, last_sample)
    == Payload { samples: block.samples(), codebook: plan.codebook }

  book = layout.codebook_fields(plan.codebook, plan.previous)
  opening_reads_back(bytes, last_sample, before, true, plan.coded(block))
  codebook_reads_back(bytes, head.size, plan.codebook, plan.previous)
  stretches_read_back(bytes, head.size + book.size, block, plan.codebook, plan.stretches, 0)
}

proof fn opening_reads_back(
  bytes: [u8],
  last_sample: i32?,
  before: i32,
  has_steps: Bool,
  body: [Bool],
) {
  spec head = layout.opening(last_sample, before, has_steps)

  require has_bits(bytes, 0, head + body)

  claim if last_sample is none { i32.wrap(number_at(bytes, 0, 32)) == before }
  claim is_set(bytes, head.size - 1) == has_steps, has_bits(bytes, head.size, body)

  if last_sample is none {
    first_field(bytes, 0, u64(u32.wrap(before)), 32, field(u64(has_steps), 1) + body)
  }
}

proof fn differences_read_back(
  bytes: [u8],
  position: Int,
  before: i32,
  samples: [i32],
  shift: Shift,
) {
  spec bits = layout.differences(before, samples, shift)

  require has_bits(bytes, position, bits)

  claim differences(bytes, position, before, samples.size)
    == Samples { samples, end: position + bits.size }

  numbers = layout.changes(before, samples)
  bit_lists.field_reads_back(bytes, position, u64(shift), shift_width)
  rice.series_reads_back(bytes, position + shift_width, numbers, shift)
  prove every at in 0..samples.size { summed_sample(bytes, position, before, at) == samples[at] }
}

// Reads a field that has more bits after it.
proof fn first_field(bytes: [u8], position: Int, value: u64, width: Int, rest: [Bool]) {
  require 0 <= width < 64,
    value >> width == 0,
    has_bits(bytes, position, field(value, width) + rest)
  claim number_at(bytes, position, width) == value, has_bits(bytes, position + width, rest)

  bit_lists.field_reads_back(bytes, position, value, width)
}

proof fn first_code(bytes: [u8], position: Int, number: u32, shift: Shift, rest: [Bool]) {
  spec size = rice.code_size(number, shift)

  require has_bits(bytes, position, rice.code(number, shift) + rest)

  claim rice.code_at(bytes, position, shift) == (number, size),
    has_bits(bytes, position + size, rest)

  rice.code_reads_back(bytes, position, number, shift)
}

proof fn taps_read_back(bytes: [u8], position: Int, curve: Curve, count: Int) {
  require 0 <= count <= max_taps, has_bits(bytes, position, layout.tap_fields(curve, count))
  decreases count
  claim every age in 0..max_taps {
    taps(bytes, position, count).taps[age] == if age < count { curve.taps[age] } else { 0 }
  }

  if count > 0 {
    last = u64(curve.tap(count - 1) + 2 * whole)
    taps_read_back(bytes, position, curve, count - 1)
    bit_lists.field_reads_back(bytes, position + tap_width * (count - 1), last, tap_width)
  }
}

proof fn curve_reads_back(bytes: [u8], position: Int, curve: Curve) {
  require has_bits(bytes, position, layout.curve_fields(curve))
  claim curve_at(bytes, position) == (curve, position + layout.curve_fields(curve).size)

  count = curve.tap_count()
  first_field(bytes, position, u64(count), 4, layout.tap_fields(curve, count))
  taps_read_back(bytes, position + 4, curve, count)
}

proof fn entries_read_back(
  bytes: [u8],
  position: Int,
  known: Levels,
  jump_shift: Shift,
  count: Int,
) {
  require 0 <= count <= known.size

  spec bits = layout.entry_fields(known, jump_shift, count)

  require has_bits(bytes, position, bits)
  decreases count

  claim entries(bytes, position, jump_shift, count).0 == known[..count]
  claim entries(bytes, position, jump_shift, count).1 == position + bits.size

  if count > 0 {
    (level, earlier) = (known[count - 1], layout.entry_fields(known, jump_shift, count - 1))
    number = rice.fold(level.value, if count == 1 { 0 } else { known[count - 2].value })
    shift = field(u64(level.shift), shift_width)
    entries_read_back(bytes, position, known, jump_shift, count - 1)
    first_code(bytes, position + earlier.size, number, jump_shift, shift)
    bit_lists.field_reads_back(
      bytes,
      position + bits.size - shift_width,
      u64(level.shift),
      shift_width,
    )
  }
}

proof fn levels_read_back(bytes: [u8], position: Int, known: Levels, jump_shift: Shift) {
  spec bits = layout.levels_fields(known, jump_shift)

  require has_bits(bytes, position, bits)

  claim levels_at(bytes, position, jump_shift) == (known, position + bits.size)

  first_field(
    bytes,
    position,
    u64(known.size),
    5,
    layout.entry_fields(known, jump_shift, known.size),
  )
  entries_read_back(bytes, position + 5, known, jump_shift, known.size)
}

proof fn update_reads_back(bytes: [u8], position: Int, has_changed: Bool, fields: [Bool]) {
  require has_bits(bytes, position, layout.update(has_changed, fields))
  claim is_set(bytes, position) == has_changed
  claim if has_changed { has_bits(bytes, position + 1, fields) }
}

proof fn codebook_reads_back(bytes: [u8], position: Int, codebook: Codebook, previous: Codebook) {
  spec bits = layout.codebook_fields(codebook, previous)

  require has_bits(bytes, position, bits)

  claim codebook_at(bytes, position, previous) == (codebook, position + bits.size)

  (curve, known) = (
    layout.curve_fields(codebook.curve),
    layout.levels_fields(codebook.levels, codebook.jump_shift),
  )
  (is_new_curve, are_new_levels) =
    (codebook.curve != previous.curve, codebook.levels != previous.levels)
  updates = layout.update(is_new_curve, curve) + layout.update(are_new_levels, known)
  from_usual = field(u64(codebook.usual_shift), shift_width) + updates
  from_jump = field(u64(codebook.jump_shift), shift_width) + from_usual
  first_field(bytes, position, u64(codebook.length_shift), shift_width, from_jump)
  first_field(bytes, position + 5, u64(codebook.jump_shift), shift_width, from_usual)
  first_field(bytes, position + 10, u64(codebook.usual_shift), shift_width, updates)

  middle = position + 15 + layout.update(is_new_curve, curve).size
  update_reads_back(bytes, position + 15, is_new_curve, curve)
  update_reads_back(bytes, middle, are_new_levels, known)
  if is_new_curve { curve_reads_back(bytes, position + 16, codebook.curve) }
  if are_new_levels {
    levels_read_back(bytes, middle + 1, codebook.levels, codebook.jump_shift)
  }
}

proof fn level_reads_back(
  bytes: [u8],
  position: Int,
  codebook: Codebook,
  origin: i32,
  level: Level,
) {
  spec bits = layout.level_fields(codebook, origin, level)

  require has_bits(bytes, position, bits)

  claim level_at(bytes, position, codebook, origin) == (level, position + bits.size)

  if codebook.levels.find(level) is some(index) {
    width = levels.index_width(codebook.levels.size)
    first_field(bytes, position, 1, 1, field(u64(index), width))
    bit_lists.field_reads_back(bytes, position + 1, u64(index), width)
  } else {
    flag_width = Int(codebook.levels.size > 0)
    (jump, change) =
      (rice.fold(level.value, origin), rice.fold(i32(level.shift), i32(codebook.usual_shift)))
    first_field(
      bytes,
      position,
      0,
      flag_width,
      rice.code(jump, codebook.jump_shift) + rice.code(change, 0),
    )
    first_code(bytes, position + flag_width, jump, codebook.jump_shift, rice.code(change, 0))
    rice.code_reads_back(
      bytes,
      position + flag_width + rice.code_size(jump, codebook.jump_shift),
      change,
      0,
    )
  }
}

proof fn stretch_reads_back(
  bytes: [u8],
  position: Int,
  block: Block,
  codebook: Codebook,
  stretch: Stretch,
) {
  spec bits = layout.stretch_fields(block, codebook, stretch)

  require stretch.end <= block.size, has_bits(bytes, position, bits)

  claim stretch_at(bytes, position, codebook, block.sample(stretch.start - 1))
    == Samples { samples: block.samples()[stretch.start..stretch.end], end: position + bits.size }

  (origin, level, length) =
    (block.sample(stretch.start - 1), stretch.as_level(), u32(stretch.size() - 1))
  header = layout.level_fields(codebook, origin, level)
  numbers = layout.leftovers(block, codebook.curve, stretch.start, stretch.level, stretch.size())
  middle = position + rice.code_size(length, codebook.length_shift)
  unfold stretch_at(bytes, position, codebook, origin)
  first_code(
    bytes,
    position,
    length,
    codebook.length_shift,
    header + rice.codes(numbers, level.shift),
  )
  has_both(bytes, middle, header, rice.codes(numbers, level.shift))
  level_reads_back(bytes, middle, codebook, origin, level)
  rice.series_reads_back(bytes, middle + header.size, numbers, level.shift)
  prove settled(bytes, middle + header.size, codebook.curve, origin, level, stretch.size())
    == block.samples()[stretch.start..stretch.end]
}

// Wherever bytes have stretches that cover the rest of a block, those samples are read.
proof fn stretches_read_back(
  bytes: [u8],
  position: Int,
  block: Block,
  codebook: Codebook,
  stretches: [Stretch],
  start: Int,
) {
  spec bits = layout.stretches_fields(block, codebook, stretches)

  require 0 <= start <= block.size,
    steps.cover(stretches, start, block.size),
    has_bits(bytes, position, bits)
  decreases stretches.size

  claim stretches_at(bytes, position, codebook, block.sample(start - 1), block.size - start)
    == Samples { samples: block.samples()[start..], end: position + bits.size }

  if stretches.first() is some(first) {
    (own, rest) = (layout.stretch_fields(block, codebook, first), stretches[1..])
    first_stretch_leads(block, codebook, stretches)
    has_both(bytes, position, own, layout.stretches_fields(block, codebook, rest))
    stretch_reads_back(bytes, position, block, codebook, first)
    stretches_read_back(bytes, position + own.size, block, codebook, rest, first.end)
  }
}

proof fn first_stretch_leads(block: Block, codebook: Codebook, stretches: [Stretch]) {
  require stretches.size > 0
  decreases stretches.size
  claim layout.stretches_fields(block, codebook, stretches)
    == layout.stretch_fields(block, codebook, stretches[0])
      + layout.stretches_fields(block, codebook, stretches[1..])

  if stretches.size > 1 {
    first_stretch_leads(block, codebook, stretches[..stretches.size - 1])
  }
}
