// Holds a recording's bytes to rules 1 to 3 of NOTES.md. It counts bits by FORMAT.md alone, so it
// goes on guarding those rules whatever the planner is changed to choose.

import ./plain { Block, Stretch, signed }

// Describes each place where a recording of these samples breaks a rule.
pub fn broken_rules(bytes: [u8], samples: [i32]) -> List<Text> {
  var broken = List<Text>()
  blocks = plain.blocks(bytes)
  if blocks.flat_map(block => block.samples) != samples { broken.push("the samples have changed") }
  for index, block in blocks {
    if block.size > size_as_differences(block) {
      broken.push("block {index} is larger than its differences")
    }

    for at in unpaid_steps(block) { broken.push("block {index}'s step at {at} doesn't pay") }
  }

  broken
}

// The bytes that a block would take as differences, at the best of all the shifts.
fn size_as_differences(block: Block) -> Int {
  var fewest = Int.max_value()
  for shift in 0..32 {
    var bits = 1 + 5
    for at, sample in block.samples { bits += offset_bits(sample, block.sample_before(at), shift) }
    fewest = min(fewest, bits)
  }

  fewest.ceil_div(8)
}

// Leaves out each step, and each two in a row, by letting the stretch on either side run on.
// Returns where that takes no more bits than were written.
fn unpaid_steps(block: Block) -> List<Int> {
  var unpaid = List<Int>()
  for step_count in 1..=2 {
    for at in step_count..block.stretches.size {
      (first, last) = (block.stretches[at - step_count], block.stretches[at])
      written = block.stretches[at - step_count..=at].sum(stretch => stretch.bits)
      if [first, last].any(side => stretch_bits(block, first.start, last.end, side) <= written) {
        unpaid.push(last.start)
      }
    }
  }

  unpaid
}

// The bits of a stretch with the level and the shift of `like`, by its index if it has one.
fn stretch_bits(block: Block, start: Int, end: Int, like: Stretch) -> Int {
  (codebook, origin) = (block.codebook, block.sample_before(start))
  var bits = offset_bits(like.level, origin, codebook.jump_shift)
    + offset_bits(like.shift, codebook.usual_shift, 0)
  if codebook.levels.has((like.level, like.shift)) { bits = codebook.index_width() }
  bits += code_bits(end - start - 1, codebook.length_shift) + Int(codebook.levels.size > 0)
  for age, sample in block.samples[start..end] {
    bits += offset_bits(sample, codebook.expected(origin, like.level, age), like.shift)
  }

  bits
}

fn offset_bits(value: Int, base: Int, shift: Int) -> Int {
  change = signed(value - base)
  code_bits(if change >= 0 { 2 * change } else { -2 * change - 1 }, shift)
}

fn code_bits(number: Int, shift: Int) -> Int {
  if number >> shift < 12 { (number >> shift) + 1 + shift } else { 16 + number.bit_width() }
}
