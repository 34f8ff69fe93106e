// Reads the format a field at a time. The decoder is proved to read what this does, and
// proofs/parsing.stet proves that this undoes layout.stet. None of it is compiled.

part proofs/parsing

import cursor/low_bits { number_at }
import ./bit_lists { field, has_bits, has_both, is_padded }
import ./block { Block }
import ./layout
import ./levels { Level, Levels, max_levels }
import ./rice { Shift, shift_width }
import ./settling { Curve, max_taps, tap_width, whole }
import ./steps { Codebook, Plan, Stretch }

// Some samples, and the position of the bit after them.
pub spec data Samples { samples: List<i32>, end: Int }

pub spec fn shift_at(bytes: [u8], position: Int) -> Shift {
  number_at(bytes, position, shift_width)
}

// The sample that's `index` into the differences at a position.
pub spec fn summed_sample(bytes: [u8], position: Int, before: i32, index: Int) -> i32 {
  if index < 0 { return before }
  number = rice.nth_number(bytes, position + shift_width, shift_at(bytes, position), index)
  rice.unfold(number, summed_sample(bytes, position, before, index - 1))
}

pub spec fn differences(bytes: [u8], position: Int, before: i32, count: Int) -> Samples {
  Samples {
    samples: range_list(0, count).map(index => summed_sample(bytes, position, before, index)),
    end: rice.codes_end(bytes, position + shift_width, shift_at(bytes, position), count),
  }
}

pub spec fn is_set(bytes: [u8], position: Int) -> Bool { number_at(bytes, position, 1) == 1 }

// The curve that has the `count` taps at a position.
pub spec fn taps(bytes: [u8], position: Int, count: Int) -> Curve {
  require 0 <= count <= max_taps

  if count == 0 { return Curve {} }
  var found = taps(bytes, position, count - 1)
  found.taps[count - 1] =
    i32(number_at(bytes, position + tap_width * (count - 1), tap_width) - 2 * whole)
  found
}

// Each of these returns what it read and where that ends, or none if a field is out of range.
pub spec fn curve_at(bytes: [u8], position: Int) -> (Curve, Int)? {
  count = number_at(bytes, position, 4)
  if count > max_taps { return none }
  (taps(bytes, position + 4, count), position + 4 + tap_width * count)
}

pub spec fn entries(bytes: [u8], position: Int, jump_shift: Shift, count: Int) -> ([Level], Int) {
  require count >= 0
  claim result.0.size == count

  if count == 0 { return ([], position) }
  (earlier, at) = entries(bytes, position, jump_shift, count - 1)
  (number, size) = rice.code_at(bytes, at, jump_shift)
  value = rice.unfold(number, if count == 1 { 0 } else { earlier[count - 2].value })
  (earlier + [Level { value, shift: shift_at(bytes, at + size) }], at + size + shift_width)
}

pub spec fn levels_at(bytes: [u8], position: Int, jump_shift: Shift) -> (Levels, Int)? {
  count = number_at(bytes, position, 5)
  if count > max_levels { return none }
  (known, end) = entries(bytes, position + 5, jump_shift, count)
  (known, end)
}

pub spec fn codebook_at(bytes: [u8], position: Int, previous: Codebook) -> (Codebook, Int)? {
  length_shift = shift_at(bytes, position)
  jump_shift = shift_at(bytes, position + shift_width)
  usual_shift = shift_at(bytes, position + 2 * shift_width)
  flag = position + 3 * shift_width
  (curve, middle) = if is_set(bytes, flag) {
    try curve_at(bytes, flag + 1)
  } else {
    (previous.curve, flag + 1)
  }

  (known, end) = if is_set(bytes, middle) {
    try levels_at(bytes, middle + 1, jump_shift)
  } else {
    (previous.levels, middle + 1)
  }

  (Codebook { length_shift, jump_shift, usual_shift, curve, levels: known }, end)
}

pub spec fn level_at(bytes: [u8], position: Int, codebook: Codebook, origin: i32) -> (Level, Int)? {
  count = codebook.levels.size
  if count > 0 and is_set(bytes, position) {
    width = levels.index_width(count)
    return (try codebook.levels.get(number_at(bytes, position + 1, width)), position + 1 + width)
  }

  start = position + Int(count > 0)
  (jump, jump_size) = rice.code_at(bytes, start, codebook.jump_shift)
  (change, change_size) = rice.code_at(bytes, start + jump_size, 0)
  shift = rice.unfold(change, i32(codebook.usual_shift))
  if shift < 0 or shift > 31 { return none }
  (Level { value: rice.unfold(jump, origin), shift: Int(shift) }, start + jump_size + change_size)
}

// A stretch's samples, from the leftovers at a position.
pub spec fn settled(
  bytes: [u8],
  position: Int,
  curve: Curve,
  origin: i32,
  level: Level,
  count: Int,
) -> [i32] {
  claim result.size == max(count, 0)

  range_list(0, count).map(age => {
    expected = settling.expected(origin, level.value, curve.tap(age))
    rice.unfold(rice.nth_number(bytes, position, level.shift, age), expected)
  })
}

pub spec fn stretch_at(bytes: [u8], position: Int, codebook: Codebook, origin: i32) -> Samples? {
  opaque

  claim if result is some(found) { 0 < found.samples.size <= found.end - position }

  (length, length_size) = rice.code_at(bytes, position, codebook.length_shift)
  (level, start) = try level_at(bytes, position + length_size, codebook, origin)
  Samples {
    samples: settled(bytes, start, codebook.curve, origin, level, length + 1),
    end: rice.codes_end(bytes, start, level.shift, length + 1),
  }
}

// The stretches have to cover just `count` samples.
pub spec fn stretches_at(
  bytes: [u8],
  position: Int,
  codebook: Codebook,
  origin: i32,
  count: Int,
) -> Samples? {
  decreases count
  claim if result is some(found) { found.samples.size == max(count, 0) <= found.end - position }

  if count <= 0 { return Samples { samples: [], end: position } }
  first = try stretch_at(bytes, position, codebook, origin)
  size = first.samples.size
  if size > count { return none }
  rest = try stretches_at(bytes, first.end, codebook, first.samples[size - 1], count - size)
  Samples { samples: first.samples + rest.samples, end: rest.end }
}

// A block's samples, and the codebook that it leaves for the next.
pub spec data Payload { samples: List<i32>, codebook: Codebook }

pub spec fn payload(bytes: [u8], count: Int, previous: Codebook, last_sample: i32?) -> Payload? {
  opaque

  // Every sample takes at least one bit.
  claim if result is some(found) { found.samples.size == max(count, 0) <= 8 * bytes.size }

  before = last_sample else i32.wrap(number_at(bytes, 0, 32))
  flag = if last_sample is none { 32 } else { 0 }
  if is_set(bytes, flag) {
    (codebook, start) = try codebook_at(bytes, flag + 1, previous)
    found = try stretches_at(bytes, start, codebook, before, count)
    if rice.ends_at(bytes, found.end) { Payload { samples: found.samples, codebook } } else { none }
  } else {
    found = differences(bytes, flag + 1, before, count)
    if rice.ends_at(bytes, found.end) {
      Payload { samples: found.samples, codebook: previous }
    } else {
      none
    }
  }
}
