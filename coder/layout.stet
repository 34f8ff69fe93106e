// The bits that FORMAT.md gives to each part of a block. The encoder is proved to write these, and
// to count them exactly. None of this is compiled.

import ./bit_lists { field }
import ./block { Block }
import ./levels { Level, Levels }
import ./rice { Shift, shift_width }
import ./settling { Curve, tap_width, whole }
import ./steps { Codebook, Stretch }

// The folded change at each sample.
pub spec fn changes(before: i32, samples: [i32]) -> [u32] {
  claim result.size == samples.size

  range_list(0, samples.size).map(at => {
    rice.fold(samples[at], if at == 0 { before } else { samples[at - 1] })
  })
}

pub spec fn differences(before: i32, samples: [i32], shift: Shift) -> [Bool] {
  field(u64(shift), shift_width) + rice.codes(changes(before, samples), shift)
}

// The first `count` taps of a curve.
pub spec fn tap_fields(curve: Curve, count: Int) -> [Bool] {
  claim result.size == tap_width * max(count, 0)

  if count <= 0 { return [] }
  tap_fields(curve, count - 1) + field(u64(curve.tap(count - 1) + 2 * whole), tap_width)
}

pub spec fn curve_fields(curve: Curve) -> [Bool] {
  field(u64(curve.tap_count()), 4) + tap_fields(curve, curve.tap_count())
}

// The first `count` of a codebook's levels.
pub spec fn entry_fields(known: Levels, jump_shift: Shift, count: Int) -> [Bool] {
  require 0 <= count <= known.size
  claim result.size <= 53 * count

  if count == 0 { return [] }
  (level, previous) = (known[count - 1], if count == 1 { 0 } else { known[count - 2].value })
  entry_fields(known, jump_shift, count - 1) + (
    rice.code(rice.fold(level.value, previous), jump_shift) + field(u64(level.shift), shift_width)
  )
}

pub spec fn levels_fields(known: Levels, jump_shift: Shift) -> [Bool] {
  field(u64(known.size), 5) + entry_fields(known, jump_shift, known.size)
}

// A bit for whether something has changed, and if it has, its fields.
pub spec fn update(has_changed: Bool, fields: [Bool]) -> [Bool] {
  field(u64(has_changed), 1) + if has_changed { fields } else { [] }
}

// `previous` is the codebook that the decoder already has.
pub spec fn codebook_fields(codebook: Codebook, previous: Codebook) -> [Bool] {
  field(u64(codebook.length_shift), shift_width)
    + field(u64(codebook.jump_shift), shift_width)
    + field(u64(codebook.usual_shift), shift_width)
    + update(codebook.curve != previous.curve, curve_fields(codebook.curve))
    + update(
      codebook.levels != previous.levels,
      levels_fields(codebook.levels, codebook.jump_shift),
    )
}

// What's left of the sample that's `age` into a stretch, once the curve and the level are taken
// out.
pub spec fn leftover(block: Block, curve: Curve, start: Int, level: i32, age: Int) -> u32 {
  expected = settling.expected(block.sample(start - 1), level, curve.tap(age))
  rice.fold(block.sample(start + age), expected)
}

// The size of the codes of a stretch's first `count` leftovers.
pub spec fn leftovers_size(
  block: Block,
  curve: Curve,
  start: Int,
  level: Level,
  count: Int,
) -> Int {
  claim 0 <= result <= 48 * max(count, 0)

  if count <= 0 { return 0 }
  last = leftover(block, curve, start, level.value, count - 1)
  leftovers_size(block, curve, start, level, count - 1) + rice.code_size(last, level.shift)
}

// The same, if those after the first `seen` had the shortest code.
pub spec fn least_leftovers(
  block: Block,
  curve: Curve,
  start: Int,
  level: Level,
  count: Int,
  seen: Int,
) -> Int {
  leftovers_size(block, curve, start, level, min(seen, count))
    + max(count - seen, 0) * (level.shift + 1)
}

// The size of the fields that give a stretch's level and its shift.
pub spec fn level_size(codebook: Codebook, origin: i32, level: Level) -> Int {
  claim 1 <= result <= 97

  if codebook.levels.has(level) { return 1 + levels.index_width(codebook.levels.size) }
  Int(codebook.levels.size > 0)
    + rice.code_size(rice.fold(level.value, origin), codebook.jump_shift)
    + rice.code_size(rice.fold(i32(level.shift), i32(codebook.usual_shift)), 0)
}

// The size of the samples from `start` up to `end`, as one stretch at a level.
pub spec fn span_size(block: Block, codebook: Codebook, start: Int, end: Int, level: Level) -> Int {
  rice.code_size(u32.wrap(end - start - 1), codebook.length_shift)
    + level_size(codebook, block.sample(start - 1), level)
    + leftovers_size(block, codebook.curve, start, level, end - start)
}

pub spec fn stretch_size(block: Block, codebook: Codebook, stretch: Stretch) -> Int {
  span_size(block, codebook, stretch.start, stretch.end, stretch.as_level())
}

// Whether the steps from one stretch to a later one pay for themselves. `bits` are those of all
// these stretches, and there would be more if either end ran on over the rest.
pub spec fn pays(
  block: Block,
  codebook: Codebook,
  first: Stretch,
  last: Stretch,
  bits: Int,
) -> Bool {
  span_size(block, codebook, first.start, last.end, first.as_level()) > bits
    and span_size(block, codebook, first.start, last.end, last.as_level()) > bits
}

pub spec fn leftovers(block: Block, curve: Curve, start: Int, level: i32, count: Int) -> [u32] {
  range_list(0, count).map(age => leftover(block, curve, start, level, age))
}

// A level that's remembered is always written by its index.
pub spec fn level_fields(codebook: Codebook, origin: i32, level: Level) -> [Bool] {
  claim result.size == level_size(codebook, origin, level)

  if codebook.levels.find(level) is some(index) {
    return field(1, 1) + field(u64(index), levels.index_width(codebook.levels.size))
  }

  field(0, Int(codebook.levels.size > 0))
    + rice.code(rice.fold(level.value, origin), codebook.jump_shift)
    + rice.code(rice.fold(i32(level.shift), i32(codebook.usual_shift)), 0)
}

pub spec fn stretch_fields(block: Block, codebook: Codebook, stretch: Stretch) -> [Bool] {
  opaque

  claim result.size == stretch_size(block, codebook, stretch)

  proof leftovers_have_size(
    block,
    codebook.curve,
    stretch.start,
    stretch.as_level(),
    stretch.size(),
  )

  rice.code(u32(stretch.size() - 1), codebook.length_shift)
    + level_fields(codebook, block.sample(stretch.start - 1), stretch.as_level())
    + rice.codes(
      leftovers(block, codebook.curve, stretch.start, stretch.level, stretch.size()),
      stretch.shift,
    )
}

pub spec fn stretches_fields(block: Block, codebook: Codebook, stretches: [Stretch]) -> [Bool] {
  claim result.size == stretches.sum(stretch => stretch_size(block, codebook, stretch))

  last = stretches.last() else return []
  stretches_fields(block, codebook, stretches[..stretches.size - 1])
    + stretch_fields(block, codebook, last)
}

// What comes before a payload's differences or steps. `before` stands in for the last sample.
pub spec fn opening(last_sample: i32?, before: i32, has_steps: Bool) -> [Bool] {
  (if last_sample is none { field(u64(u32.wrap(before)), 32) } else { [] })
    + field(u64(has_steps), 1)
}

proof fn leftovers_have_size(block: Block, curve: Curve, start: Int, level: Level, count: Int) {
  require count >= 0
  decreases count
  claim rice.total_size(leftovers(block, curve, start, level.value, count), level.shift)
    == leftovers_size(block, curve, start, level, count)

  if count > 0 {
    leftovers_have_size(block, curve, start, level, count - 1)
    prove leftovers(block, curve, start, level.value, count)[..count - 1]
      == leftovers(block, curve, start, level.value, count - 1)
  }
}

pub proof fn entries_grow(known: Levels, jump_shift: Shift, fewer: Int, more: Int) {
  require 0 <= fewer <= more <= known.size
  decreases more
  claim entry_fields(known, jump_shift, fewer).size <= entry_fields(known, jump_shift, more).size

  if fewer < more { entries_grow(known, jump_shift, fewer, more - 1) }
}
