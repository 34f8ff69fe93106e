// The bits that FORMAT.md gives to each part of a block. The encoder is proved to write these, and
// to count them exactly. None of this is compiled.

import ./bit_lists { field }
import ./block { Block }
import ./levels { Level }
import ./rice { Shift, shift_width }
import ./settling { Curve }
import ./steps { Codebook, Stretch }

// The folded change at each sample.
pub spec fn changes(before: i32, samples: [i32]) -> [u32] {
  claim result.size == samples.size

  range_list(0, samples.size).map(at => {
    rice.fold(samples[at], if at == 0 { before } else { samples[at - 1] })
  })
}

pub spec fn differences(before: i32, samples: [i32], shift: Shift) -> [Bool] {
  field(u64(shift), shift_width) + rice.codes(changes(before, samples), shift)
}

// What's left of the sample that's `age` into a stretch, once the curve and the level are taken
// out.
pub spec fn leftover(block: Block, curve: Curve, start: Int, level: i32, age: Int) -> u32 {
  expected = settling.expected(block.sample(start - 1), level, curve.tap(age))
  rice.fold(block.sample(start + age), expected)
}

// The size of the codes of a stretch's first `count` leftovers.
pub spec fn leftovers_size(
  block: Block,
  curve: Curve,
  start: Int,
  level: Level,
  count: Int,
) -> Int {
  claim 0 <= result <= 48 * max(count, 0)

  if count <= 0 { return 0 }
  last = leftover(block, curve, start, level.value, count - 1)
  leftovers_size(block, curve, start, level, count - 1) + rice.code_size(last, level.shift)
}

// The size of the fields that give a stretch's level and its shift.
pub spec fn level_size(codebook: Codebook, origin: i32, level: Level) -> Int {
  claim 1 <= result <= 97

  if codebook.levels.has(level) { return 1 + levels.index_width(codebook.levels.size) }
  Int(codebook.levels.size > 0)
    + rice.code_size(rice.fold(level.value, origin), codebook.jump_shift)
    + rice.code_size(rice.fold(i32(level.shift), i32(codebook.usual_shift)), 0)
}

// The size of the samples from `start` up to `end`, as one stretch at a level.
pub spec fn span_size(block: Block, codebook: Codebook, start: Int, end: Int, level: Level) -> Int {
  rice.code_size(u32.wrap(end - start - 1), codebook.length_shift)
    + level_size(codebook, block.sample(start - 1), level)
    + leftovers_size(block, codebook.curve, start, level, end - start)
}

pub spec fn stretch_size(block: Block, codebook: Codebook, stretch: Stretch) -> Int {
  span_size(block, codebook, stretch.start, stretch.end, stretch.as_level())
}
