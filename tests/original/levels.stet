// The levels that a signal keeps coming back to. A stretch at one of them only has to say which.

import ./rice { Shift }

pub const max_levels = 16
const count_width = 5

// The shift is remembered too, since each level has noise of its own.
pub data Level { value: i32, shift: Shift }

pub type Levels = List<Level> where it.size <= max_levels

// The bits that it takes to say which of `count` levels is meant.
pub fn index_width(count: Int) -> rice.Width {
  require 1 <= count <= max_levels

  (count - 1).bit_width()
}

pub fn bits(levels: Levels, jump_shift: Shift) -> Int {
  var total = count_width, previous = i32(0)
  for level in levels {
    total += rice.code_size(rice.fold(level.value, previous), jump_shift) + rice.shift_width
    previous = level.value
  }

  total
}

pub fn write(levels: Levels, jump_shift: Shift, edit writer: rice.Writer) {
  writer.put(u64(levels.size), count_width)
  var previous = i32(0)
  for level in levels {
    writer.put_code(rice.fold(level.value, previous), jump_shift)
    writer.put(u64(level.shift), rice.shift_width)
    previous = level.value
  }
}

pub fn read(edit reader: rice.Reader, jump_shift: Shift) -> Levels? {
  count = reader.get(count_width)
  if count > max_levels { return none }

  var levels = List<Level>(), value = i32(0)
  for _ in 0..count {
    value = rice.unfold(reader.get_code(jump_shift), value)
    levels.push(Level { value, shift: reader.get(rice.shift_width) })
  }

  levels
}
