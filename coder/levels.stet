// The levels that a signal keeps coming back to. A stretch at one of them only has to say which.

import ./layout
import ./parsing
import ./rice { Shift }

pub const max_levels = 16
const count_width = 5

// The shift is remembered too, since each level has noise of its own.
pub data Level { value: i32, shift: Shift }

pub type LevelCount = Int where 0 <= it <= max_levels
pub type Levels = List<Level> where it.size <= max_levels

// The bits that it takes to say which of `count` levels is meant.
pub fn index_width(count: Int) -> rice.Width {
  require 1 <= count <= max_levels

  (count - 1).bit_width()
}

pub fn bits(levels: Levels, jump_shift: Shift) -> Int {
  claim result == layout.levels_fields(levels, jump_shift).size

  var total = count_width, previous = i32(0)
  for at, level in levels {
    invariant total == count_width + layout.entry_fields(levels, jump_shift, at).size
    invariant previous == if at == 0 { 0 } else { levels[at - 1].value }

    total += rice.code_size(rice.fold(level.value, previous), jump_shift) + rice.shift_width
    previous = level.value
  }

  total
}

pub fn write(levels: Levels, jump_shift: Shift, edit writer: rice.Writer) {
  proved require layout.levels_fields(levels, jump_shift).size <= writer.room()
  claim writer.written == old writer.written + layout.levels_fields(levels, jump_shift)

  writer.put(u64(levels.size), count_width)
  var previous = i32(0)
  spec before = writer.written
  for at, level in levels {
    invariant writer.written == before + layout.entry_fields(levels, jump_shift, at)
    invariant previous == if at == 0 { 0 } else { levels[at - 1].value }

    proof layout.entries_grow(levels, jump_shift, at + 1, levels.size)
    writer.put_code(rice.fold(level.value, previous), jump_shift)
    writer.put(u64(level.shift), rice.shift_width)
    previous = level.value
  }
}

pub fn read(edit reader: rice.Reader, jump_shift: Shift) -> Levels? {
  require reader.position <= 200
  claim reader.position <= 1100
  spec parsed = parsing.levels_at(old reader.bytes, old reader.position, jump_shift)
  claim if result is some(known) { parsed == (known, reader.position) } else { parsed is none }

  count = reader.get(count_width)
  if count > max_levels { return none }

  var levels = List<Level>(), value = i32(0)
  spec start = reader.position
  for at in 0..count {
    invariant reader.position <= 210 + 53 * at
    invariant (levels, reader.position) == parsing.entries(reader.bytes, start, jump_shift, at)
    invariant value == if at == 0 { 0 } else { levels[at - 1].value }

    value = rice.unfold(reader.get_code(jump_shift), value)
    levels.push(Level { value, shift: reader.get(rice.shift_width) })
  }

  levels
}
