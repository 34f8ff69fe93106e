// Counts the exact bits of a stretch. The planner asks that dozens of times for each one, so a
// codebook is first laid out in rows.

import ./block { Block }
import ./frames { SampleCount }
import ./levels { Level }
import ./rice { Shift }
import ./rows { Counts, Samples, row_size }
import ./settling { Curve, Tap, max_taps }
import ./steps { Codebook, Stretch }

// No level has this shift, so it marks the lanes that have no level.
const no_shift: u32 = 1 << rice.shift_width

pub data Tariff {
  length_shift: Shift,
  jump_shift: Shift,
  usual_shift: Shift,
  taps: [Tap; row_size],  // With zeros after the curve's.
  tap_count: settling.TapCount,
  gains: [F32; max_taps],
  level_count: levels.LevelCount,
  level_values: [i32; row_size],
  level_shifts: [u32; row_size],
  flag_bits: u32,      // For saying that a level isn't a remembered one.
  recalled_bits: u32,  // For saying that it is, and which.
}

pub fn Tariff.of(codebook: Codebook) -> Tariff {
  count = codebook.levels.size
  var tariff = Tariff {
    length_shift: codebook.length_shift,
    jump_shift: codebook.jump_shift,
    usual_shift: codebook.usual_shift,
    taps: [0; row_size],
    tap_count: codebook.curve.tap_count(),
    gains: [0.0; max_taps],
    level_count: count,
    level_values: [0; row_size],
    level_shifts: [no_shift; row_size],
    flag_bits: u32(count > 0),
    recalled_bits: u32(1 + levels.index_width(max(count, 1))),
  }

  for age, tap in codebook.curve.taps {
    (tariff.taps[age], tariff.gains[age]) = (tap, codebook.curve.gain(age))
  }

  for at, level in codebook.levels {
    (tariff.level_values[at], tariff.level_shifts[at]) = (level.value, u32(level.shift))
  }

  tariff
}

// A stretch with its exact size. Only the curve affects `leftover_bits`, so they're counted once.
pub data Priced { stretch: Stretch, leftover_bits: Int, bits: Int }

pub inline fn Tariff.price(self, block: Block, stretch: Stretch) -> Priced {
  @priced(
    block,
    stretch,
    @leftover_bits(block, stretch.start, stretch.end, [stretch.as_level()])[0],
  )
}

pub inline fn Tariff.priced(self, block: Block, stretch: Stretch, leftover_bits: Int) -> Priced {
  header_bits = @length_bits(u32(stretch.size())) + @level_bits(block, stretch)
  Priced { stretch, leftover_bits, bits: Int(header_bits) + leftover_bits }
}

pub inline fn Tariff.length_bits(self, size: u32) -> u32 {
  rice.lane_size(size -% 1, u32(@length_shift))
}

// Returns a bit for each remembered level, which is set if the stretch is at that level.
pub inline fn Tariff.matches(self, stretch: Stretch) -> u32 {
  shift = u32(stretch.shift)
  rows.mask(lane => (@level_values[lane] == stretch.level) & (@level_shifts[lane] == shift))
}

pub inline fn Tariff.level_bits(self, block: Block, stretch: Stretch) -> u32 {
  fresh = @jump_bits(block.before(stretch.start), stretch.level) +% @shift_bits(u32(stretch.shift))
  if @matches(stretch) != 0 { @recalled_bits } else { fresh }
}

// The same as `level_bits`, for a stretch in each lane.
pub inline fn Tariff.row_level_bits(
  self,
  origins: Samples,
  values: Samples,
  shifts: Counts,
) -> Counts {
  var bits = [u32(0); row_size]
  for lane in 0..row_size {
    bits[lane] = @jump_bits(origins[lane], values[lane]) +% @shift_bits(shifts[lane])
  }

  for at in 0..@level_count {
    (value, shift) = (@level_values[at], @level_shifts[at])
    for lane in 0..row_size {
      bits[lane] = if (values[lane] == value) & (shifts[lane] == shift) {
        @recalled_bits
      } else {
        bits[lane]
      }
    }
  }

  bits
}

// These two make up the size of a level that isn't remembered.
pub inline fn Tariff.jump_bits(self, origin: i32, level: i32) -> u32 {
  @flag_bits +% rice.lane_size(rice.fold(level, origin), u32(@jump_shift))
}

pub inline fn Tariff.shift_bits(self, shift: u32) -> u32 {
  rice.lane_size(rice.fold(i32.wrap(shift), i32(@usual_shift)), 0)
}

// No stretch of this size takes fewer bits, besides its leftovers.
pub inline fn Tariff.least_header_bits(self, size: SampleCount) -> Int {
  level_bits = if @level_count > 0 {
    min(Int(@recalled_bits), @jump_shift + 3)
  } else {
    @jump_shift + 2
  }

  Int(@length_bits(u32(size))) + level_bits
}

// Returns the first samples that are expected of a stretch. After them, its level is.
pub inline fn Tariff.expected_row(self, origin: i32, level: i32) -> Samples {
  var row = [i32(0); row_size]
  for age in 0..row_size { row[age] = settling.expected(origin, level, @taps[age]) }
  row
}

// Returns the bits of some samples' leftovers, as one stretch at each of several levels.
pub inline fn Tariff.leftover_bits<n>(
  self,
  block: Block,
  start: SampleCount,
  end: SampleCount,
  choices: [Level; n],
) -> [Int; n] {
  origin = block.before(start)
  var expected = [[i32(0); row_size]; n], totals = [[u32(0); row_size]; n]
  for choice in 0..n {
    expected[choice] = @expected_row(origin, choices[choice].value)
  }

  for at in start..end by row_size {
    row = block.row(at)
    left = u32(end - at)
    for choice in 0..n {
      Level { value, shift } = choices[choice]
      for lane in 0..row_size {
        size = rice.lane_size(rice.fold(row[lane], expected[choice][lane]), u32(shift))
        sum = totals[choice][lane]
        totals[choice][lane] = if u32(lane) < left { sum +% size } else { sum }
        expected[choice][lane] = value
      }
    }
  }

  var bits = [0; n]
  for choice in 0..n { bits[choice] = rows.total(totals[choice]) }
  bits
}
