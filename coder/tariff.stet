// Counts the exact bits of a stretch. The planner asks that dozens of times for each one, so a
// codebook is first laid out in rows.

part proofs/tariff

import ./block { Block }
import ./frames { SampleCount }
import ./layout
import ./levels { Level }
import ./rice { Shift }
import ./rows { Counts, Samples, row_size }
import ./settling { Curve, Tap, max_taps }
import ./steps { Codebook, Stretch }

// No level has this shift, so it marks the lanes that have no level.
const no_shift: u32 = 1 << rice.shift_width

pub type Tariff {
  pub readonly codebook: ProofOnly<Codebook>,
  pub readonly length_shift: Shift,
  pub readonly jump_shift: Shift,
  pub readonly usual_shift: Shift,
  pub readonly taps: [Tap; row_size],  // With zeros after the curve's.
  pub readonly tap_count: settling.TapCount,
  pub readonly gains: [F32; max_taps],
  pub readonly level_count: levels.LevelCount,
  pub readonly level_values: [i32; row_size],
  pub readonly level_shifts: [u32; row_size],
  pub readonly flag_bits: u32,      // For saying that a level isn't a remembered one.
  pub readonly recalled_bits: u32,  // For saying that it is, and which.
}
  claim @length_shift == @codebook.length_shift, @jump_shift == @codebook.jump_shift
  claim @usual_shift == @codebook.usual_shift, @level_count == @codebook.levels.size
  claim every age in 0..row_size { @taps[age] == @codebook.curve.tap(age) }
  claim @tap_count == @codebook.curve.tap_count()
  claim every at, level in @codebook.levels {
    @level_values[at] == level.value and @level_shifts[at] == level.shift
  }
  claim every at in @level_count..row_size { @level_shifts[at] == no_shift }
  claim @flag_bits == Int(@level_count > 0)
  claim @recalled_bits == 1 + levels.index_width(max(@level_count, 1))

pub fn Tariff.of(codebook: Codebook) -> Tariff {
  claim result.codebook == codebook

  count = codebook.levels.size
  var tariff = Tariff {
    codebook: proof_only(codebook),
    length_shift: codebook.length_shift,
    jump_shift: codebook.jump_shift,
    usual_shift: codebook.usual_shift,
    taps: [0; row_size],
    tap_count: codebook.curve.tap_count(),
    gains: [0.0; max_taps],
    level_count: count,
    level_values: [0; row_size],
    level_shifts: [no_shift; row_size],
    flag_bits: u32(count > 0),
    recalled_bits: u32(1 + levels.index_width(max(count, 1))),
  }

  for age, tap in codebook.curve.taps {
    (tariff.taps[age], tariff.gains[age]) = (tap, codebook.curve.gain(age))
  }

  for at, level in codebook.levels {
    (tariff.level_values[at], tariff.level_shifts[at]) = (level.value, u32(level.shift))
  }

  tariff
}

pub type BitCount = Int where 0 <= it < 1 << 32

// A stretch with its exact size. Only the curve affects `leftover_bits`, so they're counted once.
pub data Priced { stretch: Stretch, leftover_bits: BitCount, bits: BitCount }

// Whether a stretch's sizes are those of the format.
pub spec fn Priced.is_exact(self, block: Block, codebook: Codebook) -> Bool {
  @bits == layout.stretch_size(block, codebook, @stretch) and @has_leftovers(block, codebook.curve)
}

pub spec fn Priced.has_leftovers(self, block: Block, curve: Curve) -> Bool {
  @leftover_bits
    == layout.leftovers_size(block, curve, @stretch.start, @stretch.as_level(), @stretch.size())
}

// Whether the two have the same samples, whatever their levels.
pub spec fn Priced.spans(self, stretch: Stretch) -> Bool {
  @stretch.start == stretch.start and @stretch.end == stretch.end
}

// Whether the stretches, in order, have each sample up to `end` just once.
pub spec fn cover(stretches: [Priced], end: Int) -> Bool {
  if stretches.size == 0 { return end == 0 }
  stretches.size <= end
    and stretches[0].stretch.start == 0
    and stretches[stretches.size - 1].stretch.end == end
    and (every at in 1..stretches.size {
      stretches[at - 1].stretch.end == stretches[at].stretch.start
    })
    and every one in stretches { one.stretch.end <= end }
}

pub spec fn are_exact(stretches: [Priced], block: Block, codebook: Codebook) -> Bool {
  every one in stretches { one.is_exact(block, codebook) }
}

// Whether the step into a stretch pays, and whether it does together with the one before.
pub spec fn pair_pays(stretches: [Priced], at: Int, block: Block, codebook: Codebook) -> Bool {
  if at < 1 or at >= stretches.size { return true }
  (left, right) = (stretches[at - 1], stretches[at])
  layout.pays(block, codebook, left.stretch, right.stretch, left.bits + right.bits)
}

pub spec fn triple_pays(stretches: [Priced], at: Int, block: Block, codebook: Codebook) -> Bool {
  if at < 2 or at >= stretches.size { return true }
  (left, blip, right) = (stretches[at - 2], stretches[at - 1], stretches[at])
  layout.pays(block, codebook, left.stretch, right.stretch, left.bits + blip.bits + right.bits)
}

pub spec fn steps_pay(stretches: [Priced], block: Block, codebook: Codebook) -> Bool {
  (every at in 0..stretches.size { pair_pays(stretches, at, block, codebook) })
    and every at in 0..stretches.size { triple_pays(stretches, at, block, codebook) }
}

pub inline fn Tariff.price(self, block: Block, stretch: Stretch) -> Priced {
  claim result.stretch == stretch, result.is_exact(block, @codebook)

  @priced(
    block,
    stretch,
    @leftover_bits(block, stretch.start, stretch.end, [stretch.as_level()])[0],
  )
}

pub inline fn Tariff.priced(
  self,
  block: Block,
  stretch: Stretch,
  leftover_bits: BitCount,
) -> Priced {
  proved require leftover_bits < 1 << 24
  claim result.stretch == stretch, result.leftover_bits == leftover_bits
  claim if result.has_leftovers(block, @codebook.curve) { result.is_exact(block, @codebook) }

  header_bits = @length_bits(u32(stretch.size())) + @level_bits(block, stretch)
  Priced { stretch, leftover_bits, bits: Int(header_bits) + leftover_bits }
}

pub inline fn Tariff.length_bits(self, size: u32) -> u32 {
  rice.lane_size(size -% 1, u32(@length_shift))
}

// Returns a bit for each remembered level, which is set if the stretch is at that level.
pub inline fn Tariff.matches(self, stretch: Stretch) -> u32 {
  claim (result != 0) == @codebook.levels.has(stretch.as_level())
  claim result == 0 or @codebook.levels.find(stretch.as_level()) == result.trailing_zeros()

  shift = u32(stretch.shift)
  found = rows.mask(lane => (@level_values[lane] == stretch.level) & (@level_shifts[lane] == shift))
  prove every at, level in @codebook.levels {
    has_bit32(found, at) == (level == stretch.as_level())
  }

  found
}

pub inline fn Tariff.level_bits(self, block: Block, stretch: Stretch) -> u32 {
  claim result == layout.level_size(@codebook, block.before(stretch.start), stretch.as_level())

  fresh = @jump_bits(block.before(stretch.start), stretch.level) +% @shift_bits(u32(stretch.shift))
  if @matches(stretch) != 0 { @recalled_bits } else { fresh }
}

// The same as `level_bits`, for a stretch in each lane.
pub inline fn Tariff.row_level_bits(
  self,
  origins: Samples,
  values: Samples,
  shifts: Counts,
) -> Counts {
  claim every lane in 0..row_size {
    if shifts[lane] < 32 {
      level = Level { value: values[lane], shift: Int(shifts[lane]) }
      result[lane] == layout.level_size(@codebook, origins[lane], level)
    }
  }

  var bits = [u32(0); row_size]
  for lane in 0..row_size {
    bits[lane] = @jump_bits(origins[lane], values[lane]) +% @shift_bits(shifts[lane])
  }

  for at in 0..@level_count {
    invariant every lane in 0..row_size {
      bits[lane]
        == if any i in 0..at {
          values[lane] == @level_values[i] and shifts[lane] == @level_shifts[i]
        } {
          @recalled_bits
        } else {
          @jump_bits(origins[lane], values[lane]) +% @shift_bits(shifts[lane])
        }
    }

    (value, shift) = (@level_values[at], @level_shifts[at])
    for lane in 0..row_size {
      bits[lane] = if (values[lane] == value) & (shifts[lane] == shift) {
        @recalled_bits
      } else {
        bits[lane]
      }
    }
  }

  bits
}

// These two make up the size of a level that isn't remembered.
pub inline fn Tariff.jump_bits(self, origin: i32, level: i32) -> u32 {
  @flag_bits +% rice.lane_size(rice.fold(level, origin), u32(@jump_shift))
}

pub inline fn Tariff.shift_bits(self, shift: u32) -> u32 {
  rice.lane_size(rice.fold(i32.wrap(shift), i32(@usual_shift)), 0)
}

// No stretch of this size takes fewer bits, besides its leftovers.
pub inline fn Tariff.least_header_bits(self, size: SampleCount) -> Int {
  claim 0 <= result <= 100
  claim every origin: i32 {
    every level: Level {
      result <= @length_bits(u32(size)) + layout.level_size(@codebook, origin, level)
    }
  }

  level_bits = if @level_count > 0 {
    min(Int(@recalled_bits), @jump_shift + 3)
  } else {
    @jump_shift + 2
  }

  Int(@length_bits(u32(size))) + level_bits
}

// Returns the first samples that are expected of a stretch. After them, its level is.
pub inline fn Tariff.expected_row(self, origin: i32, level: i32) -> Samples {
  claim every age in 0..row_size {
    result[age] == settling.expected(origin, level, @codebook.curve.tap(age))
  }

  var row = [i32(0); row_size]
  for age in 0..row_size { row[age] = settling.expected(origin, level, @taps[age]) }
  row
}

// Returns the bits of some samples' leftovers, as one stretch at each of several levels.
pub inline fn Tariff.leftover_bits<n>(
  self,
  block: Block,
  start: SampleCount,
  end: SampleCount,
  choices: [Level; n],
) -> [BitCount; n] {
  claim every choice in 0..n {
    result[choice]
      == layout.leftovers_size(block, @codebook.curve, start, choices[choice], end - start)
  }

  origin = block.before(start)
  var expected = [[i32(0); row_size]; n], totals = [[u32(0); row_size]; n]
  spec curve = @codebook.curve
  for choice in 0..n {
    expected[choice] = @expected_row(origin, choices[choice].value)
  }

  for at in start..end by row_size {
    row = block.row(at)
    left = u32(end - at)
    for choice in 0..n {
      invariant every i in 0..n {
        done = if i < choice { at + row_size } else { at }
        is_counted(block, curve, start, choices[i], min(done, end) - start, totals[i])
          and are_expected(block, curve, start, choices[i].value, done - start, expected[i])
      }

      level = choices[choice]
      spec (sums, guesses) = (totals[choice], expected[choice])
      add_sizes(edit totals[choice], row, expected[choice], level.shift, left)
      expected[choice] = [level.value; row_size]
      proof row_is_counted(
        block,
        curve,
        start,
        level,
        at - start,
        left,
        guesses,
        sums,
        totals[choice],
      )
    }
  }

  var bits = [BitCount(0); n]
  for choice in 0..n {
    prove is_counted(block, curve, start, choices[choice], end - start, totals[choice])
    bits[choice] = rows.total(totals[choice])
  }

  bits
}

// Adds the size of each sample's code to its lane, for the first `count` lanes.
inline fn add_sizes(edit sums: Counts, row: [i32], expected: Samples, shift: Shift, count: u32) {
  require row.size == row_size
  claim every lane in 0..row_size {
    size = u32(rice.code_size(rice.fold(row[lane], expected[lane]), shift))
    sums[lane] == if lane < count { (old sums)[lane] +% size } else { (old sums)[lane] }
  }

  for lane in 0..row_size {
    size = rice.lane_size(rice.fold(row[lane], expected[lane]), u32(shift))
    sums[lane] = if u32(lane) < count { sums[lane] +% size } else { sums[lane] }
  }
}
