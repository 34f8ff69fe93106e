// Small arrays that the compiler keeps in vectors.
//
// Lanes count bits with wrapping operators, since one that's spare or switched off may overflow. A
// stretch's count is proved to equal its size in layout.stet, so that one never does.

pub const row_size = 16

pub type LaneCount = Int where 0 <= it <= row_size
pub type Samples = [i32; row_size]
pub type Counts = [u32; row_size]

pub inline fn total(row: Counts) -> u32 {
  claim if row.sum() < 1 << 32 { result == row.sum() }

  var sum: u32 = 0
  for lane in 0..row_size {
    invariant sum == row[..lane].sum() % (1 << 32)

    sum = sum +% row[lane]
  }

  sum
}

// Returns a bit for each lane, which is set if the lane passes.
pub inline fn mask(passes: fn(Int) -> Bool) -> u32 {
  claim result < 1 << row_size
  claim every lane in 0..row_size { has_bit32(result, lane) == passes(lane) }

  var bits: u32 = 0
  for lane in 0..row_size {
    invariant bits >> lane == 0
    invariant every i in 0..lane { has_bit32(bits, i) == passes(i) }

    bits |= if passes(lane) { u32(1) << lane } else { 0 }
  }

  bits
}

pub inline fn is_zero(row: Counts) -> Bool {
  claim result == every lane in 0..row_size { row[lane] == 0 }

  mask(lane => row[lane] != 0) == 0
}

// Two to the power of a shift.
pub inline fn power_of_two(shift: u32) -> F32 { F32.from_bits((shift +% 127) <<% 23) }

// The row that begins `offset` lanes into one, and goes on into the next.
pub inline fn slid<T: Plain + Copy>(
  row: [T; row_size],
  next: [T; row_size],
  offset: Int,
) -> [T; row_size] {
  require 0 <= offset < row_size
  claim every lane in 0..row_size {
    from = lane + offset
    identical(result[lane], if from < row_size { row[from] } else { next[from % row_size] })
  }

  var lanes = copy row
  for lane in 0..row_size {
    from = lane + offset
    lanes[lane] = if from < row_size { row[from % row_size] } else { next[from % row_size] }
  }

  lanes
}
