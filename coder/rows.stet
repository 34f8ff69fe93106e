// Small arrays that the compiler keeps in vectors.
//
// Lanes count bits with wrapping operators. A block has under 2^24 bits, so a lane that's in use
// never wraps. One that's spare or switched off may, and its answer is thrown away.

pub const row_size = 16

pub type Samples = [i32; row_size]
pub type Counts = [u32; row_size]

pub inline fn total(row: Counts) -> u32 {
  var sum: u32 = 0
  for lane in 0..row_size { sum = sum +% row[lane] }
  sum
}

// Returns a bit for each lane, which is set if the lane passes.
pub inline fn mask(passes: fn(Int) -> Bool) -> u32 {
  var bits: u32 = 0
  for lane in 0..row_size {
    bits |= if passes(lane) { u32(1) << lane } else { 0 }
  }

  bits
}

pub inline fn is_zero(row: Counts) -> Bool { mask(lane => row[lane] != 0) == 0 }

// Two to the power of a shift.
pub inline fn power_of_two(shift: u32) -> F32 { F32.from_bits((shift +% 127) <<% 23) }

// The row that begins `offset` lanes into one, and goes on into the next.
pub inline fn slid<T: Plain + Copy>(
  row: [T; row_size],
  next: [T; row_size],
  offset: Int,
) -> [T; row_size] {
  var lanes = copy row
  for lane in 0..row_size {
    from = lane + offset
    lanes[lane] = if from < row_size { row[from % row_size] } else { next[from % row_size] }
  }

  lanes
}
