part of packing

// Two series of listed codes in a row have the bits of one and then the other.
proof fn listed_splits(numbers: [u32], shifts: [u8], middle: Int, end: Int) {
  require 0 <= middle <= end, end <= numbers.size, end <= shifts.size
  decreases end
  claim listed(numbers[..end], shifts[..end])
    == listed(numbers[..middle], shifts[..middle])
      + listed(numbers[middle..end], shifts[middle..end])

  if middle < end { listed_splits(numbers, shifts, middle, end - 1) }
}

proof fn listed_with_one_shift(numbers: [u32], shifts: [u8], shift: Shift) {
  require shifts.size == numbers.size, every each in shifts { each == shift }
  decreases numbers.size
  claim listed(numbers, shifts) == rice.codes(numbers, shift)

  if numbers.size > 0 {
    listed_with_one_shift(numbers[..numbers.size - 1], shifts[..numbers.size - 1], shift)
  }
}

// What a lane of a pack has for its code and its size.
spec fn lane_code(number: u32, shift: u8) -> u32 { rice.lane_bits(number, u32(shift) % zero_after) }

spec fn lane_width(number: u32, shift: u8) -> u32 {
  rice.lane_size(number, u32(shift) % zero_after) +% u32(shift) / zero_after
}

// Whether a number holds these bits, and nothing above them.
spec fn is_run(run: u64, size: u64, bits: [Bool]) -> Bool {
  size <= rice.max_run and run >> Int(size) == 0 and field(run, Int(size)) == bits
}

proof fn lane_is_run(number: u32, shift: u8) {
  require lane_width(number, shift) <= 32
  claim is_run(u64(lane_code(number, shift)), u64(lane_width(number, shift)), entry(number, shift))

  rice.short_lane_is_code(number, shift % zero_after)
  bit_lists.fields_join(
    u64(lane_code(number, shift)),
    rice.code_size(number, shift % zero_after),
    0,
    shift / zero_after,
  )
}

proof fn runs_join(low: u64, low_size: u64, a: [Bool], high: u64, high_size: u64, b: [Bool]) {
  require is_run(low, low_size, a), is_run(high, high_size, b), low_size + high_size <= rice.max_run
  claim is_run(low | (high <<% Int(low_size & 63)), low_size +% high_size, a + b)

  bit_lists.fields_join(low, Int(low_size), high, Int(high_size))
}

// The codes from `at` on, joined as `put_pack` joins two and then four.
spec fn two(numbers: [u32], shifts: [u8], at: Int) -> (u64, u64) {
  require 0 <= at, at + 2 <= numbers.size, shifts.size == numbers.size

  (low, low_size) = (lane_code(numbers[at], shifts[at]), lane_width(numbers[at], shifts[at]))
  high = lane_code(numbers[at + 1], shifts[at + 1])
  high_size = lane_width(numbers[at + 1], shifts[at + 1])
  (u64(low) | (u64(high) <<% Int(low_size & 63)), u64(low_size) +% u64(high_size))
}

spec fn four(numbers: [u32], shifts: [u8], at: Int) -> (u64, u64) {
  require 0 <= at, at + 4 <= numbers.size, shifts.size == numbers.size

  (low, high) = (two(numbers, shifts, at), two(numbers, shifts, at + 2))
  (low.0 | (high.0 <<% Int(low.1 & 63)), low.1 +% high.1)
}

proof fn two_is_run(numbers: [u32], shifts: [u8], at: Int) {
  require 0 <= at, at + 2 <= numbers.size, shifts.size == numbers.size
  require every i in at..at + 2 { lane_width(numbers[i], shifts[i]) <= 32 }

  spec (run, size) = (two(numbers, shifts, at).0, two(numbers, shifts, at).1)

  require size <= rice.max_run

  claim is_run(run, size, entry(numbers[at], shifts[at]) + entry(numbers[at + 1], shifts[at + 1]))

  (a, s, b, t) = (numbers[at], shifts[at], numbers[at + 1], shifts[at + 1])
  lane_is_run(a, s)
  runs_join(
    u64(lane_code(a, s)),
    u64(lane_width(a, s)),
    entry(a, s),
    u64(lane_code(b, t)),
    u64(lane_width(b, t)),
    entry(b, t),
  )
}

proof fn four_is_run(numbers: [u32], shifts: [u8], at: Int) {
  require 0 <= at, at + 4 <= numbers.size, shifts.size == numbers.size
  require every i in at..at + 4 { lane_width(numbers[i], shifts[i]) <= 32 }

  spec (run, size) = (four(numbers, shifts, at).0, four(numbers, shifts, at).1)

  require size <= rice.max_run

  claim run >> Int(size) == 0
  claim listed(numbers[..at + 4], shifts[..at + 4])
    == listed(numbers[..at], shifts[..at]) + field(run, Int(size))

  (low, high) = (two(numbers, shifts, at), two(numbers, shifts, at + 2))
  prove low.1 <= 64 and high.1 <= 64
  two_is_run(numbers, shifts, at)
  two_is_run(numbers, shifts, at + 2)
  a = entry(numbers[at], shifts[at]) + entry(numbers[at + 1], shifts[at + 1])
  b = entry(numbers[at + 2], shifts[at + 2]) + entry(numbers[at + 3], shifts[at + 3])
  runs_join(low.0, low.1, a, high.0, high.1, b)

  prove listed(numbers[..at + 2], shifts[..at + 2]) == listed(numbers[..at], shifts[..at]) + a
}

// Runs that are each four codes have the bits of those codes.
proof fn fours_are_listed(numbers: [u32], shifts: [u8], runs: [u64], sizes: [u64]) {
  require numbers.size == 4 * runs.size, shifts.size == numbers.size, sizes.size == runs.size
  require every i in 0..numbers.size { lane_width(numbers[i], shifts[i]) <= 32 }
  require every i in 0..runs.size { (runs[i], sizes[i]) == four(numbers, shifts, 4 * i) }
  require every i in 0..runs.size { sizes[i] <= rice.max_run }
  claim rice.are_runs(runs, sizes)
  claim rice.run_bits(runs, sizes, runs.size) == listed(numbers, shifts)

  prove every i in 0..runs.size { runs[i] >> Int(sizes[i]) == 0 } by {
    four_is_run(numbers, shifts, 4 * i)
  }

  prove every i in 0..runs.size + 1 {
    rice.run_bits(runs, sizes, i) == listed(numbers[..4 * i], shifts[..4 * i])
  } by {
    if i > 0 { four_is_run(numbers, shifts, 4 * i - 4) }
  }
}
