// Rice codes, and the streams of bits that hold them. Bits fill each byte from its lowest.
//
// A number's quotient is `number >> shift`. If that's under 12, the code is that many zeros, a one,
// and the number's low `shift` bits. Otherwise it's an escape, which keeps a spike cheap however
// tall it is: 12 zeros, five bits for the position of the number's highest one, and the bits below.

part proofs/rice

import cpu/simd512
import cursor/low_bits
import ./bit_lists { field, has_bits, is_padded }
import ./frames { max_samples }

pub const escape_quotient = 12
pub const shift_width = 5

// The Rice parameter. A code is shortest when its number is about `1 << shift`.
pub type Shift = Int where 0 <= it < 1 << shift_width

// The most bits that are read or written at once, which is the size of the longest escape.
pub type Width = Int where 0 <= it <= escape_quotient + shift_width + 31

// Folds the differences 0, -1, 1, -2, 2… into the numbers 0, 1, 2, 3, 4…. The subtraction wraps, so
// any value can be reached from any base.
pub inline fn fold(value: i32, base: i32) -> u32 {
  claim unfold(result, base) == value by bits

  difference = value -% base
  (u32.wrap(difference) <<% 1) ^ u32.wrap(difference >> 31)
}

pub inline fn unfold(number: u32, base: i32) -> i32 {
  base +% i32.wrap((number >> 1) ^ (u32(0) -% (number & 1)))
}

// Returns how many bits a number's code takes.
pub inline fn code_size(number: u32, shift: Shift) -> Width {
  quotient = number >> shift
  if quotient < escape_quotient {
    Int(quotient) + 1 + shift
  } else {
    escape_quotient + shift_width + 31 - number.leading_zeros()
  }
}

// The same as `code_size`, for a lane of a row, which has no ranges on its numbers.
pub inline fn lane_size(number: u32, shift: u32) -> u32 {
  claim if shift < 32 { result == code_size(number, Int(shift)) } by bits

  quotient = number >> Int(shift & 31)
  escape = u32(escape_quotient + shift_width + 31) -% u32(number.leading_zeros())
  if quotient < escape_quotient { quotient +% (shift +% 1) } else { escape }
}

// How much longer a number's code is than the shortest, which takes `shift + 1` bits.
pub inline fn lane_excess(number: u32, shift: u32) -> u32 {
  claim if shift < 32 { result == code_size(number, Int(shift)) - shift - 1 } by bits

  quotient = number >> Int(shift & 31)
  escape = (u32(escape_quotient + shift_width + 30) -% shift) -% u32(number.leading_zeros())
  if quotient < escape_quotient { quotient } else { escape }
}

// Returns the bits of a number's code.
inline fn code_bits(number: u32, shift: Shift) -> u64 {
  quotient = number >> shift
  if quotient < escape_quotient { return ((low_part(number, shift) << 1) | 1) << Int(quotient) }

  top = 31 - number.leading_zeros()
  ((low_part(number, top) << shift_width) | u64(top)) << escape_quotient
}

// The low 32 bits of a number's code, for a lane of a row.
pub inline fn lane_bits(number: u32, shift: u32) -> u32 {
  quotient = number >> Int(shift & 31)
  low = number -% (quotient <<% Int(shift & 31))
  top = 31 -% u32(number.leading_zeros())
  escape = (((number ^ (u32(1) << Int(top & 31))) <<% shift_width) | top) <<% escape_quotient
  if quotient < escape_quotient { ((low <<% 1) | 1) <<% Int(quotient & 31) } else { escape }
}

// The bits of a number's code, in the order that they're written.
pub spec fn code(number: u32, shift: Shift) -> [Bool] {
  opaque

  claim result.size == code_size(number, shift)

  field(code_bits(number, shift), code_size(number, shift))
}

// The bits of several numbers' codes, one after another.
pub spec fn codes(numbers: [u32], shift: Shift) -> [Bool] {
  claim result.size == total_size(numbers, shift)

  last = numbers.last() else return []
  codes(numbers[..numbers.size - 1], shift) + code(last, shift)
}

pub spec fn total_size(numbers: [u32], shift: Shift) -> Int {
  claim numbers.size * (shift + 1) <= result <= 48 * numbers.size

  last = numbers.last() else return 0
  total_size(numbers[..numbers.size - 1], shift) + code_size(last, shift)
}

// Returns the number whose code is at the low end of `bits`, and the size of that code.
inline fn parse_code(bits: u64, shift: Shift) -> (u32, Width) {
  quotient = bits.trailing_zeros()
  if quotient < escape_quotient {
    // Codes are defined modulo 2^32, though no writer makes one that wraps.
    number = u32.wrap((u64(quotient) << shift) | low_part(bits >> (quotient + 1), shift))
    return (number, quotient + 1 + shift)
  }

  top = Int(low_part(bits >> escape_quotient, shift_width))
  below = low_part(bits >> (escape_quotient + shift_width), top)
  (u32((u64(1) << top) | below), escape_quotient + shift_width + top)
}

inline fn low_part(bits: u64, width: Width) -> u64 { bits & ((u64(1) << width) - 1) }

// Folding gives the numbers that FORMAT.md does.
pub proof fn fold_alternates(value: i32, base: i32) {
  spec difference = Int(value -% base)
  claim fold(value, base)
    == if difference >= 0 { 2 * difference } else { -2 * difference - 1 } by bits
}

// A code fits the size that's counted for it, and is read back exactly, whatever bits follow it.
pub proof fn codes_read_back(number: u32, shift: Shift, later_bits: u64) {
  spec size = code_size(number, shift)
  spec bits = code_bits(number, shift) | (later_bits <<% size)

  claim code_bits(number, shift) >> size == 0 by bits
  claim parse_code(bits, shift) == (number, size)

  quotient = number >> shift
  if quotient < escape_quotient {
    lowest_one(bits, quotient)
    prove low_part(bits >> (Int(quotient) + 1), shift) == low_part(number, shift) by bits
    prove (u64(quotient) << shift) | low_part(number, shift) == u64(number) by bits
  } else {
    top = 31 - number.leading_zeros()
    prove Int(low_part(bits >> escape_quotient, shift_width)) == top by bits
    prove low_part(bits >> (escape_quotient + shift_width), top) == low_part(number, top) by bits
    prove (u64(1) << top) | low_part(number, top) == u64(number) by bits
  }
}

// A lane of a row counts and makes that same code.
pub proof fn lanes_agree(number: u32, shift: Shift) {
  claim lane_size(number, u32(shift)) == code_size(number, shift)
  claim lane_excess(number, u32(shift)) == code_size(number, shift) - shift - 1
  claim lane_bits(number, u32(shift)) == u32.wrap(code_bits(number, shift)) by bits
}

// So a lane has the whole of any code that's 32 bits or less.
pub proof fn short_lane_is_code(number: u32, shift: Shift) {
  spec (bits, size) = (u64(lane_bits(number, u32(shift))), code_size(number, shift))
  claim lane_size(number, u32(shift)) == size
  claim if size <= 32 {
    bits >> size == 0 and field(bits, size) == code(number, shift)
  }

  lanes_agree(number, shift)
  codes_read_back(number, shift, 0)
  prove if size <= 32 { bits == code_bits(number, shift) }
}

// The code of a number that's no wider than its shift is a one, and then that number.
pub proof fn narrow_code(number: u32, shift: Shift) {
  require number >> shift == 0
  claim code(number, shift) == field(1, 1) + field(u64(number), shift)

  bit_lists.fields_join(1, 1, u64(number), shift)
}

pub proof fn series_join(first: [u32], second: [u32], shift: Shift) {
  decreases second.size
  claim codes(first + second, shift) == codes(first, shift) + codes(second, shift)

  if second.size > 0 { series_join(first, second[..second.size - 1], shift) }
}

proof fn lowest_one(bits: u64, position: Int) {
  require 0 <= position < escape_quotient
  require bits & ((u64(2) << position) - 1) == u64(1) << position

  claim bits.trailing_zeros() == position by bits
}

// Returns the smallest shift that codes the numbers in the fewest bits, and that count of bits.
pub simd fn best_shift(numbers: [u32]) -> (Shift, Int) {
  require numbers.size <= max_samples
  claim result.1 == total_size(numbers, result.0)
  claim every other in 0..32 { result.1 <= total_size(numbers, other) }

  simd512.enable()
  var widths: u32 = 0
  for number in numbers { widths = widths +% u32(number.bit_width()) }
  guess = min(Int(widths) / max(numbers.size, 1), 31)

  var best: Shift = 0, fewest = Int.max_value()
  for shift in reverse 0..guess + 1 {
    invariant fewest == total_size(numbers, best) or (shift > guess and fewest == Int.max_value())
    invariant every other in shift..guess + 1 { fewest <= total_size(numbers, other) }

    var excess: u32 = 0, shortest_count: u32 = 0
    for at, number in numbers {
      invariant at * (shift + 1) + excess == total_size(numbers[..at], shift)
      invariant shortest_count <= at, shortest_count == zero_quotients(numbers[..at], shift)

      excess = excess +% lane_excess(number, u32(shift))
      shortest_count = shortest_count +% u32(number >> shift == 0)
    }

    bits = numbers.size * (shift + 1) + excess
    if bits <= fewest { (best, fewest) = (shift, bits) }

    // A smaller shift only shortens the codes whose quotient is 0, and by `shift` bits at most.
    prove every other in 0..shift {
      total_size(numbers, other) >= bits - shortest_count * shift
    } by {
      smaller_shift_saves_little(numbers, shift, other)
    }

    if bits - Int(shortest_count) * shift > fewest { break }
  }

  for shift in guess + 1..1 << shift_width {
    invariant every other in 0..shift { fewest <= total_size(numbers, other) }

    // Each code is longer than its shift, so no larger shift can do better.
    prove every other in shift..32 { total_size(numbers, other) >= numbers.size * (shift + 1) }
    if numbers.size * (shift + 1) >= fewest { break }
    var excess: u32 = 0
    for at, number in numbers {
      invariant at * (shift + 1) + excess == total_size(numbers[..at], shift)

      excess = excess +% lane_excess(number, u32(shift))
    }

    bits = numbers.size * (shift + 1) + excess
    if bits < fewest { (best, fewest) = (shift, bits) }
  }

  (best, fewest)
}

// The most bits that fit in a word after those that are waiting for a whole byte.
pub const max_run = 56

// Writes up to a number of bits that's known in advance, so that no write has to make room.
pub type Writer {
  bytes: List<u8>,
  at: Int = 0,
  word: u64 = 0,
  waiting: Int = 0,
  pub readonly capacity: ProofOnly<Size>,
  pub readonly written: ProofOnly<List<Bool>> = proof_only([]),
}
  claim @bytes.size == @capacity / 8 + 8
  claim is_holding(@bytes, @at, @word, @waiting, @written)

pub fn Writer.new(bits: Size) -> Writer {
  claim result.written == [], result.capacity == bits

  // Each write stores a whole word, so there's one to spare.
  Writer { bytes: List.filled(bits / 8 + 8, u8(0)), capacity: proof_only(bits) }
}

// How many more bits there's room for.
pub spec fn Writer.room(self) -> Int { @capacity - @written.size }

// How many bits have been written.
pub fn Writer.position(self) -> Int {
  claim result == @written.size

  8 * @at + @waiting
}

pub inline fn Writer.put(edit self, bits: u64, width: Width) {
  proved require bits >> width == 0, width <= @room()
  claim never panics
  claim @written == old @written + field(bits, width)

  spec (before, at, word, waiting) = (@bytes, @at, @word, @waiting)
  low_bits.add_bits(edit @word, edit @waiting, bits, width)
  low_bits.flush_bytes(edit @bytes, edit @at, edit @word, edit @waiting)
  proof store_adds_run(before, @bytes, at, word, waiting, @written, bits, width)
  @written = proof_only(@written + field(bits, width))
}

pub inline fn Writer.put_code(edit self, number: u32, shift: Shift) {
  proved require code_size(number, shift) <= @room()
  claim @written == old @written + code(number, shift)

  proof codes_read_back(number, shift, 0)
  @put(code_bits(number, shift), code_size(number, shift))
}

// Whether each run fits in a word with the waiting bits, and has no bits set above its size.
pub spec fn are_runs(runs: [u64], sizes: [u64]) -> Bool {
  runs.size == sizes.size
    and every at in 0..runs.size { sizes[at] <= max_run and runs[at] >> Int(sizes[at]) == 0 }
}

// The bits of the first `count` runs.
pub spec fn run_bits(runs: [u64], sizes: [u64], count: Int) -> [Bool] {
  require are_runs(runs, sizes), 0 <= count <= runs.size

  if count == 0 { return [] }
  run_bits(runs, sizes, count - 1) + field(runs[count - 1], Int(sizes[count - 1]))
}

pub inline fn Writer.put_runs(edit self, runs: [u64], sizes: [u64]) {
  proved require are_runs(runs, sizes), run_bits(runs, sizes, runs.size).size <= @room()
  claim never panics
  claim @written == old @written + run_bits(runs, sizes, runs.size)

  var at = @at, word = @word, waiting = u64(@waiting)
  for index, run in runs {
    // The locals stand in for the writer's fields until the loop ends.
    invariant is_holding(
      @bytes,
      at,
      word,
      Int(waiting & 7),
      @written + run_bits(runs, sizes, index),
    )

    spec (before, was_at, was, had) = (@bytes, at, word, Int(waiting & 7))
    spec bits = @written + run_bits(runs, sizes, index)
    proof runs_grow(runs, sizes, index + 1, runs.size)
    word |= run <<% Int(waiting & 7)
    @bytes.store_le64(at, word)
    proof store_adds_run(before, @bytes, was_at, was, had, bits, run, Int(sizes[index]))
    waiting = (waiting & 7) +% sizes[index]
    at += Int(waiting >> 3)
    word >>= Int(waiting & 56)
  }

  (@at, @word, @waiting) = (at, word, Int(waiting & 7))
  @written = proof_only(@written + run_bits(runs, sizes, runs.size))
}

// Returns what was written, padded with zeros to a whole byte.
pub fn Writer.finish(take self) -> List<u8> {
  claim is_padded(result, @written)

  size = @position().ceil_div(8)
  var bytes = take @bytes
  bytes.truncate(size)
  bytes
}

// Reads zeros once the bytes have run out, so that no read has to fail. Ask `is_at_end` afterward.
// Those zeros take time to read too, so ask `could_hold` before believing a count.
// The limits on `position` in the other modules only serve to show that it can't overflow.
pub type Reader { pub readonly bytes: [u8], pub readonly position: Int = 0 } where position >= 0

pub fn Reader.new(bytes: [u8]) -> Reader { Reader { bytes } }

// The number whose code is at a position, and the size of that code.
pub spec fn code_at(bytes: [u8], position: Int, shift: Shift) -> (u32, Width) {
  opaque

  claim result.1 > 0

  parse_code(low_bits.word_at(bytes, position), shift)
}

// Where a series of `count` codes ends, if they're read one by one.
pub spec fn codes_end(bytes: [u8], start: Int, shift: Shift, count: Int) -> Int {
  claim result >= start + count

  if count <= 0 { return start }
  last = codes_end(bytes, start, shift, count - 1)
  last + code_at(bytes, last, shift).1
}

// The number in a series that has `index` others before it.
pub spec fn nth_number(bytes: [u8], start: Int, shift: Shift, index: Int) -> u32 {
  code_at(bytes, codes_end(bytes, start, shift, index), shift).0
}

// Wherever bytes have a number's code, that number is read.
pub proof fn code_reads_back(bytes: [u8], position: Int, number: u32, shift: Shift) {
  require has_bits(bytes, position, code(number, shift))
  claim code_at(bytes, position, shift) == (number, code_size(number, shift))

  (word, size) = (low_bits.word_at(bytes, position), code_size(number, shift))
  codes_read_back(number, shift, word >> size)
  bit_lists.field_reads_back(bytes, position, code_bits(number, shift), size)
  prove (word & low_bits.low_mask(size)) | ((word >> size) <<% size) == word by bits
}

// So is each of a series.
pub proof fn series_reads_back(bytes: [u8], start: Int, numbers: [u32], shift: Shift) {
  require has_bits(bytes, start, codes(numbers, shift))
  decreases numbers.size
  claim codes_end(bytes, start, shift, numbers.size) == start + codes(numbers, shift).size
  claim every at in 0..numbers.size { nth_number(bytes, start, shift, at) == numbers[at] }

  if numbers.last() is some(last) {
    earlier = numbers[..numbers.size - 1]
    series_reads_back(bytes, start, earlier, shift)
    code_reads_back(bytes, start + codes(earlier, shift).size, last, shift)
  }
}

pub inline fn Reader.get(edit self, width: Width) -> Int {
  proved require @position <= 1 << 32
  claim result == low_bits.number_at(@bytes, old @position, width)

  proof low_bits.buffer_has_number(
    low_bits.peek_at(@bytes, @position),
    @bytes,
    @position,
    64 - (@position & 7),
    width,
  )
  bits = low_part(low_bits.peek_at(@bytes, @position), width)
  @position += width
  Int(bits)
}

pub inline fn Reader.get_code(edit self, shift: Shift) -> u32 {
  proved require @position <= 1 << 32
  claim (result, @position - old @position) == code_at(@bytes, old @position, shift)

  proof buffer_has_code(
    low_bits.peek_at(@bytes, @position),
    @bytes,
    @position,
    64 - (@position & 7),
    shift,
  )
  (number, size) = parse_code(low_bits.peek_at(@bytes, @position), shift)
  @position += size
  number
}

// Finds where `count` codes start, which has to be done one by one, and leaves taking them apart to
// `number_in`, which can do a row at once. Each item of `windows` gets the bits that its code
// begins with, or else 0, and then `numbers` gets the number. The next three may be overwritten.
pub inline fn Reader.find_codes(
  edit self,
  shift: Shift,
  count: Size,
  edit windows: [u32],
  edit numbers: [i32],
) {
  require count + 3 <= windows.size, count <= numbers.size
  require count <= max_samples, @position <= 1 << 30
  claim @position <= old @position + 48 * count
  claim @position == codes_end(@bytes, old @position, shift, count)
  claim every i in 0..count {
    number_in(windows[i], shift, numbers[i]) == nth_number(@bytes, old @position, shift, i)
  }

  var at: Size = 0
  spec start = @position
  while at < count {
    invariant @position <= old @position + 48 * at
    invariant at <= count, @position == codes_end(@bytes, old @position, shift, at)
    invariant every i in 0..at {
      number_in(windows[i], shift, numbers[i]) == nth_number(@bytes, old @position, shift, i)
    }

    if shift <= max_four_shift {
      at = @find_fours(shift, at, count, edit windows, proof_only(start))
    }

    if at == count { return }
    (windows[at], numbers[at]) = (0, i32.wrap(@get_code(shift)))
    at += 1
  }
}

// Returns the number of a code that `find_codes` has found.
pub inline fn number_in(window: u32, shift: Shift, number: i32) -> u32 {
  quotient = 31 -% u32((window & (0 -% window)).leading_zeros())
  low = ((window >> 1) >> Int(quotient & 31)) & ((u32(1) << shift) - 1)
  if window == 0 { u32.wrap(number) } else { (quotient <<% shift) | low }
}

// Four codes with a larger shift would seldom fit in one run.
const max_four_shift = 11

// Finds codes from `from` on, four at a time, and returns how far it got. It stops short of any
// four that might have an escape, or that take more than one run of bits.
inline fn Reader.find_fours(
  edit self,
  shift: Shift,
  from: Size,
  count: Size,
  edit windows: [u32],
  start: ProofOnly<Int>,  // Where the first of all the codes is.
) -> Size {
  require from < count, count + 3 <= windows.size, shift <= max_four_shift
  require count <= max_samples, @position <= 1 << 31
  claim from <= result <= count, @position <= old @position + 48 * (result - from)
  proved require @position == codes_end(@bytes, start, shift, from)
  claim @position == codes_end(@bytes, start, shift, result)
  claim every i in 0..from { windows[i] == (old windows)[i] }
  claim every i in from..result { is_window(windows[i], @bytes, start, shift, i) }

  var at = from, position = @position, bits = low_bits.peek_at(@bytes, position)
  var reached = count
  loop {
    invariant from <= at < count, 0 <= position <= @position + 48 * (at - from)
    invariant position == codes_end(@bytes, start, shift, at)
    invariant low_bits.is_buffer_at(bits, @bytes, position, max_run)

    // Each window so far holds the code that a reader would come to, one by one.
    invariant every i in from..at { is_window(windows[i], @bytes, start, shift, i) }

    // This doesn't depend on the four's sizes, so it's loaded while they're being found.
    later = low_bits.peek_at(@bytes, position + max_run)
    var quotients = [0; 4]
    spec (buffer, earlier) = (bits, windows)
    for index in 0..4 {
      invariant bits == after_codes(buffer, shift, index)

      windows[at + index] = u32.wrap(bits)
      quotients[index] = bits.trailing_zeros()

      // The quotient is 64 once the bits have run out, and then this four isn't used.
      bits = (bits >> (shift + 1)) >> (quotients[index] & 63)
    }

    (first, second, third, fourth) = (quotients[0], quotients[1], quotients[2], quotients[3])
    spare = max_run - 4 * (shift + 1) - first - second - third - fourth
    if (first | second | third | fourth) >= escape_quotient or spare < 0 {
      reached = at
      break
    }

    proof four_are_found(buffer, @bytes, start, shift, at, quotients)
    prove every i in at..at + 4 { is_window(windows[i], @bytes, start, shift, i) }

    left = count - at
    if left <= 4 {
      sums = [first, first + second, first + second + third, first + second + third + fourth]
      position += left * (shift + 1) + sums[left - 1]
      break
    }

    position += max_run - spare
    spec added = 64 - ((position + spare) & 7)
    proof low_bits.fill_keeps_buffer(bits, @bytes, position, spare, later, added)
    bits |= later <<% spare
    proof low_bits.buffer_has_fewer_bits(bits, @bytes, position, min(spare + added, 64), max_run)
    at += 4
  }

  @position = position
  reached
}

// Whether there's a bit left for each of `count` codes, which is the least that one takes.
pub inline fn Reader.could_hold(self, count: Size) -> Bool { @position <= 8 * @bytes.size - count }

// Whether the reads took up exactly the bytes, apart from the zeros that pad the last one.
pub fn Reader.is_at_end(self) -> Bool {
  claim result == ends_at(@bytes, @position)

  proof zero_is_padding(@bytes, @position)
  @position.ceil_div(8) == @bytes.size and low_bits.peek_at(@bytes, @position) == 0
}

pub spec fn ends_at(bytes: [u8], position: Int) -> Bool {
  (position + 7) / 8 == bytes.size
    and every at in position..8 * bytes.size { low_bits.bit_at(bytes, at) == 0 }
}
