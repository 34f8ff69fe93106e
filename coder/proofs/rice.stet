part of rice

// Whether a writer's fields hold these bits. The waiting ones have been stored too.
spec fn is_holding(bytes: [u8], at: Int, word: u64, waiting: Int, written: [Bool]) -> Bool {
  0 <= at < bytes.size
    and 0 <= waiting < 8
    and word >> waiting == 0
    and bytes[at] == word
    and written.size == 8 * at + waiting
    and has_bits(bytes, 0, written)
}

// Storing a word with a run above the waiting bits adds that run, and changes nothing before it.
proof fn store_adds_run(
  before: [u8],
  after: [u8],
  at: Int,
  word: u64,
  waiting: Int,
  written: [Bool],
  run: u64,
  size: Int,
) {
  require is_holding(before, at, word, waiting, written), 0 <= size <= max_run, run >> size == 0
  require after.size == before.size, at + 8 <= after.size, after[..at] == before[..at]
  require every k in 0..8 { after[at + k] == byte_of(word | (run <<% waiting), k) }

  spec count = waiting + size
  spec stored = word | (run <<% waiting)
  spec all = written + field(run, size)
  claim is_holding(after, at + count / 8, stored >> (count & 56), count % 8, all)

  prove (stored >> (count & 56)) >> (count % 8) == 0 by bits
  low_bits.same_bytes_match(stored, after, at)
  bit_lists.field_bits(run, size)
  prove every i in 0..all.size { low_bits.bit_at(after, i) == Int(all[i]) } by {
    if i >= 8 * at {
      if i < written.size { byte_has_bit(before, at, i - 8 * at) }
    }
  }
}

proof fn runs_grow(runs: [u64], sizes: [u64], fewer: Int, more: Int) {
  require are_runs(runs, sizes), 0 <= fewer <= more <= runs.size
  decreases more
  claim run_bits(runs, sizes, fewer).size <= run_bits(runs, sizes, more).size

  if fewer < more { runs_grow(runs, sizes, fewer, more - 1) }
}

proof fn byte_has_bit(bytes: [u8], at: Int, place: Int) {
  require 0 <= at < bytes.size, 0 <= place < 8
  claim low_bits.bit_at(bytes, 8 * at + place) == Int(has_bit(u64(bytes[at]), place))
}

// A buffer that has all of a code parses as the stream does.
proof fn buffer_has_code(bits: u64, bytes: [u8], position: Int, count: Int, shift: Shift) {
  require low_bits.is_buffer_at(bits, bytes, position, count), 48 <= count
  claim parse_code(bits, shift) == code_at(bytes, position, shift)

  word = low_bits.word_at(bytes, position)
  low_bits.buffer_has_number(bits, bytes, position, count, 48)
  same_low_bits_parse_alike(bits, word, shift)
}

proof fn same_low_bits_parse_alike(a: u64, b: u64, shift: Shift) {
  require low_part(a, 48) == low_part(b, 48)
  claim parse_code(a, shift) == parse_code(b, shift)

  quotient = a.trailing_zeros()
  prove min(quotient, escape_quotient) == min(b.trailing_zeros(), escape_quotient) by bits
  if quotient < escape_quotient {
    prove low_part(a >> (quotient + 1), shift) == low_part(b >> (quotient + 1), shift) by bits
  } else {
    top = Int(low_part(a >> escape_quotient, shift_width))
    prove Int(low_part(b >> escape_quotient, shift_width)) == top by bits

    // A user's build proves this with no saved search, so it goes in two short steps.
    prove low_part(a >> 17, 31) == low_part(b >> 17, 31) by bits
    fewer_low_bits(a >> 17, top)
    fewer_low_bits(b >> 17, top)
  }
}

proof fn fewer_low_bits(bits: u64, width: Int) {
  require 0 <= width <= 31
  claim low_part(bits, width) == low_part(low_part(bits, 31), width) by bits
}

// What `find_fours` has left in its buffer once it has passed a code.
spec fn after_code(bits: u64, shift: Shift) -> u64 {
  (bits >> (shift + 1)) >> (bits.trailing_zeros() & 63)
}

// A buffer that has all of a short code gives a window that holds it, and moves on past it.
proof fn window_has_code(bits: u64, bytes: [u8], position: Int, count: Int, shift: Shift) {
  spec size = bits.trailing_zeros() + 1 + shift

  require shift <= max_four_shift, bits.trailing_zeros() < escape_quotient
  require low_bits.is_buffer_at(bits, bytes, position, count), size <= count

  claim u32.wrap(bits) != 0
  claim code_at(bytes, position, shift) == (number_in(u32.wrap(bits), shift, 0), size)
  claim low_bits.is_buffer_at(after_code(bits, shift), bytes, position + size, count - size)

  (word, quotient) = (low_bits.word_at(bytes, position), bits.trailing_zeros())
  low_bits.buffer_has_number(bits, bytes, position, count, size)
  short_code_in_window(bits, word, shift)
  low_bits.shift_keeps_buffer(bits, bytes, position, count, shift + 1)
  low_bits.shift_keeps_buffer(
    bits >> (shift + 1),
    bytes,
    position + shift + 1,
    count - shift - 1,
    quotient,
  )
}

proof fn short_code_in_window(bits: u64, word: u64, shift: Shift) {
  spec size = bits.trailing_zeros() + 1 + shift

  require shift <= max_four_shift, bits.trailing_zeros() < escape_quotient
  require bits & low_bits.low_mask(size) == word & low_bits.low_mask(size)

  claim u32.wrap(bits) != 0 by bits
  claim parse_code(word, shift) == (number_in(u32.wrap(bits), shift, 0), size)

  (window, quotient) = (u32.wrap(bits), bits.trailing_zeros())
  prove word.trailing_zeros() == quotient by bits
  prove 31 - (window & (0 -% window)).leading_zeros() == quotient by bits
  prove low_part(word >> (quotient + 1), shift)
    == ((window >> 1) >> quotient) & ((u32(1) << shift) - 1) by bits
}

// The buffer after each of up to four codes.
spec fn after_codes(bits: u64, shift: Shift, count: Int) -> u64 {
  if count <= 0 { bits } else { after_code(after_codes(bits, shift, count - 1), shift) }
}

// Four short codes that fit in one run are the next four of a series.
proof fn four_are_found(
  bits: u64,
  bytes: [u8],
  start: Int,
  shift: Shift,
  at: Int,
  quotients: [Int; 4],
) {
  spec position = codes_end(bytes, start, shift, at)
  spec used = 4 * (shift + 1) + quotients[0] + quotients[1] + quotients[2] + quotients[3]

  require 0 <= at, shift <= max_four_shift, used <= max_run
  require low_bits.is_buffer_at(bits, bytes, position, max_run)
  require every i in 0..4 {
    after_codes(bits, shift, i).trailing_zeros() == quotients[i] < escape_quotient
  }

  claim every i in 0..4 {
    is_window(u32.wrap(after_codes(bits, shift, i)), bytes, start, shift, at + i)
  }

  claim codes_end(bytes, start, shift, at + 1) == position + (shift + 1) + quotients[0]
  claim codes_end(bytes, start, shift, at + 2)
    == position + 2 * (shift + 1) + quotients[0] + quotients[1]
  claim codes_end(bytes, start, shift, at + 3) == position + used - (shift + 1) - quotients[3]
  claim codes_end(bytes, start, shift, at + 4) == position + used
  claim low_bits.is_buffer_at(after_codes(bits, shift, 4), bytes, position + used, max_run - used)

  one = shift + 1 + quotients[0]
  two = one + shift + 1 + quotients[1]
  three = two + shift + 1 + quotients[2]
  window_has_code(after_codes(bits, shift, 0), bytes, position, max_run, shift)
  prove codes_end(bytes, start, shift, at + 1) == position + one
  window_has_code(after_codes(bits, shift, 1), bytes, position + one, max_run - one, shift)
  prove codes_end(bytes, start, shift, at + 2) == position + two
  window_has_code(after_codes(bits, shift, 2), bytes, position + two, max_run - two, shift)
  prove codes_end(bytes, start, shift, at + 3) == position + three
  window_has_code(after_codes(bits, shift, 3), bytes, position + three, max_run - three, shift)
}

// Whether a window holds the code that has `index` others before it.
spec fn is_window(window: u32, bytes: [u8], start: Int, shift: Shift, index: Int) -> Bool {
  window != 0 and number_in(window, shift, 0) == nth_number(bytes, start, shift, index)
}

proof fn zero_is_padding(bytes: [u8], position: Int) {
  require 0 <= position

  spec bits = low_bits.word_at(bytes, 8 * (position >> 3)) >> (position & 7)
  claim if (position + 7) / 8 == bytes.size { (bits == 0) == ends_at(bytes, position) }

  if (position + 7) / 8 == bytes.size {
    low_bits.word_at_matches(bytes, 8 * (position >> 3))
    if bits != 0 and ends_at(bytes, position) {
      prove every place in 0..64 { has_bit(bits, place) == has_bit(0, place) }
    }
  }
}

spec fn zero_quotients(numbers: [u32], shift: Shift) -> Int {
  last = numbers.last() else return 0
  zero_quotients(numbers[..numbers.size - 1], shift) + Int(last >> shift == 0)
}

proof fn smaller_shift_saves_little(numbers: [u32], shift: Shift, smaller: Shift) {
  require smaller < shift
  decreases numbers.size
  claim total_size(numbers, smaller)
    >= total_size(numbers, shift) - zero_quotients(numbers, shift) * shift

  if numbers.last() is some(last) {
    smaller_shift_saves_little(numbers[..numbers.size - 1], shift, smaller)
    prove last >> shift == 0 or code_size(last, smaller) >= code_size(last, shift) by bits
    prove last >> shift != 0 or code_size(last, shift) == shift + 1
  }
}
