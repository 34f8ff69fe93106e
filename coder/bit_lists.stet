// Describes a stream as a plain list of bits, for claims about what's written and read. None of
// this is compiled.

import cursor/low_bits { bit_at }

// The low `width` bits of a number, from its lowest.
pub spec fn field(value: u64, width: Int) -> [Bool] {
  opaque

  require 0 <= width <= 64
  claim result.size == width

  range_list(0, width).map(place => has_bit(value, place))
}

// Whether the bytes have these bits, from a position on.
pub spec fn has_bits(bytes: [u8], position: Int, bits: [Bool]) -> Bool {
  opaque
  every at in 0..bits.size { bit_at(bytes, position + at) == Int(bits[at]) }
}

// Whether the bytes are just these bits, padded with zeros to a whole byte.
pub spec fn is_padded(bytes: [u8], bits: [Bool]) -> Bool {
  bytes.size == (bits.size + 7) / 8
    and has_bits(bytes, 0, bits)
    and every at in bits.size..8 * bytes.size { bit_at(bytes, at) == 0 }
}

pub proof fn field_bits(value: u64, width: Int) {
  require 0 <= width <= 64
  claim every place in 0..width { field(value, width)[place] == has_bit(value, place) }
}

// Two fields in a row are one, with the second above the first.
pub proof fn fields_join(low: u64, low_width: Int, high: u64, high_width: Int) {
  require 0 <= low_width, 0 <= high_width, low_width + high_width < 64
  require low >> low_width == 0, high >> high_width == 0

  spec both = low | (high <<% low_width)
  claim field(both, low_width + high_width) == field(low, low_width) + field(high, high_width)
  claim both >> (low_width + high_width) == 0 by bits

  field_bits(low, low_width)
  field_bits(high, high_width)
  field_bits(both, low_width + high_width)
  prove every place in 0..low_width + high_width {
    has_bit(both, place)
      == if place < low_width { has_bit(low, place) } else { has_bit(high, place - low_width) }
  } by {
    joined_bit(low, low_width, high, place)
  }
}

pub proof fn joined_bit(low: u64, low_width: Int, high: u64, place: Int) {
  require 0 <= low_width < 64, 0 <= place < 64, low >> low_width == 0
  claim has_bit(low | (high <<% low_width), place)
    == if place < low_width {
      has_bit(low, place)
    } else {
      has_bit(high, place - low_width)
    } by bits
}

// Bytes have two lists in a row just if they have each in its place.
pub proof fn has_both(bytes: [u8], position: Int, first: [Bool], second: [Bool]) {
  claim has_bits(bytes, position, first + second)
    == (has_bits(bytes, position, first) and has_bits(bytes, position + first.size, second))
}

pub proof fn field_reads_back(bytes: [u8], position: Int, value: u64, width: Int) {
  require 0 <= width < 64, value >> width == 0, has_bits(bytes, position, field(value, width))

  spec word = low_bits.word_at(bytes, position)
  claim word & low_bits.low_mask(width) == value
  claim low_bits.number_at(bytes, position, width) == value

  unfold has_bits(bytes, position, field(value, width))
  field_bits(value, width)
  low_bits.word_at_matches(bytes, position)
  prove every place in 0..64 {
    has_bit(word & low_bits.low_mask(width), place) == has_bit(value, place)
  } by {
    prove has_bit(word & low_bits.low_mask(width), place)
      == (place < width and has_bit(word, place)) by bits
    prove place < width or not has_bit(value, place) by bits
  }

  low_bits.number_is_in_word(bytes, position, 0, width)
}
