// A slow reader of the format, written from FORMAT.md. It shares no code with the package, so it
// catches a mistake that the real encoder and decoder have in common.

import crc

type Bits { bytes: List<u8>, at: Int = 0 }

fn Bits.field(edit self, width: Int) -> Int {
  var number = 0
  for place in 0..width {
    number += (Int(@bytes[@at / 8]) >> (@at % 8)) % 2 * (1 << place)
    @at += 1
  }

  number
}

fn Bits.code(edit self, shift: Int) -> Int {
  for quotient in 0..12 {
    if @field(1) == 1 { return quotient * (1 << shift) + @field(shift) }
  }

  top = @field(5)
  (1 << top) + @field(top)
}

fn Bits.offset(edit self, base: Int, shift: Int) -> Int {
  number = @code(shift)
  signed(if number % 2 == 0 { base + number / 2 } else { base - (number + 1) / 2 })
}

fn signed(number: Int) -> Int { (number + (1 << 31)).floor_mod(1 << 32) - (1 << 31) }

type Channel {
  opening: Int = 0,
  samples: List<i32> = [],
  taps: List<Int> = [],
  levels: List<(Int, Int)> = [],
}

fn Channel.last(self) -> Int {
  if @samples.last() is some(sample) { Int(sample) } else { @opening }
}

fn Channel.read_differences(edit self, edit bits: Bits, count: Int) {
  shift = bits.field(5)
  for _ in 0..count { @samples.push(i32(bits.offset(@last(), shift))) }
}

fn Channel.read_steps(edit self, edit bits: Bits, count: Int) {
  length_shift = bits.field(5)
  jump_shift = bits.field(5)
  usual_shift = bits.field(5)
  if bits.field(1) == 1 {
    @taps = []
    for _ in 0..bits.field(4) { @taps.push(bits.field(14) - 8192) }
  }

  if bits.field(1) == 1 {
    @levels = []
    var level = 0
    for _ in 0..bits.field(5) {
      level = bits.offset(level, jump_shift)
      @levels.push((level, bits.field(5)))
    }
  }

  end = @samples.size + count
  while @samples.size < end {
    origin = @last()
    length = bits.code(length_shift) + 1
    (level, shift) = if @levels.size > 0 and bits.field(1) == 1 {
      @levels[bits.field((@levels.size - 1).bit_width())]
    } else {
      (bits.offset(origin, jump_shift), bits.offset(usual_shift, 0))
    }

    for age in 0..length {
      tail = (signed(origin - level) * (@taps.get(age) else 0) + 2048).floor_div(4096)
      @samples.push(i32(bits.offset(level + tail, shift)))
    }
  }
}

// Returns each frame's count and payload, apart from the frame that ends the recording.
pub fn blocks(bytes: [u8]) -> List<(Int, List<u8>)> {
  expect bytes.starts_with("STR1")
  var found = List<(Int, List<u8>)>(), checked = List<u8>(), at = 4
  while at < bytes.size {
    end = at + 4 + bytes.load_le16(at + 2)
    found.push((bytes.load_le16(at), copy bytes[at + 4..end]))
    checked.extend(bytes[at..end])
    expect bytes.load_le32(end) == crc.crc32c(0, checked)
    at = end + 4
  }

  expect found.pop() is some((0, []))
  found
}

pub fn decode(bytes: [u8]) -> List<i32> {
  var channel = Channel {}
  for (count, payload) in blocks(bytes) {
    var bits = Bits { bytes: payload }
    if channel.samples.is_empty() { channel.opening = signed(bits.field(32)) }
    if bits.field(1) == 0 {
      channel.read_differences(edit bits, count)
    } else {
      channel.read_steps(edit bits, count)
    }

    padding = 8 * payload.size - bits.at
    expect padding < 8 and bits.field(padding) == 0
  }

  channel.samples
}

// The bytes of payload that some samples would take as differences, at the best of all the shifts.
pub fn size_as_differences(before: i32, samples: [i32]) -> Int {
  var fewest = Int.max_value()
  for shift in 0..32 {
    var bits = 1 + 5, previous = Int(before)
    for sample in samples {
      change = signed(Int(sample) - previous)
      number = if change >= 0 { 2 * change } else { -2 * change - 1 }
      bits += if number >> shift < 12 {
        (number >> shift) + 1 + shift
      } else {
        16 + number.bit_width()
      }

      previous = sample
    }

    fewest = min(fewest, bits)
  }

  fewest.ceil_div(8)
}
