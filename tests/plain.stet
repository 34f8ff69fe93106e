// A slow reader of the format, written from FORMAT.md. It shares no code with the package, so it
// catches a mistake that the real encoder and decoder have in common.

import crc

type Bits { bytes: List<u8>, at: Int = 0 }

fn Bits.field(edit self, width: Int) -> Int {
  insist(@at + width <= 8 * @bytes.size)
  var number = 0
  for place in 0..width {
    number += (Int(@bytes[@at / 8]) >> (@at % 8)) % 2 * (1 << place)
    @at += 1
  }

  number
}

fn Bits.has_number(edit self, number: Int) -> Bool {
  @field(32) == number % (1 << 32) and @field(32) == number >> 32
}

fn Bits.code(edit self, shift: Int) -> Int {
  for quotient in 0..12 {
    if @field(1) == 1 { return (quotient * (1 << shift) + @field(shift)) % (1 << 32) }
  }

  top = @field(5)
  (1 << top) + @field(top)
}

fn Bits.offset(edit self, base: Int, shift: Int) -> Int {
  number = @code(shift)
  signed(if number % 2 == 0 { base + number / 2 } else { base - (number + 1) / 2 })
}

pub fn signed(number: Int) -> Int { (number + (1 << 31)).floor_mod(1 << 32) - (1 << 31) }

// The bytes don't follow FORMAT.md.
pub data Malformed {}

fn insist(is_true: Bool) {
  if not is_true { fail Malformed {} }
}

pub data Codebook {
  length_shift: Int = 0,
  jump_shift: Int = 0,
  usual_shift: Int = 0,
  taps: List<Int> = [],
  levels: List<(Int, Int)> = [],
}

fn Codebook.read_next(edit self, edit bits: Bits) {
  @length_shift = bits.field(5)
  @jump_shift = bits.field(5)
  @usual_shift = bits.field(5)
  if bits.field(1) == 1 {
    @taps = []
    for _ in 0..bits.field(4) { @taps.push(bits.field(14) - 8192) }
    insist(@taps.size <= 8)
  }

  if bits.field(1) == 1 {
    @levels = []
    var level = 0
    for _ in 0..bits.field(5) {
      level = bits.offset(level, @jump_shift)
      @levels.push((level, bits.field(5)))
    }

    insist(@levels.size <= 16)
  }
}

pub fn Codebook.index_width(self) -> Int { (@levels.size - 1).bit_width() }

pub fn Codebook.expected(self, origin: Int, level: Int, age: Int) -> Int {
  level + (signed(origin - level) * (@taps.get(age) else 0) + 2048).floor_div(4096)
}

// `bits` is how many the stretch took up in the payload.
pub data Stretch { start: Int, end: Int, level: Int, shift: Int, bits: Int }

// A block of differences has no stretches. `size` is in bytes, and leaves out a section's opening.
pub data Block {
  before: Int,
  size: Int,
  codebook: Codebook,
  samples: List<i32> = [],
  stretches: List<Stretch> = [],
}

pub fn Block.sample_before(self, at: Int) -> Int {
  if at == 0 { @before } else { Int(@samples[at - 1]) }
}

fn Block.read_differences(edit self, edit bits: Bits, count: Int) {
  shift = bits.field(5)
  for at in 0..count { @samples.push(i32(bits.offset(@sample_before(at), shift))) }
}

fn Block.read_steps(edit self, edit bits: Bits, count: Int) {
  @codebook.read_next(edit bits)
  codebook = @codebook
  while @samples.size < count {
    (start, first_bit) = (@samples.size, bits.at)
    origin = @sample_before(start)
    length = bits.code(codebook.length_shift) + 1
    (level, shift) = if codebook.levels.size > 0 and bits.field(1) == 1 {
      codebook.levels.get(bits.field(codebook.index_width())) else fail Malformed {}
    } else {
      (bits.offset(origin, codebook.jump_shift), bits.offset(codebook.usual_shift, 0))
    }

    insist(0 <= shift <= 31)
    for age in 0..length {
      @samples.push(i32(bits.offset(codebook.expected(origin, level, age), shift)))
    }

    @stretches.push(Stretch { start, end: @samples.size, level, shift, bits: bits.at - first_bit })
  }

  insist(@samples.size == count)
}

// Returns each frame's count and payload, apart from the frame that ends the recording.
pub fn frames(bytes: [u8]) -> List<(Int, List<u8>)> {
  insist(bytes.starts_with("STR1"))
  var found = List<(Int, List<u8>)>(), checksum: u32 = 0, at = 4
  while at < bytes.size {
    end = at + 4 + (bytes.le16(at + 2) else fail Malformed {})
    insist(end + 4 <= bytes.size)
    found.push((bytes.load_le16(at), copy bytes[at + 4..end]))
    checksum = crc.crc32c(checksum, bytes[at..end])
    insist(bytes.load_le32(end) == checksum)
    at = end + 4
  }

  insist(found.pop() is some((0, [])))
  found
}

// A frame of a recording with restart points. It takes up the bytes from `start` to `end`, and
// `first` is the number of its first sample.
pub data Frame { start: Int, end: Int, restarts: Bool, first: Int, count: Int, payload: List<u8> }

// Returns all the frames of a recording with restart points, with the end mark last.
pub fn restart_frames(bytes: [u8]) -> List<Frame> {
  var found = List<Frame>(), bits = Bits { bytes }, covered = List<u8>(), first = 0, checksum = 0
  is_numbered = bytes.starts_with("SYNF")
  if is_numbered {
    first = Int.of(bytes.le64(4) else fail Malformed {}) else fail Malformed {}
    insist(1 <= first <= 1 << 62)
  }

  first_number = first
  while bits.at < 8 * bytes.size {
    start = bits.at / 8
    restarts = bytes[start..].starts_with(if is_numbered { "SYNF" } else { "SYNC" })
    if restarts {
      bits.at += 32
      insist(bits.has_number(first))
      insist(bits.field(32) == checksum)
      if is_numbered { insist(bits.has_number(first_number)) }
      covered.clear()
    }

    (count, size) = (bits.field(16), bits.field(16))
    covered.extend(bytes[start..bits.at / 8])
    insist(bits.field(32) == crc.crc32c(0, covered))
    payload = List.filled_by(size, _ => u8(bits.field(8)))
    covered.extend(payload)
    checksum = bits.field(32)
    insist(checksum == crc.crc32c(0, covered))

    insist(count <= 4096 and (restarts or start > 0))
    insist(if bits.at == 8 * bytes.size { restarts and count + size == 0 } else { count > 0 })
    found.push(Frame { start, end: bits.at / 8, restarts, first, count, payload })
    first += count
  }

  found
}

// Returns the counts and payloads of each section. Without restart points, there's just one.
pub fn sections(bytes: [u8]) -> List<List<(Int, List<u8>)>> {
  if bytes.starts_with("STR1") { return [frames(bytes)] }
  var found = List<List<(Int, List<u8>)>>()
  for frame in restart_frames(bytes) {
    if frame.count == 0 { break }
    if frame.restarts { found.push([]) }
    found[found.size - 1].push((frame.count, frame.payload))
  }

  found
}

pub fn blocks(bytes: [u8]) -> List<Block> {
  sections(bytes).flat_map(section => section_blocks(section))
}

fn section_blocks(section: [(Int, List<u8>)]) -> List<Block> {
  var found = List<Block>()
  for (count, payload) in section {
    var bits = Bits { bytes: payload }
    var block = if found.last() is some(last) {
      Block {
        before: last.sample_before(last.samples.size),
        size: payload.size,
        codebook: last.codebook,
      }
    } else {
      Block { before: signed(bits.field(32)), size: payload.size - 4, codebook: Codebook {} }
    }

    if bits.field(1) == 0 {
      block.read_differences(edit bits, count)
    } else {
      block.read_steps(edit bits, count)
    }

    padding = 8 * payload.size - bits.at
    insist(padding < 8 and bits.field(padding) == 0)
    found.push(block)
  }

  found
}
