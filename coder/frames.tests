// Frames of 10 bytes each, which begin at 4, 14 and 24. The end is at 34.
fn three_frames() -> List<u8> {
  var writer = Writer.new(), out = List<u8>()
  for payload in ["ab", "cd", "ef"] { writer.put(7, payload, edit out) }
  writer.finish(edit out)
  out
}

fn payloads(bytes: [u8], piece_size: Int = 1000) -> List<u8> {
  var reader = Reader.new(), all = List<u8>()
  for piece in bytes.chunks(piece_size) {
    reader.push(piece)
    while reader.next() is some(frame) { all.extend(frame.payload) }
  }

  reader.finish()
  all
}

// The claims are in terms of these, and README.md promises the second.
test "the bounds on a reader come from the largest frame" {
  var writer = Writer.with_restarts(4096, 1), out = List<u8>()
  writer.put(1, List.filled(0xffff, u8(0)), edit out)
  expect (max_frame_size, max_held_size, max_lookahead) == (out.size, 65_574, 65_576)
}

test "frames are read back from pieces of any size" {
  expect payloads(three_frames(), each(1..43)) == "abcdef".bytes
}

test "a recording that's cut short anywhere is refused" {
  bytes = three_frames()
  for size in 0..bytes.size { expect payloads(bytes[..size]) fails :truncated(_) }
  expect payloads(bytes[..20]) fails :truncated(14)
}

test "every flipped bit is caught" {
  for bit in 0..8 * three_frames().size {
    var bytes = three_frames()
    bytes[bit / 8] ^= u8(1) << (bit % 8)
    expect payloads(bytes) fails _
  }
}

test "a frame that's lost, repeated or moved is caught" {
  bytes = three_frames()
  (first, second) = (bytes[4..14], bytes[14..24])
  expect payloads(concat([signature, first, bytes[24..]])) fails :bad_checksum(14)
  expect payloads(concat([signature, first, bytes[4..]])) fails :bad_checksum(14)
  expect payloads(concat([signature, second, first, bytes[24..]])) fails :bad_checksum(4)
  expect payloads(concat([bytes[..24], bytes[34..]])) fails :bad_checksum(24)
}

test "other data is refused, before or after a recording" {
  expect payloads("RIFF") fails :not_a_recording
  expect payloads(concat([three_frames(), "x"]), each(1, 1000)) fails :trailing_bytes(42)
}

test "an impossible count is refused, even with the right checksum" {
  var frame: List<u8> = [1, 16, 0, 0]
  if each(false, true) { frame = [0, 0, 1, 0, 9] }
  frame.put_le32(crc.crc32c(0, frame))
  expect payloads(concat([signature, frame])) fails :bad_block(4)
}

// Sections of two frames, each with 2,048 samples. They begin at 0, 44 and 88, and the end mark is
// at 132. A section's second frame is 30 bytes into it. A first number adds 8 bytes to each
// section.
fn three_sections(letters: Str = "abcdefghijkl", first: FirstNumber = 0) -> List<u8> {
  var writer = Writer.with_restarts(4096, first), out = List<u8>()
  for payload in letters.bytes.chunks(2) { writer.put(2048, payload, edit out) }
  writer.finish(edit out)
  out
}

fn damage(bytes: [u8]) -> Damaged? {
  _ = payloads(bytes) catch found { return found }
  none
}

test "sections are read back from pieces of any size" {
  expect three_sections().size == 160
  expect payloads(three_sections(), each(1..161)) == "abcdefghijkl".bytes
}

test "a block has to end at each restart point" {
  var writer = Writer.with_restarts(8192), out = List<u8>(), found = List<(Bool, Int)>()
  for count in [4096, 1000, 3095, 1, 7] {
    found.push((writer.is_at_restart(), writer.room()))
    writer.put(count, [], edit out)
  }

  expect found == [(true, 4096), (false, 4096), (false, 3096), (false, 1), (true, 4096)]
}

test "sections that are cut short, added to or changed in any bit are refused" {
  bytes = three_sections()
  for size in 0..bytes.size { expect payloads(bytes[..size]) fails :truncated(_) }
  expect payloads(concat([bytes, "x"])) fails :trailing_bytes(160)
  for bit in 0..8 * bytes.size {
    var changed = copy bytes
    changed[bit / 8] ^= u8(1) << (bit % 8)
    expect payloads(changed) fails :bad_checksum(_) | :not_a_recording
  }
}

test "a section that's lost, repeated or moved is caught" {
  bytes = three_sections()
  (first, second, third, end) = (bytes[..44], bytes[44..88], bytes[88..132], bytes[132..])
  expect payloads(concat([second, third, end])) fails :bad_checksum(0)
  expect payloads(concat([first, third, end])) fails :bad_checksum(44)
  expect payloads(concat([first, second, end])) fails :bad_checksum(88)
  expect payloads(concat([first, first, second, third, end])) fails :bad_checksum(44)
  expect payloads(concat([first, third, second, end])) fails :bad_checksum(44)
}

test "a section from another recording is caught, even if only its last block differs" {
  (ours, at) = (three_sections(), each(0, 1, 2))
  theirs = three_sections(["abcXefghijkl", "abcdefgXijkl", "abcdefghijkX"][at])
  (start, end) = (44 * at, 44 * at + 44)
  expect damage(concat([ours[..start], theirs[start..end], ours[end..]])) == :bad_checksum(end)
}

test "with restart points, a damaged size is noticed as soon as its header has come" {
  (frame, size_at) = each((0, 18), (30, 32), (44, 62), (132, 150))
  for bit in 0..16 {
    var bytes = three_sections()
    bytes[size_at + bit / 8] ^= u8(1) << (bit % 8)
    expect damage(bytes[..size_at + 6]) == :bad_checksum(frame)
  }
}

test "an end with no restart point is refused, even with the right checksums" {
  var chain = first_restart(0), out = List<u8>()
  chain.write(true, 7, "ab", edit out)
  chain.write(false, 0, [], edit out)
  expect payloads(out) fails :bad_block(30)
}

test "the first restart point in a span is found, and a mere mark isn't" {
  bytes = concat([three_sections(), "SYNC".repeat(10)])
  for from in 0..=bytes.size {
    for to in from..=bytes.size {
      expect find_restart(bytes, from, to)?.at
        == [0, 44, 88, 132].first_where(at => from <= at < to)
    }
  }

  expect find_restart(bytes, 45, 160)?.chain.number == 8192
  expect find_restart(bytes[..44 + 23], 1, 44 + 23) is none
}

// Its sections begin at 0, 52 and 104, and the end mark is at 156.
fn numbered_sections() -> List<u8> { three_sections(first: 5 << 32) }

test "sections with a first number are read back from pieces of any size" {
  expect numbered_sections().size == 192
  expect payloads(numbered_sections(), each(1..193)) == "abcdefghijkl".bytes
}

test "the first section runs from the first number to the next multiple of the interval" {
  var writer = Writer.with_restarts(8192, 11_000), out = List<u8>(), found = List<(Bool, Int)>()
  for count in [4096, 1288, 7] {
    found.push((writer.is_at_restart(), writer.room()))
    writer.put(count, [], edit out)
  }

  expect found == [(true, 4096), (false, 1288), (true, 4096)]
}

test "with a first number, bytes that are cut short or changed in any bit are refused" {
  bytes = numbered_sections()
  for size in 0..bytes.size { expect payloads(bytes[..size]) fails :truncated(_) }
  for bit in 0..8 * bytes.size {
    var changed = copy bytes
    changed[bit / 8] ^= u8(1) << (bit % 8)
    expect payloads(changed) fails :bad_checksum(_) | :not_a_recording
  }
}

test "with a first number, a damaged size is noticed as soon as its header has come" {
  (frame, size_at) = each((0, 26), (38, 40), (52, 78), (156, 182))
  for bit in 0..16 {
    var bytes = numbered_sections()
    bytes[size_at + bit / 8] ^= u8(1) << (bit % 8)
    expect damage(bytes[..size_at + 6]) == :bad_checksum(frame)
  }
}

test "a recording that has lost its first sections doesn't pass for one that starts later" {
  expect payloads(numbered_sections()[each(52, 104, 156)..]) fails :bad_checksum(0)

  // The checksum before a section may happen to be 0, as it is before the first.
  var chain = Chain { ..first_restart(each(0, 1)), number: 4096 }, out = List<u8>()
  chain.write(true, 7, "ab", edit out)
  chain.write(true, 0, [], edit out)
  expect payloads(out) fails :bad_checksum(0)
}

test "the first number can't change, even with the right checksums" {
  (before, after) = each((5, 6), (5, 0), (0, 5))
  var chain = first_restart(before), out = List<u8>()
  chain.write(true, 7, "ab", edit out)
  end_at = out.size
  chain.first_number = after
  chain.write(true, 0, [], edit out)
  expect damage(out) == :bad_checksum(end_at)
}

test "a stated first number of 0 or over 2^62 is refused, even with the right checksums" {
  first: u64 = each(0, (1 << 62) + 1, u64.max_value())
  var bytes = concat([numbered_mark, first.le_bytes(), [u8(0); 4], first.le_bytes(), [u8(0); 4]])
  check = crc.crc32c(0, bytes)
  for _ in 0..2 { bytes.put_le32(check) }
  expect payloads(bytes) fails :not_a_recording
  expect find_restart(bytes, 0, bytes.size) is none
}

test "every restart point that's found has the first number" {
  bytes = concat(["SYNFSYN", numbered_sections()])
  for from in 0..=bytes.size {
    expect find_restart(bytes, from, bytes.size).map(found => (found.at, found.chain.first_number))
      == [7, 59, 111, 163].first_where(at => from <= at).map(at => (at, 5 << 32))
  }
}
