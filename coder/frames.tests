// Frames of 10 bytes each, which begin at 4, 14 and 24. The end is at 34.
fn three_frames() -> List<u8> {
  var writer = Writer.new(), out = List<u8>()
  for payload in ["ab", "cd", "ef"] { writer.put(7, payload, edit out) }
  writer.finish(edit out)
  out
}

fn payloads(bytes: [u8], piece_size: Int = 1000) -> List<u8> {
  var reader = Reader.new(), all = List<u8>()
  for piece in bytes.chunks(piece_size) {
    reader.push(piece)
    while reader.next() is some(frame) { all.extend(frame.payload) }
  }

  reader.finish()
  all
}

test "frames are read back from pieces of any size" {
  expect payloads(three_frames(), each(1..43)) == "abcdef".bytes
}

test "a recording that's cut short anywhere is refused" {
  bytes = three_frames()
  for size in 0..bytes.size { expect payloads(bytes[..size]) fails :truncated(_) }
  expect payloads(bytes[..20]) fails :truncated(14)
}

test "every flipped bit is caught" {
  for bit in 0..8 * three_frames().size {
    var bytes = three_frames()
    bytes[bit / 8] ^= u8(1) << (bit % 8)
    expect payloads(bytes) fails _
  }
}

test "a frame that's lost, repeated or moved is caught" {
  bytes = three_frames()
  (first, second) = (bytes[4..14], bytes[14..24])
  expect payloads(concat([signature, first, bytes[24..]])) fails :bad_checksum(14)
  expect payloads(concat([signature, first, bytes[4..]])) fails :bad_checksum(14)
  expect payloads(concat([signature, second, first, bytes[24..]])) fails :bad_checksum(4)
  expect payloads(concat([bytes[..24], bytes[34..]])) fails :bad_checksum(24)
}

test "other data is refused, before or after a recording" {
  expect payloads("RIFF") fails :not_a_recording
  expect payloads(concat([three_frames(), "x"]), each(1, 1000)) fails :trailing_bytes(42)
}

test "an impossible count is refused, even with the right checksum" {
  var frame: List<u8> = [1, 16, 0, 0]
  if each(false, true) { frame = [0, 0, 1, 0, 9] }
  frame.put_le32(crc.crc32c(0, frame))
  expect payloads(concat([signature, frame])) fails :bad_block(4)
}
