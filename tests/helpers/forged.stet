// Makes recordings that no encoder would, for the tests and benchmarks of the readers.

import crc
import ../../coder/frames

// What a recording's first payload begins with, if the sample before it is 0.
pub const opening: List<u8> = [0, 0, 0, 0]

// A recording of any payloads, with checksums that match.
pub fn framed_blocks(blocks: [(frames.SampleCount, List<u8>)]) -> List<u8> {
  var writer = frames.Writer.new(), out = List<u8>()
  for (count, payload) in blocks { writer.put(count, payload, edit out) }
  writer.finish(edit out)
  out
}

// The same, with just one payload.
pub fn framed(count: frames.SampleCount, payload: [u8]) -> List<u8> {
  framed_blocks([(count, copy payload)])
}

// A frame that begins a section at any number, with checksums that match.
pub fn restart_frame(
  number: u64,
  count: frames.SampleCount,
  payload: [u8],
  first: u64 = 0,
) -> List<u8> {
  var out = concat([if first == 0 { "SYNC" } else { "SYNF" }])
  out.put_le64(number)
  out.put_le32(0)
  if first > 0 { out.put_le64(first) }
  out.put_le16(u16(count))
  out.put_le16(u16(payload.size))
  check = crc.crc32c(0, out)
  out.put_le32(check)
  out.extend(payload)
  out.put_le32(crc.crc32c(check, payload))
  out
}

// The payload of a section's first block, which has the samples 7, 8 and 11.
pub const three_samples: List<u8> = [7, 0, 0, 0, 0b01_00001_0, 0b0_1000_0_10]

// A section that claims a whole block, and has just some zeros for a payload.
pub fn hollow_section(number: u64, payload_size: Size) -> List<u8> {
  restart_frame(number, frames.max_samples, List.filled(payload_size, u8(0)))
}

pub fn repeated(bytes: [u8], copies: Size) -> List<u8> {
  List.filled_by(copies * bytes.size, at => bytes[at % bytes.size])
}
