// A fixed signal with a step every 500 samples, its recordings, and ways to take those apart.

import ../../staircase
import ../plain { Frame }

pub const interval = 16_384

pub fn signal(size: Size = 50_000) -> List<i32> {
  List.filled_by(size, i => i32(400 * (i / 500 % 2) + i * i % 7))
}

pub fn recording() -> List<u8> { staircase.encode_with_restarts(signal(), interval) }

pub fn numbered_recording() -> List<u8> { staircase.encode_numbered(signal(), interval, 100_000) }

// The frame whose first sample has a number. The end mark's is the total.
pub fn frame_at(bytes: [u8], first: Int) -> Frame {
  plain.restart_frames(bytes).first_where(frame => frame.first == first) else panic("no such frame")
}

// The bytes of each section, and then of the end mark.
pub fn pieces(bytes: [u8]) -> List<List<u8>> {
  var found = List<List<u8>>()
  for frame in plain.restart_frames(bytes) {
    if frame.restarts { found.push([]) }
    found[found.size - 1].extend(bytes[frame.start..frame.end])
  }

  found
}

pub fn flipped(bytes: [u8], at: Int, bit: Int = 0) -> List<u8> {
  var changed = copy bytes
  changed[at] ^= u8(1) << bit
  changed
}

// The signal with no interval, and a bit flipped in the payload of the block at 20,480.
pub fn damaged_without_restarts() -> List<u8> {
  bytes = staircase.encode(signal())
  flipped(bytes, 4 + plain.frames(bytes)[..5].sum(frame => 8 + frame.1.size) + 100)
}
