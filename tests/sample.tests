// The signal and the recording that the ticket on restart points uses in its cases.

import ../staircase

pub const interval = 16_384

pub fn signal(size: Size = 50_000) -> List<i32> {
  List.filled_by(size, i => i32(400 * (i / 500 % 2) + i * i % 7))
}

pub fn recording() -> List<u8> { staircase.encode_with_restarts(signal(), interval) }
