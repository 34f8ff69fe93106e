// The outer layer of a recording: a signature, a frame for each block, and an empty frame to end
// it.
//
// Each frame's checksum carries on from the one before. A block is coded in terms of those before
// it, so a frame that's lost, repeated or moved has to be caught just as a changed one is.
//
// A frame that begins with a restart point can be checked with no earlier bytes. It repeats the
// checksum before it, so a reader that has those bytes still catches a section that's out of place.
//
// If samples aren't numbered from 0, every restart point has the recording's first number, so that
// a reader that has lost the beginning can tell what's missing from what was never recorded.

part frames/reader, frames/restarts, frames/writer

import crc
import ./framing { Contents, Place, first_number_of, frame_at, is_stated }

pub const signature = "STR1"
pub const max_samples = 4096

// Their first two bytes are too large for a count, so no other frame begins with either mark.
const mark_prefix = "SYN"
internal const restart_mark = "SYNC"
internal const numbered_mark = "SYNF"  // For a restart point that has a first number.

internal const restart_size = 16
internal const numbered_size = restart_size + 8
internal const header_size = 4
internal const checksum_size = 4

pub const max_payload_size = 0xffff

// The largest frame has a restart point with a first number, and a checksum after both its header
// and its payload.
const max_frame_size = numbered_size + header_size + max_payload_size + 2 * checksum_size

// A reader that's waiting has less than a frame. It also keeps the checksum before that, since a
// search for a restart point would begin there.
const max_held_size = checksum_size + max_frame_size - 1

// This many bytes always decide what comes next, since they'd hold a signature, any frame, and a
// byte that shouldn't follow it.
internal const max_lookahead = signature.size + max_frame_size + 1

pub type SampleCount = Int where 0 <= it <= max_samples

// How many samples there are from one restart point to the next.
pub type Interval = Int where it > 0 and it % max_samples == 0

// The number of a recording's first sample.
pub type FirstNumber = Int where 0 <= it <= 1 << 62

// Each case has the offset in the recording at which the problem was found.
pub type Damaged =
  | not_a_recording
  | truncated(Int)
  | bad_checksum(Int)
  | bad_block(Int)
  | trailing_bytes(Int)

pub Damaged is Shown {
  fn text(self) -> Text {
    match self {
      :not_a_recording => "the data doesn't begin as a staircase recording does"
      :truncated(offset) => "the recording is cut short, and is whole only up to byte {offset}"
      :bad_checksum(offset) => "the block at byte {offset} doesn't match its checksum"
      :bad_block(offset) => "the block at byte {offset} has impossible contents"
      :trailing_bytes(offset) => "there's more data after the recording's end, at byte {offset}"
    }
  }
}

pub type Stage = before_signature | in_frames | ended

// What a frame has to carry on from. It's all that the frames before it leave behind.
// `number` is that of the next sample, modulo 2^64.
pub data Chain {
  has_restarts: Bool = false,
  checksum: u32 = 0,
  number: u64 = 0,
  first_number: FirstNumber = 0,
}

// A recording with restart points has no signature, and begins with the first of them.
internal fn first_restart(first: FirstNumber) -> Chain {
  Chain { has_restarts: true, number: u64(first), first_number: first }
}

fn Chain.mark(self) -> Str {
  if @first_number == 0 { restart_mark } else { numbered_mark }
}
