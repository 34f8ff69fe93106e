// A lossless coder for noisy signals that rest at one level, jump, and rest again.
//
//     bytes = staircase.encode(samples)
//     same_samples = staircase.decode(bytes)
//
// For a signal that's still arriving, keep an Encoder or a Decoder for each channel. If it's
// written with restart points, a Salvager gets past damage, and `read_range` starts anywhere.

pub module

// A crash would lose a live recording, so each index and sum in the package has to be proved safe.
must only panic explicitly

part blocks, decoder, encoder, ranges, salvage

import ./coder/backlog { Backlog }
import ./coder/block { Block }
import ./coder/frames
import ./coder/framing { first_number_of }
import ./coder/listing
import ./coder/payloads { Context, Payload }
import ./coder/planner { Planner }
import ./coder/recordings { Reading }

// An encoder holds back samples until it has this many, or is flushed.
pub const block_size = frames.max_samples

pub type Damaged = frames.Damaged

// Returns a whole recording of one channel's samples.
pub fn encode(samples: [i32]) -> List<u8> {
  claim recordings.samples_of(result) == samples, first_number_of(result) == 0
  claim never panics
  claim terminates

  var encoder = Encoder.new(), out = List<u8>()
  encoder.push(samples, edit out)
  encoder.finish(edit out)
  out
}

// The same, with a restart point at each multiple of `interval` samples. Each begins a section that
// can be read with no earlier bytes.
pub fn encode_with_restarts(samples: [i32], interval: Int) -> List<u8> fails BadInterval {
  claim succeeds == (interval > 0 and interval % 4096 == 0)
  claim if succeeds {
    recordings.samples_of(result) == samples and first_number_of(result) == 0
  }

  claim never panics
  claim terminates

  var encoder = Encoder.with_restarts(interval), out = List<u8>()
  encoder.push(samples, edit out)
  encoder.finish(edit out)
  out
}

// The same, with the samples numbered from `first` and not from 0. Restart points come at the first
// sample, and then at each number that's a multiple of `interval`.
pub fn encode_numbered(samples: [i32], interval: Int, first: Int) -> List<u8>
    fails BadInterval | BadFirstNumber {
  claim succeeds == (interval > 0 and interval % 4096 == 0 and 0 <= first <= 1 << 62)
  claim if succeeds {
    recordings.samples_of(result) == samples and first_number_of(result) == first
  }

  claim never panics
  claim terminates

  var encoder = Encoder.numbered(interval, first), out = List<u8>()
  encoder.push(samples, edit out)
  encoder.finish(edit out)
  out
}

// Returns the samples of a whole recording. There are at most eight for each byte.
pub fn decode(bytes: [u8]) -> List<i32> fails Damaged {
  claim recordings.samples_of(bytes) == if succeeds { result } else { none }
  claim never panics except [frames.count_overflow]
  claim terminates

  var decoder = Decoder.new(), samples = List<i32>()
  var rest = bytes
  while not rest.is_empty() {
    invariant decoder.received() + rest == bytes, decoder.given() == samples, decoder.is_waiting()

    piece = rest.first_items(1 << 16)
    rest = rest[piece.size..]
    decoder.push(piece)
    proof recordings.cuts_make_no_difference(decoder.received(), rest)
    while decoder.next() is some(block) {
      invariant decoder.received() + rest == bytes, decoder.given() == samples
      decreases decoder.unread_size()

      samples.extend(block.samples)
    }
  }

  decoder.reader.frames.finish()  // No block is left unread.
  samples
}
