// Rules that take more than one call to state. Nothing has to run these, since they're proved.

import ./coder/recordings
import ./staircase { decode, encode, encode_numbered, encode_with_restarts }

// Every sample comes back exactly.
pub fn decoding_undoes_encoding(samples: [i32]) -> Bool {
  claim succeeds and result

  decode(encode(samples)) == samples
}

// So it does with restart points, at any interval that's allowed.
pub fn decoding_undoes_encoding_with_restarts(samples: [i32], interval: Int) -> Bool {
  require interval > 0, interval % 4096 == 0
  claim succeeds and result

  decode(encode_with_restarts(samples, interval)) == samples
}

// And whatever number the samples start from.
pub fn decoding_undoes_numbered_encoding(samples: [i32], interval: Int, first: Int) -> Bool {
  require interval > 0, interval % 4096 == 0, 0 <= first <= 1 << 62
  claim succeeds and result

  decode(encode_numbered(samples, interval, first)) == samples
}

// A recording that's cut short anywhere is refused, and so is one that has anything added to its
// end. Whichever of `shorter` and `shorter + more` is a recording, the other one doesn't decode.
pub fn cut_or_extended_recordings_are_refused(shorter: [u8], more: [u8]) -> Bool {
  require more.size > 0
  claim result

  proof recordings.only_whole_recordings_pass(shorter, more)
  _ = decode(shorter) catch _ { return true }
  _ = decode(concat([shorter, more])) catch _ { return true }
  false
}
