// Rules that take more than one call to state. Nothing has to run these, since they're proved.

import ./coder/recordings
import ./staircase { decode, encode, encode_numbered, encode_with_restarts }

// Every sample comes back exactly.
pub fn decoding_undoes_encoding(samples: [i32]) -> Bool {
  claim succeeds and result

  decode(encode(samples)) == samples
}

// So it does with restart points, at any interval that's allowed.
pub fn decoding_undoes_encoding_with_restarts(samples: [i32], interval: Int) -> Bool {
  require interval > 0, interval % 4096 == 0
  claim succeeds and result

  decode(encode_with_restarts(samples, interval)) == samples
}

// And whatever number the samples start from.
pub fn decoding_undoes_numbered_encoding(samples: [i32], interval: Int, first: Int) -> Bool {
  require interval > 0, interval % 4096 == 0, 0 <= first <= 1 << 62
  claim succeeds and result

  decode(encode_numbered(samples, interval, first)) == samples
}

// A recording that's cut short anywhere is refused.
pub fn refuses_cut_recording(samples: [i32], size: Size) -> Bool {
  claim result

  bytes = encode(samples)
  if size >= bytes.size { return true }
  proof recordings.only_whole_recordings_pass(bytes[..size], bytes[size..])
  _ = decode(bytes[..size]) catch _ { return true }
  false
}

// So is one that has anything added to its end.
pub fn refuses_extended_recording(samples: [i32], more: [u8]) -> Bool {
  require more.size > 0
  claim result

  bytes = encode(samples)
  proof recordings.only_whole_recordings_pass(bytes, more)
  _ = decode(concat([bytes, more])) catch _ { return true }
  false
}

// Both hold with restart points too, and for any other bytes that decode.
pub fn refuses_one_of(bytes: [u8], more: [u8]) -> Bool {
  require more.size > 0
  claim result

  proof recordings.only_whole_recordings_pass(bytes, more)
  _ = decode(bytes) catch _ { return true }
  _ = decode(concat([bytes, more])) catch _ { return true }
  false
}
