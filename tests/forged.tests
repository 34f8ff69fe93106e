// Makes recordings that no encoder would, for the tests of the decoder.

import ../coder/frames

// A recording of one payload, with checksums that match.
pub fn framed(count: frames.SampleCount, payload: [u8]) -> List<u8> {
  var writer = frames.Writer.new(), out = List<u8>()
  writer.put(count, payload, edit out)
  writer.finish(edit out)
  out
}
