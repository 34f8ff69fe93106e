// Feeds samples to an encoder a piece at a time.

import ../../staircase { Encoder }

pub fn pieces_of(samples: [i32], size: Int) -> List<List<i32>> {
  samples.chunks(size).map(piece => copy piece)
}

// Pushes each piece and flushes after it, and leaves the recording unfinished.
pub fn flush_each(edit encoder: Encoder, pieces: [List<i32>], edit out: List<u8>) {
  for piece in pieces {
    encoder.push(piece, edit out)
    encoder.flush(edit out)
  }
}

// A whole recording, with a flush after each piece.
pub fn encode_flushed(pieces: [List<i32>], take fresh: Encoder = Encoder.new()) -> List<u8> {
  var encoder = take fresh, out = List<u8>()
  flush_each(edit encoder, pieces, edit out)
  encoder.finish(edit out)
  out
}

// A whole recording. Each step says how many samples to push, if that many are left, and whether to
// flush after them. The rest are pushed at the end.
pub fn encode_in_steps(
  samples: [i32],
  steps: [(u16, Bool)],
  take fresh: Encoder = Encoder.new(),
) -> List<u8> {
  var encoder = take fresh, out = List<u8>(), rest = samples
  for (size, is_flushed) in steps {
    piece = rest.first_items(size)
    rest = rest[piece.size..]
    encoder.push(piece, edit out)
    if is_flushed { encoder.flush(edit out) }
  }

  encoder.push(rest, edit out)
  encoder.finish(edit out)
  out
}

// A whole recording, pushed in pieces of one size and never flushed.
pub fn encode_in_pieces(
  samples: [i32],
  size: u16,
  take fresh: Encoder = Encoder.new(),
) -> List<u8> {
  encode_in_steps(samples, List.filled(samples.size / size, (size, false)), fresh)
}
