// Checks what a decoder's `finish` says, when `next` hasn't yet returned none.

import ../staircase { Decoder, decode, encode }
import ./sample { numbered_recording, signal }

// Pushes all the bytes, and takes blocks until they make `count` samples.
fn decoder_after(bytes: [u8], count: Int) -> Decoder {
  var decoder = Decoder.new(), taken = 0
  decoder.push(bytes)
  while taken < count {
    taken += (decoder.next() else panic("expected a block")).samples.size
  }

  decoder
}

fn verdict(decoder: Decoder) -> Text {
  decoder.finish() catch failure { return "{failure}" }
  "whole"
}

test "a whole recording passes once its last block has been taken" {
  expect decoder_after(each(numbered_recording(), encode(signal())), 50_000).finish() succeeds
}

test "a recording of no samples passes, though no block was asked for" {
  bytes = each(encode([]), staircase.encode_numbered([], 4096, each(0, 100_000)))
  expect decoder_after(bytes, 0).finish() succeeds
}

test "a recording that lacks its last byte is cut short" {
  bytes = numbered_recording()
  expect decoder_after(bytes[..bytes.size - 1], 50_000).finish() fails :truncated(_)
}

test "one with a byte added fails as ordinary decoding does" {
  bytes = numbered_recording() + [0]
  expect decode(bytes) fails :trailing_bytes(at) and at == bytes.size - 1
  expect decoder_after(bytes, 50_000).finish() fails :trailing_bytes(at) and at == bytes.size - 1
}

test "while a sound block is waiting, finishing says that blocks remain unread" {
  expect verdict(decoder_after(numbered_recording(), 1)) == "blocks remain unread"
}
