// Checks what a decoder's `finish` says, when `next` hasn't yet returned none.

import ../staircase { BlocksUnread, Decoder, Encoder, decode, encode }
import ./helpers/forged { framed }
import ./helpers/sample { flipped, numbered_recording, signal }
import ./helpers/streaming { encode_flushed }

// Pushes all the bytes, and takes blocks until they make `count` samples.
fn decoder_after(bytes: [u8], count: Int) -> Decoder {
  var decoder = Decoder.new(), taken = 0
  decoder.push(bytes)
  while taken < count {
    taken += (decoder.next() else panic("expected a block")).samples.size
  }

  decoder
}

fn verdict(decoder: Decoder) -> Text {
  decoder.finish() catch failure { return "{failure}" }
  "whole"
}

test "a whole recording passes once its last block has been taken" {
  expect decoder_after(each(numbered_recording(), encode(signal())), 50_000).finish() succeeds
}

test "a recording of no samples passes, though no block was asked for" {
  bytes = each(encode([]), staircase.encode_numbered([], 4096, each(0, 100_000)))
  expect decoder_after(bytes, 0).finish() succeeds
}

test "a recording that lacks its last byte is cut short" {
  bytes = numbered_recording()
  expect decoder_after(bytes[..bytes.size - 1], 50_000).finish() fails :truncated(_)
}

test "one with a byte added fails as ordinary decoding does" {
  bytes = numbered_recording() + [0]
  expect decode(bytes) fails :trailing_bytes(at) and at == bytes.size - 1
  expect decoder_after(bytes, 50_000).finish() fails :trailing_bytes(at) and at == bytes.size - 1
}

test "while a sound block is waiting, finishing says that blocks remain unread" {
  var decoder = decoder_after(numbered_recording(), 1)
  expect decoder.finish() fails BlocksUnread(_)
  expect verdict(decoder) == "blocks remain unread"
  expect decoder.next()?.first == 104_096
}

// Finishes before each call of `next`, and holds the answer to what that call then finds.
fn expect_finishing_looks_ahead(bytes: [u8], piece_size: Int) {
  var decoder = Decoder.new()
  for piece in bytes.chunks(piece_size) {
    decoder.push(piece)
    loop {
      early = verdict(decoder)
      is_block = (decoder.next() is not none) catch _ { false }
      expect early == if is_block { "blocks remain unread" } else { verdict(decoder) }
      if not is_block { break }
    }
  }
}

test "at any point of any recording, finishing answers as if one more block had been asked for" (
  blocks: List<List<i32>>,
  first: u8?,
  flip: u16?,
  more: List<u8>,
  piece_size: u8,
) {
  encoder = if first is some(number) { Encoder.numbered(4096, number) } else { Encoder.new() }
  var bytes = encode_flushed(blocks, encoder)
  if flip is some(bit) { bytes = flipped(bytes, bit / 8 % bytes.size, bit % 8) }
  expect_finishing_looks_ahead(bytes + more, 1 + Int(piece_size))
}

test "so it does before a block of any bits, even the largest" (payload: List<u8>, count: u8) {
  padding = List.filled(each(0, 0xffff - payload.size), u8(0))
  expect_finishing_looks_ahead(framed(1 + Int(count), payload + padding), 1 << 20)
}
