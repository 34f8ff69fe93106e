// Checks range reads, on whole recordings and on damaged ones.

import ../staircase { Encoder, block_size, encode, encode_with_restarts, read_range }
import ./helpers/sample { flipped, frame_at, interval, pieces, recording, signal }

test "a range may cross a restart point, with an interval or without" {
  bytes = each(recording(), encode(signal()))
  expect read_range(bytes, 32_766, 32_770) == [401, 400, 401, 404]
  expect read_range(bytes, 0, 50_000) == signal()
}

test "a range that's negative, backward or past the end fails" {
  bytes = each(recording(), encode(signal()))
  for (start, end) in [(8, 7), (-1, 5), (-1, -1), (Int.min_value(), Int.max_value())] {
    expect read_range(bytes, start, end) fails :negative_or_backward
  }

  for (start, end) in [(49_999, 50_001), (50_000, 50_001), (0, Int.max_value())] {
    expect read_range(bytes, start, end) fails :damaged_or_past_end
  }
}

test "any other empty range gives no samples" {
  bytes = each(recording(), [])
  for at in [0, 7, 50_000, 60_000] { expect read_range(bytes, at, at) == [] }
}

test "every range between the edges of blocks and sections is exact" {
  samples = signal(4 * block_size)
  bytes = encode_with_restarts(samples, each(1, 2, 4) * block_size)
  edges = [0, 1, 4095, 4096, 4097, 8191, 8192, 8193, 12_288, 16_383, 16_384]
  for at, start in edges {
    for end in edges[at..] { expect read_range(bytes, start, end) == samples[start..end] }
  }
}

test "damage only fails the ranges that need the rest of its section" {
  frame = frame_at(recording(), 20_480)
  bytes = flipped(recording(), each(frame.start, frame.start + 3, frame.start + 100, frame.end - 1))
  expect read_range(bytes, 32_766, 32_770) fails :damaged_or_past_end
  expect read_range(bytes, 32_768, 32_770) == [401, 404]
  expect read_range(bytes, 20_478, 20_480) == [2, 2]
  expect read_range(bytes, 20_478, 20_481) fails :damaged_or_past_end
}

test "without restart points, damage fails every range from there on" {
  bytes = sample.damaged_without_restarts()
  expect read_range(bytes, 20_478, 20_480) == [2, 2]
  expect read_range(bytes, 32_768, 32_770) fails :damaged_or_past_end
}

test "a range is read from an unfinished recording, as far as it's been flushed" {
  var encoder = if each(false, true) { Encoder.with_restarts(interval) } else { Encoder.new() }
  var out = List<u8>()
  encoder.push(signal(20_000), edit out)
  encoder.flush(edit out)
  expect read_range(out, 19_000, 20_000) == signal()[19_000..20_000]
  expect read_range(out, 19_000, 20_001) fails :damaged_or_past_end
}

type Piece = Int where 0 <= it <= 4

// A piece that's marked true is a damaged copy.
test "a sound section is found among others in any order" (order: List<(Piece, Bool)>) {
  (whole, samples) = (pieces(recording()), signal())
  bytes = order.flat_map(((piece, is_damaged)) => {
    if is_damaged { flipped(whole[piece], 25) } else { copy whole[piece] }
  })

  for section in 0..4 {
    start = section * interval + 5
    found: List<i32>? = read_range(bytes, start, start + 9) catch _ { none }
    expect found == if order.has((section, false)) { copy samples[start..start + 9] } else { none }
  }
}

test "a range is found after bytes that only look like a recording's beginning" {
  bytes = concat([each("STR1", "SYNC", "S"), recording()])
  expect read_range(bytes, 0, 3) == [0, 1, 4]
}
