// Checks the numbers that samples are given, with a first number and without.

import crc
import ../staircase {
  BadFirstNumber, BadInterval, Encoder, block_size, decode, encode, encode_numbered, read_range,
}
import ./audit
import ./helpers/reading { blocks_of }
import ./helpers/sample { interval, numbered_recording, recording, signal }
import ./helpers/streaming { encode_flushed, encode_in_pieces, encode_in_steps }
import ./plain
import ./signals/generated { any_signal }

fn block_numbers(bytes: [u8], piece_size: Int = 1 << 30) -> List<Int> {
  blocks_of(bytes, piece_size).map(block => block.first)
}

test "a decoder numbers blocks from 0, with an interval or without" {
  expect block_numbers(each(recording(), encode(signal())))
    == List.filled_by(13, at => at * block_size)
}

test "a block's number counts the samples before it, however they were flushed" {
  encoder = if each(false, true) { Encoder.with_restarts(interval) } else { Encoder.new() }
  out = encode_flushed([3, 0, 5000, 1].map(size => signal(size)), encoder)
  expect block_numbers(out, each(1, 1000)) == [0, 3, 4099, 5003]
}

fn section_numbers(bytes: [u8]) -> List<Int> {
  plain.restart_frames(bytes)
    .filter(frame => frame.restarts and frame.count > 0)
    .map(frame => frame.first)
}

test "sections start at the first number, and then at each multiple of the interval" {
  bytes = numbered_recording()
  expect decode(bytes) == signal()
  expect section_numbers(bytes) == [100_000, 114_688, 131_072, 147_456]
  expect block_numbers(bytes, each(1, 1 << 30))[..6]
    == [100_000, 104_096, 108_192, 112_288, 114_688, 118_784]
}

test "a streaming encoder with a first number writes the same bytes" {
  expect encode_in_pieces(signal(), 200, Encoder.numbered(interval, 100_000))
    == numbered_recording()
}

test "a range is read by the recording's own numbers" {
  bytes = numbered_recording()
  expect read_range(bytes, 100_000, 100_004) == [0, 1, 4, 2]
  expect read_range(bytes, 131_070, 131_074) == [2, 4, 1, 0]
  expect read_range(bytes, 149_999, 150_000) == [404]
  expect read_range(bytes, 100_000, 150_000) == signal()
  expect read_range(bytes, 7, 7) == []
  for (start, end) in [(0, 4), (99_999, 100_000), (99_999, 100_001), (149_999, 150_001)] {
    expect read_range(bytes, start, end) fails :damaged_or_past_end
  }
}

test "a first number may be over 2^32" {
  bytes = encode_numbered(signal(10_000), 4096, 5_000_000_000)
  expect section_numbers(bytes) == [5_000_000_000, 5_000_003_584, 5_000_007_680]
  expect read_range(bytes, 5_000_003_583, 5_000_003_586) == [401, 400, 401]
}

test "a recording with a first number may have no samples" {
  expect decode(encode_numbered([], interval, 100_000)) == []
}

test "a first number has to be from 0 to 2^62, and the interval is still checked" {
  bad = each(-1, (1 << 62) + 1, Int.min_value(), Int.max_value())
  expect encode_numbered([1], interval, bad) fails BadFirstNumber { .. }
  expect Encoder.numbered(interval, bad) fails BadFirstNumber { .. }
  expect encode_numbered([1], 5000, 1) fails BadInterval { .. }
}

test "samples are numbered on past the largest first number" {
  first = 1 << 62
  bytes = encode_numbered([5, 6, 7], each(4096, Int.max_value() - 4095), first)
  expect decode(bytes) == [5, 6, 7]
  expect block_numbers(bytes) == [first]
  expect read_range(bytes, first + 1, first + 3) == [6, 7]
}

// The size and the checksum are from before there were first numbers.
test "with a first number of 0, the bytes are as they were" {
  bytes = encode_numbered(signal(), interval, 0)
  expect bytes == recording()
  expect (bytes.size, crc.crc32(0, bytes)) == (17_446, 0x38da2cf9)
}

test "from any first number, any pushes and flushes keep the rules, and sections line up" (
  seed: u32,
  number: u64,
  steps: List<(u16, Bool)>,
) {
  (first, samples) = (Int(number % (1 << 62)), any_signal(seed, 3 * block_size))
  out = encode_in_steps(samples, steps, Encoder.numbered(2 * block_size, first))
  expect audit.broken_rules(out, samples) == []
  expect decode(out) == samples

  var flushes = List<Int>(), reached = first
  for (size, is_flushed) in steps {
    reached += size
    if is_flushed { flushes.push(reached) }
  }

  var sections: List<Int> = [first], blocks: List<Int> = [first]
  for at in first + 1..first + samples.size {
    restarts = at % (2 * block_size) == 0
    if restarts { sections.push(at) }
    if restarts or flushes.has(at) or at - blocks[blocks.size - 1] == block_size { blocks.push(at) }
  }

  expect section_numbers(out) == sections
  expect block_numbers(out) == blocks
}
