// Checks the writing and the ordinary decoding of recordings with restart points.

import crc
import ../demo/sensor
import ../staircase { BadInterval, Encoder, block_size, decode, encode, encode_with_restarts }
import ./audit
import ./helpers/sample { interval, recording, signal }
import ./helpers/streaming { encode_in_pieces, encode_in_steps }
import ./plain
import ./signals/awkward { Signal }
import ./signals/generated { any_signal }
import ./signals/instrument { Channel, Kind }

test "a recording with restart points decodes, even if it has no samples" {
  expect decode(recording()) == signal()
  expect decode(encode_with_restarts([], interval)) == []
}

test "an interval has to be a positive multiple of 4,096" {
  bad = each(0, 5000, 1, 4095, -4096, Int.min_value(), Int.max_value())
  expect encode_with_restarts([1], bad) fails BadInterval { .. }
  expect Encoder.with_restarts(bad) fails BadInterval { .. }
}

test "the smallest interval and the largest are allowed" {
  bytes = encode_with_restarts(signal(9000), each(4096, Int.max_value() - 4095))
  expect decode(bytes) == signal(9000)
}

test "a flush doesn't move the restart points" {
  out = encode_in_steps(signal(), [(10_000, true)], Encoder.with_restarts(interval))
  frames = plain.restart_frames(out)
  expect frames[..7].map(frame => frame.first) == [0, 4096, 8192, 10_000, 14_096, 16_384, 20_480]
  expect frames.filter(frame => frame.restarts).map(frame => frame.first)
    == [0, 16_384, 32_768, 49_152, 50_000]
  expect decode(out) == signal()
}

// The size and the checksum are from before there were restart points.
test "without an interval, the bytes are as they were" {
  bytes = encode(signal())
  expect (bytes.size, crc.crc32(0, bytes)) == (17292, 0x952909ad)
}

test "any pushes and flushes keep the rules, and restart at each multiple" (
  seed: u32,
  steps: List<(u16, Bool)>,
) {
  samples = any_signal(seed, 3 * block_size) + any_signal(Int(seed) + 1, block_size)
  out = encode_in_steps(samples, steps, Encoder.with_restarts(block_size))
  expect audit.broken_rules(out, samples) == []
  expect decode(out) == samples
  for frame in plain.restart_frames(out) {
    expect frame.restarts == (frame.first % block_size == 0 or frame.count == 0)
    expect frame.first % block_size + frame.count <= block_size
  }
}

test "how the samples are cut into pieces doesn't change the sections" {
  samples = signal(5 * block_size + 1)
  out = encode_in_pieces(samples, each(1, 777, block_size), Encoder.with_restarts(2 * block_size))
  expect out == encode_with_restarts(samples, 2 * block_size)
}

test "every awkward signal keeps the rules across restart points" {
  samples = each(Signal.all).record(block_size + 300)
  bytes = encode_with_restarts(samples, block_size)
  expect audit.broken_rules(bytes, samples) == []
  expect decode(bytes) == samples
}

// The decoder has no codebook after the walk, though the section before it had one.
test "a section may open with differences, and go on with steps" {
  steps = sensor.two_levels().record(2 * block_size, 1)
  samples = steps + sensor.random_walk().record(block_size, 1) + steps[..block_size]
  bytes = encode_with_restarts(samples, 2 * block_size)
  expect plain.blocks(bytes).map(block => block.stretches.is_empty()) == [false, false, true, false]
  expect audit.broken_rules(bytes, samples) == []
  expect decode(bytes) == samples
}

fn expect_little_larger(samples: [i32]) {
  expect 1000 * encode_with_restarts(samples, interval).size <= 1015 * encode(samples).size
}

test "restart points make a sensor's recording at most 1.5% larger" {
  expect_little_larger(each(sensor.all()).record(20_000, 1))
}

test "restart points make an instrument's channel at most 1.5% larger" {
  var channel = Channel.new(each(Kind.all), 1)
  expect_little_larger(channel.record(4 * interval))
}

// It takes several blocks to learn, so this fails if each section's search has to start afresh.
test "restart points make smoothed noise at most 1.5% larger" {
  var channel = Channel.new(:smoothed_noise, each(0..8))
  expect_little_larger(channel.record(8 * interval))
}

test "an old curve isn't handed on from section to section for good" {
  // These stretches are too brief to learn a curve from.
  square = List.filled_by(20 * block_size, at => i32(at / 8 % 2 * 400 + at * at % 7))
  bytes = encode_with_restarts(sensor.two_levels().record(block_size, 1) + square, block_size)
  expect plain.blocks(bytes)[20].stretches.size == block_size / 8
}
