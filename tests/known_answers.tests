// Holds the package to exact answers on a few fixed inputs. The sizes, checksums and levels here
// follow from what the planner chooses, so they should only change when that's meant to.

import codec
import crc
import ../staircase {
  Decoder, Encoder, Salvager, Stretch, decode, encode, encode_numbered, read_range,
}
import ./helpers/forged { hollow_section, repeated }
import ./helpers/reading { blocks_of }
import ./helpers/sample { interval, numbered_recording, signal }
import ./helpers/streaming { encode_flushed, pieces_of }
import ./signals/generated { settling_square }

fn size_and_crc(bytes: [u8]) -> (Size, u32) { (bytes.size, crc.crc32(0, bytes)) }

fn stretches_in(bytes: [u8], index: Int) -> List<Stretch> {
  :steps(stretches) = blocks_of(bytes)[index].storage else panic("expected steps")
  stretches
}

test "an encoder gives bytes just when a block is complete" {
  samples = signal(4096)
  var encoder = Encoder.new(), out = List<u8>()
  encoder.flush(edit out)
  encoder.push(samples[..4095], edit out)
  expect out.size == 0
  encoder.push(samples[4095..], edit out)
  expect out.size == 1426

  encoder.flush(edit out)
  encoder.push([], edit out)
  encoder.flush(edit out)
  expect out.size == 1426
  encoder.finish(edit out)
  expect out.size == 1434 and out == encode(samples)
}

test "each failure has its own words" {
  expect encode_numbered(signal(), 5000, -1) fails failure
    and "{failure}" == "the interval 5000 isn't a positive multiple of 4096"
  expect encode_numbered(signal(), 4096, -1) fails failure
    and "{failure}" == "the first number -1 isn't from 0 to 2^62"
  expect read_range(numbered_recording(), 8, 7) fails failure
    and "{failure}" == "the range is negative, or ends before it starts"
  expect read_range(numbered_recording(), 0, 4) fails failure
    and "{failure}" == "some of the range is damaged, or is outside the recording"
  expect decode([]) fails failure
    and "{failure}" == "the recording is cut short, and is whole only up to byte 0"
}

test "a decoder can't be finished until all 13 blocks have been taken" {
  var decoder = Decoder.new()
  decoder.push(numbered_recording())
  for _ in 0..13 {
    expect decoder.finish() fails staircase.BlocksUnread(_)
    expect decoder.next() is not none
  }

  expect decoder.finish() succeeds
}

fn ending_of(bytes: [u8]) -> staircase.Ending {
  var salvager = Salvager.new()
  salvager.push(bytes)
  salvager.finish()
}

test "a salvager that's finished at once has all 13 blocks in its ending" {
  ending = ending_of(numbered_recording())
  expect ending.findings.size == 13 and ending.total == 150_000 and ending.is_whole
}

test "two recordings in a row are salvaged, but aren't one recording" {
  bytes = numbered_recording() + encode_numbered(signal(), interval, 150_000)
  expect decode(bytes) fails failure
    and "{failure}" == "there's more data after the recording's end, at byte 17489"

  ending = ending_of(bytes)
  var samples = List<i32>()
  for finding in ending.findings {
    :block(number, block) = finding else panic("expected nothing to be missing")
    expect number == 100_000 + samples.size
    samples.extend(block.samples)
  }

  expect samples == signal() + signal() and ending.total == 200_000 and not ending.is_whole
  expect read_range(bytes, 149_998, 150_000) == [402, 404]
  expect read_range(bytes, 150_000, 150_002) == [0, 1]
  expect read_range(bytes, 149_998, 150_002) fails :damaged_or_past_end
}

test "a section that's too short for its samples has impossible contents" {
  expect codec.hex(hollow_section(1 << 63, 0))
    == "53594e43000000000000008000000000001000007e7119667e711966"
  expect codec.hex(hollow_section(0, 0))
    == "53594e4300000000000000000000000000100000957471c0957471c0"
  expect decode(hollow_section(0, each(0, 64))) fails failure
    and "{failure}" == "the block at byte 0 has impossible contents"
}

// bench/reading.stet tries megabytes of these.
test "a recording is found behind sections that are too short for their samples" {
  section = each(hollow_section(1 << 63, 0), hollow_section(0, 0), hollow_section(0, 64))
  bytes = repeated(section, 100) + numbered_recording()
  expect ending_of(bytes) == staircase.Ending { ..ending_of(numbered_recording()), is_whole: false }
  expect read_range(bytes, 120_000, 120_004) == [1, 4, 2, 2]
}

test "a constant signal takes little over a bit a sample, and is whole" {
  samples = List.filled(8192, i32(7))
  bytes = staircase.encode_with_restarts(samples, 4096)
  expect bytes.size == 1118 and decode(bytes) == samples

  ending = ending_of(bytes)
  expect ending.findings is [:block(0, first), :block(4096, second)]
    and first.samples + second.samples == samples
  expect ending.total == 8192 and ending.is_whole
}

test "a numbered recording has known bytes, with frequent flushes and without" {
  expect size_and_crc(numbered_recording()) == (17_489, 0xac45a448)
  expect size_and_crc(encode_flushed(pieces_of(signal(), 50), Encoder.numbered(interval, 100_000)))
    == (33_288, 0xe34c0a69)
}

test "every step is found again once the garbage has stopped" {
  var samples = signal(16_384)
  for i in 0..8192 by 10 { samples[i] = i32.wrap(2_654_435_761 * i) }
  expect samples[10] == 774_553_834

  bytes = encode(samples)
  expect size_and_crc(bytes) == (10_279, 0x32dfb13f)
  expect decode(bytes) == samples
  for index in 2..4 {
    start = 4096 * index
    starts = List.filled_by(4096, at => start + at).filter(i => i == start or i % 500 == 0)
    expect stretches_in(bytes, index).map(one => (start + one.start, Int(one.level)))
      == starts.map(i => (i, 2 + 400 * (i / 500 % 2)))
  }
}

test "a brief stretch's level can be far from any that the signal has" {
  samples = settling_square(8192)
  expect samples[4051..4055] == [224, 353, 400, 401]
  stretches = stretches_in(encode_flushed(pieces_of(samples, 4051)), 1)
  expect stretches[..4].map(one => (one.end - one.start, Int(one.level)))
    == [(1, 1143), (1, 1085), (1, 667), (146, 402)]
}
