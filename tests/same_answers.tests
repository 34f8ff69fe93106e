// Checks that the package writes the bytes that the plain version in original/ does, and reads or
// refuses any bytes as that does.

import ../demo/sensor
import ../staircase { Decoder, block_size }
import ./helpers/forged { framed, opening }
import ./helpers/streaming { encode_flushed }
import ./original/coder as original
import ./signals/awkward { Signal }
import ./signals/generated { any_signal }
import ./signals/instrument { Channel, Kind }

// Each block's samples and steps, and then how the recording ended. It's text, since the two
// versions have types of their own.
fn reading(bytes: [u8]) -> List<Text> {
  var decoder = Decoder.new(), lines = List<Text>()
  decoder.push(bytes)
  {
    while decoder.next() is some(block) { lines.push("{block.samples} {block.storage}") }
    decoder.finish()
  } catch damage {
    lines.push("{damage}")
  }

  lines
}

fn original_reading(bytes: [u8]) -> List<Text> {
  var decoder = original.Decoder.new(), lines = List<Text>()
  decoder.push(bytes)
  {
    while decoder.next() is some(block) { lines.push("{block.samples} {block.storage}") }
    decoder.finish()
  } catch damage {
    lines.push("{damage}")
  }

  lines
}

// Flushes after each piece.
fn expect_same(pieces: [List<i32>]) {
  bytes = encode_flushed(pieces)
  expect bytes == original.encode_flushed(pieces)
  expect reading(bytes) == original_reading(bytes)
}

test "any blocks are coded as in the plain version" (blocks: List<List<i32>>) {
  expect_same(blocks)
}

test "the instrument's channels are coded as in the plain version" {
  var channel = Channel.new(each(Kind.all), 1)
  expect_same([channel.record(block_size + 1500)])
}

test "the sensors are coded as in the plain version" {
  expect_same([each(sensor.all()).record(block_size + 700, 2)])
}

test "awkward signals are coded as in the plain version" {
  expect_same([each(Signal.all).record(2500)])
}

test "jumps between the 32-bit limits are coded as in the plain version" {
  stay = each(15, 16, 40)
  expect_same([List.filled_by(400, at => [7, i32.max_value(), i32.min_value()][at / stay % 3])])
}

test "generated signals are coded as in the plain version" (seed: u32, is_changing: Bool) {
  expect_same([any_signal(seed, 1000), any_signal(Int(seed) + Int(is_changing), 400)])
}

test "a block of any bits is read or refused as in the plain version" (payload: List<u8>) {
  for count in 1..=64 {
    bytes = framed(count, concat([opening, payload]))
    expect reading(bytes) == original_reading(bytes)
  }
}

test "a real block with a bit flipped is read or refused as in the plain version" (
  seed: u32,
  bit: u16,
) {
  samples = any_signal(seed, 200)
  whole = original.encode(samples)
  var payload = copy whole[8..whole.size - 12]
  payload[bit / 8 % payload.size] ^= u8(1) << (bit % 8)
  bytes = framed(samples.size, payload)
  expect reading(bytes) == original_reading(bytes)
}
