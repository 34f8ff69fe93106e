import random
import ./demo/sensor { Sensor }
import ./tests/helpers/forged { framed, framed_blocks, opening }
import ./tests/helpers/reading { blocks_of }
import ./tests/helpers/streaming { encode_flushed, encode_in_pieces, encode_in_steps }
import ./tests/signals/awkward { Signal }

test "decoding undoes encoding" (samples: List<i32>) { expect decode(encode(samples)) == samples }

fn noise(size: Size, bits: Int) -> List<i32> {
  var rng = random.new(size)
  List.filled_by(size, _ => i32.wrap(rng.below(1 << bits)))
}

test "noise of any width survives, at the edges of a block" {
  samples = noise(each(0, 1, block_size - 1, block_size, block_size + 1), each(0, 1, 12, 31, 32))
  expect decode(encode(samples)) == samples
}

test "how the samples are cut into pieces doesn't change the bytes" {
  samples = noise(block_size + 500, 6)
  expect encode_in_pieces(samples, each(1, 777, block_size)) == encode(samples)
}

// The wide sample gives the backlog its high halves partway through a block.
test "pieces of any sizes give the same bytes" (sizes: List<u16>, wide_at: u16) {
  var samples = sensor.two_levels().record(block_size + 200, 1)
  samples[wide_at % samples.size] = 1 << 20
  expect encode_in_steps(samples, sizes.map(size => (size, false))) == encode(samples)
}

test "after a flush, a decoder has every sample so far" (pieces: List<List<i32>>) {
  var encoder = Encoder.new(), decoder = Decoder.new(), out = List<u8>()
  for piece in pieces {
    encoder.push(piece, edit out)
    encoder.flush(edit out)
    decoder.push(replace(edit out, []))

    var received = List<i32>()
    while decoder.next() is some(block) { received.extend(block.samples) }
    expect received == piece
  }

  expect decoder.finish() fails :truncated(_)
  encoder.finish(edit out)
  decoder.push(out)
  expect decoder.next() is none
  expect decoder.finish() succeeds
}

test "bytes after the end are refused, even if no more blocks are asked for" {
  bytes = encode([])
  var decoder = Decoder.new()
  decoder.push(bytes)
  expect decoder.next() is none
  decoder.push([0])
  expect decoder.finish() fails :trailing_bytes(12)
}

test "a decoder gives the blocks before a bad one, and none after it" {
  good: List<u8> = [0b11_00000_0]
  var decoder = Decoder.new()
  decoder.push(framed_blocks([(2, concat([opening, good])), (9, good), (2, good)]))
  expect decoder.next()?.samples == [0, 0]
  expect decoder.next() fails :bad_block(17)
  expect decoder.next() fails :bad_block(17)
  expect decoder.finish() fails :bad_block(17)
}

test "every simulated sensor's signal survives" {
  samples = each(sensor.all()).record(block_size + 900, 1)
  expect decode(encode(samples)) == samples
}

test "a recording doesn't open with a false step" {
  samples = sensor.two_levels().record(block_size, 1)
  expect blocks_of(encode(samples))[0].storage is :steps([first, ..]) and first.end > 100
}

test "noise is coded around its level, and a random walk as differences" {
  walk = sensor.random_walk().record(block_size, 1)
  blocks = blocks_of(encode(walk + noise(1000, 6)))
  expect blocks[0].storage is :differences
  expect blocks[1].storage is :steps([only]) and 29 <= only.level <= 35
}

test "every awkward signal survives" {
  samples = each(Signal.all).record(block_size + 300)
  expect decode(encode(samples)) == samples
}

// The checksums would stop almost all damage before it reached the code that reads a block.
test "a block of any bits is read or refused" (payload: List<u8>) {
  for count in 1..=256 {
    samples = decode(framed(count, concat([opening, payload]))) catch :bad_block(4) { continue }
    expect samples.size == count and count <= 8 * payload.size
  }
}

test "a real block with any bit flipped is read or refused" {
  bytes = encode(sensor.all()[1].record(500, 1))
  for bit in 0..8 * 60 {
    var payload = copy bytes[8..bytes.size - 12]
    payload[bit / 8] ^= u8(1) << (bit % 8)
    samples = decode(framed(500, payload)) catch :bad_block(4) { continue }
    expect samples.size == 500
  }
}

// A round trip would still pass if the coder stopped finding steps, curves or levels.
test "each kind of signal stays as small as it has been" {
  (name, most_bits) = each(
    ("two levels", 4.6),
    ("five busy levels", 4.65),
    ("many brief levels", 5.45),
    ("faint steps", 4.87),
    ("24-bit", 12.08),
    ("no steps", 4.6),
  )

  source = sensor.all().first_where(source => source.name == name) else panic("no such sensor")
  samples = source.record(3 * block_size, 1)
  expect F64(8 * encode(samples).size) / F64(samples.size) < most_bits
}

test "a spike at the end of a quiet block doesn't stop later steps from being found" {
  var quiet = noise(2 * block_size, 3)
  quiet[block_size - 1] = 1000
  busy = Sensor { name: "busy", levels: sensor.ladder(2, 20.0, 3.0), mean_dwell: 8.0 }
  blocks = blocks_of(encode(quiet + busy.record(3 * block_size, 1)))
  expect blocks[4].storage is :steps(stretches) and stretches.size > 300
}

test "an old curve doesn't go on splitting sharp steps in two" {
  // These stretches are too brief to learn a curve from.
  var square = noise(600, 3)
  for at, edit sample in square { sample += i32(at / 6 % 2 * 400) }
  out = encode_flushed([sensor.two_levels().record(block_size, 1)] + List.filled(20, square))
  expect blocks_of(out)[20].storage is :steps(stretches) and stretches.size == 100
}
