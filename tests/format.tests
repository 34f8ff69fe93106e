// Checks what the encoder writes against FORMAT.md, and against rules 1 to 3 of NOTES.md.

import ../demo/sensor
import ../staircase { Decoder, Stretch, block_size }
import ./audit
import ./helpers/forged { framed, opening }
import ./helpers/streaming { encode_flushed, pieces_of }
import ./plain
import ./signals/awkward { Signal }
import ./signals/forgeries
import ./signals/generated { any_signal }

fn expect_rules_kept(blocks: [List<i32>]) {
  bytes = encode_flushed(blocks)
  samples = blocks.flat_map(block => block)
  expect audit.broken_rules(bytes, samples) == []
  expect staircase.decode(bytes) == samples
}

test "any blocks are exact and small, and their steps pay" (blocks: List<List<i32>>) {
  expect_rules_kept(blocks)
}

test "a sensor's blocks are exact and small, and their steps pay" {
  samples = each(sensor.all()).record(1800, 3)
  expect_rules_kept(pieces_of(samples, each(7, 600)))
}

test "awkward blocks are exact and small, and their steps pay" {
  expect_rules_kept(pieces_of(each(Signal.all).record(1400), 700))
}

// Only a full block has four searches, and only a later one starts with a curve and levels.
test "full blocks in a row are exact and small, and their steps pay" (seed: u32) {
  expect_rules_kept([any_signal(seed, 2 * block_size), any_signal(seed, 500)])
}

// The blocks that are stored as differences mustn't disturb the codebook that both ends keep.
test "a channel may change its kind of signal at every block" {
  var blocks = List<List<i32>>()
  for seed, source in sensor.all() {
    blocks.push(source.record(800, seed))
    blocks.push(sensor.random_walk().record(300, seed))
    blocks.push(source.record(300, seed + 1))
  }

  expect_rules_kept(blocks)
}

test "a spike of one reading survives, of any height and at any place" (at: u8, height: i32) {
  var samples = sensor.two_levels().record(256, 5)
  samples[at] = height
  expect_rules_kept([samples])
}

test "a decoder reports the stretches that were written" (seed: u32) {
  bytes = encode_flushed([any_signal(seed, 1000), any_signal(seed, 300)])
  var decoder = Decoder.new()
  decoder.push(bytes)
  for block in plain.blocks(bytes) {
    written = block.stretches.map(one => {
      // A level at the other end of the range from most of its samples is listed at their limit.
      far = block.samples[one.start..one.end].filter(x => (Int(x) - one.level).abs() > 1 << 31)
      is_wrapped = 2 * far.size > one.end - one.start
      level = if not is_wrapped {
        one.level
      } else if far[0] < 0 {
        -(1 << 31)
      } else {
        (1 << 31) - 1
      }

      Stretch { start: one.start, end: one.end, level: i32(level) }
    })

    expect decoder.next()?.storage
      == if written.is_empty() { :differences } else { :steps(written) }
  }
}

test "differences, worked by hand" {
  // The first sample, a 0 and the shift 1. The changes 0, 1 and 3 are the numbers 0, 2 and 6.
  bytes = staircase.encode([7, 8, 11])
  expect plain.frames(bytes) is [(3, [7, 0, 0, 0, 0b01_00001_0, 0b0_1000_0_10])]
}

fn expect_read_as_plainly(bytes: [u8]) {
  plainly: List<i32>? = plain.blocks(bytes).flat_map(block => block.samples) catch _ { none }
  decoded: List<i32>? = staircase.decode(bytes) catch _ { none }
  expect decoded == plainly
}

test "a code that's too large for 32 bits is read as FORMAT.md says" {
  // The first sample, a 0, the shift 31, and a code with the quotient 2.
  bytes = framed(1, [0, 0, 0, 0, 0b00_11111_0, 1, 0, 0, 0])
  expect staircase.decode(bytes) == [0]
  expect_read_as_plainly(bytes)
}

// A checksum would stop these, so each is given one that matches.
test "a block with any bit flipped is read or refused as FORMAT.md says" {
  signals = Signal.all.map(signal => signal.record(60)) + List.filled_by(12, i => any_signal(i, 60))
  samples = each(signals)
  [(_, payload)] = plain.frames(staircase.encode(samples)) else panic("expected one block")
  for bit in 0..8 * payload.size {
    var changed = copy payload
    changed[bit / 8] ^= u8(1) << (bit % 8)
    expect_read_as_plainly(framed(samples.size, changed))
  }
}

test "a block of any bits is read or refused as FORMAT.md says" (payload: List<u8>) {
  for count in 1..=32 {
    expect_read_as_plainly(framed(count, concat([opening, payload])))
  }
}

// bench/reading.stet times these.
test "a forged block is read or refused as FORMAT.md says" {
  (count, payload) = forgeries.any_block(each(0..1000))
  expect_read_as_plainly(framed(count, payload))
}
