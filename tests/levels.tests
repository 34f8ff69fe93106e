// Checks the levels that are listed for signals at the ends of the 32-bit range.

import ../staircase { DecodedBlock, Decoder, Salvager, Stretch, encode, encode_with_restarts }

const top = i32.max_value()
const bottom = i32.min_value()

fn noise(size: Size) -> List<i32> { List.filled_by(size, i => i32(i * i % 101)) }

// The blocks of a whole recording, which salvage has to agree on.
fn blocks_of(bytes: [u8]) -> List<DecodedBlock> {
  var decoder = Decoder.new(), salvager = Salvager.new(), blocks = List<DecodedBlock>()
  decoder.push(bytes)
  salvager.push(bytes)
  while decoder.next() is some(block) {
    expect salvager.next() == :block(block.first, block)
    blocks.push(block)
  }

  blocks
}

// The stretches of samples that fit in one block, with an interval and without.
fn stretches_of(samples: [i32]) -> List<Stretch> {
  blocks = blocks_of(each(encode(samples), encode_with_restarts(samples, 4096)))
  expect blocks.map(block => block.samples) == [samples]
  :steps(stretches) = blocks[0].storage else panic("expected steps")
  stretches
}

fn lists(stretches: [Stretch], start: Int, end: Int, limit: i32) -> Bool {
  stretches.any(
    one => one.start == start and one.end == end and (Int(one.level) - limit).abs() <= 1
  )
}

test "a saturated stretch is listed at its own limit" {
  limit = each(top, bottom)
  expect lists(stretches_of(noise(100) + List.filled(100, limit)), 100, 200, limit)
}

test "so is each of several, at both limits" {
  var samples = noise(1800)
  pinned = [(300, top), (900, bottom), (1500, top)]
  for (start, limit) in pinned { samples[start..start + 300].fill(limit) }

  stretches = stretches_of(samples)
  for (start, limit) in pinned { expect lists(stretches, start, start + 300, limit) }
}

// This step saves about 60 bytes.
test "a jump straight from one limit to the other is listed" {
  (first, second) = each((top, bottom), (bottom, top))
  stretches = stretches_of(noise(500) + List.filled(500, first) + List.filled(500, second))
  expect lists(stretches, 500, 1000, first) and lists(stretches, 1000, 1500, second)
}
