import ./block { block_of }
import ./tariff { Tariff }

// The samples of a stretch, with any level, or else one that's remembered.
data Piece { first: i32, rest: List<i32>, level: Level, recalled: u8 }

test "any plan is as large as it says, and is read back" (
  previous: Codebook,
  codebook: Codebook,
  pieces: List<Piece>,
) {
  var written = List<i32>(), stretches = List<Stretch>()
  for piece in pieces {
    start = written.size
    written += [piece.first] + piece.rest
    level = codebook.levels.get(piece.recalled % 20) else piece.level
    stretches.push(Stretch { start, end: written.size, level: level.value, shift: level.shift })
  }

  block = block_of(written)
  priced = stretches.map(stretch => Tariff.of(codebook).price(block, stretch))
  plan = Plan.new(each(previous, codebook), codebook, priced)
  var writer = rice.Writer.new(plan.bits)
  plan.write(block, edit writer)
  expect writer.position() == plan.bits

  bytes = writer.finish()
  var reader = rice.Reader.new(bytes), samples = List.filled(block.size + row_size, i32(0))
  expect plan.previous.read_next(edit reader) == codebook
  expect codebook.read_stretches(edit reader, 0, edit samples) == stretches
  expect samples[..block.size] == block.samples() and reader.is_at_end()
}

// Reads a block of two samples, from these numbers, with every shift 0.
fn read_numbers(numbers: [u32]) -> List<Stretch>? {
  var writer = rice.Writer.new(1000)
  for number in numbers { writer.put_code(number, 0) }
  bytes = writer.finish()
  var reader = rice.Reader.new(bytes), samples = [i32(0); 2 + row_size]
  Codebook { length_shift: 0, jump_shift: 0 }.read_stretches(edit reader, 0, edit samples)
}

test "a stretch that overruns its block, or has an impossible shift, is refused" {
  expect read_numbers([1, 6, 0, 0, 0]) == [Stretch { start: 0, end: 2, level: 3, shift: 0 }]
  expect read_numbers([2, 6, 0, 0, 0]) is none
  expect read_numbers([1, 6, each(1, 64), 0, 0]) is none
}

test "samples that follow the curve cost a bit each" {
  block = block_of([500, 750, 875, 1000, 1000, 1000, 1000, 1000, 1000, 1000])
  codebook = Codebook { curve: Curve { taps: [2048, 1024, 512, 0, 0, 0, 0, 0] } }
  stretch = Stretch { start: 0, end: 10, level: 1000, shift: 0 }
  expect Tariff.of(codebook).price(block, stretch).leftover_bits == 10
}

test "a remembered level is named by its position, which has to exist" {
  codebook = Codebook { levels: List.filled_by(3, i => Level { value: i32(10 * i), shift: i }) }
  bytes: List<u8> = [0b111_10_1]
  var reader = rice.Reader.new(bytes)
  expect codebook.read_level(0, edit reader) == Level { value: 20, shift: 2 }
  expect codebook.read_level(0, edit reader) is none
}

test "more than 16 levels are refused" {
  bytes = [u8(each(17..32))]
  var reader = rice.Reader.new(bytes)
  expect levels.read(edit reader, 0) is none
}
