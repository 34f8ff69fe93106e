// A plain version of the package, with no tuning, claims or restart points. It makes the same
// choices, so it changes whenever the planner does. The tests compare the package with it, so the
// two mustn't share code.

import ./block { Block }
import ./differences { Differences }
import ./frames
import ./planner
import ./rice
import ./steps { Codebook }

// An encoder holds back samples until it has this many, or is flushed.
pub const block_size = frames.max_samples

const sample_width = 32

pub type Damaged = frames.Damaged

// Returns a whole recording of one channel's samples.
pub fn encode(samples: [i32]) -> List<u8> {
  var encoder = Encoder.new(), out = List<u8>()
  encoder.push(samples, edit out)
  encoder.finish(edit out)
  out
}

// The same, with a flush after each piece.
pub fn encode_flushed(pieces: [List<i32>]) -> List<u8> {
  var encoder = Encoder.new(), out = List<u8>()
  for piece in pieces {
    encoder.push(piece, edit out)
    encoder.flush(edit out)
  }

  encoder.finish(edit out)
  out
}

// Returns the samples of a whole recording. There are at most eight for each byte.
pub fn decode(bytes: [u8]) -> List<i32> fails Damaged {
  var decoder = Decoder.new(), samples = List<i32>()
  for piece in bytes.chunks(1 << 16) {
    decoder.push(piece)
    while decoder.next() is some(block) { samples.extend(block.samples) }
  }

  decoder.finish()
  samples
}

// Codes one channel. Each call appends the bytes that are ready to `out`, which the caller may
// empty between calls.
pub unique type Encoder {
  block: Block,
  codebook: Codebook = Codebook {},
  rival: planner.Rival = planner.Rival {},
  block_counts: Map<Int, Int> = Map(),  // By the power of two that their size rounds up to.
  frames: frames.Writer,
}

pub fn Encoder.new() -> Encoder { Encoder { block: Block.new(), frames: frames.Writer.new() } }

pub fn Encoder.push(edit self, samples: [i32], edit out: List<u8>) {
  var rest = samples
  while not rest.is_empty() {
    rest = rest[@block.fill(rest)..]
    if @block.size == block_size { @flush(edit out) }
  }
}

// Ends the block early, so that a decoder can have every sample so far. That costs about 10 bytes.
pub fn Encoder.flush(edit self, edit out: List<u8>) {
  if @block.size == 0 { return }
  payload = @payload()
  @frames.put(@block.size, payload, edit out)
  @block.advance()
}

// Writes the samples that were held back, and marks the end of the recording.
pub fn Encoder.finish(take self, edit out: List<u8>) {
  var encoder = take self
  encoder.flush(edit out)
  encoder.frames.finish(edit out)
}

fn Encoder.payload(edit self) -> List<u8> {
  is_first = @block_counts.is_empty()
  var rounded_size = 1
  while rounded_size < @block.size { rounded_size *= 2 }
  block_count = (@block_counts.get(rounded_size) else 0) + 1
  @block_counts[rounded_size] = block_count
  if is_first { @block.begin_recording() }

  plain = Differences.of(@block)
  relearns = block_count % planner.relearning_period == 0
  plan = planner.plan(@block, @codebook, plain.bits, edit @rival, relearns)
  has_steps = plan.bits < plain.bits
  if has_steps { @codebook = plan.codebook }

  var writer = rice.Writer.new(sample_width + 1 + min(plan.bits, plain.bits))
  if is_first { writer.put(u64(u32.wrap(@block.before(0))), sample_width) }
  writer.put(u64(has_steps), 1)
  if has_steps { plan.write(@block, edit writer) } else { plain.write(edit writer) }
  writer.finish()
}

// The samples from `start` up to `end` of a block, and the level that they were coded around.
pub data Stretch { start: Size, end: Size, level: i32 }

// A block that has steps is divided into stretches, which are in order and cover all of it.
pub type Storage = differences | steps(List<Stretch>)

pub data DecodedBlock { samples: List<i32>, storage: Storage }

// Reads one channel's recording from pieces of any size.
pub type Decoder {
  frames: frames.Reader,
  codebook: Codebook = Codebook {},
  last_sample: i32? = none,
  damage: Damaged? = none,
}

pub fn Decoder.new() -> Decoder { Decoder { frames: frames.Reader.new() } }

pub fn Decoder.push(edit self, bytes: [u8]) { @frames.push(bytes) }

// Returns the next block, or none if the bytes so far don't hold another. The blocks that came
// before a failure are sound, and every call after one fails in the same way.
pub fn Decoder.next(edit self) -> DecodedBlock? fails Damaged {
  if @damage is some(damage) { fail damage }
  @read_block() catch damage {
    @damage = damage
    fail damage
  }
}

// Fails unless the whole recording has been read. Call it once the bytes have run out, and `next`
// has returned none.
pub fn Decoder.finish(self) fails Damaged {
  if @damage is some(damage) { fail damage }
  @frames.finish()
}

fn Decoder.read_block(edit self) -> DecodedBlock? fails Damaged {
  frame = try @frames.next()
  var reader = rice.Reader.new(frame.payload)
  before = @last_sample else i32.wrap(reader.get(sample_width))
  var samples = List.filled(frame.count, i32(0)), storage = Storage.differences
  if reader.get(1) == 1 {
    @codebook = @codebook.read_next(edit reader) else fail :bad_block(frame.offset)
    stretches =
      @codebook.read_stretches(edit reader, before, edit samples) else fail :bad_block(frame.offset)
    storage = :steps(stretches.map(s => {
      Stretch { start: s.start, end: s.end, level: listed_level(s.level, samples[s.start..s.end]) }
    }))
  } else {
    differences.read(edit reader, before, edit samples)
  }

  if not reader.is_at_end() { fail :bad_block(frame.offset) }

  @last_sample = samples[frame.count - 1]
  DecodedBlock { samples, storage }
}

// A level that has wrapped around from one limit is listed at that limit.
fn listed_level(level: i32, samples: [i32]) -> i32 {
  if 2 * samples.count(sample => Int(sample) - Int(level) > 1 << 31) > samples.size {
    return i32.max_value()
  }

  is_wrapped = 2 * samples.count(sample => Int(level) - Int(sample) > 1 << 31) > samples.size
  if is_wrapped { i32.min_value() } else { level }
}
