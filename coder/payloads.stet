// Writes and reads what's inside a frame: one block, as steps or as plain differences.

import ./block { Block }
import ./differences { Differences }
import ./frames { Frame }
import ./framing
import ./layout
import ./parsing
import ./planner { Planner }
import ./recordings { Reading }
import ./rice
import ./rows { row_size }
import ./steps { Codebook, Stretch }

const sample_width = 32

// What a block is coded in terms of, from the blocks before it in its section. The writer and the
// reader each keep one, and the two are the same after every block.
pub data Context { codebook: Codebook = Codebook {}, last_sample: i32? = none }

// All that a reader with this context knows, once it has come to a place and read some samples.
pub spec fn Context.reading(self, place: framing.Place, samples: [i32]) -> Reading {
  Reading { place, codebook: @codebook, last_sample: @last_sample, samples }
}

// Returns a block's payload, which has steps if they make it smaller.
pub fn Context.write(edit self, block: Block, edit planner: Planner) -> List<u8> {
  require block.size > 0
  proved require @last_sample is none or @last_sample == block.before(0)
  claim result.size <= frames.max_payload_size, @last_sample == block.samples().last()

  // A decoder that has kept up reads just these samples, and is left with this codebook.
  claim parsing.payload(result, block.size, old @codebook, old @last_sample)
    == parsing.Payload { samples: block.samples(), codebook: @codebook }

  // The payload is no larger than it would be as plain differences, with any shift.
  claim every shift in 0..32 {
    opening = layout.opening(old @last_sample, block.before(0), false)
    result.size
      <= (opening + layout.differences(block.before(0), block.samples(), shift)).size.ceil_div(8)
  }

  plain = Differences.of(block)
  plan = planner.plan(block, @codebook, plain.bits)
  var writer = rice.Writer.new(sample_width + 1 + (plan?.bits else plain.bits))
  if @last_sample is none { writer.put(u64(u32.wrap(block.before(0))), sample_width) }
  writer.put(u64(plan is not none), 1)
  if plan is some(chosen) { chosen.write(block, edit writer) } else { plain.write(edit writer) }
  bytes = writer.finish()
  proof if plan is some(chosen) {
    parsing.stepped_payload_reads_back(bytes, block, chosen, @last_sample)
  } else {
    parsing.plain_payload_reads_back(bytes, block, plain.shift, @codebook, @last_sample)
  }

  if plan is some(chosen) { @codebook = chosen.codebook }
  @last_sample = block.samples().last()
  bytes
}

// What a payload holds. It has no stretches if it's stored as differences.
pub data Payload { samples: List<i32>, stretches: List<Stretch>? }
  where if stretches is some(all) {
    every stretch in all { stretch.end <= samples.size }
  }

// Returns none if the frame's payload doesn't follow the format.
pub fn Context.read(edit self, frame: Frame) -> Payload? {
  require frame.count > 0
  spec known = if frame.restarts { Context {} } else { old self }
  spec parsed = parsing.payload(frame.payload, frame.count, known.codebook, known.last_sample)
  claim (result is none) == (parsed is none)
  claim if result is some(payload) {
    parsed == parsing.Payload { samples: payload.samples, codebook: @codebook }
      and @last_sample == payload.samples.last()
      and payload.samples.size == frame.count
  }

  if frame.restarts { self = Context {} }
  var reader = rice.Reader.new(frame.payload)
  if not reader.could_hold(frame.count) { return none }
  before = @last_sample else i32.wrap(reader.get(sample_width))
  var samples = List.filled(frame.count + row_size, i32(0)), stretches: List<Stretch>? = none
  if reader.get(1) == 1 {
    @codebook = try @codebook.read_next(edit reader)
    stretches = try @codebook.read_stretches(edit reader, before, edit samples)
  } else {
    differences.read(edit reader, before, edit samples)
  }

  if not reader.is_at_end() { return none }

  samples.truncate(frame.count)
  @last_sample = samples.last()
  Payload { samples, stretches }
}
