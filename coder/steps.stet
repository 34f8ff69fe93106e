// Stores a block as level stretches. Each has its length, its level, a Rice shift of its own, and
// then its leftovers, which are what the samples differ from the level by.
//
// A stretch is coded from the sample before it, and never from the stretch before it. So its size
// doesn't depend on how its neighbors are coded, and the worth of a step can be counted exactly.

import ./block { Block, row_size }
import ./frames { SampleCount, max_samples }
import ./rice { Shift }

pub data Stretch { start: SampleCount, end: SampleCount, level: i32, shift: Shift }
  where start < end

pub fn Stretch.size(self) -> SampleCount { @end - @start }

// What a block's stretches are coded with.
pub data Codebook { length_shift: Shift = 6, jump_shift: Shift = 6, usual_shift: Shift = 0 }

fn Codebook.bits(self) -> Int { 3 * rice.shift_width }

fn Codebook.write(self, edit writer: rice.Writer) {
  for shift in [@length_shift, @jump_shift, @usual_shift] {
    writer.put(u64(shift), rice.shift_width)
  }
}

fn Codebook.read(edit self, edit reader: rice.Reader) {
  @length_shift = reader.get(rice.shift_width)
  @jump_shift = reader.get(rice.shift_width)
  @usual_shift = reader.get(rice.shift_width)
}

// The size of all of a stretch but its leftovers.
pub inline fn Codebook.step_bits(self, block: Block, stretch: Stretch) -> Int {
  length = rice.code_size(u32(stretch.size() - 1), @length_shift)
  jump = rice.code_size(rice.fold(stretch.level, block.before(stretch.start)), @jump_shift)
  length + jump + rice.code_size(rice.fold(i32(stretch.shift), i32(@usual_shift)), 0)
}

pub inline fn leftover_bits(block: Block, stretch: Stretch) -> Int {
  var totals = [u32(0); row_size]
  for at in stretch.start..stretch.end by row_size {
    row = block.row(at)
    left = u32(stretch.end - at)
    for lane in 0..row_size {
      size = rice.code_size(rice.fold(row[lane], stretch.level), stretch.shift)
      totals[lane] = totals[lane] +% if u32(lane) < left { u32(size) } else { 0 }
    }
  }

  var total: u32 = 0
  for lane in 0..row_size { total = total +% totals[lane] }
  total
}

pub inline fn Codebook.stretch_bits(self, block: Block, stretch: Stretch) -> Int {
  @step_bits(block, stretch) + leftover_bits(block, stretch)
}

// One way to code a block, and the exact size that it comes to.
pub type Plan {
  pub readonly codebook: Codebook,
  pub readonly stretches: List<Stretch>,
  pub readonly bits: Int,
}

pub simd fn Plan.new(block: Block, codebook: Codebook, take stretches: List<Stretch>) -> Plan {
  bits = codebook.bits() + stretches.sum(stretch => codebook.stretch_bits(block, stretch))
  Plan { codebook, stretches, bits }
}

pub simd fn Plan.write(self, block: Block, edit writer: rice.Writer) {
  @codebook.write(edit writer)
  for stretch in @stretches {
    writer.put_code(u32(stretch.size() - 1), @codebook.length_shift)
    writer.put_code(rice.fold(stretch.level, block.before(stretch.start)), @codebook.jump_shift)
    writer.put_code(rice.fold(i32(stretch.shift), i32(@codebook.usual_shift)), 0)
    for sample in block.samples()[stretch.start..stretch.end] {
      writer.put_code(rice.fold(sample, stretch.level), stretch.shift)
    }
  }
}

// Fills in the samples and returns their stretches, or returns none if a field is out of range.
pub simd fn read(edit reader: rice.Reader, before: i32, edit samples: [i32]) -> List<Stretch>? {
  require samples.size <= max_samples

  var codebook = Codebook {}
  codebook.read(edit reader)

  var stretches = List<Stretch>(), start: SampleCount = 0
  while start < samples.size {
    end = start + 1 + reader.get_code(codebook.length_shift)
    if end > samples.size { return none }
    origin = if start == 0 { before } else { samples[start - 1] }
    level = rice.unfold(reader.get_code(codebook.jump_shift), origin)
    shift = try Shift.of(rice.unfold(reader.get_code(0), i32(codebook.usual_shift)))
    for edit sample in samples[start..end] { sample = rice.unfold(reader.get_code(shift), level) }

    stretches.push(Stretch { start, end, level, shift })
    start = end
  }

  stretches
}
