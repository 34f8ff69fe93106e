// Stores a block as level stretches. Each has its length, its level, a Rice shift of its own, and
// then its leftovers, which are what the samples differ by from the settling curve and the level.
//
// A stretch is coded from the sample before it, and never from the stretch before it. So its size
// doesn't depend on how its neighbors are coded, and the worth of a step can be counted exactly.

import cpu/simd512
import ./block { Block }
import ./frames { SampleCount, max_samples }
import ./layout
import ./levels { Level, Levels }
import ./packing { Codes }
import ./parsing
import ./rice { Shift }
import ./rows { row_size }
import ./settling { Curve, Tap }
import ./tariff { Priced, Tariff }

pub data Stretch { start: SampleCount, end: SampleCount, level: i32, shift: Shift }
  where start < end

pub fn Stretch.size(self) -> SampleCount { @end - @start }

pub fn Stretch.as_level(self) -> Level { Level { value: @level, shift: @shift } }

// Whether some stretches, in order, have each sample from `start` up to `end` just once.
pub spec fn cover(stretches: [Stretch], start: Int, end: Int) -> Bool {
  if stretches.size == 0 { return start == end }
  stretches[0].start == start
    and stretches[stretches.size - 1].end == end
    and (every at in 1..stretches.size { stretches[at - 1].end == stretches[at].start })
    and every stretch in stretches { stretch.end <= end }
}

// What a block's stretches are coded with. Both ends keep it from one block to the next, so that
// what's been learned is only sent when it changes.
pub data Codebook {
  length_shift: Shift = 6,
  jump_shift: Shift = 6,
  usual_shift: Shift = 0,
  curve: Curve = Curve {},
  levels: Levels = [],
}

pub fn Codebook.bits(self, previous: Codebook) -> Int {
  claim 0 <= result <= 1100
  claim result == layout.codebook_fields(self, previous).size

  curve_bits = if @curve != previous.curve { @curve.bits() } else { 0 }
  levels_bits = if @levels != previous.levels { levels.bits(@levels, @jump_shift) } else { 0 }
  3 * rice.shift_width + 1 + curve_bits + 1 + levels_bits
}

fn Codebook.write(self, previous: Codebook, edit writer: rice.Writer) {
  proved require layout.codebook_fields(self, previous).size <= writer.room()
  claim writer.written == old writer.written + layout.codebook_fields(self, previous)

  writer.put(u64(@length_shift), rice.shift_width)
  writer.put(u64(@jump_shift), rice.shift_width)
  writer.put(u64(@usual_shift), rice.shift_width)
  writer.put(u64(@curve != previous.curve), 1)
  if @curve != previous.curve { @curve.write(edit writer) }
  writer.put(u64(@levels != previous.levels), 1)
  if @levels != previous.levels { levels.write(@levels, @jump_shift, edit writer) }
}

// Returns the next block's codebook, or none if a field is out of range.
pub fn Codebook.read_next(self, edit reader: rice.Reader) -> Codebook? {
  require reader.position <= 40
  claim reader.position <= 1100
  spec parsed = parsing.codebook_at(old reader.bytes, old reader.position, self)
  claim if result is some(next) { parsed == (next, reader.position) } else { parsed is none }

  length_shift = reader.get(rice.shift_width)
  jump_shift = reader.get(rice.shift_width)
  usual_shift = reader.get(rice.shift_width)
  curve = if reader.get(1) == 1 { try settling.read(edit reader) } else { @curve }
  known = if reader.get(1) == 1 { try levels.read(edit reader, jump_shift) } else { copy @levels }
  Codebook { length_shift, jump_shift, usual_shift, curve, levels: known }
}

inline fn Codebook.read_level(self, origin: i32, edit reader: rice.Reader) -> Level? {
  proved require reader.position <= 1 << 30
  spec parsed = parsing.level_at(old reader.bytes, old reader.position, self, origin)
  claim if result is some(level) { parsed == (level, reader.position) } else { parsed is none }

  if not @levels.is_empty() and reader.get(1) == 1 {
    return try @levels.get(reader.get(levels.index_width(@levels.size)))
  }

  value = rice.unfold(reader.get_code(@jump_shift), origin)
  change = reader.get_code(0)
  Level { value, shift: try Shift.of(rice.unfold(change, i32(@usual_shift))) }
}

// One way to code a block, and the exact size that it comes to.
pub type Plan {
  pub readonly previous: Codebook,
  pub readonly codebook: Codebook,
  pub readonly stretches: List<Stretch>,
  pub readonly bits: Int,
}

// The bits that `write` would write.
pub spec fn Plan.coded(self, block: Block) -> [Bool] {
  layout.codebook_fields(@codebook, @previous)
    + layout.stretches_fields(block, @codebook, @stretches)
}

// Whether the plan has each of a block's samples just once, and is as large as it says.
pub spec fn Plan.is_exact(self, block: Block) -> Bool {
  cover(@stretches, 0, block.size) and @stretches.size <= block.size and @bits == @coded(block).size
}

// Whether leaving out any step, or any two in a row, would make the block larger.
pub spec fn Plan.steps_pay(self, block: Block) -> Bool {
  sizes = @stretches.map(stretch => layout.stretch_size(block, @codebook, stretch))
  (every at in 1..@stretches.size {
    layout.pays(block, @codebook, @stretches[at - 1], @stretches[at], sizes[at - 1] + sizes[at])
  })
    and every at in 2..@stretches.size {
      bits = sizes[at - 2] + sizes[at - 1] + sizes[at]
      layout.pays(block, @codebook, @stretches[at - 2], @stretches[at], bits)
    }
}

// `previous` is the codebook that the decoder already has.
pub fn Plan.new(previous: Codebook, take codebook: Codebook, priced: [Priced]) -> Plan {
  proved require priced.size <= max_samples, every one in priced { 0 <= one.bits < 1 << 24 }
  claim never panics
  claim result.previous == previous, result.codebook == codebook
  claim result.stretches == priced.map(one => one.stretch)
  claim result.bits == layout.codebook_fields(codebook, previous).size + priced.sum(one => one.bits)

  bits = codebook.bits(previous) + priced.sum(one => one.bits)
  Plan { previous, codebook, stretches: priced.map(one => one.stretch), bits }
}

pub simd fn Plan.write(self, block: Block, edit writer: rice.Writer) {
  // A step is only ever written if it saves more bits than it costs.
  proved require @is_exact(block), @steps_pay(block)
  proved require @bits <= writer.room()
  claim writer.written == old writer.written + @coded(block)
  claim never panics
  claim terminates

  simd512.enable()
  @codebook.write(@previous, edit writer)
  prices = Tariff.of(@codebook)
  var codes = Codes.new(block.size + 3 * @stretches.size)
  for at, stretch in @stretches {
    invariant codes.bits() == layout.stretches_fields(block, @codebook, @stretches[..at])
    invariant at == @stretches.size
      or codes.room() >= block.size - @stretches[at].start + 3 * (@stretches.size - at)

    list_header(stretch, block.before(stretch.start), prices, edit codes)
    list_leftovers(stretch, block, prices, edit codes)
    proof unfold layout.stretch_fields(block, @codebook, stretch)
  }

  codes.write(edit writer)
}

// Lists the codes of a stretch's length, its level and its shift.
inline fn list_header(stretch: Stretch, origin: i32, prices: Tariff, edit codes: Codes) {
  proved require codes.room() >= 3
  claim codes.room() >= (old codes).room() - 3
  claim codes.bits()
    == (old codes).bits()
      + rice.code(u32(stretch.size() - 1), prices.length_shift)
      + layout.level_fields(prices.codebook, origin, stretch.as_level())

  matches = prices.matches(stretch)
  is_recalled = matches != 0
  codes.push(
    u32(stretch.size() - 1),
    prices.length_shift,
    (prices.level_count > 0) & (not is_recalled),
  )

  // A one and then an index is the index's code, with its width as the shift.
  (index, jump) = (u32(matches.trailing_zeros()), rice.fold(stretch.level, origin))
  level_shifts: [Shift; 2] = [prices.jump_shift, Int(prices.recalled_bits) - 1]
  proof if is_recalled { rice.narrow_code(index, level_shifts[1]) }
  choice = Int(is_recalled)
  codes.push([jump, index][choice], level_shifts[choice])
  codes.push_if(not is_recalled, rice.fold(i32(stretch.shift), i32(prices.usual_shift)), 0)
}

inline fn list_leftovers(stretch: Stretch, block: Block, prices: Tariff, edit codes: Codes) {
  spec curve = prices.codebook.curve
  spec all = layout.leftovers(block, curve, stretch.start, stretch.level, stretch.size())
  proved require codes.room() >= stretch.size()
  claim codes.room() == (old codes).room() - stretch.size()
  claim codes.bits() == (old codes).bits() + rice.codes(all, stretch.shift)

  // A `for` would be unrolled, which only adds branches when most stretches take a row or two.
  var at: Int = stretch.start
  var expected = prices.expected_row(block.before(stretch.start), stretch.level)
  loop {
    spec age = at - stretch.start

    invariant stretch.start <= at < stretch.end, codes.room() == (old codes).room() - age
    invariant codes.bits() == (old codes).bits() + rice.codes(all[..age], stretch.shift)
    invariant tariff.are_expected(block, curve, stretch.start, stretch.level, age, expected)

    row = block.row(at)
    var numbers = [u32(0); row_size]
    for lane in 0..row_size { numbers[lane] = rice.fold(row[lane], expected[lane]) }
    expected = [stretch.level; row_size]

    count = min(stretch.end - at, row_size)
    spec done = at - stretch.start
    prove numbers[..count] == all[done..done + count]
    proof rice.series_join(all[..done], numbers[..count], stretch.shift)
    codes.push_row(numbers, stretch.shift, count)
    at += row_size
    if at >= stretch.end { break }
  }
}

// Fills in the samples and returns their stretches, or returns none if a field is out of range or
// too few bits are left. `padded` has a row to spare after the samples.
pub simd fn Codebook.read_stretches(
  self,
  edit reader: rice.Reader,
  before: i32,
  edit padded: [i32],
) -> List<Stretch>? {
  require reader.position <= 1100, row_size <= padded.size <= max_samples + row_size
  spec size = old padded.size - row_size
  spec parsed = parsing.stretches_at(old reader.bytes, old reader.position, self, before, size)
  claim if result is some(all) {
    parsed is some(found)
      and padded[..size] == found.samples
      and reader.position == found.end
      and every stretch in all { stretch.end <= size }
  } else if parsed is some(found) {
    found.end > 8 * reader.bytes.size
  }

  simd512.enable()
  count = padded.size - row_size
  var taps = [Tap(0); row_size]
  for age, tap in @curve.taps { taps[age] = tap }
  prove every age in 0..row_size { taps[age] == @curve.tap(age) }

  var stretches = List<Stretch>(), start: SampleCount = 0
  var windows = List.filled(padded.size, u32(0))
  stretches.reserve(count >> @length_shift)
  while start < count {
    invariant reader.position <= old reader.position + 200 * start

    spec last = if start == 0 { before } else { padded[start - 1] }
    spec rest = parsing.stretches_at(reader.bytes, reader.position, self, last, count - start)

    invariant start <= count, (rest is none) == (parsed is none)
    invariant every stretch in stretches { stretch.end <= count }
    invariant if rest is some(later) and parsed is some(found) {
      found.samples == padded[..start] + later.samples and found.end == later.end
    }

    origin = if start == 0 { before } else { padded[start - 1] }
    spec (done, position) = (padded[..start], reader.position)
    proof unfold parsing.stretch_at(reader.bytes, position, self, origin)
    if not reader.could_hold(count - start) { return none }
    end = start + 1 + reader.get_code(@length_shift)
    if end > count { return none }
    Level { value: level, shift } = try @read_level(origin, edit reader)
    spec samples = parsing.settled(
      reader.bytes,
      reader.position,
      @curve,
      origin,
      Level { value: level, shift },
      end - start,
    )
    reader.find_codes(shift, end - start, edit windows[start..], edit padded[start..])
    add_expected(origin, level, shift, taps, windows[start..], edit padded[start..], end - start)
    prove padded[start..end] == samples and padded[..start] == done
    prove parsing.stretch_at(reader.bytes, position, self, origin)
      == parsing.Samples { samples, end: reader.position }
    stretches.push(Stretch { start, end, level, shift })
    start = end
  }

  stretches
}

// Turns the codes that were found for a stretch into its samples. It spills into the next row.
inline fn add_expected(
  origin: i32,
  level: i32,
  shift: Shift,
  taps: [Tap; row_size],
  windows: [u32],
  edit samples: [i32],
  count: Size,
) {
  require count + row_size <= windows.size, count + row_size <= samples.size
  claim every age in 0..count {
    number = rice.number_in(windows[age], shift, (old samples)[age])
    samples[age] == rice.unfold(number, settling.expected(origin, level, taps.get(age) else 0))
  }

  var expected = [i32(0); row_size]
  for age in 0..row_size { expected[age] = settling.expected(origin, level, taps[age]) }
  for at in 0..count by row_size {
    invariant every lane in 0..row_size {
      expected[lane] == settling.expected(origin, level, taps.get(at + lane) else 0)
    }

    invariant every age in at..count { samples[age] == (old samples)[age] }
    invariant every age in 0..min(at, count) {
      number = rice.number_in(windows[age], shift, (old samples)[age])
      samples[age] == rice.unfold(number, settling.expected(origin, level, taps.get(age) else 0))
    }

    edit row = samples[at..at + row_size]
    for lane in 0..row_size {
      row[lane] = rice.unfold(rice.number_in(windows[at + lane], shift, row[lane]), expected[lane])
    }

    expected = [level; row_size]
  }
}
