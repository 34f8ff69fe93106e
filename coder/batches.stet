// Holds stretches side by side, with one in each lane, so that they're fitted and priced 16 at a
// time. Most stretches are too short to fill a row by themselves.

part proofs/batches

import cpu/simd512
import ./block { Block }
import ./fitting
import ./frames { SampleCount }
import ./layout
import ./levels { Level }
import ./rice { Shift, escape_quotient }
import ./rows { Counts, Samples, row_size }
import ./search { Span }
import ./settling { Curve, max_taps }
import ./steps { Codebook, Stretch }
import ./tariff { Priced, Tariff }

// A stretch that's longer than this is quicker to deal with alone.
pub const short_size = 64

const last_shift: u32 = (1 << rice.shift_width) - 1

// A level and a shift for each lane, with the exact sizes that they come to.
pub data Choices {
  levels: Samples = [0; row_size],
  shifts: Counts = [0; row_size],
  leftover_bits: Counts = [0; row_size],
  bits: Counts = [0; row_size],
}

// Takes the other's choice in each lane that passes.
pub inline fn Choices.adopt(edit self, other: Choices, passes: fn(Int) -> Bool) {
  claim every lane in 0..row_size {
    @lane(lane) == if passes(lane) { other.lane(lane) } else { (old self).lane(lane) }
  }

  for lane in 0..row_size {
    is_taken = passes(lane)
    @levels[lane] = if is_taken { other.levels[lane] } else { @levels[lane] }
    @shifts[lane] = if is_taken { other.shifts[lane] } else { @shifts[lane] }
    @leftover_bits[lane] = if is_taken { other.leftover_bits[lane] } else { @leftover_bits[lane] }
    @bits[lane] = if is_taken { other.bits[lane] } else { @bits[lane] }
  }
}

// Stretches of about one size, which are either all short or all long. A spare lane has size 0.
data Batch {
  starts: Counts = [0; row_size],
  sizes: Counts = [0; row_size],
  origins: Samples = [0; row_size],
  choices: Choices = Choices {},
  longest: SampleCount = 0,
}

// All of a block's stretches. Each one's slot counts lanes from the first batch's first.
pub type Batches { batches: List<Batch>, slots: List<u32> }

// Whether the stretches have each of the block's samples just once.
pub spec fn Batches.cover(self, block: Block) -> Bool {
  are_in_order(@batches, @slots, block.size) and every batch in @batches { batch.is_in(block) }
}

// Whether each stretch's leftovers have been counted exactly.
pub spec fn Batches.have_leftovers(self, block: Block, curve: Curve) -> Bool {
  every batch in @batches { batch.has_leftovers(block, curve, batch.choices) }
}

// Whether all of each stretch's bits have been.
pub spec fn Batches.are_exact(self, block: Block, codebook: Codebook) -> Bool {
  @have_leftovers(block, codebook.curve)
    and every batch in @batches { batch.has_sizes(block, codebook, batch.choices) }
}

// Sorts a block's stretches into batches by their sizes. Each starts out with the same shift.
pub fn Batches.of(block: Block, spans: [Span], shift: Shift) -> Batches {
  proved require search.cover(spans, block.size)
  claim result.cover(block)
  claim never panics
  claim terminates

  (firsts, taken) = first_slots(spans)
  var next_slots = copy firsts
  empty = Batch { choices: Choices { shifts: [u32(shift); row_size] } }
  var batches = List.filled(taken.ceil_div(row_size), empty)
  var slots = List.filled(spans.size, u32(0))
  for position, span in spans {
    invariant every kind in 0..kind_count {
      next_slots[kind] == firsts[kind] + tally(spans, position, kind)
    }

    invariant every i in 0..position {
      firsts[kind_of(spans[i])] <= slots[i] < next_slots[kind_of(spans[i])]
    }

    invariant every i in 0..position { has_span(batches, slots[i], spans[i].start, spans[i].end) }

    size = span.end - span.start
    slot = next_slots[kind_of(span)]
    prove every kind in 0..kind_count {
      tally(spans, position + 1, kind) <= tally(spans, spans.size, kind)
    }

    // Each kind has slots of its own, so no stretch takes another's.
    prove every i in 0..position { slots[i] != slot }
    next_slots[kind_of(span)] = slot + 1
    slots[position] = u32(slot)

    edit batch = batches[slot >> 4]
    lane = slot & (row_size - 1)
    (batch.starts[lane], batch.sizes[lane]) = (u32(span.start), u32(size))
    (batch.origins[lane], batch.choices.levels[lane]) = (block.before(span.start), span.level)
    batch.longest = max(batch.longest, size)
  }

  Batches { batches, slots }
}

// Each short size is a kind of its own, and the long ones are all one kind.
const kind_count = short_size + 2

inline fn kind_of(span: Span) -> Int { min(span.end - span.start, short_size + 1) }

// Returns the slot at which each kind begins, and how many they take in all.
inline fn first_slots(spans: [Span]) -> ([Int; kind_count], Int) {
  proved require spans.size <= frames.max_samples
  claim 0 <= result.1 < 1 << 20, are_apart(spans, result.0, kind_count, result.1)

  var slots = [0; kind_count], taken = 0
  for at, span in spans {
    invariant every kind in 0..kind_count { slots[kind] == tally(spans, at, kind) }

    slots[kind_of(span)] += 1
  }

  for kind, edit slot in slots {
    invariant 0 <= taken <= 5000 * kind, are_apart(spans, slots, kind, taken)

    if kind > short_size { taken = taken.round_up(row_size) }
    taken += replace(edit slot, taken)
  }

  (slots, taken)
}

// Returns the stretches in the order that they have in the block.
pub fn Batches.in_order(
  self,
  block: ProofOnly<Block>,
  codebook: ProofOnly<Codebook>,
) -> List<Priced> {
  proved require @cover(block)
  claim tariff.cover(result, block.size)
  claim if @are_exact(block, codebook) { tariff.are_exact(result, block, codebook) }
  claim never panics
  claim terminates

  @slots.map(slot => {
    (batch, lane) = (@batches[slot >> 4], Int(slot) & (row_size - 1))
    Priced {
      stretch: batch.stretch(lane, batch.choices),
      leftover_bits: batch.choices.leftover_bits[lane],
      bits: batch.choices.bits[lane],
    }
  })
}

inline fn Batch.stretch(self, lane: Int, choices: Choices) -> Stretch {
  start = Int(@starts[lane])
  Stretch {
    start,
    end: start + @sizes[lane],
    level: choices.levels[lane],
    shift: choices.shifts[lane],
  }
}

// Counts the bits of the choices at other prices, and returns their sum.
pub simd fn Batches.reprice(edit self, block: ProofOnly<Block>, prices: Tariff) -> Int {
  proved require @cover(block), @have_leftovers(block, prices.codebook.curve)
  claim @cover(block), @are_exact(block, prices.codebook), 0 <= result < 1 << 32
  claim never panics
  claim terminates

  simd512.enable()
  var sums = [u32(0); row_size]
  for edit batch in @batches {
    batch.choices.bits = batch.sizes_at(block, prices)
    for lane in 0..row_size { sums[lane] = sums[lane] +% batch.choices.bits[lane] }
  }

  rows.total(sums)
}

// The bits of each lane's choice, whose leftovers have been counted.
inline fn Batch.sizes_at(self, block: ProofOnly<Block>, prices: Tariff) -> Counts {
  proved require @is_in(block), @has_leftovers(block, prices.codebook.curve, @choices)
  claim @has_sizes(block, prices.codebook, Choices { ..@choices, bits: result })

  var bits = prices.row_level_bits(@origins, @choices.levels, @choices.shifts)
  for lane in 0..row_size {
    sum = prices.length_bits(@sizes[lane]) +% bits[lane] +% @choices.leftover_bits[lane]
    bits[lane] = if @sizes[lane] > 0 { sum } else { 0 }
  }

  bits
}

// A short batch's samples, with a row for each age, and their leftovers at some levels. A lane's
// numbers are 0 once its stretch has ended.
type Columns { block: ProofOnly<Block>, samples: List<Samples>, numbers: List<Counts> }

// Has room for any of these batches that's short.
fn Columns.new(block: ProofOnly<Block>, batches: [Batch]) -> Columns {
  claim result.block == block
  claim every batch in batches { result.has_room(batch) }

  var size = 0
  for batch in batches {
    if batch.longest <= short_size { size = max(size, batch.longest.round_up(row_size)) }
  }

  Columns {
    block,
    samples: List.filled(size, [0; row_size]),
    numbers: List.filled(size, [0; row_size]),
  }
}

inline fn Columns.load(edit self, block: Block, batch: Batch) {
  proved require @block == block, batch.is_in(block)
  claim @is_loaded(batch, batch.longest)

  for age in 0..batch.longest by row_size {
    invariant @is_loaded(batch, min(age, batch.longest))

    columns = block.columns(batch.starts, age)
    edit samples = @samples[age..age + row_size]
    for at in 0..row_size { samples[at] = columns[at] }
  }
}

inline fn Columns.fold(edit self, batch: Batch, prices: Tariff, levels: Samples) {
  proved require batch.is_in(@block), @is_loaded(batch, batch.longest)
  claim @is_folded(batch, prices.codebook.curve, levels, batch.longest)

  longest = batch.longest
  settled = min(longest, prices.tap_count)
  spec curve = prices.codebook.curve
  for age in 0..settled {
    invariant @is_folded(batch, curve, levels, age)

    tap = prices.taps[age]
    var numbers = [u32(0); row_size]
    for lane in 0..row_size {
      expected = settling.expected(batch.origins[lane], levels[lane], tap)
      number = rice.fold(@samples[age][lane], expected)
      numbers[lane] = if u32(age) < batch.sizes[lane] { number } else { 0 }
    }

    @numbers[age] = numbers
  }

  for age in settled..longest {
    invariant @is_folded(batch, curve, levels, age)

    prove curve.tap(age) == 0
    var numbers = [u32(0); row_size]
    for lane in 0..row_size {
      number = rice.fold(@samples[age][lane], levels[lane])
      numbers[lane] = if u32(age) < batch.sizes[lane] { number } else { 0 }
    }

    @numbers[age] = numbers
  }
}

// `levels` are those that have been folded.
inline fn Columns.leftover_bits(
  self,
  batch: Batch,
  prices: Tariff,
  levels: Samples,
  shifts: Counts,
) -> Counts {
  spec curve = prices.codebook.curve
  proved require batch.is_in(@block), @is_folded(batch, curve, levels, batch.longest)
  claim batch.has_leftovers(@block, curve, Choices { levels, shifts, leftover_bits: result })

  // Every code takes `shift + 1` bits, so the loop only counts the rest, which is none for a 0.
  var bits = [u32(0); row_size]
  for lane in 0..row_size { bits[lane] = batch.sizes[lane] *% (shifts[lane] +% 1) }
  for age, numbers in @numbers[..batch.longest] {
    invariant every lane in 0..row_size {
      shifts[lane] > last_shift
        or bits[lane]
          == batch.least_leftovers(@block, curve, lane, level_of(levels[lane], shifts[lane]), age)
    }

    for lane in 0..row_size {
      bits[lane] = bits[lane] +% rice.lane_excess(numbers[lane], shifts[lane])
    }
  }

  bits
}

// Moves each stretch to the nearest of the remembered levels, if that makes it smaller. Returns the
// bits of them all.
pub simd fn Batches.snap(edit self, block: Block, prices: Tariff) -> Int {
  proved require @cover(block),
    @have_leftovers(block, prices.codebook.curve),
    prices.level_count > 0
  claim @cover(block), @are_exact(block, prices.codebook), 0 <= result < 1 << 32
  claim never panics
  claim terminates

  simd512.enable()
  _ = @reprice(proof_only(block), prices)
  spec repriced = @batches
  var columns = Columns.new(proof_only(block), @batches), sums = [u32(0); row_size]
  for edit batch in @batches {
    invariant every each in repriced { columns.has_room(each) }
    invariant are_alike(@batches, repriced),
      every each in @batches { each.is_exact(block, prices.codebook) }

    batch.choices = columns.snap(batch, block, prices)
    for lane in 0..row_size { sums[lane] = sums[lane] +% batch.choices.bits[lane] }
  }

  proof alike_are_in_order(@batches, repriced, @slots, block.size)
  rows.total(sums)
}

inline fn Columns.snap(edit self, batch: Batch, block: Block, prices: Tariff) -> Choices {
  proved require @block == block, batch.is_exact(block, prices.codebook), prices.level_count > 0
  claim Batch { ..batch, choices: result }.is_exact(block, prices.codebook)

  own = batch.choices
  var moved = nearest_levels(own.levels, prices)
  if batch.longest <= short_size {
    @load(block, batch)
    @fold(batch, prices, moved.levels)
    moved.leftover_bits = @leftover_bits(batch, prices, moved.levels, moved.shifts)
  } else {
    moved.leftover_bits = batch.long_leftover_bits(block, prices, moved)
  }

  prove batch.has_leftovers(block, prices.codebook.curve, moved)
  var bits = [u32(0); row_size]
  for lane in 0..row_size {
    header_bits = prices.length_bits(batch.sizes[lane]) +% prices.recalled_bits
    bits[lane] = header_bits +% moved.leftover_bits[lane]
  }

  moved.bits = bits
  prove batch.has_sizes(block, prices.codebook, moved)
  var best = copy own
  best.adopt(moved, lane => moved.bits[lane] < own.bits[lane])
  best
}

// Counts the leftovers of other choices, a stretch at a time.
inline fn Batch.long_leftover_bits(self, block: Block, prices: Tariff, moved: Choices) -> Counts {
  spec curve = prices.codebook.curve
  proved require @is_in(block), @has_leftovers(block, curve, @choices), moved.has_shifts()
  claim @has_leftovers(block, curve, Choices { ..moved, leftover_bits: result })

  var bits = copy @choices.leftover_bits
  for lane in 0..row_size {
    invariant every i in 0..lane {
      @sizes[i] == 0 or bits[i] == @leftovers_size(block, curve, i, moved.level(i))
    }

    if @sizes[lane] == 0 { continue }
    stretch = @stretch(lane, moved)
    if stretch == @stretch(lane, @choices) { continue }
    bits[lane] = u32(prices.price(block, stretch).leftover_bits)
  }

  bits
}

// The first of the remembered levels that are nearest to each of these.
inline fn nearest_levels(levels: Samples, prices: Tariff) -> Choices {
  proved require prices.level_count > 0
  claim result.has_shifts(),
    every lane in 0..row_size { prices.codebook.levels.has(result.level(lane)) }

  var nearest = Choices {}, distances = [u32.max_value(); row_size]
  for at in reverse 0..prices.level_count {
    invariant nearest.has_shifts()
    invariant every lane in 0..row_size {
      if at == prices.level_count {
        distances[lane] == u32.max_value()
      } else {
        prices.codebook.levels.has(nearest.level(lane))
      }
    }

    (value, shift) = (prices.level_values[at], prices.level_shifts[at])
    prove shift <= last_shift and prices.codebook.levels[at] == level_of(value, shift)
    for lane in 0..row_size {
      invariant every i in 0..lane { prices.codebook.levels.has(nearest.level(i)) }

      distance = u32.wrap(max(levels[lane], value) -% min(levels[lane], value))
      is_nearest = distance <= distances[lane]
      nearest.levels[lane] = if is_nearest { value } else { nearest.levels[lane] }
      nearest.shifts[lane] = if is_nearest { shift } else { nearest.shifts[lane] }
      distances[lane] = min(distances[lane], distance)
    }
  }

  nearest
}

// Does what `fitting.fit` does to each stretch. The prices mustn't remember any levels.
pub simd fn Batches.fit(edit self, block: Block, prices: Tariff) {
  proved require @cover(block)
  claim @cover(block), @have_leftovers(block, prices.codebook.curve)
  claim never panics
  claim terminates

  simd512.enable()
  var columns = Columns.new(proof_only(block), @batches)
  for at, edit batch in @batches {
    invariant every each in old @batches { columns.has_room(each) }
    invariant are_alike(@batches, old @batches), every each in @batches { each.is_in(block) }
    invariant every i in 0..at {
      @batches[i].has_leftovers(block, prices.codebook.curve, @batches[i].choices)
    }

    if batch.longest <= short_size {
      columns.load(block, batch)
      batch.choices = columns.fit(batch, prices)
    } else {
      batch.choices = batch.fit_long(block, prices)
    }
  }

  proof alike_are_in_order(@batches, old @batches, @slots, block.size)
}

inline fn Batch.fit_long(self, block: Block, prices: Tariff) -> Choices {
  spec curve = prices.codebook.curve
  proved require @is_in(block)
  claim result.has_shifts(), @has_leftovers(block, curve, result)

  var choices = copy @choices
  for lane in 0..row_size {
    invariant choices.has_shifts(),
      every i in 0..lane { @lane_has_leftovers(block, curve, choices, i) }

    if @sizes[lane] == 0 { continue }
    Priced { stretch, leftover_bits, bits } = fitting.fit(block, prices, @stretch(lane, @choices))
    (choices.levels[lane], choices.shifts[lane]) = (stretch.level, u32(stretch.shift))
    (choices.leftover_bits[lane], choices.bits[lane]) = (u32(leftover_bits), u32(bits))
  }

  choices
}

// Where `fitting.improve` would return, a lane is switched off and waits for the others.
inline fn Columns.fit(edit self, batch: Batch, prices: Tariff) -> Choices {
  spec curve = prices.codebook.curve
  proved require batch.is_in(@block), @is_loaded(batch, batch.longest)
  claim result.has_shifts(), batch.has_leftovers(@block, curve, result)

  var best = copy batch.choices, levels = copy batch.choices.levels
  var is_open = [u32(0); row_size], is_far = [u32(1); row_size]
  for lane in 0..row_size {
    (best.bits[lane], is_open[lane]) = (u32.max_value(), min(batch.sizes[lane], 1))
  }

  loop {
    decreases best.bits.sum()
    invariant best.has_shifts(), @is_loaded(batch, batch.longest)
    invariant every lane in 0..row_size {
      batch.lane_has_leftovers(@block, curve, best, lane)
        or (is_open[lane] == 1 and best.bits[lane] == u32.max_value())
    }

    @fold(batch, prices, levels)
    for lane in 0..row_size { is_far[lane] &= is_open[lane] }
    moved = @with_best_shifts(batch, prices, levels, best.shifts, is_far)
    for lane in 0..row_size { is_open[lane] &= u32(moved.bits[lane] < best.bits[lane]) }
    spec before = best.bits
    best.adopt(moved, lane => is_open[lane] != 0)
    prove every lane in 0..row_size { best.bits[lane] + Int(is_open[lane] != 0) <= before[lane] }
    prove best.has_shifts() and batch.has_leftovers(@block, curve, best)
    for lane in 0..row_size { is_open[lane] &= is_far[lane] }
    if rows.is_zero(is_open) { return best }
    proof sum_falls(best.bits, before)

    levels = @centers(batch, prices, best)
    for lane in 0..row_size {
      distance = rice.fold(levels[lane], best.levels[lane])
      is_open[lane] &= u32(distance != 0)
      is_far[lane] = u32(distance >= ((u32(1) << Int(best.shifts[lane] & 31)) +% 1) >> 1)
    }

    if rows.is_zero(is_open) { return best }
  }
}

// Prices the levels that have been folded, and looks for better shifts in the lanes that are free.
inline fn Columns.with_best_shifts(
  self,
  batch: Batch,
  prices: Tariff,
  levels: Samples,
  shifts: Counts,
  is_free: Counts,
) -> Choices {
  spec curve = prices.codebook.curve
  proved require batch.is_in(@block), @is_folded(batch, curve, levels, batch.longest)
  proved require every shift in shifts { shift <= last_shift }
  claim batch.is_fitted(@block, curve, result)

  var fixed_bits = [u32(0); row_size]
  for lane in 0..row_size {
    jump_bits = prices.jump_bits(batch.origins[lane], levels[lane])
    fixed_bits[lane] = prices.length_bits(batch.sizes[lane]) +% jump_bits
  }

  start = @priced(batch, prices, levels, shifts, fixed_bits)
  var best = copy start, trial = copy shifts, is_going = copy is_free
  spec var widened = 0
  loop {
    decreases 32 - widened
    invariant batch.is_fitted(@block, curve, best)
    invariant 0 <= widened <= 32,
      every lane in 0..row_size { trial[lane] == shifts[lane] + widened }

    spec widened += 1
    for lane in 0..row_size {
      // Each code is longer than its shift, so from some shift on, none can do better.
      shift = trial[lane] +% 1
      shift_bits = prices.shift_bits(max(shift, u32(prices.usual_shift)))
      least_bits = fixed_bits[lane] +% shift_bits +% batch.sizes[lane] *% (shift +% 1)
      is_going[lane] &= u32((shift <= last_shift) & (least_bits < best.bits[lane]))
      trial[lane] = shift
    }

    if rows.is_zero(is_going) { break }
    prove every lane in 0..row_size { is_going[lane] == 0 or trial[lane] <= last_shift }
    wider = @priced(batch, prices, levels, trial, fixed_bits)
    for lane in 0..row_size {
      is_flat = wider.bits[lane] >= batch.sizes[lane] *% (trial[lane] +% escape_quotient)
      is_going[lane] &= u32((wider.bits[lane] < best.bits[lane]) | is_flat)
    }

    fewest = copy best.bits
    best.adopt(wider, lane => (is_going[lane] != 0) & (wider.bits[lane] < fewest[lane]))
  }

  trial = shifts
  for lane in 0..row_size {
    is_going[lane] = is_free[lane] & u32(best.bits[lane] == start.bits[lane])
  }

  spec var narrowed = 0
  loop {
    decreases 32 - narrowed
    invariant batch.is_fitted(@block, curve, best), 0 <= narrowed <= 32
    invariant every lane in 0..row_size {
      is_going[lane] == 0 or trial[lane] + narrowed <= last_shift
    }

    spec (was_going, tried) = (is_going, trial)
    for lane in 0..row_size {
      invariant every i in 0..lane { is_going[i] == 0 or trial[i] + narrowed < last_shift }
      invariant every i in lane..row_size { is_going[i] == was_going[i] and trial[i] == tried[i] }

      is_going[lane] &= u32(trial[lane] > 0)
      trial[lane] = trial[lane] -% 1
    }

    if rows.is_zero(is_going) { return best }
    spec narrowed += 1
    prove narrowed <= 32
    narrower = @priced(batch, prices, levels, trial, fixed_bits)
    for lane in 0..row_size {
      invariant every i in 0..row_size { is_going[i] == 0 or trial[i] + narrowed <= last_shift }

      is_going[lane] &= u32(narrower.bits[lane] <= best.bits[lane])
    }

    best.adopt(narrower, lane => is_going[lane] != 0)
  }
}

// `fixed_bits` are those of the lengths and the jumps, which don't depend on the shifts.
inline fn Columns.priced(
  self,
  batch: Batch,
  prices: Tariff,
  levels: Samples,
  shifts: Counts,
  fixed_bits: Counts,
) -> Choices {
  spec curve = prices.codebook.curve
  proved require batch.is_in(@block), @is_folded(batch, curve, levels, batch.longest)
  proved require every bits in fixed_bits { bits <= 100 }
  claim result.shifts == shifts, batch.has_leftovers(@block, curve, result)
  claim every lane in 0..row_size {
    batch.sizes[lane] == 0 or shifts[lane] > last_shift or result.bits[lane] < u32.max_value()
  }

  leftover_bits = @leftover_bits(batch, prices, levels, shifts)
  var bits = [u32(0); row_size]
  for lane in 0..row_size {
    bits[lane] = fixed_bits[lane] +% prices.shift_bits(shifts[lane]) +% leftover_bits[lane]
  }

  Choices { levels, shifts, leftover_bits, bits }
}

// Does what `fitting.center` does, and adds the floats in the same order.
inline fn Columns.centers(self, batch: Batch, prices: Tariff, folded: Choices) -> Samples {
  longest = batch.longest
  var pulls = [F32(0); row_size], weights = [F32(0); row_size]
  for first in 0..min(longest, max_taps) {
    gain = prices.gains[first]
    var pull = [F32(0); row_size], weight = [F32(0); row_size]
    for lane in 0..row_size {
      pull[lane] = gain * fitting.held(rice.unfold(@numbers[first][lane], 0), folded.shifts[lane])
      weight[lane] = if u32(first) < batch.sizes[lane] { gain * gain } else { 0.0 }
    }

    for age in first + max_taps..longest by max_taps {
      for lane in 0..row_size {
        pull[lane] += fitting.held(rice.unfold(@numbers[age][lane], 0), folded.shifts[lane])
        weight[lane] = if u32(age) < batch.sizes[lane] { weight[lane] + 1.0 } else { weight[lane] }
      }
    }

    for lane in 0..row_size {
      pulls[lane] += pull[lane]
      weights[lane] += weight[lane]
    }
  }

  var levels = [i32(0); row_size]
  for lane in 0..row_size {
    levels[lane] =
      fitting.pulled(folded.levels[lane], folded.shifts[lane], pulls[lane], weights[lane])
  }

  levels
}
