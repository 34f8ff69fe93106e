// Holds stretches side by side, with one in each lane, so that they're fitted and priced 16 at a
// time. Most stretches are too short to fill a row by themselves.

import cpu/simd512
import ./block { Block }
import ./fitting
import ./frames { SampleCount }
import ./rice { Shift, escape_quotient }
import ./rows { Counts, Samples, row_size }
import ./search { Span }
import ./settling { max_taps }
import ./steps { Stretch }
import ./tariff { Priced, Tariff }

// A stretch that's longer than this is quicker to deal with alone.
pub const short_size = 64

const last_shift: u32 = (1 << rice.shift_width) - 1

// A level and a shift for each lane, with the exact sizes that they come to.
pub data Choices {
  levels: Samples = [0; row_size],
  shifts: Counts = [0; row_size],
  leftover_bits: Counts = [0; row_size],
  bits: Counts = [0; row_size],
}

// Takes the other's choice in each lane that passes.
pub inline fn Choices.adopt(edit self, other: Choices, passes: fn(Int) -> Bool) {
  for lane in 0..row_size {
    is_taken = passes(lane)
    @levels[lane] = if is_taken { other.levels[lane] } else { @levels[lane] }
    @shifts[lane] = if is_taken { other.shifts[lane] } else { @shifts[lane] }
    @leftover_bits[lane] = if is_taken { other.leftover_bits[lane] } else { @leftover_bits[lane] }
    @bits[lane] = if is_taken { other.bits[lane] } else { @bits[lane] }
  }
}

// Stretches of about one size, which are either all short or all long. A spare lane has size 0.
pub data Batch {
  positions: Counts = [0; row_size],  // Among the block's stretches.
  starts: Counts = [0; row_size],
  sizes: Counts = [0; row_size],
  origins: Samples = [0; row_size],
  choices: Choices = Choices {},
  count: Int = 0,
  longest: SampleCount = 0,
}

// Sorts a block's stretches into batches by their sizes. Each starts out with the same shift.
pub fn sorted(block: Block, spans: [Span], shift: Shift) -> List<Batch> {
  var slots = [0; short_size + 2], taken = 0
  for span in spans { slots[min(span.end - span.start, short_size + 1)] += 1 }
  for size, edit slot in slots {
    if size > short_size { taken = taken.round_up(row_size) }
    taken += replace(edit slot, taken)
  }

  empty = Batch { choices: Choices { shifts: [u32(shift); row_size] } }
  var batches = List.filled(taken.ceil_div(row_size), empty)
  for position, span in spans {
    size = span.end - span.start
    edit slot = slots[min(size, short_size + 1)]
    edit batch = batches[slot >> 4]
    lane = slot & (row_size - 1)
    slot += 1

    (batch.positions[lane], batch.starts[lane]) = (u32(position), u32(span.start))
    (batch.sizes[lane], batch.origins[lane]) = (u32(size), block.before(span.start))
    batch.choices.levels[lane] = span.level
    (batch.count, batch.longest) = (max(batch.count, lane + 1), max(batch.longest, size))
  }

  batches
}

// Returns the stretches in the order that they have in the block.
pub fn in_order(batches: [Batch]) -> List<Priced> {
  blank = Priced {
    stretch: Stretch { start: 0, end: 1, level: 0, shift: 0 },
    leftover_bits: 0,
    bits: 0,
  }

  var stretches = List.filled(batches.sum(batch => batch.count), blank)
  for batch in batches {
    for lane in 0..batch.count {
      stretches[batch.positions[lane]] = Priced {
        stretch: batch.stretch(lane, batch.choices),
        leftover_bits: batch.choices.leftover_bits[lane],
        bits: batch.choices.bits[lane],
      }
    }
  }

  stretches
}

inline fn Batch.stretch(self, lane: Int, choices: Choices) -> Stretch {
  start = Int(@starts[lane])
  Stretch {
    start,
    end: start + @sizes[lane],
    level: choices.levels[lane],
    shift: choices.shifts[lane],
  }
}

// Counts the bits of the choices at other prices, and returns their sum.
pub simd fn reprice(edit batches: [Batch], prices: Tariff) -> Int {
  simd512.enable()
  var sums = [u32(0); row_size]
  for edit batch in batches {
    edit choices = batch.choices
    level_bits = prices.row_level_bits(batch.origins, choices.levels, choices.shifts)
    for lane in 0..row_size {
      bits =
        prices.length_bits(batch.sizes[lane]) +% level_bits[lane] +% choices.leftover_bits[lane]
      choices.bits[lane] = if batch.sizes[lane] > 0 { bits } else { 0 }
      sums[lane] = sums[lane] +% choices.bits[lane]
    }
  }

  rows.total(sums)
}

// A short batch's samples, with a row for each age, and their leftovers at some levels. A lane's
// numbers are 0 once its stretch has ended.
type Columns { samples: List<Samples>, numbers: List<Counts> }

// Has room for any of these batches that's short.
fn Columns.new(batches: [Batch]) -> Columns {
  var size = 0
  for batch in batches {
    if batch.longest <= short_size { size = max(size, batch.longest.round_up(row_size)) }
  }

  Columns { samples: List.filled(size, [0; row_size]), numbers: List.filled(size, [0; row_size]) }
}

inline fn Columns.load(edit self, block: Block, batch: Batch) {
  for age in 0..batch.longest by row_size {
    columns = block.columns(batch.starts, age)
    edit samples = @samples[age..age + row_size]
    for at in 0..row_size { samples[at] = columns[at] }
  }
}

inline fn Columns.fold(edit self, batch: Batch, prices: Tariff, levels: Samples) {
  longest = batch.longest
  settled = min(longest, prices.tap_count)
  for age in 0..settled {
    tap = prices.taps[age]
    for lane in 0..row_size {
      expected = settling.expected(batch.origins[lane], levels[lane], tap)
      number = rice.fold(@samples[age][lane], expected)
      @numbers[age][lane] = if u32(age) < batch.sizes[lane] { number } else { 0 }
    }
  }

  for age in settled..longest {
    for lane in 0..row_size {
      number = rice.fold(@samples[age][lane], levels[lane])
      @numbers[age][lane] = if u32(age) < batch.sizes[lane] { number } else { 0 }
    }
  }
}

inline fn Columns.leftover_bits(self, batch: Batch, shifts: Counts) -> Counts {
  // Every code takes `shift + 1` bits, so the loop only counts the rest, which is none for a 0.
  var bits = [u32(0); row_size]
  for lane in 0..row_size { bits[lane] = batch.sizes[lane] *% (shifts[lane] +% 1) }
  for numbers in @numbers[..batch.longest] {
    for lane in 0..row_size {
      bits[lane] = bits[lane] +% rice.lane_excess(numbers[lane], shifts[lane])
    }
  }

  bits
}

// Moves each stretch to the nearest of the remembered levels, if that makes it smaller. Returns the
// bits of them all.
pub simd fn snap(edit batches: [Batch], block: Block, prices: Tariff) -> Int {
  simd512.enable()
  _ = reprice(edit batches, prices)
  var columns = Columns.new(batches), sums = [u32(0); row_size]
  for edit batch in batches {
    own = copy batch.choices
    var moved = nearest_levels(own.levels, prices)
    if batch.longest <= short_size {
      columns.load(block, batch)
      columns.fold(batch, prices, moved.levels)
      moved.leftover_bits = columns.leftover_bits(batch, moved.shifts)
    } else {
      var bits = copy own.leftover_bits
      for lane in 0..batch.count {
        stretch = batch.stretch(lane, moved)
        if stretch == batch.stretch(lane, own) { continue }
        bits[lane] = u32(prices.price(block, stretch).leftover_bits)
      }

      moved.leftover_bits = bits
    }

    for lane in 0..row_size {
      header_bits = prices.length_bits(batch.sizes[lane]) +% prices.recalled_bits
      moved.bits[lane] = header_bits +% moved.leftover_bits[lane]
    }

    batch.choices.adopt(moved, lane => moved.bits[lane] < own.bits[lane])
    for lane in 0..row_size { sums[lane] = sums[lane] +% batch.choices.bits[lane] }
  }

  rows.total(sums)
}

// The first of the remembered levels that are nearest to each of these.
inline fn nearest_levels(levels: Samples, prices: Tariff) -> Choices {
  var nearest = Choices {}, distances = [u32.max_value(); row_size]
  for at in reverse 0..prices.level_count {
    (value, shift) = (prices.level_values[at], prices.level_shifts[at])
    for lane in 0..row_size {
      distance = u32.wrap(max(levels[lane], value) -% min(levels[lane], value))
      is_nearest = distance <= distances[lane]
      nearest.levels[lane] = if is_nearest { value } else { nearest.levels[lane] }
      nearest.shifts[lane] = if is_nearest { shift } else { nearest.shifts[lane] }
      distances[lane] = min(distances[lane], distance)
    }
  }

  nearest
}

// Does what `fitting.fit` does to each stretch. The prices mustn't remember any levels.
pub simd fn fit(edit batches: [Batch], block: Block, prices: Tariff) {
  simd512.enable()
  var columns = Columns.new(batches)
  for edit batch in batches {
    if batch.longest <= short_size {
      columns.load(block, batch)
      batch.choices = columns.fit(batch, prices)
      continue
    }

    for lane in 0..batch.count {
      Priced { stretch, leftover_bits, bits } =
        fitting.fit(block, prices, batch.stretch(lane, batch.choices))
      edit choices = batch.choices
      (choices.levels[lane], choices.shifts[lane]) = (stretch.level, u32(stretch.shift))
      (choices.leftover_bits[lane], choices.bits[lane]) = (u32(leftover_bits), u32(bits))
    }
  }
}

// Where `fitting.improve` would return, a lane is switched off and waits for the others.
inline fn Columns.fit(edit self, batch: Batch, prices: Tariff) -> Choices {
  var best = copy batch.choices, levels = copy batch.choices.levels
  var is_open = [u32(0); row_size], is_far = [u32(1); row_size]
  for lane in 0..row_size {
    (best.bits[lane], is_open[lane]) = (u32.max_value(), min(batch.sizes[lane], 1))
  }

  loop {
    @fold(batch, prices, levels)
    for lane in 0..row_size { is_far[lane] &= is_open[lane] }
    moved = @with_best_shifts(batch, prices, levels, best.shifts, is_far)
    for lane in 0..row_size { is_open[lane] &= u32(moved.bits[lane] < best.bits[lane]) }
    best.adopt(moved, lane => is_open[lane] != 0)
    for lane in 0..row_size { is_open[lane] &= is_far[lane] }
    if rows.is_zero(is_open) { return best }

    levels = @centers(batch, prices, best)
    for lane in 0..row_size {
      distance = rice.fold(levels[lane], best.levels[lane])
      is_open[lane] &= u32(distance != 0)
      is_far[lane] = u32(distance >= ((u32(1) << Int(best.shifts[lane] & 31)) +% 1) >> 1)
    }

    if rows.is_zero(is_open) { return best }
  }
}

// Prices the levels that have been folded, and looks for better shifts in the lanes that are free.
inline fn Columns.with_best_shifts(
  self,
  batch: Batch,
  prices: Tariff,
  levels: Samples,
  shifts: Counts,
  is_free: Counts,
) -> Choices {
  var fixed_bits = [u32(0); row_size]
  for lane in 0..row_size {
    jump_bits = prices.jump_bits(batch.origins[lane], levels[lane])
    fixed_bits[lane] = prices.length_bits(batch.sizes[lane]) +% jump_bits
  }

  start = @priced(batch, prices, levels, shifts, fixed_bits)
  var best = copy start, trial = copy shifts, is_going = copy is_free
  loop {
    for lane in 0..row_size {
      // Each code is longer than its shift, so from some shift on, none can do better.
      shift = trial[lane] +% 1
      shift_bits = prices.shift_bits(max(shift, u32(prices.usual_shift)))
      least_bits = fixed_bits[lane] +% shift_bits +% batch.sizes[lane] *% (shift +% 1)
      is_going[lane] &= u32((shift <= last_shift) & (least_bits < best.bits[lane]))
      trial[lane] = shift
    }

    if rows.is_zero(is_going) { break }
    wider = @priced(batch, prices, levels, trial, fixed_bits)
    for lane in 0..row_size {
      is_flat = wider.bits[lane] >= batch.sizes[lane] *% (trial[lane] +% escape_quotient)
      is_going[lane] &= u32((wider.bits[lane] < best.bits[lane]) | is_flat)
    }

    fewest = copy best.bits
    best.adopt(wider, lane => (is_going[lane] != 0) & (wider.bits[lane] < fewest[lane]))
  }

  trial = shifts
  for lane in 0..row_size {
    is_going[lane] = is_free[lane] & u32(best.bits[lane] == start.bits[lane])
  }

  loop {
    for lane in 0..row_size {
      is_going[lane] &= u32(trial[lane] > 0)
      trial[lane] = trial[lane] -% 1
    }

    if rows.is_zero(is_going) { return best }
    narrower = @priced(batch, prices, levels, trial, fixed_bits)
    for lane in 0..row_size {
      is_going[lane] &= u32(narrower.bits[lane] <= best.bits[lane])
    }

    best.adopt(narrower, lane => is_going[lane] != 0)
  }
}

// `fixed_bits` are those of the lengths and the jumps, which don't depend on the shifts.
inline fn Columns.priced(
  self,
  batch: Batch,
  prices: Tariff,
  levels: Samples,
  shifts: Counts,
  fixed_bits: Counts,
) -> Choices {
  leftover_bits = @leftover_bits(batch, shifts)
  var bits = [u32(0); row_size]
  for lane in 0..row_size {
    bits[lane] = fixed_bits[lane] +% prices.shift_bits(shifts[lane]) +% leftover_bits[lane]
  }

  Choices { levels, shifts, leftover_bits, bits }
}

// Does what `fitting.center` does, and adds the floats in the same order.
inline fn Columns.centers(self, batch: Batch, prices: Tariff, folded: Choices) -> Samples {
  longest = batch.longest
  var pulls = [F32(0); row_size], weights = [F32(0); row_size]
  for first in 0..min(longest, max_taps) {
    gain = prices.gains[first]
    var pull = [F32(0); row_size], weight = [F32(0); row_size]
    for lane in 0..row_size {
      pull[lane] = gain * fitting.held(rice.unfold(@numbers[first][lane], 0), folded.shifts[lane])
      weight[lane] = if u32(first) < batch.sizes[lane] { gain * gain } else { 0.0 }
    }

    for age in first + max_taps..longest by max_taps {
      for lane in 0..row_size {
        pull[lane] += fitting.held(rice.unfold(@numbers[age][lane], 0), folded.shifts[lane])
        weight[lane] = if u32(age) < batch.sizes[lane] { weight[lane] + 1.0 } else { weight[lane] }
      }
    }

    for lane in 0..row_size {
      pulls[lane] += pull[lane]
      weights[lane] += weight[lane]
    }
  }

  var levels = [i32(0); row_size]
  for lane in 0..row_size {
    levels[lane] =
      fitting.pulled(folded.levels[lane], folded.shifts[lane], pulls[lane], weights[lane])
  }

  levels
}
