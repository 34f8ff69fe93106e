// Clears the steps that plainly pay, 16 at a time, so that pruning only has to count the rest.
//
// It prices the same joins as pruning does, but looks only at the first samples where a join would
// hurt, and takes each later one to have the shortest code. So its sizes are never too large.

import cpu/simd512
import ./block { Block }
import ./pruning { fitting_gain }
import ./rice
import ./rows { Counts, Samples, row_size }
import ./settling
import ./tariff { Priced, Tariff }

// It's quicker to count a few stretches' joins than to screen them.
const fewest_screened = 5

// Has a word for each 16 stretches, and a bit in it for each. That's set if the stretch might join
// the one before it, or the two before it.
pub type Doubts { pairs: List<u32>, triples: List<u32> }

pub inline fn Doubts.has_pair(self, at: Size) -> Bool { has_bit(@pairs, at) }

pub inline fn Doubts.has_triple(self, at: Size) -> Bool { has_bit(@triples, at) }

inline fn has_bit(words: [u32], at: Size) -> Bool { (words[at >> 4] >> (at & 15)) & 1 != 0 }

// Returns the first stretch from `at` on that's in any doubt, or else a position past the last.
pub inline fn Doubts.next(self, at: Size) -> Size {
  claim at <= result or result == 16 * @pairs.size

  var skipped = at & 15
  for word in at >> 4..@pairs.size {
    bits = ((@pairs[word] | @triples[word]) & 0xffff) >> skipped
    if bits != 0 { return 16 * word + skipped + bits.trailing_zeros() }
    skipped = 0
  }

  16 * @pairs.size
}

// Stretches in a row, with one in each lane.
data Run {
  starts: Counts = [0; row_size],
  sizes: Counts = [0; row_size],
  origins: Samples = [0; row_size],
  levels: Samples = [0; row_size],
  shifts: Counts = [0; row_size],
  bits: Counts = [0; row_size],
}

// The run that begins `offset` stretches later than one, and goes on into the next.
inline fn slid(run: Run, next: Run, offset: Int) -> Run {
  Run {
    starts: rows.slid(run.starts, next.starts, offset),
    sizes: rows.slid(run.sizes, next.sizes, offset),
    origins: rows.slid(run.origins, next.origins, offset),
    levels: rows.slid(run.levels, next.levels, offset),
    shifts: rows.slid(run.shifts, next.shifts, offset),
    bits: rows.slid(run.bits, next.bits, offset),
  }
}

pub simd fn screen(block: Block, prices: Tariff, stretches: [Priced]) -> Doubts {
  simd512.enable()
  if stretches.size < fewest_screened { return Doubts { pairs: [0xffff], triples: [0xffff] } }

  // There's an empty run at each end, for the neighbors that the first and the last don't have.
  run_count = stretches.size.ceil_div(row_size)
  var runs = List.filled(run_count + 2, Run {})
  for at, Priced { stretch, bits, .. } in stretches {
    edit run = runs[1 + at / row_size]
    lane = at % row_size
    (run.starts[lane], run.sizes[lane]) = (u32(stretch.start), u32(stretch.size()))
    (run.origins[lane], run.levels[lane]) = (block.before(stretch.start), stretch.level)
    (run.shifts[lane], run.bits[lane]) = (u32(stretch.shift), u32(bits))
  }

  var doubts = Doubts {
    pairs: List.filled(run_count, u32(0)),
    triples: List.filled(run_count, u32(0)),
  }

  var pairs: u32 = 0, triples: u32 = 0
  for index in 0..run_count {
    own = runs[index + 1]
    before = slid(runs[index], own, row_size - 1)
    (next, last) = (slid(own, runs[index + 2], 1), slid(own, runs[index + 2], 2))
    window = block.columns(own.starts, 0)

    (over_one, over_two) = might_run_on(window, prices, before, own, next)
    middle = between(own, next)
    var pair_sizes = [u32(0); row_size], triple_sizes = [u32(0); row_size]
    for lane in 0..row_size {
      pair_sizes[lane] = own.sizes[lane] +% next.sizes[lane]
      triple_sizes[lane] = pair_sizes[lane] +% last.sizes[lane]
    }

    back_one = least_bits(window, prices, own.origins, pair_sizes, next)
    back_two = least_bits(window, prices, own.origins, triple_sizes, last)
    halfway = least_bits(window, prices, own.origins, pair_sizes, middle)
    back_over_one = rows.mask(lane => back_one[lane] <= own.bits[lane] +% next.bits[lane])
    back_over_two =
      rows.mask(lane => back_two[lane] <= own.bits[lane] +% next.bits[lane] +% last.bits[lane])
    close_calls = rows.mask(lane => {
      halfway[lane] <= own.bits[lane] +% next.bits[lane] +% fitting_gain +% pair_sizes[lane] / 4
    })

    // A join's bit goes to its last stretch, which may be in the next run.
    pairs |= over_one | ((back_over_one | close_calls) << 1)
    triples |= (over_two << 1) | (back_over_two << 2)
    (doubts.pairs[index], doubts.triples[index]) = (pairs, triples)
    (pairs, triples) = (pairs >> row_size, triples >> row_size)
  }

  doubts
}

// The first samples from each lane's start, with a row for each age.
type Window = [Samples; row_size]

// Returns the lanes where it might pay for `before` to cover `own`, and to cover `next` too.
inline fn might_run_on(
  window: Window,
  prices: Tariff,
  before: Run,
  own: Run,
  next: Run,
) -> (u32, u32) {
  var over_one = [u32(0); row_size], over_two = [u32(0); row_size], sizes = [u32(0); row_size]
  for lane in 0..row_size { sizes[lane] = own.sizes[lane] +% next.sizes[lane] }
  for age in 0..row_size {
    var expected = copy before.levels
    if age + 1 < prices.tap_count {
      for lane in 0..row_size {
        tap = prices.taps[Int(min(before.sizes[lane] +% u32(age), row_size - 1))]
        expected[lane] = settling.expected(before.origins[lane], before.levels[lane], tap)
      }
    }

    for lane in 0..row_size {
      excess = rice.lane_excess(rice.fold(window[age][lane], expected[lane]), before.shifts[lane])
      over_one[lane] = if u32(age) < own.sizes[lane] {
        over_one[lane] +% excess
      } else {
        over_one[lane]
      }

      over_two[lane] = if u32(age) < sizes[lane] {
        over_two[lane] +% excess
      } else {
        over_two[lane]
      }
    }
  }

  var both_bits = [u32(0); row_size]
  for lane in 0..row_size { both_bits[lane] = own.bits[lane] +% next.bits[lane] }
  (
    might_save(prices, before, own.sizes, over_one, own.bits),
    might_save(prices, before, sizes, over_two, both_bits),
  )
}

// Returns the lanes where adding some samples to a stretch might take no more than `bits`.
inline fn might_save(prices: Tariff, run: Run, added: Counts, excess: Counts, bits: Counts) -> u32 {
  rows.mask(lane => {
    longer = prices.length_bits(run.sizes[lane] +% added[lane])
    leftovers = added[lane] *% (run.shifts[lane] +% 1) +% excess[lane]
    longer +% leftovers <= bits[lane] +% prices.length_bits(run.sizes[lane])
  })
}

// The least that a stretch could take, if it starts at the window and has the choice's level.
inline fn least_bits(
  window: Window,
  prices: Tariff,
  origins: Samples,
  sizes: Counts,
  choice: Run,
) -> Counts {
  var bits = prices.row_level_bits(origins, choice.levels, choice.shifts)
  for lane in 0..row_size {
    shortest = sizes[lane] *% (choice.shifts[lane] +% 1)
    bits[lane] = bits[lane] +% prices.length_bits(sizes[lane]) +% shortest
  }

  for age in 0..row_size {
    var expected = copy choice.levels
    if age < prices.tap_count {
      tap = prices.taps[age]
      for lane in 0..row_size {
        expected[lane] = settling.expected(origins[lane], choice.levels[lane], tap)
      }
    }

    for lane in 0..row_size {
      excess = rice.lane_excess(rice.fold(window[age][lane], expected[lane]), choice.shifts[lane])
      bits[lane] = if u32(age) < sizes[lane] { bits[lane] +% excess } else { bits[lane] }
    }
  }

  bits
}

// The levels and the shifts that `pruning.between` gives. These floats hold its numbers exactly.
inline fn between(left: Run, right: Run) -> Run {
  var middle = Run {}
  for lane in 0..row_size {
    size = F64(max(left.sizes[lane] +% right.sizes[lane], 1))
    rise =
      ((F64(right.levels[lane]) - F64(left.levels[lane])) * F64(right.sizes[lane]) / size).trunc()
    mean_distance = u32.wrap((2.0 * rise.abs() * F64(left.sizes[lane]) / size).to_int_clamped())
    middle.levels[lane] = left.levels[lane] +% i32.wrap(rise.to_int_clamped())
    middle.shifts[lane] =
      max(max(left.shifts[lane], right.shifts[lane]), u32((mean_distance >> 1).bit_width()))
  }

  middle
}
