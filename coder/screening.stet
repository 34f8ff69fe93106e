// Clears the steps that plainly pay, 16 at a time, so that pruning only has to count the rest.
//
// It prices the same joins as pruning does, but looks only at the first samples where a join would
// hurt, and takes each later one to have the shortest code. So its sizes are never too large.

part proofs/screening

import cpu/simd512
import ./block { Block }
import ./frames { max_samples }
import ./layout
import ./levels { Level }
import ./pruning { fitting_gain }
import ./rice
import ./rows { Counts, Samples, row_size }
import ./settling { Curve }
import ./steps { Codebook }
import ./tariff { Priced, Tariff }

// It's quicker to count a few stretches' joins than to screen them.
const fewest_screened = 5

// Has a word for each 16 stretches, and a bit in it for each. That's set if the stretch might join
// the one before it, or the two before it.
pub type Doubts { pairs: List<u32>, triples: List<u32> }
  claim @pairs.size == @triples.size

// How many stretches there are bits for.
pub spec fn Doubts.size(self) -> Int { row_size * @pairs.size }

// Whether the steps that have been cleared do pay.
pub spec fn Doubts.are_sound(self, stretches: [Priced], block: Block, codebook: Codebook) -> Bool {
  stretches.size <= @size()
    and (every at in 0..stretches.size {
      @is_pair(at) or tariff.pair_pays(stretches, at, block, codebook)
    })
    and every at in 0..stretches.size {
      @is_triple(at) or tariff.triple_pays(stretches, at, block, codebook)
    }
}

pub spec fn Doubts.is_pair(self, at: Int) -> Bool { is_set(@pairs, at) }

pub spec fn Doubts.is_triple(self, at: Int) -> Bool { is_set(@triples, at) }

pub inline fn Doubts.has_pair(self, at: Size) -> Bool {
  proved require at < @size()

  has_bit(@pairs, at)
}

pub inline fn Doubts.has_triple(self, at: Size) -> Bool {
  proved require at < @size()

  has_bit(@triples, at)
}

inline fn has_bit(words: [u32], at: Size) -> Bool {
  proved require at < row_size * words.size
  claim result == is_set(words, at)

  (words[at >> 4] >> (at & 15)) & 1 != 0
}

// Returns the first stretch from `at` on that's in any doubt, or else a position past the last.
pub inline fn Doubts.next(self, at: Size) -> Size {
  proved require at <= @size()
  claim at <= result, every i in at..result { not @is_pair(i) and not @is_triple(i) }

  var skipped = at & 15
  for word in at >> 4..@pairs.size {
    invariant 0 <= skipped < 16, at <= 16 * word + skipped, word < @pairs.size or skipped == 0
    invariant every i in at..16 * word + skipped { not @is_pair(i) and not @is_triple(i) }

    bits = ((@pairs[word] | @triples[word]) & 0xffff) >> skipped
    proof clear_bits(@pairs[word], @triples[word], skipped)
    if bits != 0 { return 16 * word + skipped + bits.trailing_zeros() }
    skipped = 0
  }

  16 * @pairs.size
}

// Stretches in a row, with one in each lane.
data Run {
  starts: Counts = [0; row_size],
  sizes: Counts = [0; row_size],
  origins: Samples = [0; row_size],
  levels: Samples = [0; row_size],
  shifts: Counts = [0; row_size],
  bits: Counts = [0; row_size],
}

// The run that begins `offset` stretches later than one, and goes on into the next.
inline fn slid(run: Run, next: Run, offset: Int) -> Run {
  require 0 <= offset < row_size
  claim every lane in 0..row_size {
    result.lane(lane)
      == if lane + offset < row_size {
        run.lane(lane + offset)
      } else {
        next.lane(lane + offset - row_size)
      }
  }

  Run {
    starts: rows.slid(run.starts, next.starts, offset),
    sizes: rows.slid(run.sizes, next.sizes, offset),
    origins: rows.slid(run.origins, next.origins, offset),
    levels: rows.slid(run.levels, next.levels, offset),
    shifts: rows.slid(run.shifts, next.shifts, offset),
    bits: rows.slid(run.bits, next.bits, offset),
  }
}

pub simd fn screen(block: Block, prices: Tariff, stretches: [Priced]) -> Doubts {
  spec codebook = prices.codebook
  proved require tariff.cover(stretches, block.size), tariff.are_exact(stretches, block, codebook)
  claim result.are_sound(stretches, block, codebook)
  claim never panics
  claim terminates

  simd512.enable()
  if stretches.size < fewest_screened { return Doubts { pairs: [0xffff], triples: [0xffff] } }

  runs = runs_of(block, stretches)
  run_count = runs.size - 2
  var pairs = List.filled(run_count, u32(0)), triples = List.filled(run_count, u32(0))
  var carried_pairs: u32 = 0, carried_triples: u32 = 0
  spec given = Given { block, codebook, stretches }
  for index in 0..run_count {
    // The words so far are sound, and so are the bits that spill over into this run's.
    invariant given.are_cleared(pairs, triples, row_size * index)
    invariant given.are_carried(carried_pairs, carried_triples, row_size * index)

    (own_pairs, own_triples) = screen_run(
      block,
      prices,
      runs[index],
      runs[index + 1],
      runs[index + 2],
      proof_only(given),
      proof_only(row_size * index),
    )
    spec (pairs_before, triples_before) = (pairs, triples)
    (pairs[index], triples[index]) = (carried_pairs | own_pairs, carried_triples | own_triples)
    proof run_is_cleared(
      given,
      index,
      (pairs_before, triples_before),
      (carried_pairs, carried_triples),
      (own_pairs, own_triples),
    )
    (carried_pairs, carried_triples) = (own_pairs >> row_size, own_triples >> row_size)
  }

  Doubts { pairs, triples }
}

// There's an empty run at each end, for the neighbors that the first and the last don't have.
inline fn runs_of(block: Block, stretches: [Priced]) -> List<Run> {
  claim result.size == stretches.size.ceil_div(row_size) + 2
  claim every index, run in result { run.holds(block, stretches, row_size * (index - 1)) }

  var runs = List.filled(stretches.size.ceil_div(row_size) + 2, Run {})
  for at, Priced { stretch, bits, .. } in stretches {
    invariant every index, each in runs {
      each.holds(block, stretches[..at], row_size * (index - 1))
    }

    edit run = runs[1 + at / row_size]
    lane = at % row_size
    (run.starts[lane], run.sizes[lane]) = (u32(stretch.start), u32(stretch.size()))
    (run.origins[lane], run.levels[lane]) = (block.before(stretch.start), stretch.level)
    (run.shifts[lane], run.bits[lane]) = (u32(stretch.shift), u32(bits))
  }

  runs
}

// Returns the doubts about pairs and about triples that `own` gives rise to. A join's bit goes to
// its last stretch, which may be in the next run. `first` is the position of `own`'s first.
inline fn screen_run(
  block: Block,
  prices: Tariff,
  earlier: Run,
  own: Run,
  later: Run,
  given: ProofOnly<Given>,
  first: ProofOnly<Int>,
) -> (u32, u32) {
  proved require given.block == block, given.codebook == prices.codebook, given.is_exact()
  proved require earlier.holds(block, given.stretches, first - row_size)
  proved require own.holds(block, given.stretches, first),
    later.holds(block, given.stretches, first + row_size)
  claim given.are_screened(result.0, result.1, first)

  before = slid(earlier, own, row_size - 1)
  (next, last) = (slid(own, later, 1), slid(own, later, 2))
  prove before.holds(block, given.stretches, first - 1)
  prove next.holds(block, given.stretches, first + 1)
    and last.holds(block, given.stretches, first + 2)
  window = Window.of(block, own.starts)

  (over_one, over_two) = might_run_on(window, prices, before, own, next)
  middle = between(own, next)
  var pair_sizes = [u32(0); row_size], triple_sizes = [u32(0); row_size]
  for lane in 0..row_size {
    pair_sizes[lane] = own.sizes[lane] +% next.sizes[lane]
    triple_sizes[lane] = pair_sizes[lane] +% last.sizes[lane]
  }

  back_one = least_bits(window, prices, own.origins, pair_sizes, next)
  back_two = least_bits(window, prices, own.origins, triple_sizes, last)
  halfway = least_bits(window, prices, own.origins, pair_sizes, middle)
  back_over_one = rows.mask(lane => back_one[lane] <= own.bits[lane] +% next.bits[lane])
  back_over_two =
    rows.mask(lane => back_two[lane] <= own.bits[lane] +% next.bits[lane] +% last.bits[lane])
  close_calls = rows.mask(lane => {
    halfway[lane] <= own.bits[lane] +% next.bits[lane] +% fitting_gain +% pair_sizes[lane] / 4
  })

  prove every lane in 0..row_size {
    has_bit32(over_one, lane) or given.is_dearer(first + lane - 1, 1, 0)
  } by {
    unfold given.is_dearer(first + lane - 1, 1, 0)
  }

  prove every lane in 0..row_size {
    has_bit32(over_two, lane) or given.is_dearer(first + lane - 1, 2, 0)
  } by {
    unfold given.is_dearer(first + lane - 1, 2, 0)
  }

  prove every lane in 0..row_size {
    has_bit32(back_over_one, lane) or given.is_dearer(first + lane, 1, 1)
  } by {
    unfold given.is_dearer(first + lane, 1, 1)
  }

  prove every lane in 0..row_size {
    has_bit32(back_over_two, lane) or given.is_dearer(first + lane, 2, 2)
  } by {
    unfold given.is_dearer(first + lane, 2, 2)
  }

  proof masks_are_screened(
    given, first, over_one, over_two, back_over_one, back_over_two, close_calls,
  )
  (over_one | ((back_over_one | close_calls) << 1), (over_two << 1) | (back_over_two << 2))
}

// The first samples from each lane's start, with a row for each age.
type Window { samples: [Samples; row_size], block: ProofOnly<Block>, starts: ProofOnly<Counts> }
  claim every age in 0..row_size {
    every lane in 0..row_size {
      @starts[lane] > max_samples or @samples[age][lane] == @block.sample(@starts[lane] + age)
    }
  }

inline fn Window.of(block: Block, starts: Counts) -> Window {
  claim result.block == block, result.starts == starts

  Window { samples: block.columns(starts, 0), block: proof_only(block), starts: proof_only(starts) }
}

// Returns the lanes where it might pay for `before` to cover `own`, and to cover `next` too.
inline fn might_run_on(
  window: Window,
  prices: Tariff,
  before: Run,
  own: Run,
  next: Run,
) -> (u32, u32) {
  claim result.0 < 1 << row_size, result.1 < 1 << row_size
  claim every lane in 0..row_size {
    has_bit32(result.0, lane)
      or before.would_grow(lane, window, prices.codebook, own.sizes[lane], own.bits[lane])
  }

  claim every lane in 0..row_size {
    (added, bits) = (own.sizes[lane] +% next.sizes[lane], own.bits[lane] +% next.bits[lane])
    has_bit32(result.1, lane) or before.would_grow(lane, window, prices.codebook, added, bits)
  }

  var over_one = [u32(0); row_size], over_two = [u32(0); row_size], sizes = [u32(0); row_size]
  for lane in 0..row_size { sizes[lane] = own.sizes[lane] +% next.sizes[lane] }
  spec curve = prices.codebook.curve
  for age in 0..row_size {
    invariant before.has_excess(window, curve, own.sizes, age, over_one)
    invariant before.has_excess(window, curve, sizes, age, over_two)

    var expected = copy before.levels
    if age + 1 < prices.tap_count {
      for lane in 0..row_size {
        tap = prices.taps[Int(min(before.sizes[lane] +% u32(age), row_size - 1))]
        expected[lane] = settling.expected(before.origins[lane], before.levels[lane], tap)
      }
    }

    prove every lane in 0..row_size {
      not before.leads_into(lane, window)
        or rice.fold(window.samples[age][lane], expected[lane]) == layout.leftover(
          window.block,
          curve,
          before.starts[lane],
          before.levels[lane],
          before.sizes[lane] + age,
        )
    }

    excess = window.excess(age, expected, before.shifts)
    over_one = with_excess(over_one, excess, age, own.sizes)
    over_two = with_excess(over_two, excess, age, sizes)
  }

  var both_bits = [u32(0); row_size]
  for lane in 0..row_size { both_bits[lane] = own.bits[lane] +% next.bits[lane] }
  (
    might_save(window, prices, before, own.sizes, over_one, own.bits),
    might_save(window, prices, before, sizes, over_two, both_bits),
  )
}

// How much longer than the shortest each lane's code would be, for the samples of one age.
inline fn Window.excess(self, age: Int, expected: Samples, shifts: Counts) -> Counts {
  require 0 <= age < row_size
  claim every lane in 0..row_size {
    shifts[lane] > 31
      or result[lane]
        == rice.code_size(rice.fold(@samples[age][lane], expected[lane]), Int(shifts[lane]))
          - shifts[lane]
          - 1
  }

  var excess = [u32(0); row_size]
  for lane in 0..row_size {
    excess[lane] = rice.lane_excess(rice.fold(@samples[age][lane], expected[lane]), shifts[lane])
  }

  excess
}

// Adds the excess to the lanes whose stretches last until that age.
inline fn with_excess(sums: Counts, excess: Counts, age: Int, sizes: Counts) -> Counts {
  require 0 <= age < row_size
  claim every lane in 0..row_size {
    result[lane] == if age < sizes[lane] { sums[lane] +% excess[lane] } else { sums[lane] }
  }

  var added = copy sums
  for lane in 0..row_size {
    added[lane] = if u32(age) < sizes[lane] { sums[lane] +% excess[lane] } else { sums[lane] }
  }

  added
}

// Returns the lanes where adding some samples to a stretch might take no more than `bits`.
inline fn might_save(
  window: Window,
  prices: Tariff,
  run: Run,
  added: Counts,
  excess: Counts,
  bits: Counts,
) -> u32 {
  proved require run.has_excess(window, prices.codebook.curve, added, row_size, excess)
  claim result < 1 << row_size
  claim every lane in 0..row_size {
    has_bit32(result, lane)
      or run.would_grow(lane, window, prices.codebook, added[lane], bits[lane])
  }

  lanes = rows.mask(lane => {
    longer = prices.length_bits(run.sizes[lane] +% added[lane])
    leftovers = added[lane] *% (run.shifts[lane] +% 1) +% excess[lane]
    longer +% leftovers <= bits[lane] +% prices.length_bits(run.sizes[lane])
  })

  prove every lane in 0..row_size {
    has_bit32(lanes, lane) or run.would_grow(lane, window, prices.codebook, added[lane], bits[lane])
  } by {
    excess_is_least(
      window.block,
      prices.codebook.curve,
      run.starts[lane],
      run.level(lane),
      run.sizes[lane],
      added[lane],
    )
  }

  lanes
}

// The least that a stretch could take, if it starts at the window and has the choice's level.
inline fn least_bits(
  window: Window,
  prices: Tariff,
  origins: Samples,
  sizes: Counts,
  choice: Run,
) -> Counts {
  claim every lane in 0..row_size {
    (start, end) = (window.starts[lane], window.starts[lane] + sizes[lane])
    not window.begins(lane, origins, sizes, choice)
      or result[lane]
        <= layout.span_size(window.block, prices.codebook, start, end, choice.level(lane))
  }

  var bits = prices.row_level_bits(origins, choice.levels, choice.shifts)
  for lane in 0..row_size {
    shortest = sizes[lane] *% (choice.shifts[lane] +% 1)
    bits[lane] = bits[lane] +% prices.length_bits(sizes[lane]) +% shortest
  }

  spec curve = prices.codebook.curve
  prove every lane in 0..row_size {
    not window.begins(lane, origins, sizes, choice)
      or sizes[lane] * (choice.shifts[lane] + 1) <= 32 * max_samples
  }

  for age in 0..row_size {
    invariant every lane in 0..row_size {
      not window.begins(lane, origins, sizes, choice)
        or bits[lane] == least_size(
          window.block,
          prices.codebook,
          window.starts[lane],
          sizes[lane],
          choice.level(lane),
          age,
        )
    }

    var expected = copy choice.levels
    if age < prices.tap_count {
      tap = prices.taps[age]
      for lane in 0..row_size {
        expected[lane] = settling.expected(origins[lane], choice.levels[lane], tap)
      }
    }

    prove every lane in 0..row_size {
      not window.begins(lane, origins, sizes, choice)
        or rice.fold(window.samples[age][lane], expected[lane])
          == layout.leftover(window.block, curve, window.starts[lane], choice.levels[lane], age)
    }

    bits = with_excess(bits, window.excess(age, expected, choice.shifts), age, sizes)
  }

  prove every lane in 0..row_size {
    least_size(
      window.block,
      prices.codebook,
      window.starts[lane],
      sizes[lane],
      choice.level(lane),
      row_size,
    )
      <= layout.span_size(
        window.block,
        prices.codebook,
        window.starts[lane],
        window.starts[lane] + sizes[lane],
        choice.level(lane),
      )
  } by {
    excess_is_least(window.block, curve, window.starts[lane], choice.level(lane), 0, sizes[lane])
  }

  bits
}

// The levels and the shifts that `pruning.between` gives. These floats hold its numbers exactly.
inline fn between(left: Run, right: Run) -> Run {
  var middle = Run {}
  for lane in 0..row_size {
    size = F64(max(left.sizes[lane] +% right.sizes[lane], 1))
    rise =
      ((F64(right.levels[lane]) - F64(left.levels[lane])) * F64(right.sizes[lane]) / size).trunc()
    mean_distance = u32.wrap((2.0 * rise.abs() * F64(left.sizes[lane]) / size).to_int_clamped())
    middle.levels[lane] = left.levels[lane] +% i32.wrap(rise.to_int_clamped())
    middle.shifts[lane] =
      max(max(left.shifts[lane], right.shifts[lane]), u32((mean_distance >> 1).bit_width()))
  }

  middle
}
