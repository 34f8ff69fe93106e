part of screening

spec fn is_set(words: [u32], at: Int) -> Bool {
  0 <= at and words.get(at / row_size) is some(word) and has_bit32(word, at % row_size)
}

// Two words have no bit from `skipped` up to the first that `Doubts.next` finds.
proof fn clear_bits(pairs: u32, triples: u32, skipped: Int) {
  require 0 <= skipped < row_size

  spec bits = ((pairs | triples) & 0xffff) >> skipped
  claim bits == 0 or skipped + bits.trailing_zeros() < row_size by bits
  claim every lane in 0..16 {
    lane < skipped
      or lane >= skipped + bits.trailing_zeros()
      or not (has_bit32(pairs, lane) or has_bit32(triples, lane))
  } by bits
}

spec fn Run.lane(self, lane: Int) -> (u32, u32, i32, i32, u32, u32) {
  require 0 <= lane < row_size

  (@starts[lane], @sizes[lane], @origins[lane], @levels[lane], @shifts[lane], @bits[lane])
}

spec fn Run.level(self, lane: Int) -> Level {
  require 0 <= lane < row_size

  Level { value: @levels[lane], shift: @shifts[lane] % 32 }
}

// Whether the lanes have the stretches from `first` on, as far as there are any.
spec fn Run.holds(self, block: Block, stretches: [Priced], first: Int) -> Bool {
  every lane in 0..row_size {
    if stretches.get(first + lane) is some(one) {
      @starts[lane] == one.stretch.start
        and @sizes[lane] == one.stretch.size()
        and @origins[lane] == block.sample(one.stretch.start - 1)
        and @levels[lane] == one.stretch.level
        and @shifts[lane] == one.stretch.shift
        and @bits[lane] == one.bits
    } else {
      true
    }
  }
}

// How much longer than the shortest are the codes of `count` leftovers, from one age on.
spec fn excess_of(
  block: Block,
  curve: Curve,
  start: Int,
  level: Level,
  from: Int,
  count: Int,
) -> Int {
  claim 0 <= result <= 48 * max(count, 0)

  if count <= 0 { return 0 }
  size =
    rice.code_size(layout.leftover(block, curve, start, level.value, from + count - 1), level.shift)
  excess_of(block, curve, start, level, from, count - 1) + size - level.shift - 1
}

// Taking all but a row's worth of some leftovers to have the shortest code never makes them larger.
proof fn excess_is_least(
  block: Block,
  curve: Curve,
  start: Int,
  level: Level,
  from: Int,
  count: Int,
) {
  require 0 <= from, 0 <= count
  decreases count
  claim layout.leftovers_size(block, curve, start, level, from + count)
    >= layout.leftovers_size(block, curve, start, level, from)
      + count * (level.shift + 1)
      + excess_of(block, curve, start, level, from, min(count, row_size))

  if count > 0 { excess_is_least(block, curve, start, level, from, count - 1) }
}

// The size of a stretch, if its leftovers after the first `seen` had the shortest code.
spec fn least_size(
  block: Block,
  codebook: Codebook,
  start: Int,
  size: Int,
  level: Level,
  seen: Int,
) -> Int {
  rice.code_size(u32.wrap(size - 1), codebook.length_shift)
    + layout.level_size(codebook, block.sample(start - 1), level)
    + size * (level.shift + 1)
    + excess_of(block, codebook.curve, start, level, 0, min(size, seen))
}

// Whether a lane has a real stretch that starts at the window.
spec fn Window.begins(self, lane: Int, origins: Samples, sizes: Counts, choice: Run) -> Bool {
  require 0 <= lane < row_size

  @starts[lane] + sizes[lane] <= max_samples
    and origins[lane] == @block.sample(@starts[lane] - 1)
    and choice.shifts[lane] < 32
}

// Whether a lane has a real stretch that ends at the window.
spec fn Run.leads_into(self, lane: Int, window: Window) -> Bool {
  require 0 <= lane < row_size

  @sizes[lane] > 0
    and @starts[lane] + @sizes[lane] == window.starts[lane] <= max_samples
    and @origins[lane] == window.block.sample(@starts[lane] - 1)
    and @shifts[lane] < 32
}

// Whether the sums have the excess of running on over the first `seen` of the added samples.
spec fn Run.has_excess(
  self,
  window: Window,
  curve: Curve,
  added: Counts,
  seen: Int,
  sums: Counts,
) -> Bool {
  every lane in 0..row_size {
    not @leads_into(lane, window)
      or sums[lane] == excess_of(
        window.block,
        curve,
        @starts[lane],
        @level(lane),
        @sizes[lane],
        min(added[lane], seen),
      )
  }
}

// Whether running on over some samples would add more than `bits` to a lane's stretch, if it's
// real.
spec fn Run.would_grow(
  self,
  lane: Int,
  window: Window,
  codebook: Codebook,
  added: u32,
  bits: u32,
) -> Bool {
  require 0 <= lane < row_size

  (start, end) = (@starts[lane], window.starts[lane])
  not (@leads_into(lane, window) and added <= max_samples and bits < 1 << 24)
    or layout.span_size(window.block, codebook, start, end + added, @level(lane))
      > layout.span_size(window.block, codebook, start, end, @level(lane)) + bits
}

// What's being screened.
spec data Given { block: Block, codebook: Codebook, stretches: List<Priced> }

spec fn Given.is_exact(self) -> Bool {
  tariff.cover(@stretches, @block.size) and tariff.are_exact(@stretches, @block, @codebook)
}

// Whether it would take more bits to join a stretch to the next one or two, at the level of the one
// that's `side` after it. That's true if there aren't so many.
spec fn Given.is_dearer(self, from: Int, steps: Int, side: Int) -> Bool {
  opaque

  require 1 <= steps <= 2, 0 <= side <= steps

  if from < 0 or from + steps >= @stretches.size { return true }
  (first, last) = (@stretches[from], @stretches[from + steps])
  bits = first.bits + last.bits + if steps == 2 { @stretches[from + 1].bits } else { 0 }
  layout.span_size(
    @block,
    @codebook,
    first.stretch.start,
    last.stretch.end,
    @stretches[from + side].stretch.as_level(),
  ) > bits
}

// Whether the bits that are clear, for the stretches from `first` on, rule out the joins that a run
// has looked at.
spec fn Given.are_screened(self, pairs: u32, triples: u32, first: Int) -> Bool {
  every lane in 0..row_size {
    (has_bit32(pairs, lane) or @is_dearer(first + lane - 1, 1, 0))
      and (has_bit32(pairs, lane + 1) or @is_dearer(first + lane, 1, 1))
      and (has_bit32(triples, lane + 1) or @is_dearer(first + lane - 1, 2, 0))
      and (has_bit32(triples, lane + 2) or @is_dearer(first + lane, 2, 2))
  }
}

// The same, for the joins that the run before has looked at.
spec fn Given.are_carried(self, pairs: u32, triples: u32, first: Int) -> Bool {
  (has_bit32(pairs, 0) or @is_dearer(first - 1, 1, 1))
    and (has_bit32(triples, 0) or (@is_dearer(first - 2, 2, 0) and @is_dearer(first - 2, 2, 2)))
    and (has_bit32(triples, 1) or @is_dearer(first - 1, 2, 2))
}

spec fn Given.are_cleared(self, pairs: [u32], triples: [u32], count: Int) -> Bool {
  (every at in 0..count {
    is_set(pairs, at) or tariff.pair_pays(@stretches, at, @block, @codebook)
  })
    and every at in 0..count {
      is_set(triples, at) or tariff.triple_pays(@stretches, at, @block, @codebook)
    }
}

proof fn masks_are_screened(
  given: Given,
  first: Int,
  over_one: u32,
  over_two: u32,
  back_one: u32,
  back_two: u32,
  close: u32,
) {
  require over_two < 1 << 16, back_one < 1 << 16, back_two < 1 << 16, close < 1 << 16
  require every lane in 0..row_size {
    has_bit32(over_one, lane) or given.is_dearer(first + lane - 1, 1, 0)
  }

  require every lane in 0..row_size {
    has_bit32(over_two, lane) or given.is_dearer(first + lane - 1, 2, 0)
  }

  require every lane in 0..row_size {
    has_bit32(back_one, lane) or given.is_dearer(first + lane, 1, 1)
  }

  require every lane in 0..row_size {
    has_bit32(back_two, lane) or given.is_dearer(first + lane, 2, 2)
  }

  spec pairs = over_one | ((back_one | close) <<% 1)
  spec triples = (over_two <<% 1) | (back_two <<% 2)
  claim given.are_screened(pairs, triples, first)
}

// A run's own bits and those that were carried into it make up its words.
proof fn run_is_cleared(
  given: Given,
  index: Int,
  words: ([u32], [u32]),
  carried: (u32, u32),
  own: (u32, u32),
) {
  spec first = row_size * index

  require 0 <= index < words.0.size, words.1.size == words.0.size
  require given.are_cleared(words.0, words.1, first), given.are_carried(carried.0, carried.1, first)
  require given.are_screened(own.0, own.1, first)

  spec pairs = words.0.with_item_at(index, carried.0 | own.0)
  spec triples = words.1.with_item_at(index, carried.1 | own.1)
  claim given.are_cleared(pairs, triples, first + row_size)
  claim given.are_carried(own.0 >> row_size, own.1 >> row_size, first + row_size)

  prove every lane in 0..16 {
    has_bit32(carried.0 | own.0, lane) == (has_bit32(carried.0, lane) or has_bit32(own.0, lane))
  } by bits

  prove has_bit32(own.0 >> 16, 0) == has_bit32(own.0, 16) by bits

  prove every at in first..first + row_size {
    is_set(triples, at) or tariff.triple_pays(given.stretches, at, given.block, given.codebook)
  } by {
    prove is_set(triples, at) or (given.is_dearer(at - 2, 2, 0) and given.is_dearer(at - 2, 2, 2))
  }
}
