part of batches

spec fn level_of(value: i32, shift: u32) -> Level { Level { value, shift: shift % 32 } }

spec fn Choices.level(self, lane: Int) -> Level {
  require 0 <= lane < row_size

  level_of(@levels[lane], @shifts[lane])
}

spec fn Choices.lane(self, lane: Int) -> (i32, u32, u32, u32) {
  require 0 <= lane < row_size

  (@levels[lane], @shifts[lane], @leftover_bits[lane], @bits[lane])
}

spec fn Choices.has_shifts(self) -> Bool {
  every lane in 0..row_size { @shifts[lane] <= last_shift }
}

// Whether each lane is spare or has a stretch of this block.
spec fn Batch.is_in(self, block: Block) -> Bool {
  @choices.has_shifts() and every lane in 0..row_size {
    @starts[lane] + @sizes[lane] <= block.size
      and @sizes[lane] <= @longest
      and (@sizes[lane] == 0 or @origins[lane] == block.sample(@starts[lane] - 1))
  }
}

spec fn Batch.leftovers_size(self, block: Block, curve: Curve, lane: Int, level: Level) -> Int {
  require 0 <= lane < row_size

  layout.leftovers_size(block, curve, @starts[lane], level, @sizes[lane])
}

// The size of a lane's leftovers, if those from `age` on had the shortest code.
spec fn Batch.least_leftovers(
  self,
  block: Block,
  curve: Curve,
  lane: Int,
  level: Level,
  age: Int,
) -> Int {
  require 0 <= lane < row_size

  layout.least_leftovers(block, curve, @starts[lane], level, @sizes[lane], age)
}

// A lane that's spare, or that has gone past the last shift, may have any count.
spec fn Batch.lane_has_leftovers(
  self,
  block: Block,
  curve: Curve,
  choices: Choices,
  lane: Int,
) -> Bool {
  require 0 <= lane < row_size

  @sizes[lane] == 0
    or choices.shifts[lane] > last_shift
    or choices.leftover_bits[lane] == @leftovers_size(block, curve, lane, choices.level(lane))
}

spec fn Batch.has_leftovers(self, block: Block, curve: Curve, choices: Choices) -> Bool {
  every lane in 0..row_size { @lane_has_leftovers(block, curve, choices, lane) }
}

spec fn Batch.has_sizes(self, block: Block, codebook: Codebook, choices: Choices) -> Bool {
  every lane in 0..row_size {
    (start, end) = (@starts[lane], @starts[lane] + @sizes[lane])
    @sizes[lane] == 0
      or choices.bits[lane] == layout.span_size(block, codebook, start, end, choices.level(lane))
  }
}

spec fn Batch.is_exact(self, block: Block, codebook: Codebook) -> Bool {
  @is_in(block)
    and @has_leftovers(block, codebook.curve, @choices)
    and @has_sizes(block, codebook, @choices)
}

// Whether some choices would replace the ones that fitting starts with.
spec fn Batch.is_fitted(self, block: Block, curve: Curve, choices: Choices) -> Bool {
  choices.has_shifts()
    and @has_leftovers(block, curve, choices)
    and every lane in 0..row_size { @sizes[lane] == 0 or choices.bits[lane] < u32.max_value() }
}

spec fn Columns.has_room(self, batch: Batch) -> Bool {
  @samples.size == @numbers.size
    and (batch.longest > short_size or batch.longest.round_up(row_size) <= @samples.size)
}

proof fn sum_falls(after: Counts, before: Counts) {
  require every lane in 0..row_size { after[lane] <= before[lane] }
  require any lane in 0..row_size { after[lane] < before[lane] }
  claim after.sum() < before.sum()
}

// Whether the first `count` ages have been loaded.
spec fn Columns.is_loaded(self, batch: Batch, count: Int) -> Bool {
  count <= @samples.size and every age in 0..count {
    every lane in 0..row_size {
      age >= batch.sizes[lane] or @samples[age][lane] == @block.sample(batch.starts[lane] + age)
    }
  }
}

spec fn Columns.is_folded(self, batch: Batch, curve: Curve, levels: Samples, count: Int) -> Bool {
  count <= @numbers.size and every age in 0..count {
    every lane in 0..row_size {
      @numbers[age][lane]
        == if age < batch.sizes[lane] {
          layout.leftover(@block, curve, batch.starts[lane], levels[lane], age)
        } else {
          0
        }
    }
  }
}

// How many of the first `count` spans are of one kind.
spec fn tally(spans: [Span], count: Int, kind: Int) -> Int {
  require 0 <= count <= spans.size
  claim 0 <= result <= count

  if count == 0 {
    0
  } else {
    tally(spans, count - 1, kind) + Int(kind_of(spans[count - 1]) == kind)
  }
}

// Whether each of the first `count` kinds has room for its spans, before the next kind and the end.
spec fn are_apart(spans: [Span], firsts: [Int; kind_count], count: Int, end: Int) -> Bool {
  require count <= kind_count

  every kind in 0..count {
    next = firsts[kind] + tally(spans, spans.size, kind)
    0 <= firsts[kind] and next <= end and every later in kind + 1..count { next <= firsts[later] }
  }
}

spec fn slot_start(batches: [Batch], slot: u32) -> Int {
  if batches.get(slot / 16) is some(batch) { batch.starts[slot % 16] } else { 0 }
}

spec fn slot_end(batches: [Batch], slot: u32) -> Int {
  if batches.get(slot / 16) is some(batch) {
    batch.starts[slot % 16] + batch.sizes[slot % 16]
  } else {
    0
  }
}

spec fn has_span(batches: [Batch], slot: u32, start: Int, end: Int) -> Bool {
  slot_start(batches, slot) == start and slot_end(batches, slot) == end
}

spec fn are_in_order(batches: [Batch], slots: [u32], size: Int) -> Bool {
  0 < slots.size <= size
    and slot_start(batches, slots[0]) == 0
    and slot_end(batches, slots[slots.size - 1]) == size
    and (every at in 1..slots.size {
      slot_end(batches, slots[at - 1]) == slot_start(batches, slots[at])
    })
    and every slot in slots { slot_start(batches, slot) < slot_end(batches, slot) }
}

// Whether two lists of batches only differ in their choices.
spec fn are_alike(batches: [Batch], others: [Batch]) -> Bool {
  batches.size == others.size
    and every at, batch in batches { batch == Batch { ..others[at], choices: batch.choices } }
}

proof fn alike_are_in_order(batches: [Batch], others: [Batch], slots: [u32], size: Int) {
  require are_alike(batches, others), are_in_order(others, slots, size)
  claim are_in_order(batches, slots, size)
}
