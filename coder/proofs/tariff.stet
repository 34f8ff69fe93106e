part of tariff

// Whether a row's lanes add up to the size of a stretch's first leftovers. Then none has wrapped.
spec fn is_counted(
  block: Block,
  curve: Curve,
  start: Int,
  level: Level,
  count: Int,
  sums: Counts,
) -> Bool {
  sums.sum() == layout.leftovers_size(block, curve, start, level, count)
}

// Whether a row has the samples that are expected of a stretch, from one age on.
pub spec fn are_expected(
  block: Block,
  curve: Curve,
  start: Int,
  level: i32,
  age: Int,
  row: Samples,
) -> Bool {
  every lane in 0..row_size {
    row[lane] == settling.expected(block.sample(start - 1), level, curve.tap(age + lane))
  }
}

// After a row, the curve has no taps left.
pub proof fn level_is_expected(block: Block, curve: Curve, start: Int, level: i32, age: Int) {
  require age >= row_size
  claim are_expected(block, curve, start, level, age, [level; row_size])
}

proof fn row_is_counted(
  block: Block,
  curve: Curve,
  start: Int,
  level: Level,
  age: Int,
  count: Int,
  expected: Samples,
  before: Counts,
  after: Counts,
) {
  require 0 <= age <= frames.max_samples, 0 <= count
  require is_counted(block, curve, start, level, age, before)
  require are_expected(block, curve, start, level.value, age, expected)
  require every lane in 0..row_size {
    size =
      u32(rice.code_size(rice.fold(block.sample(start + age + lane), expected[lane]), level.shift))
    after[lane] == if lane < count { before[lane] +% size } else { before[lane] }
  }

  claim is_counted(block, curve, start, level, age + min(count, row_size), after)

  prove every lane in 0..row_size { before[lane] <= before.sum() }

  prove every lane in 0..row_size + 1 {
    after[..lane].sum() - before[..lane].sum() + before.sum()
      == layout.leftovers_size(block, curve, start, level, age + min(count, lane))
  }
}
