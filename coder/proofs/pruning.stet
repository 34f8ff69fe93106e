part of pruning

// Whether a stretch has the samples from one's start to another's end, and its sizes are exact.
spec fn is_join(
  joined: Priced,
  first: Priced,
  last: Priced,
  block: Block,
  codebook: Codebook,
) -> Bool {
  joined.stretch.start == first.stretch.start
    and joined.stretch.end == last.stretch.end
    and joined.is_exact(block, codebook)
}

spec fn is_stack(stack: [Priced], block: Block, codebook: Codebook, end: Int) -> Bool {
  tariff.cover(stack, end)
    and tariff.are_exact(stack, block, codebook)
    and is_rising(stack)
    and tariff.steps_pay(stack, block, codebook)
}

// Whether each stretch starts late enough to have those before it, and after they've ended.
spec fn is_rising(stack: [Priced]) -> Bool {
  every at, one in stack {
    at <= one.stretch.start
      and every earlier in 0..at { stack[earlier].stretch.end <= one.stretch.start }
  }
}

spec fn end_before(stretches: [Priced], at: Int) -> Int {
  if stretches.get(at - 1) is some(one) { one.stretch.end } else { 0 }
}

// Whether the steps into a stretch from the top one or two of the stack pay.
spec fn pays_on(stack: [Priced], one: Priced, block: Block, codebook: Codebook) -> Bool {
  size = stack.size
  (size < 1
      or layout.pays(
        block,
        codebook,
        stack[size - 1].stretch,
        one.stretch,
        stack[size - 1].bits + one.bits,
      ))
    and (size < 2
      or layout.pays(
        block,
        codebook,
        stack[size - 2].stretch,
        one.stretch,
        stack[size - 2].bits + stack[size - 1].bits + one.bits,
      ))
}

// Whether the top `count` of the stack, or its top two, are the given stretches before `at`.
spec fn are_intact(stack: [Priced], given: [Priced], at: Int, count: Int) -> Bool {
  (count < 1 or (stack.size >= 1 and given.get(at - 1) == stack[stack.size - 1]))
    and (count < 2 or (stack.size >= 2 and given.get(at - 2) == stack[stack.size - 2]))
}

proof fn stack_takes_one(stack: [Priced], block: Block, codebook: Codebook, one: Priced) {
  require is_stack(stack, block, codebook, one.stretch.start), one.is_exact(block, codebook)
  require pays_on(stack, one, block, codebook)
  claim is_stack(stack + [one], block, codebook, one.stretch.end)
}

proof fn stack_takes_run(
  stack: [Priced],
  block: Block,
  codebook: Codebook,
  given: [Priced],
  from: Int,
  to: Int,
) {
  require 0 <= from <= to <= given.size, is_stack(stack, block, codebook, end_before(given, from))
  require tariff.cover(given, block.size), tariff.are_exact(given, block, codebook)
  require are_intact(stack, given, from, 2)
  require every at in from..to {
    tariff.pair_pays(given, at, block, codebook) and tariff.triple_pays(given, at, block, codebook)
  }

  decreases to
  claim are_intact(stack + given[from..to], given, to, 2)
  claim is_stack(stack + given[from..to], block, codebook, end_before(given, to))

  if from < to {
    stack_takes_run(stack, block, codebook, given, from, to - 1)
    stack_takes_one(stack + given[from..to - 1], block, codebook, given[to - 1])
  }
}

// The mean of two levels is between them, and their distances from it fit a sample's width.
proof fn rise_is_between(height: Int, left_size: Int, right_size: Int) {
  require height.abs() < 1 << 32, 0 < left_size, 0 < right_size

  spec size = left_size + right_size
  spec rise = height * right_size / size
  claim min(height, 0) <= rise <= max(height, 0)
  claim 0 <= 2 * rise.abs() * left_size / size < 1 << 32
}
