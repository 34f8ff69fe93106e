part of pruning

// Whether a stretch has the samples from one's start to another's end, and its sizes are exact.
spec fn is_join(
  joined: Priced,
  first: Priced,
  last: Priced,
  block: Block,
  codebook: Codebook,
) -> Bool {
  joined.stretch.start == first.stretch.start
    and joined.stretch.end == last.stretch.end
    and joined.is_exact(block, codebook)
}

spec fn is_stack(stack: [Priced], block: Block, codebook: Codebook, end: Int) -> Bool {
  tariff.cover(stack, end) and tariff.are_exact(stack, block, codebook) and is_rising(stack)
}

// Whether each stretch starts late enough to have those before it, and after they've ended.
spec fn is_rising(stack: [Priced]) -> Bool {
  every at, one in stack {
    at <= one.stretch.start
      and every earlier in 0..at { stack[earlier].stretch.end <= one.stretch.start }
  }
}

spec fn end_before(stretches: [Priced], at: Int) -> Int {
  if stretches.get(at - 1) is some(one) { one.stretch.end } else { 0 }
}

proof fn stack_takes_one(stack: [Priced], block: Block, codebook: Codebook, one: Priced) {
  require is_stack(stack, block, codebook, one.stretch.start), one.is_exact(block, codebook)
  claim is_stack(stack + [one], block, codebook, one.stretch.end)
}

proof fn stack_takes_run(
  stack: [Priced],
  block: Block,
  codebook: Codebook,
  given: [Priced],
  from: Int,
  to: Int,
) {
  require 0 <= from <= to <= given.size, is_stack(stack, block, codebook, end_before(given, from))
  require tariff.cover(given, block.size), tariff.are_exact(given, block, codebook)
  decreases to
  claim is_stack(stack + given[from..to], block, codebook, end_before(given, to))

  if from < to {
    stack_takes_run(stack, block, codebook, given, from, to - 1)
    stack_takes_one(stack + given[from..to - 1], block, codebook, given[to - 1])
    prove stack + given[from..to] == stack + given[from..to - 1] + [given[to - 1]]
  }
}
