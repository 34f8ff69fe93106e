import random
import ./block { block_of }

// Levels that last for the given lengths, with noise from -3 to 3.
fn noisy(levels: [(Int, Size)]) -> List<i32> {
  var rng = random.new(1)
  levels.flat_map(((level, size)) => List.filled_by(size, _ => i32(level + rng.below(7) - 3)))
}

fn starts_in(samples: [i32], curve: Curve = Curve {}) -> List<Int> {
  block = block_of(samples)
  divide(block, curve, Noise.of(block), 16).map(span => Int(span.start))
}

test "clear steps are found exactly, however long or short their stretches" {
  samples = noisy([(0, 3000), (100, 4), (-50, 40), (-30, 1052)])
  expect starts_in(samples) == [0, 3000, 3004, 3044]
}

test "a step that's smaller than the noise is found if it lasts" {
  expect starts_in(noisy([(0, 1000), (3, 1000)])) is [0, start] and 980 <= start <= 1020
}

test "a spike of one reading is cheaper as a leftover than as two steps" {
  var samples = noisy([(0, 500)])
  samples[200] = each(300, -100_000)
  expect starts_in(samples) == [0]
}

test "a change in the noise alone starts a stretch" {
  samples = noisy([(0, 600)]) + noisy([(0, 600)]).map(sample => 20 * sample)
  expect starts_in(samples) is [0, start] and 595 <= start <= 605
}

test "with its curve, a jump that settles slowly is one step" {
  samples = noisy([(0, 100), (100, 1), (500, 1), (900, 1), (1000, 100)])
  expect starts_in(samples).size > 2
  expect starts_in(samples, Curve { taps: [3686, 2048, 410, 0, 0, 0, 0, 0] }) == [0, 100]
}

test "the stretches cover the block in order" (
  first: i32,
  rest: List<i32>,
  curve: Curve,
  step_bits: u8,
) {
  block = block_of([first] + rest)
  var end = 0
  for span in divide(block, curve, Noise.of(block), step_bits) {
    expect span.start == end
    end = span.end
  }

  expect end == block.size
}

// Rare steps leave some searches to go a long way alone, or never to meet the next.
test "four searches find what one does" (seed: u32, dwell: u8, quarter: u8, curve: Curve) {
  var rng = random.new(seed), level = 0
  block = block_of(List.filled_by(300 + 4 * Int(quarter), _ => {
    if rng.below(1 + 2 * Int(dwell)) == 0 { level = rng.below(100) }
    i32(level + rng.below(7))
  }))

  estimate = Noise.of(block)
  expect divide(block, curve, estimate, 14)
    == divide(block, curve, estimate, 14, are_steps_rare: true)
}
