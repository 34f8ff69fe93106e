// Checks the levels that are listed for signals at the ends of the 32-bit range.

import ../staircase { Stretch, encode, encode_with_restarts }
import ./helpers/reading { blocks_of }

const top = i32.max_value()
const bottom = i32.min_value()

fn noise(size: Size) -> List<i32> { List.filled_by(size, i => i32(i * i % 101)) }

// The stretches of samples that fit in one block, with an interval and without.
fn stretches_of(samples: [i32]) -> List<Stretch> {
  blocks = blocks_of(each(encode(samples), encode_with_restarts(samples, 4096)))
  expect blocks.map(block => block.samples) == [samples]
  :steps(stretches) = blocks[0].storage else panic("expected steps")
  stretches
}

fn lists(stretches: [Stretch], start: Int, end: Int, limit: i32) -> Bool {
  stretches.any(
    one => one.start == start and one.end == end and (Int(one.level) - limit).abs() <= 1
  )
}

test "a saturated stretch is listed at its own limit" {
  limit = each(top, bottom)
  expect lists(stretches_of(noise(100) + List.filled(100, limit)), 100, 200, limit)
}

test "so is each of several, at both limits" {
  var samples = noise(1800)
  pinned = [(300, top), (900, bottom), (1500, top)]
  for (start, limit) in pinned { samples[start..start + 300].fill(limit) }

  stretches = stretches_of(samples)
  for (start, limit) in pinned { expect lists(stretches, start, start + 300, limit) }
}

// This step saves about 60 bytes.
test "a jump straight from one limit to the other is listed" {
  (first, second) = each((top, bottom), (bottom, top))
  stretches = stretches_of(noise(500) + List.filled(500, first) + List.filled(500, second))
  expect lists(stretches, 500, 1000, first) and lists(stretches, 1000, 1500, second)
}

type Run = noisy | at_top | at_bottom

test "whatever comes before it, each long stay at a limit is a stretch at that limit" (
  runs: [(Run, u8); 6],
) {
  var samples = noise(100), stays = List<(Int, Int, i32)>()
  for same in runs.chunks_by(run => run.0) {
    (start, size) = (samples.size, same.sum(run => 100 + Int(run.1)))
    limit: i32? = match same[0].0 {
      :noisy => none
      :at_top => top
      :at_bottom => bottom
    }

    samples += if limit is some(value) { List.filled(size, value) } else { noise(size) }
    if limit is some(value) { stays.push((start, samples.size, value)) }
  }

  stretches = stretches_of(samples)
  for (start, end, limit) in stays { expect lists(stretches, start, end, limit) }
}
