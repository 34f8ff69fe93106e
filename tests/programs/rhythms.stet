// Once a channel has changed, it has to be coded about as well as if the recording had begun there,
// whatever the rhythm of its flushes. test/rhythms.sh runs this.

import random
import ../../staircase { Encoder, block_size }
import ../helpers/streaming { flush_each }
import ../signals/generated { settling_square }

const allowed_percent = 3
const drawn_count = 150

fn sharp_square(size: Size, dwell: Int) -> List<i32> {
  List.filled_by(size, j => i32(400 * (j / dwell % 2) + j * j % 7))
}

// A rhythm is a bar of pieces that repeats, with a flush after each.
fn play(edit encoder: Encoder, samples: [i32], rhythm: [Int]) -> Size {
  var pieces = List<List<i32>>(), out = List<u8>()
  for bar in samples.chunks(rhythm.sum()) {
    var rest = bar
    for size in rhythm {
      pieces.push(copy rest[..size])
      rest = rest[size..]
    }
  }

  flush_each(edit encoder, pieces, edit out)
  out.size
}

// The bytes of a signal's second half, when it follows a history.
fn later_size(history: [i32], signal: [i32], rhythm: [Int]) -> Size {
  var encoder = Encoder.new()
  _ = play(edit encoder, history, rhythm)
  _ = play(edit encoder, signal[..signal.size / 2], rhythm)
  play(edit encoder, signal[signal.size / 2..], rhythm)
}

// The signal changes after 4 bars, and goes on for 100. A short bar is played more often. It rests
// for the last `rest` samples of each.
fn catches_up(rhythm: [Int], dwell: Int, rest: Int = 0) -> Bool {
  bar = rhythm.sum()
  times = block_size.ceil_div(bar)
  var signal = sharp_square(100 * bar * times.ceil_div(8), dwell)
  for at, edit sample in signal {
    if at % bar >= bar - rest { sample %= 400 }
  }

  size = later_size(settling_square(4 * bar * times), signal, rhythm)
  alone = later_size([], signal, rhythm)
  is_close = 100 * size <= (100 + allowed_percent) * alone
  if not is_close {
    Log.line("{rhythm} with a jump every {dwell}: {size} bytes, and {alone} alone")
  }

  is_close
}

// A long piece and some others of any scale, or a piece that's a little over some whole blocks.
fn any_rhythm(edit rng: random.Rng) -> List<Int> {
  if rng.chance(0.3) {
    return [rng.between(1, 3) * block_size + rng.below(1 << rng.below(8))]
  }

  other = 1 + rng.below(1 << rng.below(9))
  [rng.between(100, 5000)] + List.filled((1 << rng.below(6)) - rng.below(2), other)
}

fn main() -> u8 {
  var results: List<Bool> = [catches_up([4100], 8), catches_up([12_300], 8), catches_up([4097], 4)]
  var rng = random.new(1)
  for _ in 0..drawn_count {
    results.push(catches_up(any_rhythm(edit rng), rng.between(4, 12)))
  }

  for size in 1..=128 {
    for dwell in [4, 6, 8, 12, 30] { results.push(catches_up([size], dwell)) }
  }

  // The flushes keep time with a signal that's only busy in one block of each bar.
  for count in 2..=8 {
    for size in [3000, 4096] {
      results.push(catches_up(List.filled(count, size), 4, rest: (count - 1) * size))
    }
  }

  if results.has(false) { 1 } else { 0 }
}
