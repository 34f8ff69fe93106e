// Once a channel has changed, it has to be coded about as well as if the recording had begun there,
// whatever the rhythm of its flushes. test/rhythms.sh runs this.

import ../staircase { Encoder }

const allowed_percent = 3

// The first three samples after each jump fall short of the new level.
fn settling_square(size: Size) -> List<i32> {
  List.filled_by(size, i => {
    short = if i < 150 { 0 } else { [340, 180, 48].get(i % 150) else 0 }
    i32(i * i % 7 + if i / 150 % 2 == 1 { 400 - short } else { short })
  })
}

fn sharp_square(size: Size, dwell: Int) -> List<i32> {
  List.filled_by(size, j => i32(400 * (j / dwell % 2) + j * j % 7))
}

// A rhythm is a bar of pieces that repeats, with a flush after each.
fn play(edit encoder: Encoder, samples: [i32], rhythm: [Int]) -> Size {
  var out = List<u8>()
  for bar in samples.chunks(rhythm.sum()) {
    var rest = bar
    for size in rhythm {
      encoder.push(rest[..size], edit out)
      encoder.flush(edit out)
      rest = rest[size..]
    }
  }

  out.size
}

// The bytes of a signal's second half, when it follows a history.
fn later_size(history: [i32], signal: [i32], rhythm: [Int]) -> Size {
  var encoder = Encoder.new()
  _ = play(edit encoder, history, rhythm)
  _ = play(edit encoder, signal[..signal.size / 2], rhythm)
  play(edit encoder, signal[signal.size / 2..], rhythm)
}

// The signal changes after 4 bars, and goes on for 100.
fn catches_up(rhythm: [Int], dwell: Int) -> Bool {
  bar = rhythm.sum()
  signal = sharp_square(100 * bar, dwell)
  size = later_size(settling_square(4 * bar), signal, rhythm)
  alone = later_size([], signal, rhythm)
  is_close = 100 * size <= (100 + allowed_percent) * alone
  if not is_close {
    Log.line("{rhythm} with a jump every {dwell}: {size} bytes, and {alone} alone")
  }

  is_close
}

fn main() -> u8 {
  results = [catches_up([4100], 8), catches_up([12_300], 8), catches_up([4097], 4)]
  if results.has(false) { 1 } else { 0 }
}
