// Times channels with garbage among their samples, and fails if any is too slow to keep up.

import ../staircase { Encoder }

// In millions of samples a second, for 512 channels at 20 kHz.
const needed_speed = 10.24

// On a slow processor, it's enough to be within this many times the speed of a clean channel.
const allowed_slowdown = 8.0

const piece_size = 200

// Streams the same samples into each channel. It takes the best of three tries, since a busy
// machine can hold up any one.
fn speed(samples: [i32], channels: Size) -> F64 {
  var best = 1h
  for _ in 0..3 {
    var encoders = List.filled_by(channels, _ => Encoder.new())
    var recordings = List.filled(channels, List<u8>())
    start = Clock.monotonic()
    for piece in samples.chunks(piece_size) {
      for channel, edit encoder in encoders { encoder.push(piece, edit recordings[channel]) }
    }

    for channel, encoder in take encoders { encoder.finish(edit recordings[channel]) }
    best = min(best, Clock.monotonic() - start)
    if recordings.any(bytes => staircase.decode(bytes) != samples) { panic("the samples differ") }
  }

  F64(channels * samples.size) / 1e6 / best.float_seconds()
}

fn resting(size: Size) -> List<i32> { List.filled_by(size, i => i32(100 + i * i % 7)) }

fn half_garbled(size: Size) -> List<i32> {
  var samples = resting(size), x: u32 = 1
  for edit sample in samples {
    first = x *% 1_664_525 +% 1_013_904_223
    x = first *% 1_664_525 +% 1_013_904_223
    if first >= 1 << 31 { sample = i32.wrap(x) }
  }

  samples
}

expect half_garbled(6) == [100, -1_267_516_731, 104, -1_906_155_575, 102, 104]

fn main() -> u8 {
  clean = speed(resting(40_000), 512)
  least = min(needed_speed, clean / allowed_slowdown)
  garbled = speed(half_garbled(40_000), 512)
  Console.print("In millions of samples a second, a channel needs {least.to_fixed(1)}.")
  Console.print("clean: {clean.to_fixed(1)}, half garbage: {garbled.to_fixed(1)}")
  if garbled < least { 1 } else { 0 }
}
