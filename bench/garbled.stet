// Times channels with garbage among their samples, and fails if any is too slow to keep up.

import ../demo/sensor { Sensor }
import ../staircase { Encoder }
import ../tests/signals/generated { garbled }

// In millions of samples a second, for 512 channels at 20 kHz.
const needed_speed = 10.24

// On a slow processor, it's enough to be within this many times the speed of a clean channel.
const allowed_slowdown = 8.0

const piece_size = 200

// Streams the same samples into each channel. It takes the best of three tries, since a busy
// machine can hold up any one.
fn speed(samples: [i32], channels: Size) -> F64 {
  var best = 1h
  for _ in 0..3 {
    var encoders = List.filled_by(channels, _ => Encoder.new())
    var recordings = List.filled(channels, List<u8>())
    start = Clock.monotonic()
    for piece in samples.chunks(piece_size) {
      for channel, edit encoder in encoders { encoder.push(piece, edit recordings[channel]) }
    }

    for channel, encoder in take encoders { encoder.finish(edit recordings[channel]) }
    best = min(best, Clock.monotonic() - start)
    if recordings.any(bytes => staircase.decode(bytes) != samples) { panic("the samples differ") }
  }

  F64(channels * samples.size) / 1e6 / best.float_seconds()
}

fn resting(size: Size) -> List<i32> { List.filled_by(size, i => i32(100 + i * i % 7)) }

fn half_garbled(size: Size) -> List<i32> {
  var samples = resting(size), x: u32 = 1
  for edit sample in samples {
    first = x *% 1_664_525 +% 1_013_904_223
    x = first *% 1_664_525 +% 1_013_904_223
    if first >= 1 << 31 { sample = i32.wrap(x) }
  }

  samples
}

expect half_garbled(6) == [100, -1_267_516_731, 104, -1_906_155_575, 102, 104]

// Loud noise makes the search propose the most steps, and a signal that fills 24 bits has garbage
// within its own range.
fn sources() -> List<Sensor> {
  sensor.all() + [
    Sensor { name: "constant", levels: sensor.ladder(1, 0.0, 0.0), mean_dwell: 1000.0 },
    Sensor { name: "loud", levels: sensor.ladder(1, 0.0, 600.0), mean_dwell: 1000.0 },
    Sensor { name: "very loud", levels: sensor.ladder(1, 0.0, 50_000.0), mean_dwell: 1000.0 },
    Sensor { name: "full scale", levels: sensor.ladder(2, 8e6, 600.0), mean_dwell: 2000.0 },
  ]
}

// The speed at the worst share of garbage, and that share in percent.
fn slowest(source: Sensor, width: Int, burst: Size) -> (F64, Int) {
  samples = source.record(40_000, 1)
  percents = [1, 2, 3, 5, 10, 15, 20, 30, 40, 50, 60, 70, 80, 90, 100]
  speeds = percents.map(percent => speed(garbled(samples, percent, width, burst), 1))
  at = speeds.find_min_by(one => one) else panic("there are no shares")
  (speeds[at], percents[at])
}

fn main() -> u8 {
  clean = speed(resting(40_000), 512)
  least = min(needed_speed, clean / allowed_slowdown)
  half = speed(half_garbled(40_000), 512)
  Console.print("In millions of samples a second, a channel needs {least.to_fixed(1)}.")
  Console.print("clean: {clean.to_fixed(1)}, half garbage: {half.to_fixed(1)}")

  var slow_count = Int(half < least)
  for source in sources() {
    for (width, burst) in [(24, 1), (24, 3), (29, 1), (32, 1), (32, 2), (32, 8)] {
      (worst, percent) = slowest(source, width, burst)
      Console.print("{source.name}, {percent}% of {width} bits in {burst}s: {worst.to_fixed(1)}")
      slow_count += Int(worst < least)
    }
  }

  if slow_count > 0 { Log.line("{slow_count} are too slow") }
  if slow_count > 0 { 1 } else { 0 }
}
