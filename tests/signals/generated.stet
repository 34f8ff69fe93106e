// Signals of every shape, and garbage to put in them.

import random
import ../../demo/sensor { Sensor }

// Every scale is equally likely, from the smallest to the widest that a sample can hold.
pub fn any_signal(seed: Int, size: Size) -> List<i32> {
  var rng = random.new(seed)
  spacing = (22.0 * rng.float()).exp2()
  decay = 1.6 * rng.float() - 0.7
  source = Sensor {
    name: "generated",
    levels: sensor.ladder(1 << rng.below(7), spacing, (12.0 * rng.float() - 2.0).exp2()),
    mean_dwell: (9.0 * rng.float()).exp2(),
    settling: List.filled_by(rng.below(12), age => decay.powi(age + 1)),
    spike_chance: 0.02 * rng.float().powi(4),
    drift: 4.0 * rng.float().powi(4),
  }

  // Some signals are scaled up or moved until they wrap around the ends of the range.
  scale = if rng.chance(0.1) { rng.below(32) } else { 0 }
  offset = i32.wrap(rng.below(4) << 30)
  source.record(size / 4 + rng.below(size), seed).map(sample => (sample <<% scale) +% offset)
}

// Replaces about `percent` of the samples with garbage that's `width` bits wide, `burst` at a time.
pub fn garbled(samples: [i32], percent: Int, width: Int, burst: Size = 1) -> List<i32> {
  var rng = random.new(percent), changed = copy samples
  for start in 0..samples.size by burst {
    if rng.below(100) >= percent { continue }
    for edit sample in changed[start..min(start + burst, samples.size)] {
      sample = i32(rng.below(1 << width) - (1 << (width - 1)))
    }
  }

  changed
}

// A jump every 150 samples, after which the first three fall short of the new level.
pub fn settling_square(size: Size) -> List<i32> {
  List.filled_by(size, i => {
    short = if i < 150 { 0 } else { [340, 180, 48].get(i % 150) else 0 }
    i32(i * i % 7 + if i / 150 % 2 == 1 { 400 - short } else { short })
  })
}
