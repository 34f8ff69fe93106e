// A simulated sensor, for the demo, the benchmark and the tests.

import random

// `noise` is a standard deviation.
pub data Level { current: F64, noise: F64 }

pub data Sensor {
  name: Text,
  levels: List<Level>,
  mean_dwell: F64,           // How many samples a level lasts, on average.
  settling: List<F64> = [],  // The part of a jump that's still to come, at each sample after it.
  spike_chance: F64 = 0.0,
  drift: F64 = 0.0,  // The standard deviation of the baseline's move at each sample.
}

// The response of a low-pass filter that starts slowly and overshoots a little.
pub const filter_settling: List<F64> = [0.85, 0.45, 0.12, -0.02, -0.01]

pub fn two_levels() -> Sensor {
  Sensor {
    name: "two levels",
    levels: [Level { current: 20.0, noise: 3.0 }, Level { current: 420.0, noise: 7.0 }],
    mean_dwell: 150.0,
    settling: filter_settling,
    spike_chance: 0.0005,
  }
}

pub fn random_walk() -> Sensor {
  Sensor { name: "random walk", levels: ladder(1, 0.0, 0.0), mean_dwell: 1000.0, drift: 5.0 }
}

// `count` levels, evenly spaced and equally noisy.
pub fn ladder(count: Size, spacing: F64, noise: F64) -> List<Level> {
  List.filled_by(count, i => Level { current: F64(i) * spacing, noise })
}

pub fn all() -> List<Sensor> {
  decay = List.filled_by(16, i => 0.45.powi(i + 1))
  [
    two_levels(),
    Sensor {
      name: "five busy levels",
      levels: ladder(5, 90.0, 4.0),
      mean_dwell: 25.0,
      settling: decay,
    },
    Sensor {
      name: "many brief levels",
      levels: ladder(1000, 0.3, 4.0),
      mean_dwell: 10.0,
      settling: [0.3],
    },
    Sensor { name: "faint steps", levels: ladder(4, 8.0, 6.0), mean_dwell: 300.0 },
    Sensor {
      name: "24-bit",
      levels: ladder(3, 3_000_000.0, 900.0),
      mean_dwell: 400.0,
      settling: filter_settling,
    },
    Sensor {
      name: "quiet and loud",
      levels: [Level { current: 0.0, noise: 0.7 }, Level { current: 900.0, noise: 60.0 }],
      mean_dwell: 200.0,
    },
    Sensor { name: "no steps", levels: ladder(1, 0.0, 5.0), mean_dwell: 1000.0 },
    random_walk(),
  ]
}

pub fn Sensor.record(self, size: Size, seed: Int) -> List<i32> {
  var rng = random.new(seed), currents = List<F64>(), samples = List<i32>()
  var index = rng.below(@levels.size), baseline = 0.0
  for at in 0..size {
    if @levels.size > 1 and rng.chance(1.0 / @mean_dwell) {
      index = (index + 1 + rng.below(@levels.size - 1)) % @levels.size
    }

    level = @levels[index]
    currents.push(level.current)
    baseline += @drift * rng.normal()

    // The filter is linear, so the tails of jumps that come close together add up.
    var reading = baseline + level.current + level.noise * rng.normal()
    for age, part in @settling.first_items(at) {
      reading += part * (currents[at - age - 1] - currents[at - age])
    }

    if rng.chance(@spike_chance) { reading += 200.0 * level.noise * rng.normal() }
    samples.push(
      i32.of(reading.round().to_int() else panic("the reading isn't finite"))
        else panic("the reading is out of range")
    )
  }

  samples
}
