// A simulated instrument with eight kinds of channel, which makes its samples a piece at a time.

import math { tau }
import random

pub type Kind =
  | two_levels
  | two_levels_24_bit
  | five_levels
  | close_levels
  | spread_levels
  | resting
  | drift_and_hum
  | smoothed_noise

pub const samples_per_second = 20_000

const mains_hertz = 50.0
const spike_chance = 1.0 / 3000.0

// The part of a jump that's still to come, at each sample after it.
const settling = [0.6, 0.25, 0.08, 0.02]

// What sets a kind of channel apart. `smoothing` is how much of the noise lasts to the next sample.
data Traits {
  level_count: Int = 2,
  spacing: F64 = 400.0,
  mean_dwell: F64 = 150.0,
  noise_scale: F64 = 1.0,
  drift: F64 = 0.0,
  hum: F64 = 0.0,
  smoothing: F64 = 0.0,
}

table Kind.traits(self) -> Traits {
  :two_levels        => Traits {}
  :two_levels_24_bit => Traits { spacing: 100_000.0, noise_scale: 165.0 }
  :five_levels       => Traits { level_count: 5, spacing: 120.0, mean_dwell: 25.0 }
  :close_levels      => Traits { level_count: 1000, spacing: 1.0, mean_dwell: 10.0 }
  :spread_levels     => Traits { level_count: 1000, spacing: 16.0, mean_dwell: 10.0 }
  :resting           => Traits { level_count: 1 }
  :drift_and_hum     => Traits { drift: 0.1, hum: 10.0 }
  :smoothed_noise    => Traits { smoothing: 0.9 }
}

pub type Channel {
  traits: Traits,
  rng: random.Rng,
  deviation: F64,
  baseline: F64,
  level: Int = 0,
  noise: F64 = 0.0,
  jumps: [F64; 4] = [0.0; 4],  // At each of the last few samples, with the latest first.
  time: Int = 0,
}

pub fn Channel.new(kind: Kind, seed: Int) -> Channel {
  var rng = random.new(seed)
  traits = kind.traits()
  deviation = traits.noise_scale * (3.0 + 5.0 * rng.float())
  baseline = 8000.0 * (rng.float() - 0.5)
  Channel { traits, rng, deviation, baseline }
}

pub fn Channel.record(edit self, size: Size) -> List<i32> { List.filled_by(size, _ => @next()) }

fn Channel.next(edit self) -> i32 {
  Traits { level_count, spacing, mean_dwell, drift, hum, smoothing, .. } = @traits
  before = @level
  if level_count > 1 and @rng.chance(1.0 / mean_dwell) {
    @level = (before + 1 + @rng.below(level_count - 1)) % level_count
  }

  @jumps = [F64(@level - before) * spacing, @jumps[0], @jumps[1], @jumps[2]]
  @noise = smoothing * @noise + (1.0 - smoothing * smoothing).sqrt() * @deviation * @rng.normal()
  @time += 1

  var reading = @baseline + F64(@level) * spacing + @noise
  for age, part in settling { reading -= part * @jumps[age] }
  if drift > 0.0 { @baseline += drift * @rng.normal() }
  if hum > 0.0 {
    reading += hum * (tau * mains_hertz * F64(@time) / F64(samples_per_second)).sin()
  }

  if @rng.chance(spike_chance) { reading += 100.0 * @deviation * @rng.normal() }
  i32(reading.round().to_int() else panic("the reading isn't finite"))
}
