// Signals that are nothing like the ones that the coder is meant for, or are at its limits.

import random

pub type Signal =
  | constant
  | full_range_noise
  | both_extremes
  | brief_squares
  | sawtooth
  | sine
  | noiseless_steps
  | giant_steps
  | giant_bursts
  | frequent_spikes
  | every_magnitude
  | slow_settling

pub fn Signal.record(self, size: Size) -> List<i32> {
  var rng = random.new(size), samples = List<i32>(), smoothed = 0
  for at in 0..size {
    noise = rng.between(-4, 4)
    is_high = at / 300 % 2 == 1
    smoothed += (5000 * Int(is_high) - smoothed) / 12
    samples.push(i32(match self {
      :constant => -77
      :full_range_noise => rng.below(1 << 32) - (1 << 31)
      :both_extremes => if rng.chance(0.5) { (1 << 31) - 1 } else { -(1 << 31) }
      :brief_squares => at / 2 % 2 * 10_000 + noise
      :sawtooth => at % 1000 * 50
      :sine => (3000.0 * (F64(at) / 40.0).sin()).to_int_clamped() + noise
      :noiseless_steps => at / 50 % 7 * 1000
      :giant_steps => noise + if is_high { 2_000_000_000 } else { -100_000_000 }
      :giant_bursts => if is_high { rng.below(2_000_000) - 1_000_000 } else { noise }
      :frequent_spikes => if rng.chance(0.03) { rng.below(1 << 31) } else { noise }
      :every_magnitude => rng.below(1 << rng.below(32))
      :slow_settling => smoothed + noise
    }))
  }

  samples
}
