// A curve is sent once, so a signal that settles should take about as few bytes as the same signal
// with sharp jumps. This tries curves of every length that the taps can hold, and longer tails.

import random
import ../demo/sensor { Sensor }
import ../staircase { block_size }

const curve_count = 600
const allowed_percent = 5

// A decay, a ringing, or a slope of 1 to 8 samples.
fn any_settling(edit rng: random.Rng) -> List<F64> {
  (decay, length, bend) = (0.6 * rng.float(), rng.between(1, 8), 1.0 + rng.float())
  match rng.below(3) {
    0 => List.filled_by(24, age => decay.powi(age + 1))
    1 => List.filled_by(24, age => (-decay).powi(age + 1))
    else => List.filled_by(length, age => (1.0 - F64(age + 1) / F64(length + 1)).pow(bend))
  }
}

fn main() -> u8 {
  var status: u8 = 0
  for seed in 0..curve_count {
    var rng = random.new(seed)
    sharp = Sensor {
      name: "sharp",
      levels: sensor.ladder(2, (6.0 + 7.0 * rng.float()).exp2(), 3.0),
      mean_dwell: 100.0 + 200.0 * rng.float(),
    }

    settled = Sensor { ..sharp, settling: any_settling(edit rng) }
    size = staircase.encode(settled.record(8 * block_size, seed)).size
    sharp_size = staircase.encode(sharp.record(8 * block_size, seed)).size
    if 100 * size > (100 + allowed_percent) * sharp_size {
      Log.line("curve {seed} takes {size} bytes, and {sharp_size} with sharp jumps")
      status = 1
    }
  }

  status
}
