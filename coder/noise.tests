import ../demo/sensor { Sensor }
import ./block { block_of }

fn noise_of(samples: [i32]) -> Noise { Noise.of(block_of(samples)) }

fn steady(deviation: F64, size: Size) -> List<i32> {
  Sensor { name: "steady", levels: sensor.ladder(1, 0.0, deviation), mean_dwell: 1.0 }.record(
    size,
    1,
  )
}

// The best divisor for Gaussian noise is about 1.1 standard deviations.
fn is_near(divisor: F32, deviation: F64, bits: F64) -> Bool {
  (F64(divisor) / (1.1 * deviation)).log2().abs() < bits
}

test "the estimate suits Gaussian noise of any size" {
  deviation = each(2.0, 30.0, 100_000.0)
  expect is_near(noise_of(steady(deviation, 4000)).typical, deviation, 0.25)
}

test "frequent giant jumps hardly move the estimate" {
  source = Sensor { name: "jumpy", levels: sensor.ladder(5, 1e8, 30.0), mean_dwell: 10.0 }
  expect is_near(noise_of(source.record(4000, 1)).typical, 30.0, 0.5)
}

test "the quiet and the loud parts of a block have their own estimates" {
  ahead = noise_of(steady(2.0, 1600) + steady(500.0, 1600)).ahead
  expect ahead[..98].all(divisor => is_near(divisor, 2.0, 1.5))
  expect ahead[99..].all(divisor => is_near(divisor, 500.0, 1.5))
}
