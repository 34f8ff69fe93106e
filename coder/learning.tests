import ../demo/sensor { Sensor }
import ./block { block_of }
import ./planner { plan_after }
import ./steps { Codebook }

// The codebook after each of a sensor's next blocks.
fn codebooks(source: Sensor, count: Size, start: Codebook = Codebook {}) -> List<Codebook> {
  var before = i32(0), codebook = start, all = List<Codebook>()
  for samples in source.record(count * frames.max_samples, 1).chunks(frames.max_samples) {
    block = block_of(samples, before)
    codebook = plan_after(block, codebook).codebook
    all.push(codebook)
    before = samples[samples.size - 1]
  }

  all
}

fn expect_near(curve: Curve, parts: [F64]) {
  for age, tap in curve.taps {
    expect (F64(tap) / F64(whole) - (parts.get(age) else 0.0)).abs() < 0.025
  }
}

test "a filter's curve is learned from one block, and then isn't sent again" {
  learned = codebooks(sensor.two_levels(), 3)
  expect_near(learned[0].curve, sensor.filter_settling)
  expect learned.all(codebook => codebook.curve == learned[0].curve)
}

test "brief levels between jumps don't bend the curve" {
  settling: List<F64> = each([], [0.5, 0.25, 0.125, 0.06, 0.03])
  source = Sensor { name: "busy", levels: sensor.ladder(5, 200.0, 3.0), mean_dwell: 15.0, settling }
  expect_near(codebooks(source, 1)[0].curve, settling)
}

test "a curve is dropped when the signal stops following it" {
  learned = codebooks(sensor.two_levels(), 1)[0]
  expect_near(codebooks(Sensor { ..sensor.two_levels(), settling: [] }, 1, learned)[0].curve, [])
}

test "a tall jump's curve is learned, though its tail outlasts the taps" {
  settling = List.filled_by(16, age => 0.6.powi(age + 1))
  source = Sensor {
    name: "tall",
    levels: sensor.ladder(2, 4000.0, 3.0),
    mean_dwell: 100.0,
    settling,
  }

  expect_near(codebooks(source, 2)[1].curve, settling)
}

test "a curve that needs every tap is learned" {
  settling = List.filled_by(max_taps, age => 1.0 - F64(age + 1) / 9.0)
  source = Sensor {
    name: "ramp",
    levels: sensor.ladder(2, 4000.0, 3.0),
    mean_dwell: 100.0,
    settling,
  }

  expect_near(codebooks(source, 2)[1].curve, settling)
}
