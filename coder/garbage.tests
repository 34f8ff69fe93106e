import ../demo/sensor { Sensor }
import ../tests/signals/awkward { Signal }
import ../tests/signals/generated { garbled }
import ./block { block_of }

fn count_in(samples: [i32]) -> Int { count(block_of(samples, before: samples[0])) }

test "garbage of either width is counted, singly or in pairs" {
  samples = each(sensor.all()).record(4096, 1)
  expect count_in(garbled(samples, each(5, 50), each(24, 32), each(1, 2))) >= 32
}

test "a few garbage samples don't count" {
  samples = each(sensor.all()).record(4096, 1)
  expect count_in(garbled(samples[..1000], 2, 32) + samples[1000..]) == 0
}

test "tall steps aren't garbage, however brief they are and however they settle" {
  source = Sensor {
    name: "tall",
    levels: sensor.ladder(each(2, 5, 64), each(1e5, 1e7), each(3.0, 50_000.0)),
    mean_dwell: each(2.0, 10.0),
    settling: each(List<F64>(), sensor.filter_settling, [-0.6, 0.36, -0.2, 0.1]),
  }

  expect count_in(source.record(4096, 1)) == 0
}

test "nor is a tall pulse that repeats, or noise that never rests" {
  pulses = List.filled_by(4096, at => i32(at * at % 7 + if at % 10 == 5 { 1 << 30 } else { 0 }))
  expect count_in(each(pulses, Signal.full_range_noise.record(4096))) == 0
}
