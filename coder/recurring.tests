import ../demo/sensor { Sensor }
import ./block { block_of }
import ./frames
import ./planner { plan_after }
import ./steps { Codebook, Plan }

fn first_plan(source: Sensor, seed: Int, previous: Codebook = Codebook {}) -> Plan {
  block = block_of(source.record(frames.max_samples, seed))
  plan_after(block, previous)
}

test "two levels are remembered with their own noise, and used in the next block" {
  first = first_plan(sensor.two_levels(), 1)
  [closed, open] = first.codebook.levels else panic("expected two levels")
  expect 19 <= closed.value <= 21 and 419 <= open.value <= 422
  expect closed.shift < open.shift

  second = first_plan(sensor.two_levels(), 2, first.codebook)
  expect second.codebook.levels == first.codebook.levels
  recalled = second.stretches.count(stretch => second.codebook.levels.has(stretch.as_level()))
  expect 4 * recalled >= 3 * second.stretches.size
}

test "levels that never recur aren't remembered, and old ones are forgotten" {
  source = Sensor { name: "wide", levels: sensor.ladder(10_000, 50.0, 3.0), mean_dwell: 80.0 }
  previous = each(Codebook {}, first_plan(sensor.two_levels(), 1).codebook)
  expect first_plan(source, 1, previous).codebook.levels == []
}

test "of more levels than there's room for, as many as fit are remembered" {
  source = Sensor { name: "twenty", levels: sensor.ladder(20, 500.0, 3.0), mean_dwell: 20.0 }
  expect first_plan(source, 1).codebook.levels.size == max_levels
}
