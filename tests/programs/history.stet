// An encoder carries what it has learned from block to block. That mustn't trap it: once a channel
// has changed, it has to be coded about as well as if the recording had begun there.
// test/history.sh runs this.

import random
import ../../demo/sensor { Sensor }
import ../../staircase { Encoder, block_size }
import ../signals/awkward { Signal }
import ../signals/generated { any_signal, garbled }

const history_count = 100

// How many blocks are measured, and by what percentage they may be larger.
const measured_blocks = 4
const allowed_percent = 2

// Small and frequent steps are the easiest to lose, and brief ones show little of their curve.
fn signals(size: Size) -> List<(Text, List<i32>)> {
  sources = sensor.all() + [
    Sensor { name: "small and busy", levels: sensor.ladder(2, 20.0, 3.0), mean_dwell: 8.0 },
    Sensor { name: "faint and busy", levels: sensor.ladder(3, 12.0, 3.0), mean_dwell: 20.0 },
    Sensor { name: "loud and busy", levels: sensor.ladder(2, 4000.0, 600.0), mean_dwell: 10.0 },
  ]

  var all = sources.map(source => (copy source.name, source.record(size, 1)))
  for dwell in [6, 12] {
    var rng = random.new(dwell)
    square = List.filled_by(size, at => i32(at / dwell % 2 * 400 + rng.between(-4, 4)))
    all.push(("a jump every {dwell} samples", square))
  }

  all
}

// Rests, sharp jumps and noise of any scale, which leave prices and levels but no curve.
fn sharp_history(seed: Int) -> List<i32> {
  var rng = random.new(seed)
  levels =
    sensor.ladder(1 << rng.below(4), (26.0 * rng.float()).exp2(), (20.0 * rng.float()).exp2())
  source = Sensor { name: "history", levels, mean_dwell: (4.0 + 9.0 * rng.float()).exp2() }
  source.record(1 + rng.below(3 * block_size), seed)
}

// These leave curves too, and the awkward signals' are nothing like a sensor's.
fn any_history(seed: Int) -> List<i32> {
  size = 2 * block_size
  if Signal.all.get(seed) is some(signal) { signal.record(size) } else { any_signal(seed, size) }
}

fn garbled_history(seed: Int) -> List<i32> {
  garbled(any_history(seed), percent: seed, width: 24 + 8 * (seed % 2))
}

// The bytes of a signal's last blocks, when it follows a history.
fn last_size(history: [i32], signal: [i32]) -> Int {
  var encoder = Encoder.new(), out = List<u8>()
  encoder.push(history, edit out)
  encoder.flush(edit out)

  start = signal.size - measured_blocks * block_size
  encoder.push(signal[..start], edit out)
  out.clear()
  encoder.push(signal[start..], edit out)
  out.size
}

// Whether each signal is back to its usual size, some blocks after each history.
fn recovers(blocks: Size, history_of: fn(Int) -> List<i32>) -> Bool {
  var has_recovered = true
  for (name, signal) in signals((blocks + measured_blocks) * block_size) {
    usual = last_size([], signal)
    for seed in 0..history_count {
      size = last_size(history_of(seed), signal)
      if 100 * size > (100 + allowed_percent) * usual {
        Log.line("{name} takes {size} bytes after history {seed}, and {usual} alone")
        has_recovered = false
      }
    }
  }

  has_recovered
}

fn main() -> u8 {
  if recovers(3, sharp_history) & recovers(20, any_history) & recovers(20, garbled_history) {
    0
  } else {
    1
  }
}
