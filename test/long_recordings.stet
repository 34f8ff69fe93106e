// Streams a long recording of every sensor and every awkward signal from an encoder to a decoder.
// Hundreds of blocks in a row reach changes of codebook that the short tests don't. Each
// block's bytes are also held to rules 2 and 3, without the help of tests/original/.

import ../demo/sensor
import ../staircase { Decoder, Encoder }
import ../tests/audit
import ../tests/signals/awkward { Signal }
import ../tests/signals/generated { any_signal, garbled }

const size = 1_000_000
const generated_count = 200

fn broken_rules(samples: [i32]) -> List<Text> {
  var encoder = Encoder.new(), decoder = Decoder.new()
  var bytes = List<u8>(), sent = List<u8>(), received = List<i32>()
  for piece in samples.chunks(1000) {
    encoder.push(piece, edit bytes)
    sent.extend(bytes)
    deliver(edit bytes, edit decoder, edit received)
  }

  encoder.finish(edit bytes)
  sent.extend(bytes)
  deliver(edit bytes, edit decoder, edit received)
  decoder.finish()

  var broken = audit.broken_rules(sent, samples)
  if received != samples { broken.push("the decoder gave other samples") }
  broken
}

fn deliver(edit bytes: List<u8>, edit decoder: Decoder, edit received: List<i32>) {
  decoder.push(bytes)
  bytes.clear()
  while decoder.next() is some(block) { received.extend(block.samples) }
}

// Logs the first few rules that are broken.
fn keeps_rules(name: Str, samples: [i32]) -> Bool {
  broken = broken_rules(samples)
  for rule in broken.first_items(3) { Log.line("{name}: {rule}") }
  broken.is_empty()
}

fn main() -> u8 {
  var results = List<Bool>()
  for source in sensor.all() {
    results.push(keeps_rules(source.name, source.record(size, 1)))
  }

  for signal in Signal.all { results.push(keeps_rules(signal.name, signal.record(size))) }

  // Two signals in a row, so that the second meets what was learned from the first.
  for seed in 0..generated_count {
    samples = any_signal(2 * seed, 10_000) + any_signal(2 * seed + 1, 10_000)
    results.push(keeps_rules("seed {seed}", samples))
    changed = garbled(samples, percent: seed / 2, width: 24 + 8 * (seed % 2))
    results.push(keeps_rules("seed {seed}, garbled", changed))
  }

  if results.has(false) { 1 } else { 0 }
}
