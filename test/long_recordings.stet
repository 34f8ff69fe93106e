// Streams a long recording of every sensor and every awkward signal from an encoder to a decoder.
// Hundreds of blocks in a row reach changes of codebook that the short tests don't.

import ../demo/awkward { Signal }
import ../demo/sensor
import ../staircase { Decoder, Encoder }

const size = 1_000_000

fn survives(samples: [i32]) -> Bool {
  var encoder = Encoder.new(), decoder = Decoder.new()
  var bytes = List<u8>(), received = List<i32>()
  for piece in samples.chunks(1000) {
    encoder.push(piece, edit bytes)
    deliver(edit bytes, edit decoder, edit received)
  }

  encoder.finish(edit bytes)
  deliver(edit bytes, edit decoder, edit received)
  decoder.finish()
  received == samples
}

fn deliver(edit bytes: List<u8>, edit decoder: Decoder, edit received: List<i32>) {
  decoder.push(bytes)
  bytes.clear()
  while decoder.next() is some(block) { received.extend(block.samples) }
}

fn main() -> u8 {
  var wrong = List<Text>()
  for source in sensor.all() {
    if not survives(source.record(size, 1)) { wrong.push(source.name) }
  }

  for signal in Signal.all {
    if not survives(signal.record(size)) { wrong.push(signal.name) }
  }

  for name in wrong { Log.line("the samples of {name} came back changed") }
  if wrong.is_empty() { 0 } else { 1 }
}
