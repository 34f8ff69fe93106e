// Records a simulated sensor as its samples arrive, reads the recording back, and lists the first
// steps that were found.

import ../staircase { Decoder, Encoder }
import ./sensor

fn main() {
  samples = sensor.two_levels().record(100_000, 1)

  // A program with many channels keeps one encoder for each.
  var encoder = Encoder.new(), recording = List<u8>()
  for piece in samples.chunks(200) { encoder.push(piece, edit recording) }
  encoder.finish(edit recording)

  bits = F64(8 * recording.size) / F64(samples.size)
  Console.print(
    "{samples.size} samples took {recording.size} bytes, or {bits.to_fixed(2)} bits each."
  )
  Console.print("They came back exactly: {staircase.decode(recording) == samples}")

  var decoder = Decoder.new()
  decoder.push(recording)
  if decoder.next() is some(block) and block.storage is :steps(stretches) {
    Console.print("The first block has {stretches.size} stretches:")
    for stretch in stretches.first_items(6) {
      first = block.samples[stretch.start..stretch.end].first_items(6)
      Console.print("  {stretch.start}..{stretch.end} rests at {stretch.level}, and begins {first}")
    }
  }
}
