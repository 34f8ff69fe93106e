// Streams a second of each simulated sensor through 512 encoders and decoders on one core, checks
// every sample, and prints the sizes and speeds. Give it an interval to record with restart points.

import ../coder/block { Block }
import ../coder/differences { Differences }
import ../demo/sensor { Sensor }
import ../staircase { Decoder, Encoder }

const channels = 512
const samples_per_channel = 20_000
const piece_size = 200  // The instrument delivers 10 ms of every channel at a time.

fn encode_channels(signals: [List<i32>], interval: Int?) -> List<List<u8>> {
  var encoders = signals.map(_ => {
    if interval is some(size) { Encoder.with_restarts(size) } else { Encoder.new() }
  })

  var recordings = signals.map(_ => List<u8>())
  for at in 0..samples_per_channel by piece_size {
    for channel, signal in signals {
      encoders[channel].push(signal[at..at + piece_size], edit recordings[channel])
    }
  }

  for channel, encoder in take encoders { encoder.finish(edit recordings[channel]) }
  recordings
}

// The size of the differences alone, with no frames around them.
fn difference_bits(signal: [i32]) -> Int {
  var before = i32(0), bits = 0
  for samples in signal.chunks(staircase.block_size) {
    var block = Block.new()
    block.grow_to(samples.size).copy_from(samples)
    block.follow(before)
    bits += Differences.of(block).bits
    before = samples[samples.size - 1]
  }

  bits
}

fn measure(source: Sensor, interval: Int?) {
  signals = List.filled_by(channels, seed => source.record(samples_per_channel, seed))
  start = Clock.monotonic()
  recordings = encode_channels(signals, interval)
  encoded = Clock.monotonic()
  decoded_signals = recordings.map(bytes => staircase.decode(bytes))
  decoded = Clock.monotonic()
  if decoded_signals != signals { panic("the decoded samples differ") }

  total = F64(channels * samples_per_channel)
  print_row(source.name, [
    (F64(signals.sum(signal => difference_bits(signal))) / total).to_fixed(3),
    (F64(8 * recordings.sum(bytes => bytes.size)) / total).to_fixed(3),
    (total / 1e6 / (encoded - start).float_seconds()).to_fixed(0),
    (total / 1e6 / (decoded - encoded).float_seconds()).to_fixed(0),
  ])
}

fn print_row(name: Str, cells: [Text]) {
  Console.print(name.pad_end(18) + cells.map(cell => cell.pad_start(12)).join(""))
}

fn main() {
  interval = Env.args().first().map(argument => argument.to_int() else panic("expected a number"))
  Console.print("Sizes are in bits a sample, and speeds in millions of samples a second.")
  print_row("", ["differences", "staircase", "encode", "decode"])
  for source in sensor.all() { measure(source, interval) }
}
