// Records 10 seconds of a 512-channel instrument on one core, reads the recordings back, and prints
// the time that the coder took. Making and checking the samples isn't timed.
//
// Name a kind of channel, such as five_levels, to time just the 64 channels of that kind. Give
// an interval to record with restart points.

import crc
import ../staircase { Decoder, Encoder }
import ../tests/signals/instrument { Channel, Kind }

const channel_count = 512
const samples_per_channel = 10 * instrument.samples_per_second
const samples_per_piece = 200
const bytes_per_piece = 4096

// `digest` sums up the samples that went in, so that they needn't be kept.
data Recording { bytes: List<u8> = [], digest: u64 = 0 }

fn digest_with(digest: u64, samples: [i32]) -> u64 {
  var mixed = digest
  for sample in samples {
    mixed = (mixed +% u64.wrap(sample) +% 1) *% 0x9e37_79b9_7f4a_7c15
  }

  mixed
}

fn record(take sources: List<Channel>, interval: Int?) -> List<Recording> {
  var channels = take sources
  var encoders = channels.map(_ => {
    if interval is some(size) { Encoder.with_restarts(size) } else { Encoder.new() }
  })

  var recordings = channels.map(_ => Recording {}), ready = List<u8>(), spent = 0s
  for _ in 0..samples_per_channel by samples_per_piece {
    var pieces = List<List<i32>>()
    for edit channel in channels { pieces.push(channel.record(samples_per_piece)) }

    start = Clock.monotonic()
    for index, piece in pieces {
      encoders[index].push(piece, edit ready)
      recordings[index].bytes.extend(ready)
      ready.clear()
    }

    spent += Clock.monotonic() - start
    for index, edit recording in recordings {
      recording.digest = digest_with(recording.digest, pieces[index])
    }
  }

  start = Clock.monotonic()
  for index, encoder in take encoders { encoder.finish(edit recordings[index].bytes) }
  Log.line("encoded in {(spent + (Clock.monotonic() - start)).ms()} ms")
  recordings
}

fn read_back(recordings: [Recording]) {
  var decoders = recordings.map(_ => Decoder.new()), digests = recordings.map(_ => u64(0))
  var spent = 0s
  longest = recordings.map(recording => recording.bytes.size).max() else 0
  for at in 0..longest by bytes_per_piece {
    for index, recording in recordings {
      if at >= recording.bytes.size { continue }
      var start = Clock.monotonic()
      decoders[index].push(recording.bytes[at..].first_items(bytes_per_piece))
      while decoders[index].next() is some(block) {
        spent += Clock.monotonic() - start
        digests[index] = digest_with(digests[index], block.samples)
        start = Clock.monotonic()
      }

      spent += Clock.monotonic() - start
    }
  }

  for index, recording in recordings {
    decoders[index].finish()
    if digests[index] != recording.digest { panic("the decoded samples differ") }
  }

  Log.line("decoded in {spent.ms()} ms")
}

fn main() {
  var chosen = List<Kind>(), interval: Int? = none
  for argument in Env.args() {
    if argument.to_int() is some(size) {
      interval = size
    } else {
      chosen.push(Kind.from_name("{argument}") else panic("there's no such kind"))
    }
  }

  var channels = List<Channel>()
  for index in 0..channel_count {
    kind = Kind.all[index % Kind.all.size]
    if chosen.is_empty() or chosen.has(kind) { channels.push(Channel.new(kind, index)) }
  }

  recordings = record(channels, interval)
  read_back(recordings)

  // Two builds that print the same line wrote the same bytes.
  var checksum: u32 = 0
  for recording in recordings { checksum = crc.crc32(checksum, recording.bytes) }
  Console.print("{recordings.sum(recording => recording.bytes.size)} bytes, CRC {checksum.hex(8)}")
}
