// Streams more than 2^32 samples to a decoder and a salvager, and reads a range from the last of
// them. slow/long_count.sh runs it.

import ../../staircase { Decoder, Encoder, Salvager, block_size }

// It doesn't divide 2^32, so a count that wrapped there would move the restart points.
const interval = 3 * block_size
const sections = (1 << 32) / interval + 3

fn insist(is_true: Bool) {
  if not is_true { panic("the long recording was misread") }
}

fn main() {
  var encoder = Encoder.with_restarts(interval), decoder = Decoder.new(), salvager = Salvager.new()
  var reached = 0, last_bytes = List<u8>()
  for section in 0..sections {
    var bytes = List<u8>()
    encoder.push(List.filled(interval, i32(section)), edit bytes)
    insist(bytes.starts_with("SYNC"))
    if section >= sections - 5 { last_bytes.extend(bytes) }

    decoder.push(bytes)
    salvager.push(bytes)
    while decoder.next() is some(block) {
      insist(block.samples[0] == section and salvager.next() == :block(reached, block))
      reached += block.samples.size
    }
  }

  var end_mark = List<u8>()
  encoder.finish(edit end_mark)
  decoder.push(end_mark)
  insist(decoder.next() is none)
  decoder.finish()
  salvager.push(end_mark)
  ending = salvager.finish()
  insist(ending.is_whole and ending.total == sections * interval and reached == sections * interval)

  start = (sections - 1) * interval - 1
  insist(
    staircase.read_range(last_bytes, start, start + 2) == [i32(sections - 2), i32(sections - 1)]
  )
}
