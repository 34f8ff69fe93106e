// Checks the numbers that samples are given, on the cases of the ticket on first numbers.

import ../staircase { Encoder, block_size, encode }
import ./sample { block_numbers, interval, recording, signal }

test "a decoder numbers blocks from 0, with an interval or without" {
  expect block_numbers(each(recording(), encode(signal())))
    == List.filled_by(13, at => at * block_size)
}

test "a block's number counts the samples before it, however they were flushed" {
  var encoder = if each(false, true) { Encoder.with_restarts(interval) } else { Encoder.new() }
  var out = List<u8>()
  for size in [3, 0, 5000, 1] {
    encoder.push(signal(size), edit out)
    encoder.flush(edit out)
  }

  encoder.finish(edit out)
  expect block_numbers(out, each(1, 1000)) == [0, 3, 4099, 5003]
}
