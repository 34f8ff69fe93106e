// Compares the package with its plain version on long recordings. test/vector_code.sh runs it.
//
// Its arguments are the first seed and the number of generated recordings.

import random
import ../../demo/sensor
import ../../staircase
import ../helpers/streaming { encode_flushed }
import ../original/coder as original
import ../signals/awkward { Signal }
import ../signals/generated { any_signal, garbled }
import ../signals/instrument { Channel, Kind }

const size = 200_000

// Flushes after each piece.
fn is_same(pieces: [List<i32>]) -> Bool {
  bytes = encode_flushed(pieces)
  bytes == original.encode_flushed(pieces)
    and staircase.decode(bytes) == pieces.flat_map(piece => piece)
}

// A few signals in a row, so that each meets what was learned from another.
fn generated_pieces(seed: Int) -> List<List<i32>> {
  var rng = random.new(seed)
  List.filled_by(3, at => any_signal(3 * seed + at, 1 << rng.between(4, 15)))
}

// The same samples, flushed often and unevenly.
fn recut(pieces: [List<i32>], seed: Int) -> List<List<i32>> {
  var rng = random.new(seed), short = List<List<i32>>()
  longest = 1 << rng.between(4, 11)
  for piece in pieces {
    for chunk in piece.chunks(longest) {
      cut = rng.below(chunk.size)
      short += [copy chunk[..cut], copy chunk[cut..]]
    }
  }

  short
}

fn main() -> u8 {
  numbers = Env.args().map(argument => argument.to_int() else panic("expected a number"))
  [first, count] = numbers else panic("expected a seed and a count")

  var wrong = List<Text>()
  for kind in Kind.all {
    var channel = Channel.new(kind, first)
    if not is_same([channel.record(size)]) { wrong.push(kind.name) }
  }

  for source in sensor.all() {
    if not is_same([source.record(size, first)]) { wrong.push(source.name) }
  }

  for signal in Signal.all {
    if not is_same([signal.record(size)]) { wrong.push(signal.name) }
  }

  for seed in first..first + count {
    pieces = generated_pieces(seed)
    if not is_same(pieces) { wrong.push("seed {seed}") }
    if not is_same(recut(pieces, seed)) { wrong.push("seed {seed}, flushed often") }

    (percent, width, burst) = (seed * 7 % 100, 20 + seed % 13, 1 + seed % 5)
    if not is_same([garbled(pieces[0], percent, width, burst), copy pieces[1]]) {
      wrong.push("seed {seed}, garbled")
    }
  }

  for name in wrong { Log.line("the two versions differ on {name}") }
  if wrong.is_empty() { 0 } else { 1 }
}
