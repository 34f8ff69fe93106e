// Checks salvage on recordings that are whole, damaged, reordered or sent again.

import ../staircase {
  Encoder, Finding, Salvager, block_size, decode, encode, encode_numbered, encode_with_restarts,
}
import ./helpers/forged { restart_frame, three_samples }
import ./helpers/sample {
  flipped, frame_at, interval, numbered_recording, pieces, recording, signal,
}
import ./signals/forgeries

fn findings_of(bytes: [u8], piece_size: Int) -> staircase.Ending {
  var salvager = Salvager.new(), findings = List<Finding>()
  for piece in bytes.chunks(piece_size) {
    salvager.push(piece)
    while salvager.next() is some(finding) { findings.push(finding) }
  }

  ending = salvager.finish()
  staircase.Ending { ..ending, findings: findings + ending.findings }
}

// Sums up what's salvaged, with blocks in a row as one range. Each block has to hold the samples
// of its numbers, and the bytes have to give the same answer in pieces as all at once. `from` is
// the number of the first of the samples.
fn salvaged(bytes: [u8], samples: [i32], piece_size: Int = 1, from: Int = 0) -> Text {
  ending = findings_of(bytes, 1 << 30)
  expect findings_of(bytes, piece_size) == ending

  var runs = List<(Text, Int, Int)>()
  for finding in ending.findings {
    match finding {
      :missing(start, end) => runs.push(("missing", start, end))
      :block(first, block) => {
        end = first + block.samples.size
        expect block.first == first and block.samples == samples[first - from..end - from]
        if runs.last() is some(("gives", _, last)) and last == first {
          runs[runs.size - 1].2 = end
        } else {
          runs.push(("gives", first, end))
        }
      }
    }
  }

  var words = runs.map(((kind, start, end)) => "{kind} {start}..{end}")
  words.push(if ending.total is some(total) { "total {total}" } else { "no total" })
  if ending.is_whole { words.push("whole") }
  words.join(", ")
}

test "a whole recording is salvaged whole, with restart points or without" {
  expect salvaged(each(recording(), encode(signal())), signal())
    == "gives 0..50000, total 50000, whole"
}

test "a recording of no samples is whole" {
  expect salvaged(each(encode_with_restarts([], interval), encode([])), []) == "total 0, whole"
}

test "bytes that aren't a recording give nothing" {
  expect salvaged(each("", "S", "SYNC", "STR1", "RIFF and so on"), []) == "no total"
}

test "a block has the number and the steps that a decoder gives it" {
  bytes = each(recording(), numbered_recording())
  var decoder = staircase.Decoder.new()
  decoder.push(bytes)
  for finding in findings_of(bytes, 1000).findings {
    expect finding is :block(_, block) and decoder.next() == block
  }
}

// test/damage.sh tries every bit of the block.
test "a flipped bit costs the rest of its section" {
  frame = frame_at(recording(), 20_480)
  at = each(each(frame.start..frame.start + 9), each(frame.end - 5..frame.end))
  bytes = flipped(recording(), at, at % 8)
  expect decode(bytes) fails _
  expect salvaged(bytes, signal())
    == "gives 0..20480, missing 20480..32768, gives 32768..50000, total 50000"
}

test "the end mark gives the last missing run" {
  bytes = flipped(recording(), frame_at(recording(), 49_152).start + 40)
  expect salvaged(bytes, signal()) == "gives 0..49152, missing 49152..50000, total 50000"
  expect salvaged(pieces(recording())[4], []) == "missing 0..50000, total 50000"
}

test "a recording may have lost its beginning and its end" {
  bytes = recording()
  expect salvaged(bytes[100..bytes.size - 1], signal())
    == "missing 0..16384, gives 16384..50000, no total"
}

test "a section is found behind a block that's waiting for more bytes than are left" {
  (whole, frame) = (recording(), frame_at(recording(), 45_056))
  bytes = concat([whole[..frame.start + 100], whole[frame.end..]])
  expect bytes.size < frame.end
  expect salvaged(bytes, signal())
    == "gives 0..45056, missing 45056..49152, gives 49152..50000, total 50000"
}

fn reordered(order: [Int]) -> List<u8> {
  whole = pieces(recording())
  order.flat_map(piece => whole[piece])
}

test "a section that ends before where salvage has reached is skipped" {
  (swapped, repeated) = (reordered([0, 2, 1, 3, 4]), reordered([0, 1, 1, 2, 3, 4]))
  expect decode(swapped) fails _
  expect salvaged(swapped, signal())
    == "gives 0..16384, missing 16384..32768, gives 32768..50000, total 50000"
  expect decode(repeated) fails _
  expect salvaged(repeated, signal()) == "gives 0..50000, total 50000"
}

// The link drops 100 bytes into the block at 118,784, and then sends `again` from a restart point.
fn resent(again: [u8], from: Int) -> List<u8> {
  whole = numbered_recording()
  concat([whole[..frame_at(whole, 118_784).start + 100], again[frame_at(whole, from).start..]])
}

test "samples that were sent again are given once" {
  bytes = resent(numbered_recording(), from: each(114_688, 100_000))
  expect decode(bytes) fails _
  expect salvaged(bytes, signal(), from: 100_000) == "gives 100000..150000, total 150000"
}

test "damage to a section that was sent again costs the rest of that copy" {
  (damaged_block, missing) = each((126_976, 126_976), (114_688, 118_784))
  again = flipped(numbered_recording(), frame_at(numbered_recording(), damaged_block).start + 100)
  expect salvaged(resent(again, from: 114_688), signal(), from: 100_000)
    == "gives 100000..{missing}, missing {missing}..131072, gives 131072..150000, total 150000"
}

test "a late section that arrives early costs those that it jumped" {
  bytes = concat([pieces(numbered_recording())[3], numbered_recording()])
  expect salvaged(bytes, signal(), from: 100_000)
    == "missing 100000..147456, gives 147456..150000, total 150000"
}

test "a block that was sent again is left out if it starts before where salvage has reached" {
  var encoder = Encoder.with_restarts(interval), first_try = List<u8>()
  encoder.push(signal(5000), edit first_try)
  encoder.flush(edit first_try)
  expect salvaged(concat([first_try, recording()]), signal())
    == "gives 0..5000, missing 5000..8192, gives 8192..50000, total 50000"
}

test "without restart points, salvage stops at the damage" {
  expect salvaged(sample.damaged_without_restarts(), signal()) == "gives 0..20480, no total"
  expect salvaged(concat([encode(signal()), "x"]), signal()) == "gives 0..50000, no total"
}

test "an end mark counts wherever it is, and whatever follows it" {
  bytes =
    each(concat([recording(), "x"]), reordered([0, 4, 1, 2, 3]), reordered([4, 0, 1, 2, 3, 4]))
  expect salvaged(bytes, signal()) == "gives 0..50000, total 50000"
}

test "a run that crosses a sound restart point is reported once" {
  whole = recording()
  bytes = flipped(flipped(whole, frame_at(whole, 20_480).end - 9), frame_at(whole, 32_768).end - 9)
  expect salvaged(bytes, signal())
    == "gives 0..20480, missing 20480..49152, gives 49152..50000, total 50000"
}

test "bytes between two sections cost no samples" {
  (whole, at) = (recording(), frame_at(recording(), each(0, 16_384, 50_000)).start)
  bytes =
    concat([whole[..at], each("S".bytes, "SYNC".bytes, "STR1".bytes, whole[..30]), whole[at..]])
  expect salvaged(bytes, signal()) == "gives 0..50000, total 50000"
}

// One section in 256 ends with the byte that the next begins with.
test "a restart point is found when its first byte stood in for one that was lost" {
  for level in 0..2000 {
    samples = List.filled(block_size + 1, i32(level))
    [first, second, end] = pieces(encode_with_restarts(samples, block_size)) else panic("no pieces")
    if first.last() != second.first() { continue }
    bytes = concat([first[..first.size - 1], second, end])
    expect salvaged(bytes, samples) == "gives 0..4097, total 4097"
    return
  }

  panic("no section ended with that byte")
}

test "a live stream may be joined, and each flush then gives all that's been pushed" {
  var encoder = Encoder.with_restarts(block_size), salvager = Salvager.new(), out = List<u8>()
  encoder.push(signal(5000), edit out)
  encoder.flush(edit out)
  out.clear()
  encoder.push(signal(8200)[5000..], edit out)
  encoder.flush(edit out)

  salvager.push(out)
  expect salvager.next() == :missing(0, 8192)
  expect salvager.next() is some(:block(8192, block)) and block.samples == signal(8200)[8192..]
  expect salvager.next() is none
}

// slow/long_count.sh really records this many.
test "samples may number more than 2^32" {
  first = each(1 << 32, 5 << 40, Int.max_value() - 3)
  bytes =
    concat([restart_frame(u64(first), 3, three_samples), restart_frame(u64(first + 3), 0, [])])
  ending = findings_of(bytes, 1)
  [missing, :block(number, block)] = ending.findings else panic("expected a run and a block")
  expect (missing, number, ending.total) == (:missing(0, first), first, first + 3)
  expect block.samples == [7, 8, 11]
  expect staircase.read_range(bytes, first + 1, first + 3) == [8, 11]
  expect staircase.read_range(bytes, 1, 3) fails :damaged_or_past_end
}

test "a number that's too large for an Int is damage" {
  block = restart_frame(each(u64(Int.max_value() - 2), u64.max_value()), 3, three_samples)
  expect salvaged(concat([block, restart_frame(u64.max_value(), 0, [])]), []) == "no total"
}

test "a block with impossible contents is dropped, even with the right checksums" {
  bytes = concat([restart_frame(0, 9, three_samples), restart_frame(9, 0, [])])
  expect salvaged(bytes, []) == "missing 0..9, total 9"
  expect staircase.read_range(bytes, 0, 1) fails :damaged_or_past_end
}

// bench/reading.stet times these.
test "a block is given even if each of its samples is a stretch" {
  expect salvaged(forgeries.brief_stretches(4000), [0; 8192]) == "gives 0..8192, no total"
}

test "an end mark that's before the last sample gives no total" {
  bytes = concat([restart_frame(0, 3, three_samples), restart_frame(2, 0, [])])
  expect salvaged(bytes, [7, 8, 11]) == "gives 0..3, no total"
}

test "a recording with a first number is whole, and nothing before that is missing" {
  expect salvaged(numbered_recording(), signal(), from: 100_000)
    == "gives 100000..150000, total 150000, whole"
  expect salvaged(encode_numbered([], interval, 100_000), []) == "total 100000, whole"

  first = 5_000_000_000
  expect salvaged(encode_numbered(signal(10_000), 4096, first), signal(), from: first)
    == "gives 5000000000..5000010000, total 5000010000, whole"
}

test "damage is reported by the recording's own numbers" {
  bytes = flipped(numbered_recording(), frame_at(numbered_recording(), 118_784).start + 100)
  expect decode(bytes) fails _
  expect salvaged(bytes, signal(), from: 100_000)
    == "gives 100000..118784, missing 118784..131072, gives 131072..150000, total 150000"
}

test "a lost beginning is missing from the first number on" {
  whole = numbered_recording()
  bytes = each(flipped(whole, each(0..40)), copy whole[each(1, frame_at(whole, 114_688).start)..])
  expect decode(bytes) fails _
  expect salvaged(bytes, signal(), piece_size: 7, from: 100_000)
    == "missing 100000..114688, gives 114688..150000, total 150000"
}

test "an end mark alone says which numbers were recorded" {
  expect salvaged(pieces(numbered_recording())[4], []) == "missing 100000..150000, total 150000"
  expect salvaged(concat(["x", encode_numbered([], interval, 100_000)]), []) == "total 100000"
}

test "a section or an end mark that's before its own first number is damage" {
  bytes = concat([restart_frame(4, 3, three_samples, first: 9), restart_frame(7, 0, [], first: 9)])
  expect salvaged(bytes, []) == "no total"
}

test "a stray mark just before the end mark doesn't hide it" {
  bytes = concat([pieces(recording())[0], each("SYN", "SYNF"), pieces(recording())[4]])
  expect salvaged(bytes, signal()) == "gives 0..16384, missing 16384..50000, total 50000"
}
