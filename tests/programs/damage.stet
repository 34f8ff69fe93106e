// Damages recordings at random or sends parts of them again, and holds all three readers to rules
// 1, 4, 5, 7 and 8 of NOTES.md. test/damage.sh runs it, and test/numbered_damage.sh runs it with an
// argument, which gives the recordings first numbers.
//
// The model has no checksums and parses no damaged bytes. It just looks in them for the frames that
// were written.

import random
import ../../staircase { Decoder, Encoder, Salvager, block_size }
import ../helpers/streaming { encode_in_steps }
import ../plain { Frame }
import ../signals/generated { any_signal }

const recording_count = 300
const damages_per_recording = 60
const resends_per_recording = 10

data Written { first: Int, samples: List<i32>, bytes: List<u8>, frames: List<Frame> }

fn Written.bytes_of(self, first: Frame, last: Frame) -> [u8] { @bytes[first.start..last.end] }

fn Written.has(self, block: staircase.DecodedBlock) -> Bool {
  @samples[block.first - @first..].starts_with(block.samples)
}

// Each run is a block or is missing.
data Outcome { runs: List<(Bool, Int, Int)> = [], total: Int? = none, is_whole: Bool = false }

fn expected(written: Written, bytes: [u8]) -> Outcome {
  var outcome = Outcome { is_whole: bytes == written.bytes }, reached = written.first
  for at in 0..bytes.size {
    if not bytes[at..].starts_with("SYN") { continue }
    for index, opening in written.frames {
      if not opening.restarts { continue }
      for frame in written.frames[index..] {
        if frame.restarts and frame != opening { break }
        if not bytes[at..].starts_with(written.bytes_of(opening, frame)) { break }
        if frame.first < reached { continue }
        if frame.count == 0 {
          outcome.total = frame.first
          break
        }

        if frame.first > reached { outcome.runs.push((false, reached, frame.first)) }
        reached = frame.first + frame.count
        outcome.runs.push((true, frame.first, reached))
      }
    }
  }

  if outcome.total is some(total) and total > reached { outcome.runs.push((false, reached, total)) }
  outcome
}

// Returns none if a block has the wrong samples. It doesn't always drain the salvager.
fn salvaged(written: Written, bytes: [u8], piece_size: Int, edit rng: random.Rng) -> Outcome? {
  var salvager = Salvager.new(), findings = List<staircase.Finding>()
  for piece in bytes.chunks(piece_size) {
    salvager.push(piece)
    while rng.chance(0.9) and salvager.next() is some(finding) { findings.push(finding) }
  }

  ending = salvager.finish()
  var outcome = Outcome { total: ending.total, is_whole: ending.is_whole }
  for finding in findings + ending.findings {
    match finding {
      :missing(start, end) => outcome.runs.push((false, start, end))
      :block(first, block) => {
        if block.first != first or not written.has(block) { return none }
        outcome.runs.push((true, first, first + block.samples.size))
      }
    }
  }

  outcome
}

fn is_range_right(written: Written, bytes: [u8], start: Int, end: Int) -> Bool {
  found: List<i32>? = staircase.read_range(bytes, start, end) catch _ { none }
  if start < written.first or end > written.first + written.samples.size { return found is none }
  first = written.frames.last_where(frame => frame.restarts and frame.first <= start)
  last = written.frames.last_where(frame => frame.first < end)
  needed = written.bytes_of(first else panic("no section"), last else panic("no block"))
  wanted = written.samples[start - written.first..end - written.first]
  found == if bytes.contains(needed) { copy wanted } else { none }
}

// Whether each block that a decoder gives before it stops has the number that it was written with.
fn are_numbers_right(written: Written, bytes: [u8]) -> Bool {
  var decoder = Decoder.new()
  decoder.push(bytes)
  for frame in written.frames {
    block = (decoder.next() catch _ { none }) else break
    if block.first != frame.first or not written.has(block) { return false }
  }

  true
}

fn is_read_rightly(written: Written, bytes: [u8], edit rng: random.Rng) -> Bool {
  outcome = expected(written, bytes)
  for piece_size in [1, 2 + rng.below(100), 1 << 30] {
    if salvaged(written, bytes, piece_size, edit rng) != outcome { return false }
  }

  for _ in 0..4 {
    start = written.first + rng.below(written.samples.size)
    if not is_range_right(written, bytes, start, start + 1 + rng.below(1 << rng.below(14))) {
      return false
    }
  }

  before = written.first - 1 - rng.below(3)
  if before >= 0 and not is_range_right(written, bytes, before, before + 2) { return false }
  if not are_numbers_right(written, bytes) { return false }

  decoded: List<i32>? = staircase.decode(bytes) catch _ { none }
  decoded == if outcome.is_whole { copy written.samples } else { none }
}

// Half of the places are at the edge of a frame, or close to it.
fn any_place(written: Written, size: Int, edit rng: random.Rng) -> Int {
  if rng.chance(0.5) { return rng.below(size + 1) }
  edge = written.frames[rng.below(written.frames.size)].start
  (edge + rng.below(2) * rng.between(-6, 28)).clamp(0, size)
}

fn damaged(written: Written, bytes: [u8], edit rng: random.Rng) -> List<u8> {
  start = any_place(written, bytes.size, edit rng)
  other = any_place(written, bytes.size, edit rng)
  end = if rng.chance(0.5) { max(start, other) } else { min(start + rng.between(1, 5), bytes.size) }
  (before, span, after) = (bytes[..start], bytes[start..end], bytes[end..])
  noise = List.filled_by(1 + rng.below(1 << rng.below(10)), _ => u8(rng.below(256)))
  match rng.below(8) {
    0 => concat([before, after])
    1 => concat([before, noise, after])
    2 => concat([before, noise, span, after])
    3 => concat([before, List.filled(span.size, u8(255 * rng.below(2))), after])
    4 => concat([bytes[..other], span, bytes[other..]])
    5 => concat([before, after, span])
    6 => copy bytes[start..]
    else => copy before
  }
}

// What arrives over a link that drops a few times. Each time, the sender goes back to some restart
// point before where it had got to.
fn resent(written: Written, edit rng: random.Rng) -> List<u8> {
  var bytes = List<u8>(), from = 0
  for _ in 0..rng.between(1, 4) {
    dropped = max(from, any_place(written, written.bytes.size, edit rng))
    bytes.extend(written.bytes[from..dropped])
    restarts = written.frames.filter(frame => frame.restarts and frame.start <= dropped)
    from = restarts[rng.below(restarts.size)].start
  }

  concat([bytes, written.bytes[from..]])
}

// Every block has then arrived intact and in its turn, so whatever the model says, none may be
// lost.
fn survives_resending(written: Written, edit rng: random.Rng) -> Bool {
  bytes = resent(written, edit rng)
  outcome = salvaged(written, bytes, 1 + rng.below(1000), edit rng) else return false
  blocks = written.frames.filter(frame => frame.count > 0)
  outcome.runs == blocks.map(frame => (true, frame.first, frame.first + frame.count))
    and is_read_rightly(written, bytes, edit rng)
    and is_read_rightly(written, damaged(written, bytes, edit rng), edit rng)
}

// Half of them are at a multiple of the interval, or next to one.
fn any_first_number(interval: Int, edit rng: random.Rng) -> Int {
  number = 1 + rng.below(1 << rng.below(62))
  if rng.chance(0.5) { number } else { number.round_up(interval) + rng.below(3) - 1 }
}

fn any_recording(seed: Int, is_numbered: Bool, edit rng: random.Rng) -> Written {
  // A constant signal's sections differ in nothing but their numbers and checksums.
  samples = if seed % 5 == 0 {
    List.filled(rng.between(1, 6) * block_size, i32(seed))
  } else {
    any_signal(seed, 5 * block_size)
  }

  interval = rng.between(1, 3) * block_size
  first = if is_numbered { any_first_number(interval, edit rng) } else { 0 }
  size = 1 << rng.between(8, 15)
  steps = List.filled_by(samples.size.ceil_div(size), _ => (u16(size), rng.chance(0.5)))
  bytes = encode_in_steps(samples, steps, Encoder.numbered(interval, first))
  Written { first, samples, frames: plain.restart_frames(bytes), bytes }
}

// Flips each bit of the frames that have these numbers.
fn survives_every_flip(first: Int, numbers: [Int], edit rng: random.Rng) -> Bool {
  samples = List.filled_by(50_000, i => i32(400 * (i / 500 % 2) + i * i % 7))
  bytes = staircase.encode_numbered(samples, 16_384, first)
  written = Written { first, samples, frames: plain.restart_frames(bytes), bytes }
  for frame in written.frames.filter(frame => numbers.has(frame.first)) {
    for bit in 8 * frame.start..8 * frame.end {
      var changed = copy bytes
      changed[bit / 8] ^= u8(1) << (bit % 8)
      if not is_read_rightly(written, changed, edit rng) { return false }
    }
  }

  true
}

fn main() -> u8 {
  is_numbered = Env.args().size > 0
  var wrong = List<Text>()
  for seed in 0..recording_count {
    var rng = random.new(seed)
    written = any_recording(seed, is_numbered, edit rng)
    for trial in 0..damages_per_recording {
      var bytes = copy written.bytes
      for _ in 0..trial % 5 { bytes = damaged(written, bytes, edit rng) }
      if not is_read_rightly(written, bytes, edit rng) { wrong.push("seed {seed}, trial {trial}") }
    }

    for trial in 0..resends_per_recording {
      if not survives_resending(written, edit rng) { wrong.push("seed {seed}, resend {trial}") }
    }
  }

  var rng = random.new(0)
  survives = if is_numbered {
    survives_every_flip(100_000, [100_000, 150_000], edit rng)
  } else {
    survives_every_flip(0, [20_480, 49_152, 50_000], edit rng)
  }

  if not survives { wrong.push("a flipped bit") }
  for name in wrong { Log.line("a reader is wrong on {name}") }
  if wrong.is_empty() { 0 } else { 1 }
}
