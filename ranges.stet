// Reads a range of samples from the nearest restart point before it.

part of staircase

// A range that asks for a sample before the first fails as one past the end does.
pub type RangeError = negative_or_backward | damaged_or_past_end

pub RangeError is Shown {
  fn text(self) -> Text {
    match self {
      :negative_or_backward => "the range is negative, or ends before it starts"
      :damaged_or_past_end => "some of the range is damaged, or is outside the recording"
    }
  }
}

// Returns the samples numbered from `start` up to `end`. It only needs the bytes from the restart
// point at or before `start` through the last of their blocks, so the recording may be damaged or
// unfinished.
pub fn read_range(bytes: [u8], start: Int, end: Int) -> List<i32> fails RangeError {
  claim if succeeds { 0 <= start <= end and result.size == end - start }
  claim if 0 <= start == end { succeeds }
  claim never panics
  claim terminates

  if start < 0 or end < start { fail :negative_or_backward }
  if start == end { return [] }

  // A recording with no restart points is read from its beginning.
  if frames.opening(bytes) is some((chain, at))
      and not chain.has_restarts
      and read_from(bytes[at..], chain, start, end) is some(samples) {
    return samples
  }

  if bisect(bytes, start) is some(restart)
      and read_from(bytes[restart.at..], restart.chain, start, end) is some(samples) {
    return samples
  }

  // Sections that are moved or repeated can lead a bisection astray.
  for restart in nearest_restarts(bytes, start) {
    if read_from(bytes[restart.at..], restart.chain, start, end) is some(samples) { return samples }
  }

  fail :damaged_or_past_end
}

// Finds the last restart point at or before a sample, if they're all in order.
fn bisect(bytes: [u8], number: Int) -> frames.Restart? {
  require number >= 0
  claim if result is some(restart) { restart.at < bytes.size }

  var low: Size = 0, high = bytes.size, nearest: frames.Restart? = none
  while low < high {
    decreases high - low

    middle = (low + high) / 2
    if frames.find_restart(bytes, middle, high) is some(found)
        and found.chain.number <= u64(number) {
      (low, nearest) = (found.at + 1, found)
    } else {
      high = middle
    }
  }

  nearest
}

// Finds every copy of the last restart point at or before a sample, whatever order they're in.
fn nearest_restarts(bytes: [u8], number: Int) -> List<frames.Restart> {
  require number >= 0
  claim every restart in result { restart.at < bytes.size }

  var copies = List<frames.Restart>(), nearest: u64 = 0, from: Size = 0
  while frames.find_restart(bytes, from, bytes.size) is some(found) {
    decreases bytes.size - from

    from = found.at + 1
    if nearest < found.chain.number <= u64(number) { (nearest, copies) = (found.chain.number, []) }
    if found.chain.number == nearest { copies.push(found) }
  }

  copies
}

// Reads on from a frame as strictly as a Decoder does, and stops at the range's last block.
fn read_from(bytes: [u8], opening: frames.Chain, start: Int, end: Int) -> List<i32>? {
  require 0 <= start < end
  claim if result is some(samples) { samples.size == end - start }
  claim never panics
  claim terminates

  if opening.number > u64(start) { return none }
  var chain = opening, context = Context {}, at: Size = 0
  var unwanted = start - Int(opening.number), samples = List<i32>()
  while samples.size < end - start {
    decreases bytes.size - at

    frame = try (chain.read(bytes[at..], at) catch _ { return none })
    if frame.count == 0 { return none }
    at += frame.size

    payload = try context.read(frame)
    skipped = min(unwanted, payload.samples.size)
    unwanted -= skipped
    samples.extend(payload.samples[skipped..].first_items(end - start - samples.size))
  }

  samples
}
