// Times range reads of an hour's recording, and salvage of bytes that are chosen to be slow. It
// fails if either is slower than it should be.

import crc
import random
import ../staircase { Encoder, Ending, Salvager }
import ../tests/helpers/forged { hollow_section, repeated }
import ../tests/helpers/sample
import ../tests/signals/forgeries
import ../tests/signals/instrument { Channel }

const hour = 3600 * instrument.samples_per_second
const range_size = 1000

// In MB a second. The first is README.md's limit for forged bytes. A machine that salvages sound
// recordings at less than the second may take longer in proportion.
const forged_speed = 7.0
const sound_speed = 100.0

// The median is what has to be fast, since a busy machine can hold up any one read.
fn are_ranges_fast(interval: Int, first: Int) -> Bool {
  var channel = Channel.new(:two_levels, 1), rng = random.new(1)
  second = channel.record(instrument.samples_per_second)
  var encoder = Encoder.numbered(interval, first), bytes = List<u8>()
  for _ in 0..hour by second.size { encoder.push(second, edit bytes) }
  encoder.finish(edit bytes)

  var times = List<Duration>()
  for start in List.filled_by(1000, _ => rng.below(hour - range_size)) + [0, hour - range_size] {
    began = Clock.monotonic()
    samples = staircase.read_range(bytes, first + start, first + start + range_size)
    times.push(Clock.monotonic() - began)
    if samples != List.filled_by(range_size, at => second[(start + at) % second.size]) {
      panic("the samples from {start} differ")
    }
  }

  times.sort()
  median = times[times.size / 2]
  Console.print(
    "numbered from {first}, a range takes {median}, and at most {times[times.size - 1]}"
  )
  median < 10ms
}

// A sound header that promises the largest payload, so that salvage has to check 64 KB for each.
fn false_start(restart_point: [u8]) -> List<u8> {
  var header = concat([restart_point, [u8(1), 0, 0xff, 0xff]])
  header.put_le32(crc.crc32c(0, header))
  header
}

// The best of three tries.
fn salvage_time(bytes: [u8], piece_size: Int) -> Duration {
  var best = 1h
  for _ in 0..3 {
    began = Clock.monotonic()
    var salvager = Salvager.new()
    for piece in bytes.chunks(piece_size) {
      salvager.push(piece)
      while salvager.next() is not none {}
    }

    _ = salvager.finish()
    best = min(best, Clock.monotonic() - began)
  }

  best
}

// Sixteen times the bytes would take 256 times as long if salvage were quadratic.
fn is_salvage_linear(name: Str, pattern: [u8]) -> Bool {
  [1, 1 << 30].all(piece_size => {
    short = salvage_time(repeated(pattern, (1 << 18) / pattern.size), piece_size)
    long = salvage_time(repeated(pattern, (1 << 22) / pattern.size), piece_size)
    Console.print("{name} in pieces of {piece_size}: {short} for 256 KB, and {long} for 4 MB")
    long < short * 80 + 100ms
  })
}

// In MB a second.
fn salvage_speed(bytes: [u8], piece_size: Int = 65_536) -> F64 {
  F64(bytes.size) / 1e6 / salvage_time(bytes, piece_size).float_seconds()
}

// A busy machine can hold up many tries in a row. So a miss is tried again, beside a sound
// recording that shows how fast the machine is just then.
fn is_salvaged_at(needed_speed: F64, bytes: [u8]) -> Bool {
  if salvage_speed(bytes) >= needed_speed { return true }
  sound = staircase.encode_with_restarts(sample.signal(1 << 21), sample.interval)
  for _ in 0..3 {
    if salvage_speed(bytes) >= needed_speed * min(salvage_speed(sound) / sound_speed, 1.0) {
      return true
    }
  }

  false
}

fn ending_of(bytes: [u8]) -> Ending {
  var salvager = Salvager.new()
  salvager.push(bytes)
  salvager.finish()
}

// Puts copies of a forged section before a sound recording, which still has to be found.
fn is_passed_over(name: Str, section: [u8], copies: Size, needed_speed: F64) -> Bool {
  recording = sample.numbered_recording()
  bytes = repeated(section, copies) + recording
  if ending_of(bytes) != (Ending { ..ending_of(recording), is_whole: false })
      or staircase.read_range(bytes, 120_000, 120_004) != [1, 4, 2, 2] {
    panic("the recording behind {name} differs")
  }

  Console.print("{name}: {salvage_speed(bytes).to_fixed(1)} MB a second")
  is_salvaged_at(needed_speed, bytes)
}

// Salvages 64 KB of copies of each drawn section, and stops at the first that's too slow.
fn are_forgeries_passed_over() -> Bool {
  var slowest = F64.infinity()
  for seed in 0..5000 {
    section = forgeries.any_section(seed)
    bytes = repeated(section, 65_536 / section.size)
    speed = salvage_speed(bytes)
    slowest = min(slowest, speed)
    if speed < forged_speed and not is_salvaged_at(forged_speed, bytes) {
      Console.print("forged section {seed} is too slow: {speed.to_fixed(1)} MB a second")
      return false
    }
  }

  Console.print("the slowest forged section that was drawn: {slowest.to_fixed(1)} MB a second")
  true
}

// README.md's limit for salvage comes from these. They depend too much on the processor to test.
fn print_slowest(name: Str, bytes: [u8]) {
  for size in [1, 4096, 65_536] {
    Console.print(
      "{name} in pieces of {size}: {salvage_speed(bytes, size).to_fixed(1)} MB a second"
    )
  }
}

fn main() -> u8 {
  // Each of the first promises the largest payload. The second are closer, and promise less.
  singles = forgeries.overlapping_headers(concat(["SYNC", [u8(1), 0, 0xff, 0xff]]), 1 << 22)
  fours =
    forgeries.overlapping_headers(concat(["SYNC".repeat(4), [u8(0x74), 0x82, 0xfe, 0xff]]), 1 << 22)

  print_slowest("a header every 12 bytes", singles)
  print_slowest("four headers every 36 bytes", fours)
  print_slowest("a stretch for each sample", forgeries.brief_stretches(1 << 22))

  var rng = random.new(1)
  results = [
    are_ranges_fast(16_384, first: 0),
    are_ranges_fast(16_384, first: (1 << 62) - 1),
    is_salvage_linear("noise", List.filled_by(1 << 16, _ => u8(rng.below(256)))),
    is_salvage_linear("marks", "SYNC"),
    is_salvage_linear("false starts", false_start(concat(["SYNC", [u8(0); 12]]))),
    is_salvage_linear("numbered false starts", false_start(concat(["SYNF", [u8(1); 20]]))),
    is_salvage_linear("one section", staircase.encode_with_restarts([1, 2, 3], 4096)),
    is_salvage_linear("a long resend", staircase.encode_with_restarts([0; 20_000], 1 << 20)),
    // These 4.2 MB have to take under 0.1 seconds.
    is_passed_over("empty sections numbered 2^63", hollow_section(1 << 63, 0), 150_000, 42.2),
    is_passed_over("empty sections", hollow_section(0, 0), 150_000, forged_speed),
    is_passed_over("sections of 64 zeros", hollow_section(0, 64), 45_000, forged_speed),
    are_forgeries_passed_over(),
  ]

  if results.has(false) { 1 } else { 0 }
}
