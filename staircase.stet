// A lossless coder for noisy signals that rest at one level, jump, and rest again.
//
//     bytes = staircase.encode(samples)
//     same_samples = staircase.decode(bytes)
//
// For a signal that's still arriving, keep an Encoder or a Decoder for each channel. If it's
// written with restart points, a Salvager gets past damage, and `read_range` starts anywhere.

pub module

// A crash would lose a live recording, so each index and sum in the package has to be proved safe.
must only panic explicitly

part ranges, salvage

import ./coder/backlog { Backlog }
import ./coder/block { Block }
import ./coder/frames { first_number_of }
import ./coder/listing
import ./coder/payloads { Context, Payload }
import ./coder/planner { Planner }
import ./coder/recordings { Reading }

// An encoder holds back samples until it has this many, or is flushed.
pub const block_size = frames.max_samples

pub type Damaged = frames.Damaged

// A decoder was finished while a sound block was waiting. That says nothing against the recording.
pub data BlocksUnread {}

pub BlocksUnread is Shown {
  fn text(self) -> Text { "blocks remain unread" }
}

pub data BadInterval { interval: Int }

pub BadInterval is Shown {
  fn text(self) -> Text {
    "the interval {@interval} isn't a positive multiple of {block_size}"
  }
}

pub data BadFirstNumber { first: Int }

pub BadFirstNumber is Shown {
  fn text(self) -> Text { "the first number {@first} isn't from 0 to 2^62" }
}

// Returns a whole recording of one channel's samples.
pub fn encode(samples: [i32]) -> List<u8> {
  claim recordings.samples_of(result) == samples, first_number_of(result) == 0
  claim never panics
  claim terminates

  var encoder = Encoder.new(), out = List<u8>()
  encoder.push(samples, edit out)
  encoder.finish(edit out)
  out
}

// The same, with a restart point at each multiple of `interval` samples. Each begins a section that
// can be read with no earlier bytes.
pub fn encode_with_restarts(samples: [i32], interval: Int) -> List<u8> fails BadInterval {
  claim succeeds == (interval > 0 and interval % 4096 == 0)
  claim if succeeds {
    recordings.samples_of(result) == samples and first_number_of(result) == 0
  }

  claim never panics
  claim terminates

  var encoder = Encoder.with_restarts(interval), out = List<u8>()
  encoder.push(samples, edit out)
  encoder.finish(edit out)
  out
}

// The same, with the samples numbered from `first` and not from 0. Restart points come at the first
// sample, and then at each number that's a multiple of `interval`.
pub fn encode_numbered(samples: [i32], interval: Int, first: Int) -> List<u8>
    fails BadInterval | BadFirstNumber {
  claim succeeds == (interval > 0 and interval % 4096 == 0 and 0 <= first <= 1 << 62)
  claim if succeeds {
    recordings.samples_of(result) == samples and first_number_of(result) == first
  }

  claim never panics
  claim terminates

  var encoder = Encoder.numbered(interval, first), out = List<u8>()
  encoder.push(samples, edit out)
  encoder.finish(edit out)
  out
}

// Returns the samples of a whole recording. There are at most eight for each byte.
pub fn decode(bytes: [u8]) -> List<i32> fails Damaged {
  claim recordings.samples_of(bytes) == if succeeds { result } else { none }
  claim never panics except [frames.count_overflow]
  claim terminates

  var decoder = Decoder.new(), samples = List<i32>()
  var rest = bytes
  while not rest.is_empty() {
    invariant decoder.received + rest == bytes, decoder.given == samples, decoder.is_waiting()

    piece = rest.first_items(1 << 16)
    rest = rest[piece.size..]
    decoder.push(piece)
    proof recordings.cuts_make_no_difference(decoder.received, rest)
    while decoder.next() is some(block) {
      invariant decoder.received + rest == bytes, decoder.given == samples
      decreases decoder.unread_size()

      samples.extend(block.samples)
    }
  }

  decoder.frames.finish()  // No block is left unread.
  samples
}

// Codes one channel. Each call appends the bytes that are ready to `out`, which the caller may
// empty between calls.
pub unique type Encoder {
  backlog: Backlog,
  context: Context = Context {},
  planner: Planner = Planner.new(),
  frames: frames.Writer,
  given: ProofOnly<List<i32>> = proof_only([]),  // All that's been pushed.
  sent: ProofOnly<List<u8>> = proof_only([]),    // All that's been added to `out`.
}
  // The bytes so far have just the samples so far, apart from those that are held back.
  claim recordings.read(@sent) is some(found)
    and found.samples + @backlog.samples() == @given
    and found == @context.reading(@frames.place(), found.samples)

  // What's held back never runs past a restart point.
  claim @backlog.size <= @frames.room()

spec fn Encoder.first_number(self) -> Int { @frames.first_number() }

pub fn Encoder.new() -> Encoder {
  claim result.given == [], result.sent == [], result.first_number() == 0
  claim never panics
  claim terminates

  Encoder { backlog: Backlog.new(), frames: frames.Writer.new() }
}

// Makes an encoder that puts a restart point at each multiple of `interval` samples.
pub fn Encoder.with_restarts(interval: Int) -> Encoder fails BadInterval {
  claim succeeds == (interval > 0 and interval % 4096 == 0)
  claim if succeeds {
    result.given == [] and result.sent == [] and result.first_number() == 0
  }

  claim never panics
  claim terminates

  checked = frames.Interval.of(interval) else fail BadInterval { interval }
  Encoder { backlog: Backlog.new(), frames: frames.Writer.with_restarts(checked) }
}

// Makes an encoder that numbers its samples from `first`. It puts a restart point at that one, and
// then at each number that's a multiple of `interval`.
pub fn Encoder.numbered(interval: Int, first: Int) -> Encoder fails BadInterval | BadFirstNumber {
  claim succeeds == (interval > 0 and interval % 4096 == 0 and 0 <= first <= 1 << 62)
  claim if succeeds {
    result.given == [] and result.sent == [] and result.first_number() == first
  }

  claim never panics
  claim terminates

  checked = frames.Interval.of(interval) else fail BadInterval { interval }
  number = frames.FirstNumber.of(first) else fail BadFirstNumber { first }
  Encoder { backlog: Backlog.new(), frames: frames.Writer.with_restarts(checked, number) }
}

pub fn Encoder.push(edit self, samples: [i32], edit out: List<u8>) {
  claim @given == old @given + samples, grew_alike(old out, out, old @sent, @sent)
  claim @first_number() == (old self).first_number()
  claim never panics
  claim terminates

  var rest = samples
  while not rest.is_empty() {
    decreases (rest.size, @backlog.size)

    room = @frames.room()
    count = @backlog.fill(rest.first_items(room - @backlog.size))
    @given = proof_only(@given + rest[..count])
    rest = rest[count..]
    if @backlog.size == room { @flush(edit out) }
  }
}

// Ends the block early, so that a decoder can have every sample so far. That costs about 12 bytes.
pub fn Encoder.flush(edit self, edit out: List<u8>) {
  claim @given == old @given, grew_alike(old out, out, old @sent, @sent)
  claim recordings.read(@sent) is some(found) and found.samples == @given, @backlog.size == 0
  claim @first_number() == (old self).first_number()
  claim never panics
  claim terminates

  if @backlog.size == 0 { return }
  spec before = @context.reading(@frames.place(), @given[..@given.size - @backlog.size])
  prove recordings.read(@sent) == before
  var block = Block.new()
  @backlog.drain(edit block)

  restarts = @frames.is_at_restart()
  if restarts { @context = Context {} }

  // A section's first block has no sample before it, so its own first sample stands in. Starting
  // from 0 would look like a jump that didn't settle.
  block.follow(@context.last_sample else block.samples()[0])
  payload = @context.write(block, edit @planner)
  @frames.put(block.size, payload, edit out)

  spec added = out[(old out).size..]
  proof recordings.cuts_make_no_difference(@sent, added)
  spec contents = frames.Contents { restarts, count: block.size, payload }
  spec after = @context.reading(@frames.place(), @given)
  prove before.with_more(added).place.next() == :frame(contents, after.place)
  prove before.with_more(added).after_block(contents, after.place) == after
  prove after.advanced() == after by { unfold @frames.place().next() }
  prove before.with_more(added).advanced() == after
  @sent = proof_only(@sent + added)
}

// Writes the samples that were held back, and marks the end of the recording.
pub fn Encoder.finish(take self, edit out: List<u8>) {
  claim (old out).is_prefix_of(out), recordings.samples_of(@sent + out[(old out).size..]) == @given
  claim first_number_of(@sent + out[(old out).size..]) == @first_number()
  claim never panics
  claim terminates

  var encoder = take self
  encoder.flush(edit out)
  spec flushed = out.size
  encoder.frames.finish(edit out)
  proof recordings.cuts_make_no_difference(encoder.sent, out[flushed..])
  proof recordings.first_number_lasts(encoder.sent + out[flushed..])
}

// Whether two lists have had the same bytes added to their ends.
spec fn grew_alike(a_before: [u8], a: [u8], b_before: [u8], b: [u8]) -> Bool {
  a_before.is_prefix_of(a) and b == b_before + a[a_before.size..]
}

// The samples from `start` up to `end` of a block, which rest at one level. If a stretch ends
// before it has settled, its level is the one that it was heading for.
pub data Stretch { start: Size, end: Size, level: i32 }

// A block that has steps is divided into stretches, which are in order and cover all of it.
pub type Storage = differences | steps(List<Stretch>)

// `first` is the number of the block's first sample.
pub data DecodedBlock { first: Int, samples: List<i32>, storage: Storage }

// Whether no level is more than 2^31 away from over half of its stretch's samples.
spec fn DecodedBlock.has_near_levels(self) -> Bool {
  :steps(stretches) = @storage else return true
  every one in stretches {
    one.start < one.end <= @samples.size
      and listing.is_near(one.level, @samples[one.start..one.end])
  }
}

// The block that a caller is given for a payload, whose first sample has this number.
fn listed(number: Int, take payload: Payload) -> DecodedBlock {
  proved require payload.has_stretches_inside()
  claim result.first == number, result.samples == payload.samples, result.has_near_levels()

  Payload { samples, stretches } = take payload
  stored = stretches else return DecodedBlock { first: number, samples, storage: :differences }
  extent = listing.Extent.of(samples)
  storage = Storage.steps(stored.map(one => {
    level = listing.level(one.level, samples[one.start..one.end], extent)
    Stretch { start: one.start, end: one.end, level }
  }))

  DecodedBlock { first: number, samples, storage }
}

// Reads one channel's recording from pieces of any size.
pub type Decoder {
  frames: frames.Reader,
  context: Context = Context {},
  damage: Damaged? = none,
  received: ProofOnly<List<u8>> = proof_only([]),  // All that's been pushed.
  given: ProofOnly<List<i32>> = proof_only([]),    // All that `next` has returned.
}
  // Reading on from here comes to the same as reading all the bytes from their start.
  claim recordings.read(@received) == if @damage is none { @reading().advanced() } else { none }
  claim if @damage is none { @reading().is_counting(@received) }

spec fn Decoder.reading(self) -> Reading { @context.reading(@frames.place(), @given) }

// Whether it has given out all the blocks that its bytes have, and found no damage.
spec fn Decoder.is_waiting(self) -> Bool {
  @damage is none and recordings.read(@received) == @reading()
}

// Where it would be after one more block, or none if its bytes don't go on with a sound one.
spec fn Decoder.after_sound_block(self) -> Reading? {
  if @damage is not none { return none }
  :frame(contents, place) = @frames.place().next() else return none
  @reading().after_block(contents, place)
}

spec fn Decoder.unread_size(self) -> Int { @frames.place().unread.size }

pub fn Decoder.new() -> Decoder {
  claim result.received == [], result.given == [], result.is_waiting()

  Decoder { frames: frames.Reader.new() }
}

pub fn Decoder.push(edit self, bytes: [u8]) {
  claim @received == old @received + bytes, @given == old @given
  claim @reading() == (old self).reading().with_more(bytes), @damage == old @damage
  claim never panics

  proof recordings.cuts_make_no_difference(@received, bytes)
  proof recordings.advancing_ignores_cuts(@reading(), bytes)
  @frames.push(bytes)
  @received = proof_only(@received + bytes)
}

// Returns the next block, or none if the bytes so far don't hold another. The blocks that came
// before a failure are sound, and every call after one fails in the same way.
pub fn Decoder.next(edit self) -> DecodedBlock? fails Damaged {
  claim @received == old @received
  claim if fails { recordings.read(@received) is none and @given == old @given }
  claim if succeeds and result is none { @is_waiting() and @given == old @given }
  claim if succeeds and result is some(block) {
    @given == old @given + block.samples and @unread_size() < (old self).unread_size()
  }

  // Its number is the recording's first number, plus the count of the samples before it.
  claim if succeeds and result is some(block) {
    block.first == first_number_of(@received) + (old @given).size
  }

  claim if succeeds and result is some(block) { block.has_near_levels() }

  // It gives each sound block, and no other, whatever damage lies further on.
  claim (old self).after_sound_block()
    == if succeeds and result is not none { @reading() } else { none }
  claim fails == (@damage is not none)

  claim never panics except [frames.count_overflow]
  claim terminates

  if @damage is some(damage) { fail damage }
  proof frames.waiting_lasts(@frames.place())
  proof frames.next_keeps_numbers(@frames.place(), @received)
  next = @frames.next() catch damage {
    @damage = damage
    fail damage
  }

  frame = try next
  first = Int.of(frame.number) else {
    prove @given.size >= 1 << 62  // No forged number can bring it here any sooner.
    frames.count_overflow()
  }

  payload = @context.read(frame) else {
    @damage = :bad_block(frame.offset)
    fail :bad_block(frame.offset)
  }

  @given = proof_only(@given + payload.samples)
  listed(first, payload)
}

// Fails unless every block of a whole recording has been taken. Call it once the bytes have run
// out. After BlocksUnread, you can take more blocks and call it again.
pub fn Decoder.finish(self) fails Damaged | BlocksUnread {
  claim succeeds == (recordings.samples_of(@received) == @given)

  // A whole recording is never called damaged or cut short, however much of it has been taken.
  claim if fails Damaged(_) { recordings.samples_of(@received) is none }
  claim (fails BlocksUnread(_)) == (@after_sound_block() is not none)
  claim never panics except [frames.count_overflow]
  claim terminates

  if @damage is some(damage) { fail damage }
  frame = @frames.peek() else return
  var context = copy @context
  if context.read(frame) is none { fail Damaged.bad_block(frame.offset) }
  proof if @after_sound_block() is some(after) { recordings.advancing_loses_no_samples(after) }
  fail BlocksUnread {}
}
