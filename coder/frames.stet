// The outer layer of a recording: a signature, a frame for each block, and an empty frame to end
// it.
//
// Each frame's checksum carries on from the one before. A block is coded in terms of those before
// it, so a frame that's lost, repeated or moved has to be caught just as a changed one is.
//
// A frame that begins with a restart point can be checked with no earlier bytes. It repeats the
// checksum before it, so a reader that has those bytes still catches a section that's out of place.
//
// If samples aren't numbered from 0, every restart point has the recording's first number, so that
// a reader that has lost the beginning can tell what's missing from what was never recorded.

import crc
import ./framing { Contents, Place, first_number_of, frame_at, is_stated }

pub const signature = "STR1"
pub const max_samples = 4096

// Their first two bytes are too large for a count, so no other frame begins with either mark.
const mark_prefix = "SYN"
internal const restart_mark = "SYNC"
internal const numbered_mark = "SYNF"  // For a restart point that has a first number.

internal const restart_size = 16
internal const numbered_size = restart_size + 8
internal const header_size = 4
internal const checksum_size = 4

// This many bytes always decide what comes next, since they'd hold a signature and any frame.
internal const max_lookahead = 0xffff + 41

pub type SampleCount = Int where 0 <= it <= max_samples

// How many samples there are from one restart point to the next.
pub type Interval = Int where it > 0 and it % max_samples == 0

// The number of a recording's first sample.
pub type FirstNumber = Int where 0 <= it <= 1 << 62

// Each case has the offset in the recording at which the problem was found.
pub type Damaged =
  | not_a_recording
  | truncated(Int)
  | bad_checksum(Int)
  | bad_block(Int)
  | trailing_bytes(Int)

pub Damaged is Shown {
  fn text(self) -> Text {
    match self {
      :not_a_recording => "the data doesn't begin as a staircase recording does"
      :truncated(offset) => "the recording is cut short, and is whole only up to byte {offset}"
      :bad_checksum(offset) => "the block at byte {offset} doesn't match its checksum"
      :bad_block(offset) => "the block at byte {offset} has impossible contents"
      :trailing_bytes(offset) => "there's more data after the recording's end, at byte {offset}"
    }
  }
}

pub type Stage = before_signature | in_frames | ended

// What a frame has to carry on from. It's all that the frames before it leave behind.
// `number` is that of the next sample, modulo 2^64.
pub data Chain {
  has_restarts: Bool = false,
  checksum: u32 = 0,
  number: u64 = 0,
  first_number: FirstNumber = 0,
}

// A recording with restart points has no signature, and begins with the first of them.
internal fn first_restart(first: FirstNumber) -> Chain {
  Chain { has_restarts: true, number: u64(first), first_number: first }
}

fn Chain.mark(self) -> Str {
  if @first_number == 0 { restart_mark } else { numbered_mark }
}

pub type Writer { interval: Interval?, chain: Chain, has_begun: Bool = false }
  claim @chain.has_restarts == (@interval is not none)
  claim @chain.has_restarts or @chain.first_number == 0
  claim @has_begun or (@chain.checksum == 0 and @chain.number == @chain.first_number)

// Where a reader would be, once it had read all that's been written.
pub spec fn Writer.place(self) -> Place {
  if not @has_begun {
    return Place { stage: :before_signature, chain: Chain {}, unread: [] }
  }

  Place { stage: :in_frames, chain: @chain, unread: [] }
}

pub spec fn Writer.first_number(self) -> Int { @chain.first_number }

pub fn Writer.new() -> Writer { Writer { interval: none, chain: Chain {} } }

pub fn Writer.with_restarts(interval: Interval, first: FirstNumber = 0) -> Writer {
  Writer { interval, chain: first_restart(first) }
}

// Whether the next block begins a section.
pub fn Writer.is_at_restart(self) -> Bool {
  @interval is some(interval) and (not @has_begun or @chain.number % u64(interval) == 0)
}

// The most samples that the next block may have, since one has to end at each restart point.
pub fn Writer.room(self) -> SampleCount {
  claim result > 0

  interval = @interval else return max_samples
  min(interval - Int(@chain.number % u64(interval)), max_samples)
}

pub fn Writer.put(edit self, count: SampleCount, payload: [u8], edit out: List<u8>) {
  require payload.size <= 0xffff
  spec before = (old self).place()
  claim (old out).is_prefix_of(out), @first_number() == (old self).first_number()
  claim if count > 0 {
    contents = Contents { restarts: (old self).is_at_restart(), count, payload }
    before.with_more(out[(old out).size..]).next() == :frame(contents, @place())
  }

  claim if count == 0 and payload.size == 0 {
    before.with_more(out[(old out).size..]).next() == :waiting(Place { ..@place(), stage: :ended })
  }

  // The end has a restart point too, so that a reader can find the total after damage.
  restarts = if count == 0 { @chain.has_restarts } else { @is_at_restart() }
  if not (@has_begun or @chain.has_restarts) { out.extend(signature) }
  @has_begun = true
  @chain.write(restarts, count, payload, edit out)
}

pub fn Writer.finish(edit self, edit out: List<u8>) { @put(0, [], edit out) }

fn Chain.write(edit self, restarts: Bool, count: SampleCount, payload: [u8], edit out: List<u8>) {
  require payload.size <= 0xffff
  proved require @has_restarts or not restarts
  claim (old out).is_prefix_of(out),
    @has_restarts == old @has_restarts,
    @first_number == old @first_number
  claim if restarts { appears_at(out, @mark(), (old out).size) }
  claim if count > 0 or (payload.size == 0 and restarts == @has_restarts) {
    added = out[(old out).size..]
    frame_at(old self, added) == :whole(Contents { restarts, count, payload }, added.size, self)
  }

  start = out.size
  if restarts {
    out.extend(@mark())
    out.put_le64(@number)
    out.put_le32(@checksum)
    if @first_number > 0 { out.put_le64(u64(@first_number)) }
  }

  out.put_le16(u16(count))
  out.put_le16(u16(payload.size))
  check = crc.crc32c(if restarts { 0 } else { @checksum }, out[start..])
  if @has_restarts { out.put_le32(check) }
  out.extend(payload)
  @checksum = crc.crc32c(check, payload)
  @number = @number +% u64(count)
  out.put_le32(@checksum)
}

// Returns what a recording's first frame carries on from, and where it is. Returns none unless the
// bytes begin as a recording does.
pub fn opening(bytes: [u8]) -> (Chain, Size)? {
  if bytes.starts_with(restart_mark) { return (first_restart(0), 0) }
  if bytes.starts_with(numbered_mark) { return (first_restart(try stated_first(bytes)), 0) }
  if bytes.starts_with(signature) { (Chain {}, signature.size) } else { none }
}

// `size` is that of the whole frame. One with no samples ends the recording.
pub data Frame {
  offset: Int,
  size: Size,
  restarts: Bool,
  number: u64,  // That of its first sample.
  count: SampleCount,
  payload: List<u8>,
}

pub spec fn Frame.contents(self) -> Contents {
  Contents { restarts: @restarts, count: @count, payload: @payload }
}

// Reads the frame that the bytes begin with, or returns none if they don't have all of it. `offset`
// is where they are in the recording.
pub fn Chain.read(edit self, bytes: [u8], offset: Int) -> Frame? fails Damaged {
  claim @first_number == old @first_number
  claim if succeeds and result is some(frame) { 2 * checksum_size <= frame.size <= bytes.size }
  claim if succeeds and result is none { bytes.size < 0xffff + 36 }
  claim match frame_at(old self, bytes) {
    :damaged => fails
    :partial => succeeds and result is none and self == old self
    :whole(contents, size, after) => succeeds
      and result is some(frame)
      and frame.contents() == contents
      and frame.size == size
      and frame.number == old @number
      and self == after
  }

  restarts = @has_restarts and bytes.starts_with(@mark())
  header = if restarts { restart_point_size(bytes) } else { 0 }
  var start = header + header_size
  check = crc.crc32c(if restarts { 0 } else { @checksum }, try bytes.slice(0, start))
  if @has_restarts {
    if check != (try bytes.le32(start)) { fail :bad_checksum(offset) }
    if restarts and stated_chain(bytes) != self { fail :bad_checksum(offset) }
    start += checksum_size
  }

  end = start + bytes.load_le16(header + 2)
  stated = try bytes.le32(end)
  if crc.crc32c(check, bytes[start..end]) != stated { fail :bad_checksum(offset) }
  count = SampleCount.of(bytes.load_le16(header)) else fail :bad_block(offset)
  if count == 0 and (end > start or restarts != @has_restarts) { fail :bad_block(offset) }

  @checksum = stated
  number = replace(edit @number, @number +% u64(count))
  payload = copy bytes[start..end]
  Frame { offset, size: end + checksum_size, restarts, number, count, payload }
}

// A restart point: where it is in some bytes, and what its frame carries on from.
pub data Restart { at: Size, chain: Chain }

// Finds the first restart point that begins in `from..to`, and has a whole and sound header.
pub fn find_restart(bytes: [u8], from: Size, to: Size) -> Restart? {
  require from <= to <= bytes.size
  claim if result is some(found) {
    from <= found.at < to and found.chain.first_number == first_number_of(bytes[found.at..])
  }

  claim never panics
  claim terminates

  end = min(to + mark_prefix.size - 1, bytes.size)
  var at = from
  while at < to {
    decreases to - at

    at += try bytes[at..end].find_bytes(mark_prefix)
    checked = restart_point_size(bytes[at..]) + header_size
    check = try bytes.le32(at + checked)  // If it's cut off, no whole frame can come after it.
    if crc.crc32c(0, bytes[at..at + checked]) == check
        and stated_chain(bytes[at..]) is some(chain) {
      return Restart { at, chain }
    }

    at += 1
  }

  none
}

fn restart_point_size(bytes: [u8]) -> Size {
  if bytes.starts_with(numbered_mark) { numbered_size } else { restart_size }
}

// What the restart point at the start of some bytes says that it carries on from, if there is one.
fn stated_chain(bytes: [u8]) -> Chain? {
  require bytes.size >= restart_size

  first = try stated_first(bytes)
  Chain {
    has_restarts: true,
    number: bytes.load_le64(4),
    checksum: bytes.load_le32(12),
    first_number: first,
  }
}

fn stated_first(bytes: [u8]) -> FirstNumber? {
  if bytes.starts_with(restart_mark) { return 0 }
  if not bytes.starts_with(numbered_mark) { return none }
  first = try FirstNumber.of(try bytes.le64(restart_size))
  if first == 0 { none } else { first }
}

// Takes a recording's bytes in pieces of any size, and gives out the frames that are whole.
pub type Reader {
  buffer: List<u8> = [],
  used: Size = 0,      // How much of the buffer has been read.
  searched: Size = 0,  // Where in it a search for a restart point would begin.
  offset: Int = 0,     // How much of the recording has been read.
  chain: Chain = Chain {},
  stage: Stage = :before_signature,
  pub readonly received: ProofOnly<List<u8>> = proof_only([]),  // All that's been pushed.
} where used <= buffer.size and searched <= buffer.size
  claim @used - checksum_size <= @searched <= @used + 1
  claim if @stage is :before_signature { @used == 0 and @searched == 0 }
  claim @buffer.size <= @received.size and @buffer == @received[@received.size - @buffer.size..]
  claim is_stated(@received, @chain.first_number)

// Reading and seeking both bring this down, so a reader can't go round in circles.
pub spec fn Reader.unsearched_size(self) -> Int { @buffer.size - @searched }

// Whether it holds less than the largest frame, and the checksum before it.
pub spec fn Reader.is_drained(self) -> Bool { @buffer.size < 0xffff + 40 }

pub spec fn Reader.place(self) -> Place {
  Place { stage: @stage, chain: @chain, unread: @buffer[@used..] }
}

pub fn Reader.new() -> Reader { Reader {} }

pub fn Reader.push(edit self, bytes: [u8]) {
  claim @place() == (old self).place().with_more(bytes), @received == old @received + bytes

  // Waiting until half is spent keeps the cost of moving the rest in proportion to the input.
  if @searched > @buffer.size / 2 { @shrink() }
  @buffer.extend(bytes)
  @received = proof_only(@received + bytes)
}

// Returns the next block's frame, or none if more bytes are needed or the recording has ended.
pub fn Reader.next(edit self) -> Frame? fails Damaged {
  claim @unsearched_size() <= (old self).unsearched_size()
  claim if succeeds and result is none { @is_drained() }
  claim if succeeds and result is some(frame) {
    frame.count > 0
      and @unsearched_size() < (old self).unsearched_size()
      and frame.number == @first_number() + (old self).place().sample_count()
  }

  claim match (old self).place().next() {
    :damaged => fails
    :waiting(after) => succeeds and result is none and @place() == after
    :frame(contents, after) =>
      succeeds and result is some(frame) and frame.contents() == contents and @place() == after
  }

  if @stage is :before_signature {
    needed = if @buffer.starts_with(numbered_mark) { numbered_size } else { signature.size }
    start = try @buffer.slice(0, needed)
    (chain, size) = opening(start) else fail :not_a_recording
    prove first_number_of(@received[@received.size - @buffer.size..]) == chain.first_number
    (@chain, @stage) = (chain, :in_frames)
    @move_to(size, searched: 0)
  }

  if @stage is :in_frames {
    frame = @chain.read(@buffer[@used..], @offset) else {
      @shrink()
      return none
    }

    // A frame that has lost its last bytes still passes if the restart point after it happens to
    // begin with the same ones. So a search has to look at them again.
    end = @used + frame.size
    @move_to(end, searched: end - checksum_size)
    if frame.count > 0 { return frame }
    @stage = :ended
  }

  if @used < @buffer.size { fail :trailing_bytes(@offset) }
  @shrink()
  none
}

// Fails unless the frame that ends the recording has been read, and nothing has come after it.
pub fn Reader.finish(self) fails Damaged {
  claim succeeds == (@place().stage is :ended and @place().unread.size == 0)

  if @stage is not :ended { fail :truncated(@offset) }
  if @used < @buffer.size { fail :trailing_bytes(@offset) }
}

// Returns the frame that `next` would, and leaves it unread. If there's none, it fails as `next` or
// `finish` then would.
pub fn Reader.peek(self) -> Frame? fails Damaged {
  claim match @place().next() {
    :damaged => fails
    :waiting(after) => if after.stage is :ended { succeeds and result is none } else { fails }
    :frame(contents, _) => succeeds and result is some(frame) and frame.contents() == contents
  }

  unread = @buffer[@used..]
  var ahead = Reader { offset: @offset, chain: @chain, stage: @stage, received: @received }
  ahead.push(unread.first_items(max_lookahead))
  proof framing.next_ignores_cuts(ahead.place(), unread[ahead.buffer.size..])
  proof framing.waits_for_little(ahead.place())
  if ahead.next() is some(frame) { return frame }
  ahead.finish()
  none
}

pub fn Reader.has_ended(self) -> Bool { @stage is :ended }

// The recording's first number, by the last restart point that's been read.
pub fn Reader.first_number(self) -> FirstNumber { @chain.first_number }

// What the end mark says, if that's just been read and the recording has restart points.
pub fn Reader.end_mark(self) -> Chain? {
  if @stage is :ended and @chain.has_restarts { @chain } else { none }
}

// Gives up on the section, and goes to the next restart point. If that returns false, push more
// bytes and call it again.
pub fn Reader.seek_restart(edit self) -> Bool {
  claim @unsearched_size() + Int(result) <= (old self).unsearched_size()
  claim result or @is_drained()

  @stage = :in_frames
  restart = find_restart(@buffer, @searched, @buffer.size) else {
    // The last few bytes may be the start of one.
    tail = max(@searched, @buffer.size - (numbered_size + header_size + checksum_size))
    @move_to(tail, searched: tail)
    @shrink()
    return false
  }

  @chain = restart.chain
  @move_to(restart.at, searched: restart.at + 1)
  true
}

// There may be hundreds of readers waiting for bytes, so each keeps just those that it may need.
fn Reader.shrink(edit self) {
  claim @place() == (old self).place()

  spent = min(@used, @searched)
  if spent == 0 { return }
  kept = copy @buffer[spent..]
  (@used, @searched) = (@used - spent, @searched - spent)
  @buffer = kept
}

fn Reader.move_to(edit self, at: Size, searched: Size) {
  require at <= @buffer.size, searched <= @buffer.size
  proved require at - checksum_size <= searched <= at + 1, @stage is not :before_signature

  @offset = @offset.checked_add(at - @used) else count_overflow()
  (@used, @searched) = (at, searched)
}

// This is the one panic that the decoder's claims allow.
pub fn count_overflow() -> never {
  panic("a recording of 2^63 bytes or 2^62 samples can't be read in a lifetime")
}
