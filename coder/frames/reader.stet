// Reads frames: one from bytes that are at hand, or a stream of them as their bytes arrive.

part of frames

// Returns what a recording's first frame carries on from, and where it is. Returns none unless the
// bytes begin as a recording does.
pub fn opening(bytes: [u8]) -> (Chain, Size)? {
  if bytes.starts_with(restart_mark) { return (first_restart(0), 0) }
  if bytes.starts_with(numbered_mark) { return (first_restart(try stated_first(bytes)), 0) }
  if bytes.starts_with(signature) { (Chain {}, signature.size) } else { none }
}

// `size` is that of the whole frame. One with no samples ends the recording.
pub data Frame {
  offset: Int,
  size: Size,
  restarts: Bool,
  number: u64,  // That of its first sample.
  count: SampleCount,
  payload: List<u8>,
}

pub spec fn Frame.contents(self) -> Contents {
  Contents { restarts: @restarts, count: @count, payload: @payload }
}

// Reads the frame that the bytes begin with, or returns none if they don't have all of it. `offset`
// is where they are in the recording.
pub fn Chain.read(edit self, bytes: [u8], offset: Int) -> Frame? fails Damaged {
  claim @first_number == old @first_number
  claim if succeeds and result is some(frame) { 2 * checksum_size <= frame.size <= bytes.size }
  claim if succeeds and result is none { bytes.size < max_frame_size }
  claim match frame_at(old self, bytes) {
    :damaged => fails
    :partial => succeeds and result is none and self == old self
    :whole(contents, size, after) => succeeds
      and result is some(frame)
      and frame.contents() == contents
      and frame.size == size
      and frame.number == old @number
      and self == after
  }

  restarts = @has_restarts and bytes.starts_with(@mark())
  header = if restarts { restart_point_size(bytes) } else { 0 }
  var start = header + header_size
  check = crc.crc32c(if restarts { 0 } else { @checksum }, try bytes.slice(0, start))
  if @has_restarts {
    if check != (try bytes.le32(start)) { fail :bad_checksum(offset) }
    if restarts and stated_chain(bytes) != self { fail :bad_checksum(offset) }
    start += checksum_size
  }

  end = start + bytes.load_le16(header + 2)
  stated = try bytes.le32(end)
  if crc.crc32c(check, bytes[start..end]) != stated { fail :bad_checksum(offset) }
  count = SampleCount.of(bytes.load_le16(header)) else fail :bad_block(offset)
  if count == 0 and (end > start or restarts != @has_restarts) { fail :bad_block(offset) }

  @checksum = stated
  number = replace(edit @number, @number +% u64(count))
  payload = copy bytes[start..end]
  Frame { offset, size: end + checksum_size, restarts, number, count, payload }
}

// Takes a recording's bytes in pieces of any size, and gives out the frames that are whole.
pub type Reader {
  buffer: List<u8> = [],
  used: Size = 0,      // How much of the buffer has been read.
  searched: Size = 0,  // Where in it a search for a restart point would begin.
  offset: Int = 0,     // How much of the recording has been read.
  chain: Chain = Chain {},
  stage: Stage = :before_signature,
  pub readonly received: ProofOnly<List<u8>> = proof_only([]),  // All that's been pushed.
} where used <= buffer.size and searched <= buffer.size
  claim @used - checksum_size <= @searched <= @used + 1
  claim if @stage is :before_signature { @used == 0 and @searched == 0 }
  claim @buffer.size <= @received.size and @buffer == @received[@received.size - @buffer.size..]
  claim is_stated(@received, @chain.first_number)

// Reading and seeking both bring this down, so a reader can't go round in circles.
pub spec fn Reader.unsearched_size(self) -> Int { @buffer.size - @searched }

// Whether it holds no more than it may need while it waits for bytes.
pub spec fn Reader.is_drained(self) -> Bool { @buffer.size <= max_held_size }

pub spec fn Reader.place(self) -> Place {
  Place { stage: @stage, chain: @chain, unread: @buffer[@used..] }
}

pub fn Reader.new() -> Reader { Reader {} }

pub fn Reader.push(edit self, bytes: [u8]) {
  claim @place() == (old self).place().with_more(bytes), @received == old @received + bytes

  // Waiting until half is spent keeps the cost of moving the rest in proportion to the input.
  if @searched > @buffer.size / 2 { @shrink() }
  @buffer.extend(bytes)
  @received = proof_only(@received + bytes)
}

// Returns the next block's frame, or none if more bytes are needed or the recording has ended.
pub fn Reader.next(edit self) -> Frame? fails Damaged {
  claim @unsearched_size() <= (old self).unsearched_size()
  claim if succeeds and result is none { @is_drained() }
  claim if succeeds and result is some(frame) {
    frame.count > 0
      and @unsearched_size() < (old self).unsearched_size()
      and frame.number == @first_number() + (old self).place().sample_count()
  }

  claim match (old self).place().next() {
    :damaged => fails
    :waiting(after) => succeeds and result is none and @place() == after
    :frame(contents, after) =>
      succeeds and result is some(frame) and frame.contents() == contents and @place() == after
  }

  if @stage is :before_signature {
    needed = if @buffer.starts_with(numbered_mark) { numbered_size } else { signature.size }
    start = try @buffer.slice(0, needed)
    (chain, size) = opening(start) else fail :not_a_recording
    prove first_number_of(@received[@received.size - @buffer.size..]) == chain.first_number
    (@chain, @stage) = (chain, :in_frames)
    @move_to(size, searched: 0)
  }

  if @stage is :in_frames {
    frame = @chain.read(@buffer[@used..], @offset) else {
      @shrink()
      return none
    }

    // A frame that has lost its last bytes still passes if the restart point after it happens to
    // begin with the same ones. So a search has to look at them again.
    end = @used + frame.size
    @move_to(end, searched: end - checksum_size)
    if frame.count > 0 { return frame }
    @stage = :ended
  }

  if @used < @buffer.size { fail :trailing_bytes(@offset) }
  @shrink()
  none
}

// Fails unless the frame that ends the recording has been read, and nothing has come after it.
pub fn Reader.finish(self) fails Damaged {
  claim succeeds == (@place().stage is :ended and @place().unread.size == 0)

  if @stage is not :ended { fail :truncated(@offset) }
  if @used < @buffer.size { fail :trailing_bytes(@offset) }
}

// Returns the frame that `next` would, and leaves it unread. If there's none, it fails as `next` or
// `finish` then would.
pub fn Reader.peek(self) -> Frame? fails Damaged {
  claim match @place().next() {
    :damaged => fails
    :waiting(after) => if after.stage is :ended { succeeds and result is none } else { fails }
    :frame(contents, _) => succeeds and result is some(frame) and frame.contents() == contents
  }

  unread = @buffer[@used..]
  var ahead = Reader { offset: @offset, chain: @chain, stage: @stage, received: @received }
  ahead.push(unread.first_items(max_lookahead))
  proof framing.next_ignores_cuts(ahead.place(), unread[ahead.buffer.size..])
  proof framing.waits_for_little(ahead.place())
  if ahead.next() is some(frame) { return frame }
  ahead.finish()
  none
}

pub fn Reader.has_ended(self) -> Bool { @stage is :ended }

// The recording's first number, by the last restart point that's been read.
pub fn Reader.first_number(self) -> FirstNumber { @chain.first_number }

// What the end mark says, if that's just been read and the recording has restart points.
pub fn Reader.end_mark(self) -> Chain? {
  if @stage is :ended and @chain.has_restarts { @chain } else { none }
}

// Gives up on the section, and goes to the next restart point. If that returns false, push more
// bytes and call it again.
pub fn Reader.seek_restart(edit self) -> Bool {
  claim @unsearched_size() + Int(result) <= (old self).unsearched_size()
  claim result or @is_drained()

  @stage = :in_frames
  restart = find_restart(@buffer, @searched, @buffer.size) else {
    // The last few bytes may be the start of one.
    tail = max(@searched, @buffer.size - (numbered_size + header_size + checksum_size))
    @move_to(tail, searched: tail)
    @shrink()
    return false
  }

  @chain = restart.chain
  @move_to(restart.at, searched: restart.at + 1)
  true
}

// There may be hundreds of readers waiting for bytes, so each keeps just those that it may need.
fn Reader.shrink(edit self) {
  claim @place() == (old self).place()

  spent = min(@used, @searched)
  if spent == 0 { return }
  kept = copy @buffer[spent..]
  (@used, @searched) = (@used - spent, @searched - spent)
  @buffer = kept
}

fn Reader.move_to(edit self, at: Size, searched: Size) {
  require at <= @buffer.size, searched <= @buffer.size
  proved require at - checksum_size <= searched <= at + 1, @stage is not :before_signature

  @offset = @offset.checked_add(at - @used) else count_overflow()
  (@used, @searched) = (at, searched)
}

// This is the one panic that the decoder's claims allow.
pub fn count_overflow() -> never {
  panic("a recording of 2^63 bytes or 2^62 samples can't be read in a lifetime")
}
