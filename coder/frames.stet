// The outer layer of a recording: a signature, a frame for each block, and an empty frame to end
// it.
//
// Each frame's checksum carries on from the one before. A block is coded in terms of those before
// it, so a frame that's lost, repeated or moved has to be caught just as a changed one is.

part proofs/frames

import crc

pub const signature = "STR1"
pub const max_samples = 4096

const header_size = 4
const checksum_size = 4

pub type SampleCount = Int where 0 <= it <= max_samples

// Each case has the offset in the recording at which the problem was found.
pub type Damaged =
  | not_a_recording
  | truncated(Int)
  | bad_checksum(Int)
  | bad_block(Int)
  | trailing_bytes(Int)

pub Damaged is Shown {
  fn text(self) -> Text {
    match self {
      :not_a_recording => "the data doesn't begin as a staircase recording does"
      :truncated(offset) => "the recording is cut short, and is whole only up to byte {offset}"
      :bad_checksum(offset) => "the block at byte {offset} doesn't match its checksum"
      :bad_block(offset) => "the block at byte {offset} has impossible contents"
      :trailing_bytes(offset) => "there's more data after the recording's end, at byte {offset}"
    }
  }
}

pub type Stage = before_signature | in_frames | ended

// What a frame has to carry on from. It's all that the frames before it leave behind.
pub data Chain { checksum: u32 = 0 }

// How far a recording has been read, and the bytes that have come since.
pub spec data Place { stage: Stage, chain: Chain, unread: List<u8> }

pub spec fn Place.with_more(self, bytes: [u8]) -> Place {
  Place { ..self, unread: @unread + bytes }
}

// What comes next in a recording. A frame has its count and its payload.
pub spec type Next = damaged | waiting(Place) | frame(Int, List<u8>, Place)

// Reads up to the end of the next block's frame, as FORMAT.md says.
pub spec fn Place.next(self) -> Next {
  opaque

  claim if result is :frame(count, _, after) {
    0 < count <= max_samples and after.unread.size < @unread.size
  }

  match @stage {
    :before_signature => {
      if @unread.size < 4 { return :waiting(self) }
      if @unread[..4] != signature.bytes { return :damaged }
      Place { ..self, stage: :in_frames, unread: @unread[4..] }.next_frame()
    }
    :in_frames => @next_frame()
    :ended => if @unread.size == 0 { :waiting(self) } else { :damaged }
  }
}

spec fn Place.next_frame(self) -> Next {
  if @unread.size < header_size { return :waiting(self) }
  (count, end) = (two_bytes(@unread, 0), header_size + two_bytes(@unread, 2))
  if @unread.size < end + checksum_size { return :waiting(self) }

  checksum = crc.crc32c_of(@chain.checksum, @unread[..end])
  if checksum != two_bytes(@unread, end) + 0x1_0000 * two_bytes(@unread, end + 2)
      or count > max_samples {
    return :damaged
  }

  after = Place { ..self, chain: Chain { checksum }, unread: @unread[end + checksum_size..] }
  if count > 0 { return :frame(count, @unread[header_size..end], after) }
  if end > header_size or after.unread.size > 0 { return :damaged }
  :waiting(Place { ..after, stage: :ended })
}

spec fn two_bytes(bytes: [u8], at: Int) -> Int {
  require 0 <= at, at + 2 <= bytes.size

  Int(bytes[at]) + 0x100 * Int(bytes[at + 1])
}

pub type Writer { chain: Chain = Chain {}, has_begun: Bool = false }

// Where a reader would be, once it had read all that's been written.
pub spec fn Writer.place(self) -> Place {
  Place {
    stage: if @has_begun { :in_frames } else { :before_signature },
    chain: @chain,
    unread: [],
  }
}

pub fn Writer.new() -> Writer { Writer {} }

pub fn Writer.put(edit self, count: SampleCount, payload: [u8], edit out: List<u8>) {
  require payload.size <= 0xffff
  spec before = (old self).place()
  claim (old out).is_prefix_of(out)
  claim if count > 0 {
    before.with_more(out[(old out).size..]).next() == :frame(count, payload, @place())
  }

  claim if count == 0 and payload.size == 0 {
    before.with_more(out[(old out).size..]).next() == :waiting(Place { ..@place(), stage: :ended })
  }

  if not @has_begun { out.extend(signature) }
  @has_begun = true

  start = out.size
  out.put_le16(u16(count))
  out.put_le16(u16(payload.size))
  out.extend(payload)
  @chain = Chain { checksum: crc.crc32c(@chain.checksum, out[start..]) }
  out.put_le32(@chain.checksum)
}

pub fn Writer.finish(edit self, edit out: List<u8>) { @put(0, [], edit out) }

// `size` is that of the whole frame. One with no samples ends the recording.
pub data Frame { offset: Int, size: Size, count: SampleCount, payload: List<u8> }

// Reads the frame that the bytes begin with, or returns none if they don't have all of it. `offset`
// is where they are in the recording.
pub fn Chain.read(edit self, bytes: [u8], offset: Int) -> Frame? fails Damaged {
  claim if succeeds and result is some(frame) { checksum_size < frame.size <= bytes.size }

  end = header_size + Int(try bytes.le16(2))
  stated = try bytes.le32(end)
  if crc.crc32c(@checksum, bytes[..end]) != stated { fail :bad_checksum(offset) }
  count = SampleCount.of(bytes.load_le16(0)) else fail :bad_block(offset)
  if count == 0 and end > header_size { fail :bad_block(offset) }

  @checksum = stated
  Frame { offset, size: end + checksum_size, count, payload: copy bytes[header_size..end] }
}

// Takes a recording's bytes in pieces of any size, and gives out the frames that are whole.
pub type Reader {
  buffer: List<u8> = [],
  used: Size = 0,   // How much of the buffer has been read.
  offset: Int = 0,  // How much of the recording has been read.
  chain: Chain = Chain {},
  stage: Stage = :before_signature,
} where used <= buffer.size

pub spec fn Reader.place(self) -> Place {
  Place { stage: @stage, chain: @chain, unread: @buffer[@used..] }
}

pub fn Reader.new() -> Reader { Reader {} }

pub fn Reader.push(edit self, bytes: [u8]) {
  claim @place() == (old self).place().with_more(bytes)

  // Waiting until half is spent keeps the cost of moving the rest in proportion to the input.
  if @used > @buffer.size / 2 { @buffer.remove_range(0, replace(edit @used, 0)) }
  @buffer.extend(bytes)
}

// Returns the next block's frame, or none if more bytes are needed or the recording has ended.
pub fn Reader.next(edit self) -> Frame? fails Damaged {
  claim if succeeds and result is some(frame) { frame.count > 0 }
  claim match (old self).place().next() {
    :damaged => fails
    :waiting(after) => succeeds and result is none and @place() == after
    :frame(count, payload, after) => succeeds
      and result is some(frame)
      and frame.count == count
      and frame.payload == payload
      and @place() == after
  }

  if @stage is :before_signature {
    start = try @buffer.slice(@used, @used + signature.size)
    if start != signature.bytes { fail :not_a_recording }
    @skip(signature.size)
    @stage = :in_frames
  }

  if @stage is :in_frames {
    frame = @chain.read(@buffer[@used..], @offset) else {
      @shrink()
      return none
    }

    @skip(frame.size)
    if frame.count > 0 { return frame }
    @stage = :ended
  }

  if @used < @buffer.size { fail :trailing_bytes(@offset) }
  @shrink()
  none
}

// Fails unless the frame that ends the recording has been read, and nothing has come after it.
pub fn Reader.finish(self) fails Damaged {
  claim succeeds == (@place().stage is :ended and @place().unread.size == 0)

  if @stage is not :ended { fail :truncated(@offset) }
  if @used < @buffer.size { fail :trailing_bytes(@offset) }
}

// There may be hundreds of readers waiting for bytes, so each keeps just those that it hasn't read.
fn Reader.shrink(edit self) {
  claim @place() == (old self).place()

  if @used == 0 { return }
  unread = copy @buffer[@used..]
  @used = 0
  @buffer = unread
}

fn Reader.skip(edit self, size: Size) {
  require @used + size <= @buffer.size

  @used += size
  @offset = @offset.checked_add(size) else offset_overflow()
}

// This is the one panic that the decoder's claims allow.
pub fn offset_overflow() -> never {
  panic("a recording of 2^63 bytes can't be read in a lifetime")
}
