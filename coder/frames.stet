// The outer layer of a recording: a signature, a frame for each block, and an empty frame to end
// it.
//
// Each frame's checksum carries on from the one before. A block is coded in terms of those before
// it, so a frame that's lost, repeated or moved has to be caught just as a changed one is.

import crc

pub const signature = "STR1"
pub const max_samples = 4096

const header_size = 4
const checksum_size = 4

pub type SampleCount = Int where 0 <= it <= max_samples

// Each case has the offset in the recording at which the problem was found.
pub type Damaged =
  | not_a_recording
  | truncated(Int)
  | bad_checksum(Int)
  | bad_block(Int)
  | trailing_bytes(Int)

pub Damaged is Shown {
  fn text(self) -> Text {
    match self {
      :not_a_recording => "the data doesn't begin as a staircase recording does"
      :truncated(offset) => "the recording is cut short, and is whole only up to byte {offset}"
      :bad_checksum(offset) => "the block at byte {offset} doesn't match its checksum"
      :bad_block(offset) => "the block at byte {offset} has impossible contents"
      :trailing_bytes(offset) => "there's more data after the recording's end, at byte {offset}"
    }
  }
}

pub type Writer { checksum: u32 = 0, has_begun: Bool = false }

pub fn Writer.new() -> Writer { Writer {} }

pub fn Writer.put(edit self, count: SampleCount, payload: [u8], edit out: List<u8>) {
  require payload.size <= 0xffff

  if not @has_begun { out.extend(signature) }
  @has_begun = true

  start = out.size
  out.put_le16(u16(count))
  out.put_le16(u16(payload.size))
  out.extend(payload)
  @checksum = crc.crc32c(@checksum, out[start..])
  out.put_le32(@checksum)
}

pub fn Writer.finish(edit self, edit out: List<u8>) { @put(0, [], edit out) }

pub data Frame { offset: Int, count: SampleCount, payload: List<u8> }

type Stage = before_signature | in_frames | ended

// Takes a recording's bytes in pieces of any size, and gives out the frames that are whole.
pub type Reader {
  buffer: List<u8> = [],
  used: Size = 0,   // How much of the buffer has been read.
  offset: Int = 0,  // How much of the recording has been read.
  checksum: u32 = 0,
  stage: Stage = :before_signature,
} where used <= buffer.size

pub fn Reader.new() -> Reader { Reader {} }

pub fn Reader.push(edit self, bytes: [u8]) {
  // Waiting until half is spent keeps the cost of moving the rest in proportion to the input.
  if @used > @buffer.size / 2 { @buffer.remove_range(0, replace(edit @used, 0)) }
  @buffer.extend(bytes)
}

// Returns the next block's frame, or none if more bytes are needed or the recording has ended.
pub fn Reader.next(edit self) -> Frame? fails Damaged {
  claim if succeeds and result is some(frame) { frame.count > 0 }

  if @stage is :before_signature {
    start = try @buffer.slice(@used, @used + signature.size)
    if start != signature.bytes { fail :not_a_recording }
    @skip(signature.size)
    @stage = :in_frames
  }

  if @stage is :in_frames {
    frame = @next_frame() else {
      @shrink()
      return none
    }

    if frame.count > 0 { return frame }
    if not frame.payload.is_empty() { fail :bad_block(frame.offset) }
    @stage = :ended
  }

  if @used < @buffer.size { fail :trailing_bytes(@offset) }
  @shrink()
  none
}

// Fails unless the frame that ends the recording has been read, and nothing has come after it.
pub fn Reader.finish(self) fails Damaged {
  if @stage is not :ended { fail :truncated(@offset) }
  if @used < @buffer.size { fail :trailing_bytes(@offset) }
}

fn Reader.next_frame(edit self) -> Frame? fails Damaged {
  rest = @buffer[@used..]
  end = header_size + Int(try rest.le16(2))
  stated = try rest.le32(end)
  if crc.crc32c(@checksum, rest[..end]) != stated { fail :bad_checksum(@offset) }
  count = SampleCount.of(rest.load_le16(0)) else fail :bad_block(@offset)

  frame = Frame { offset: @offset, count, payload: copy rest[header_size..end] }
  @checksum = stated
  @skip(end + checksum_size)
  frame
}

// There may be hundreds of readers waiting for bytes, so each keeps just those that it hasn't read.
fn Reader.shrink(edit self) {
  if @used == 0 { return }
  unread = copy @buffer[@used..]
  @used = 0
  @buffer = unread
}

fn Reader.skip(edit self, size: Size) {
  require @used + size <= @buffer.size

  @used += size
  @offset = @offset.checked_add(size) else offset_overflow()
}

// This is the one panic that the decoder's claims allow.
pub fn offset_overflow() -> never {
  panic("a recording of 2^63 bytes can't be read in a lifetime")
}
