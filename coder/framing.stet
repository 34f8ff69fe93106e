// Says which frames some bytes hold, by FORMAT.md. The frames' writer and reader are proved to
// agree with it. None of this is compiled.

part proofs/framing

import crc
import ./frames { Chain, Stage, first_restart, max_samples, numbered_mark, restart_mark, signature }
import ./frames { checksum_size, header_size, numbered_size, restart_size }

// How far a recording has been read, and the bytes that have come since.
pub spec data Place { stage: Stage, chain: Chain, unread: List<u8> }

pub spec fn Place.with_more(self, bytes: [u8]) -> Place {
  Place { ..self, unread: @unread + bytes }
}

// The number of a recording's first sample, as its first bytes give it.
pub spec fn first_number_of(bytes: [u8]) -> Int {
  if bytes.size >= numbered_size and bytes[..4] == numbered_mark.bytes {
    eight_bytes(bytes, 16)
  } else {
    0
  }
}

// Whether a first number is 0, or is one that a restart point somewhere in the bytes has.
pub spec fn is_stated(bytes: [u8], first: Int) -> Bool {
  first == 0 or any at in 0..bytes.size { first_number_of(bytes[at..]) == first }
}

// Whether it has yet to read any of these bytes, or has taken its first number from them.
pub spec fn Place.opens(self, bytes: [u8]) -> Bool {
  if @stage is :before_signature { return @unread == bytes }
  bytes.size >= 4
    and (bytes.size >= numbered_size or bytes[..4] != numbered_mark.bytes)
    and @chain.first_number == first_number_of(bytes)
}

// How many samples its numbers say that it has passed.
pub spec fn Place.sample_count(self) -> Int {
  if @stage is :before_signature { 0 } else { Int(@chain.number) - @chain.first_number }
}

pub spec data Contents { restarts: Bool, count: Int, payload: List<u8> }

// What comes next in a recording.
pub spec type Next = damaged | waiting(Place) | frame(Contents, Place)

// Reads up to the end of the next block's frame, as FORMAT.md says.
pub spec fn Place.next(self) -> Next {
  opaque

  claim if result is :frame(contents, after) {
    0 < contents.count <= max_samples and after.unread.size < @unread.size
  }

  match @stage {
    :before_signature => {
      if @unread.size < 4 { return :waiting(self) }
      if @unread[..4] == restart_mark.bytes {
        return Place { stage: :in_frames, chain: first_restart(0), unread: @unread }.next_frame()
      }

      if @unread[..4] == numbered_mark.bytes {
        if @unread.size < numbered_size { return :waiting(self) }
        first = eight_bytes(@unread, 16)
        if first == 0 or first > 1 << 62 { return :damaged }
        return Place {
          stage: :in_frames,
          chain: first_restart(first),
          unread: @unread,
        }.next_frame()
      }

      if @unread[..4] != signature.bytes { return :damaged }
      Place { stage: :in_frames, chain: Chain {}, unread: @unread[4..] }.next_frame()
    }
    :in_frames => @next_frame()
    :ended => if @unread.size == 0 { :waiting(self) } else { :damaged }
  }
}

spec fn Place.next_frame(self) -> Next {
  match frame_at(@chain, @unread) {
    :damaged => :damaged
    :partial => :waiting(self)
    :whole(contents, size, chain) => {
      after = Place { stage: :in_frames, chain, unread: @unread[size..] }
      if contents.count > 0 { return :frame(contents, after) }
      if after.unread.size > 0 { :damaged } else { :waiting(Place { ..after, stage: :ended }) }
    }
  }
}

// What some bytes begin with. A whole frame has its size, and what it leaves for the next.
pub spec type Framing = damaged | partial | whole(Contents, Int, Chain)

pub spec fn frame_at(chain: Chain, bytes: [u8]) -> Framing {
  opaque

  claim if result is :whole(contents, size, after) {
    0 <= contents.count <= max_samples
      and header_size + checksum_size <= size <= bytes.size
      and after.first_number == chain.first_number
      and after.number == chain.number +% u64(contents.count)
  }

  if bytes.size < header_size { return :partial }
  mark = if chain.first_number == 0 { restart_mark } else { numbered_mark }
  restarts = chain.has_restarts and bytes[..4] == mark.bytes
  header = if not restarts {
    0
  } else if chain.first_number == 0 {
    restart_size
  } else {
    numbered_size
  }

  start = header + header_size + if chain.has_restarts { checksum_size } else { 0 }
  if bytes.size < start { return :partial }

  check = crc.crc32c_of(if restarts { 0 } else { chain.checksum }, bytes[..header + header_size])
  if chain.has_restarts and check != four_bytes(bytes, header + header_size) { return :damaged }
  if restarts
      and (eight_bytes(bytes, 4) != chain.number or four_bytes(bytes, 12) != chain.checksum) {
    return :damaged
  }

  if restarts and chain.first_number > 0 and eight_bytes(bytes, 16) != chain.first_number {
    return :damaged
  }

  (count, end) = (two_bytes(bytes, header), start + two_bytes(bytes, header + 2))
  if bytes.size < end + checksum_size { return :partial }

  checksum = crc.crc32c_of(check, bytes[start..end])
  if checksum != four_bytes(bytes, end) or count > max_samples { return :damaged }
  if count == 0 and (end > start or restarts != chain.has_restarts) { return :damaged }

  after = Chain { ..chain, checksum, number: chain.number +% u64(count) }
  :whole(Contents { restarts, count, payload: bytes[start..end] }, end + checksum_size, after)
}

spec fn two_bytes(bytes: [u8], at: Int) -> Int {
  require 0 <= at, at + 2 <= bytes.size

  Int(bytes[at]) + 0x100 * Int(bytes[at + 1])
}

spec fn four_bytes(bytes: [u8], at: Int) -> Int {
  require 0 <= at, at + 4 <= bytes.size

  two_bytes(bytes, at) + 0x1_0000 * two_bytes(bytes, at + 2)
}

spec fn eight_bytes(bytes: [u8], at: Int) -> Int {
  require 0 <= at, at + 8 <= bytes.size

  four_bytes(bytes, at) + 0x1_0000_0000 * four_bytes(bytes, at + 4)
}
