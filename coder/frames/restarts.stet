// Searches for restart points in bytes that may begin anywhere, and reads what they state.

part of frames

// A restart point: where it is in some bytes, and what its frame carries on from.
pub data Restart { at: Size, chain: Chain }

// Finds the first restart point that begins in `from..to`, and has a whole and sound header.
pub fn find_restart(bytes: [u8], from: Size, to: Size) -> Restart? {
  require from <= to <= bytes.size
  claim if result is some(found) {
    from <= found.at < to and found.chain.first_number == first_number_of(bytes[found.at..])
  }

  claim never panics
  claim terminates

  end = min(to + mark_prefix.size - 1, bytes.size)
  var at = from
  while at < to {
    decreases to - at

    at += try bytes[at..end].find_bytes(mark_prefix)
    checked = restart_point_size(bytes[at..]) + header_size
    check = try bytes.le32(at + checked)  // If it's cut off, no whole frame can come after it.
    if crc.crc32c(0, bytes[at..at + checked]) == check
        and stated_chain(bytes[at..]) is some(chain) {
      return Restart { at, chain }
    }

    at += 1
  }

  none
}

fn restart_point_size(bytes: [u8]) -> Size {
  if bytes.starts_with(numbered_mark) { numbered_size } else { restart_size }
}

// What the restart point at the start of some bytes says that it carries on from, if there is one.
fn stated_chain(bytes: [u8]) -> Chain? {
  require bytes.size >= restart_size

  first = try stated_first(bytes)
  Chain {
    has_restarts: true,
    number: bytes.load_le64(4),
    checksum: bytes.load_le32(12),
    first_number: first,
  }
}

fn stated_first(bytes: [u8]) -> FirstNumber? {
  if bytes.starts_with(restart_mark) { return 0 }
  if not bytes.starts_with(numbered_mark) { return none }
  first = try FirstNumber.of(try bytes.le64(restart_size))
  if first == 0 { none } else { first }
}
