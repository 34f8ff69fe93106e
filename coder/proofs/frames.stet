part of frames

// A frame that's whole is read as the count and the payload that it has.
proof fn frame_reads_back(bytes: [u8], previous: u32, count: SampleCount, payload: [u8]) {
  spec end = header_size + payload.size

  require bytes.size == end + checksum_size, bytes[header_size..end] == payload
  require two_bytes(bytes, 0) == count, two_bytes(bytes, 2) == payload.size

  spec checksum = crc.crc32c_of(previous, bytes[..end])

  require two_bytes(bytes, end) + 0x1_0000 * two_bytes(bytes, end + 2) == checksum

  spec next = Place { stage: :in_frames, checksum: previous, unread: bytes }.next_frame()
  claim if count > 0 {
    next == :frame(count, payload, Place { stage: :in_frames, checksum, unread: [] })
  }

  claim if count == 0 and payload.size == 0 {
    next == :waiting(Place { stage: :ended, checksum, unread: [] })
  }
}

// Bytes that come later change nothing that's been decided.
pub proof fn next_ignores_cuts(place: Place, more: [u8]) {
  claim place.with_more(more).next() == match place.next() {
    :damaged => :damaged
    :waiting(after) => after.with_more(more).next()
    :frame(count, payload, after) => :frame(count, payload, after.with_more(more))
  }

  unfold place.next()
  unfold place.with_more(more).next()
  if place.next() is :waiting(after) { unfold after.with_more(more).next() }
  if place.stage is :in_frames { frame_ignores_cuts(place, more) }
  if place.stage is :before_signature and place.unread.size >= 4 {
    prove (place.unread + more)[..4] == place.unread[..4]
    prove (place.unread + more)[4..] == place.unread[4..] + more
    frame_ignores_cuts(Place { ..place, stage: :in_frames, unread: place.unread[4..] }, more)
  }
}

proof fn frame_ignores_cuts(place: Place, more: [u8]) {
  require place.stage is :in_frames

  spec next = place.with_more(more).next_frame()
  claim match place.next_frame() {
    :damaged => next is :damaged
    :waiting(after) => after == place
      or (after.stage is :ended
        and after.unread.size == 0
        and next == if more.size == 0 { :waiting(after) } else { :damaged })
    :frame(count, payload, after) => next == :frame(count, payload, after.with_more(more))
  }

  (bytes, all) = (place.unread, place.unread + more)
  if bytes.size >= header_size and header_size + two_bytes(bytes, 2) + checksum_size <= bytes.size {
    end = header_size + two_bytes(bytes, 2)
    prove all[..end] == bytes[..end] and all[header_size..end] == bytes[header_size..end]
    prove all[end + checksum_size..] == bytes[end + checksum_size..] + more
  }
}

// Asking again changes nothing until more bytes have come.
pub proof fn waiting_lasts(place: Place) {
  claim if place.next() is :waiting(after) { after.next() == :waiting(after) }

  next_ignores_cuts(place, [])
  prove place.with_more([]) == place
  if place.next() is :waiting(after) { prove after.with_more([]) == after }
}
