part of framing

// Bytes that come later change nothing that's been decided.
pub proof fn next_ignores_cuts(place: Place, more: [u8]) {
  claim place.with_more(more).next() == match place.next() {
    :damaged => :damaged
    :waiting(after) => after.with_more(more).next()
    :frame(contents, after) => :frame(contents, after.with_more(more))
  }
}

// Asking again changes nothing until more bytes have come.
pub proof fn waiting_lasts(place: Place) {
  claim if place.next() is :waiting(after) { after.next() == :waiting(after) }
}

// The first number is read once, and each block's samples are counted on from it.
pub proof fn next_keeps_numbers(place: Place, bytes: [u8]) {
  require place.opens(bytes)
  claim match place.next() {
    :damaged => true
    :waiting(after) => after.opens(bytes) and after.sample_count() == place.sample_count()
    :frame(contents, after) => after.opens(bytes)
      and after.stage is :in_frames
      and if after.chain.first_number + place.sample_count() <= Int.max_value() {
        after.sample_count() == place.sample_count() + contents.count
      }
  }
}

// A reader only waits while it has less than a frame.
pub proof fn waits_for_little(place: Place) {
  claim if place.next() is :waiting(_) { place.unread.size < frames.max_lookahead }
}
