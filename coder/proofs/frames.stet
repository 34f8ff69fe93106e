part of frames

// Bytes that come later change nothing that's been decided.
pub proof fn next_ignores_cuts(place: Place, more: [u8]) {
  claim place.with_more(more).next() == match place.next() {
    :damaged => :damaged
    :waiting(after) => after.with_more(more).next()
    :frame(contents, after) => :frame(contents, after.with_more(more))
  }
}

// Asking again changes nothing until more bytes have come.
pub proof fn waiting_lasts(place: Place) {
  claim if place.next() is :waiting(after) { after.next() == :waiting(after) }
}
