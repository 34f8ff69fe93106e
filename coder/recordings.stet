// Says which samples a whole recording has, by FORMAT.md. The package's claims are in these terms.
// None of this is compiled.

import ./frames { Chain }
import ./framing { Contents, Place }
import ./parsing
import ./steps { Codebook }

// The samples of a recording, or none if it's damaged or cut short.
pub spec fn samples_of(bytes: [u8]) -> [i32]? {
  found = try read(bytes)
  if found.has_ended() { found.samples } else { none }
}

// Reads all the blocks that the start of a recording has, or returns none if it's damaged.
pub spec fn read(bytes: [u8]) -> Reading? {
  place = Place { stage: :before_signature, chain: Chain {}, unread: bytes }
  Reading { place, codebook: Codebook {}, last_sample: none, samples: [] }.advanced()
}

// All that's known partway through a recording.
pub spec data Reading { place: Place, codebook: Codebook, last_sample: i32?, samples: List<i32> }

pub spec fn Reading.has_ended(self) -> Bool { @place.stage is :ended and @place.unread.size == 0 }

// Whether the next sample's number is these bytes' first number, plus all the samples so far.
pub spec fn Reading.is_counting(self, bytes: [u8]) -> Bool {
  @place.opens(bytes) and @place.sample_count() == @samples.size
}

pub spec fn Reading.with_more(self, bytes: [u8]) -> Reading {
  Reading { ..self, place: @place.with_more(bytes) }
}

// Reads blocks until it needs more bytes.
pub spec fn Reading.advanced(self) -> Reading? {
  decreases @place.unread.size

  match @place.next() {
    :damaged => none
    :waiting(place) => Reading { ..self, place }
    :frame(contents, place) => (try @after_block(contents, place)).advanced()
  }
}

pub spec fn Reading.after_block(self, contents: Contents, place: Place) -> Reading? {
  claim if result is some(after) { after.place == place }

  codebook = if contents.restarts { Codebook {} } else { @codebook }
  last_sample = if contents.restarts { none } else { @last_sample }
  block = try parsing.payload(contents.payload, contents.count, codebook, last_sample)
  Reading {
    place,
    codebook: block.codebook,
    last_sample: block.samples.last(),
    samples: @samples + block.samples,
  }
}

// Reading some bytes and then more is the same as reading them all at once.
pub proof fn cuts_make_no_difference(first: [u8], more: [u8]) {
  claim read(first + more)
    == if read(first) is some(found) { found.with_more(more).advanced() } else { none }

  place = Place { stage: :before_signature, chain: Chain {}, unread: first }
  advancing_ignores_cuts(
    Reading { place, codebook: Codebook {}, last_sample: none, samples: [] },
    more,
  )
}

pub proof fn advancing_ignores_cuts(start: Reading, more: [u8]) {
  decreases start.place.unread.size
  claim start.with_more(more).advanced()
    == if start.advanced() is some(found) { found.with_more(more).advanced() } else { none }

  framing.next_ignores_cuts(start.place, more)
  if start.place.next() is :frame(contents, place)
      and start.after_block(contents, place) is some(after) {
    advancing_ignores_cuts(after, more)
  }
}

// All that's read has the first number that the bytes begin with.
pub proof fn first_number_lasts(bytes: [u8]) {
  claim if read(bytes) is some(found) { found.place.opens(bytes) }

  place = Place { stage: :before_signature, chain: Chain {}, unread: bytes }
  advancing_keeps_first_number(
    Reading { place, codebook: Codebook {}, last_sample: none, samples: [] },
    bytes,
  )
}

proof fn advancing_keeps_first_number(start: Reading, bytes: [u8]) {
  require start.place.opens(bytes)
  decreases start.place.unread.size
  claim if start.advanced() is some(found) { found.place.opens(bytes) }

  if start.place.next() is :frame(contents, place)
      and start.after_block(contents, place) is some(after) {
    advancing_keeps_first_number(after, bytes)
  }
}

pub proof fn advancing_loses_no_samples(start: Reading) {
  decreases start.place.unread.size
  claim if start.advanced() is some(found) { found.samples.size >= start.samples.size }

  if start.place.next() is :frame(contents, place)
      and start.after_block(contents, place) is some(after) {
    advancing_loses_no_samples(after)
  }
}

// No recording is the start of another. So one that's cut short is refused, and so is one that has
// anything added to its end.
pub proof fn only_whole_recordings_pass(first: [u8], more: [u8]) {
  require more.size > 0
  claim samples_of(first) is none or samples_of(first + more) is none

  cuts_make_no_difference(first, more)
}
