// Reads a recording from its beginning as its bytes arrive, and refuses any damage.

part of staircase

// A decoder was finished while a sound block was waiting. That says nothing against the recording.
pub data BlocksUnread {}

pub BlocksUnread is Shown {
  fn text(self) -> Text { "blocks remain unread" }
}

// Reads one channel's recording from pieces of any size.
pub type Decoder { reader: BlockReader = BlockReader {}, damage: Damaged? = none }
  // Reading on from here comes to the same as reading all the bytes from their start.
  claim if @damage is none {
    @reader.is_after(@given())
  } else {
    recordings.read(@received()) is none
  }

// All that's been pushed.
spec fn Decoder.received(self) -> [u8] { @reader.received() }

// All that `next` has returned.
spec fn Decoder.given(self) -> [i32] { @reader.given }

spec fn Decoder.reading(self) -> Reading { @reader.reading(@given()) }

// Whether it has given out all the blocks that its bytes have, and found no damage.
spec fn Decoder.is_waiting(self) -> Bool {
  @damage is none and recordings.read(@received()) == @reading()
}

spec fn Decoder.after_sound_block(self) -> Reading? {
  if @damage is none { @reader.after_sound_block() } else { none }
}

spec fn Decoder.unread_size(self) -> Int { @reader.frames.place().unread.size }

pub fn Decoder.new() -> Decoder {
  claim result.received() == [], result.given() == [], result.is_waiting()

  Decoder {}
}

pub fn Decoder.push(edit self, bytes: [u8]) {
  claim @received() == (old self).received() + bytes, @given() == (old self).given()
  claim @reading() == (old self).reading().with_more(bytes), @damage == old @damage
  claim never panics

  proof recordings.cuts_make_no_difference(@received(), bytes)
  @reader.push(bytes)
}

// Returns the next block, or none if the bytes so far don't hold another. The blocks that came
// before a failure are sound, and every call after one fails in the same way.
pub fn Decoder.next(edit self) -> DecodedBlock? fails Damaged {
  claim @received() == (old self).received()
  claim if fails {
    recordings.read(@received()) is none and @given() == (old self).given()
  }

  claim if succeeds and result is none { @is_waiting() and @given() == (old self).given() }
  claim if succeeds and result is some(block) {
    @given() == (old self).given() + block.samples and @unread_size() < (old self).unread_size()
  }

  // Its number is the recording's first number, plus the count of the samples before it.
  claim if succeeds and result is some(block) {
    block.first == first_number_of(@received()) + (old self).given().size
  }

  claim if succeeds and result is some(block) { block.has_near_levels() }

  // It gives each sound block, and no other, whatever damage lies further on.
  claim (old self).after_sound_block()
    == if succeeds and result is not none { @reading() } else { none }
  claim fails == (@damage is not none)

  claim never panics except [frames.count_overflow]
  claim terminates

  if @damage is some(damage) { fail damage }
  next = @reader.next() catch damage {
    @damage = damage
    fail damage
  }

  (stated, payload) = try take next
  number = Int.of(stated) else {
    prove @given().size >= 1 << 62  // No forged number can bring it here any sooner.
    frames.count_overflow()
  }

  @reader.give(number, payload)
}

// Fails unless every block of a whole recording has been taken. Call it once the bytes have run
// out. After BlocksUnread, you can take more blocks and call it again.
pub fn Decoder.finish(self) fails Damaged | BlocksUnread {
  claim succeeds == (recordings.samples_of(@received()) == @given())

  // A whole recording is never called damaged or cut short, however much of it has been taken.
  claim if fails Damaged(_) { recordings.samples_of(@received()) is none }
  claim (fails BlocksUnread(_)) == (@after_sound_block() is not none)
  claim never panics except [frames.count_overflow]
  claim terminates

  if @damage is some(damage) { fail damage }
  frame = @reader.frames.peek() else return
  var context = copy @reader.context
  if context.read(frame) is none { fail Damaged.bad_block(frame.offset) }
  proof if @after_sound_block() is some(after) { recordings.advancing_loses_no_samples(after) }
  fail BlocksUnread {}
}
