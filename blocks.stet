// The blocks that a Decoder and a Salvager give, and the reader that the two have in common.

part of staircase

// The samples from `start` up to `end` of a block, which rest at one level. If a stretch ends
// before it has settled, its level is only an estimate, and can be far off.
pub data Stretch { start: Size, end: Size, level: i32 }

// A block that has steps is divided into stretches, which are in order and cover all of it.
pub type Storage = differences | steps(List<Stretch>)

// `first` is the number of the block's first sample.
pub data DecodedBlock { first: Int, samples: List<i32>, storage: Storage }

// Whether no level is more than 2^31 away from over half of its stretch's samples.
spec fn DecodedBlock.has_near_levels(self) -> Bool {
  :steps(stretches) = @storage else return true
  every one in stretches {
    one.start < one.end <= @samples.size
      and listing.is_near(one.level, @samples[one.start..one.end])
  }
}

// Reads one block after another, from pieces of any size. What to do about damage is left to its
// owner.
type BlockReader {
  frames: frames.Reader = frames.Reader.new(),
  context: Context = Context {},
  given: ProofOnly<List<i32>> = proof_only([]),  // The samples of all the blocks that it has given.
}

// All that's been pushed.
spec fn BlockReader.received(self) -> [u8] { @frames.received }

spec fn BlockReader.reading(self, samples: [i32]) -> Reading {
  @context.reading(@frames.place(), samples)
}

// Whether it's just where reading all its bytes from their start would be, after these samples.
spec fn BlockReader.is_after(self, samples: [i32]) -> Bool {
  recordings.read(@received()) == @reading(samples).advanced()
    and @reading(samples).is_counting(@received())
}

// Where it would be after one more block, or none if its bytes don't go on with a sound one.
spec fn BlockReader.after_sound_block(self) -> Reading? {
  :frame(contents, place) = @frames.place().next() else return none
  @reading(@given).after_block(contents, place)
}

fn BlockReader.push(edit self, bytes: [u8]) {
  claim @received() == (old self).received() + bytes, @given == old @given
  claim @reading(@given) == (old self).reading(@given).with_more(bytes)
  claim if (old self).is_after(@given) { @is_after(@given) }

  proof recordings.cuts_make_no_difference(@received(), bytes)
  proof recordings.advancing_ignores_cuts(@reading(@given), bytes)
  @frames.push(bytes)
}

// Returns the number that the next block states, and its payload. Returns none if more bytes are
// needed or the recording has ended.
fn BlockReader.next(edit self) -> (u64, Payload)? fails Damaged {
  claim @received() == (old self).received(), @given == old @given
  claim @frames.unsearched_size() <= (old self).frames.unsearched_size()
  claim if succeeds and result is none { @frames.is_drained() }
  claim if succeeds and result is some((_, payload)) {
    0 < payload.samples.size <= block_size
      and @frames.unsearched_size() < (old self).frames.unsearched_size()
      and (old self).after_sound_block() == @reading(@given + payload.samples)
  } else {
    (old self).after_sound_block() is none
  }

  // As long as all that it reads is given, it reads what the format says that the bytes have.
  claim if (old self).is_after(@given) {
    if fails {
      recordings.read(@received()) is none
    } else if result is some((number, payload)) {
      number == first_number_of(@received()) + @given.size
        and @frames.first_number() == first_number_of(@received())
        and (number > Int.max_value() or @is_after(@given + payload.samples))
    } else {
      @is_after(@given) and recordings.read(@received()) == @reading(@given)
    }
  }

  claim never panics except [frames.count_overflow]
  claim terminates

  proof framing.waiting_lasts(@frames.place())
  proof if @is_after(@given) { framing.next_keeps_numbers(@frames.place(), @received()) }
  frame = try @frames.next()
  payload = @context.read(frame) else fail :bad_block(frame.offset)
  (frame.number, payload)
}

// Makes the block that a caller gets, from a payload that has just been read.
fn BlockReader.give(edit self, number: Int, take payload: Payload) -> DecodedBlock {
  claim result.first == number, result.samples == payload.samples, result.has_near_levels()
  claim @given == old @given + payload.samples

  Payload { samples, stretches } = take payload
  @given = proof_only(@given + samples)
  stored = stretches else return DecodedBlock { first: number, samples, storage: :differences }
  extent = listing.Extent.of(samples)
  listed = stored.map(one => {
    level = listing.level(one.level, samples[one.start..one.end], extent)
    Stretch { start: one.start, end: one.end, level }
  })

  DecodedBlock { first: number, samples, storage: :steps(listed) }
}
