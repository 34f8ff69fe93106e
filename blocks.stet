// The blocks that a Decoder and a Salvager give.

part of staircase

// The samples from `start` up to `end` of a block, which rest at one level. If a stretch ends
// before it has settled, its level is the one that it was heading for.
pub data Stretch { start: Size, end: Size, level: i32 }

// A block that has steps is divided into stretches, which are in order and cover all of it.
pub type Storage = differences | steps(List<Stretch>)

// `first` is the number of the block's first sample.
pub data DecodedBlock { first: Int, samples: List<i32>, storage: Storage }

// Whether no level is more than 2^31 away from over half of its stretch's samples.
spec fn DecodedBlock.has_near_levels(self) -> Bool {
  :steps(stretches) = @storage else return true
  every one in stretches {
    one.start < one.end <= @samples.size
      and listing.is_near(one.level, @samples[one.start..one.end])
  }
}

// The block that a caller is given for a payload, whose first sample has this number.
fn listed(number: Int, take payload: Payload) -> DecodedBlock {
  proved require payload.has_stretches_inside()
  claim result.first == number, result.samples == payload.samples, result.has_near_levels()

  Payload { samples, stretches } = take payload
  stored = stretches else return DecodedBlock { first: number, samples, storage: :differences }
  extent = listing.Extent.of(samples)
  storage = Storage.steps(stored.map(one => {
    level = listing.level(one.level, samples[one.start..one.end], extent)
    Stretch { start: one.start, end: one.end, level }
  }))

  DecodedBlock { first: number, samples, storage }
}
