// The samples that an encoder is holding back. There may be hundreds of encoders, and most
// converters have 16 bits, so the high halves are only kept once a sample has needed its own.

import ./block { Block }
import ./frames { SampleCount, max_samples }

pub type Backlog {
  lows: [i16; max_samples] = [0; max_samples],
  highs: List<i16> = [],  // What's left of each sample once its low half is subtracted.
  pub readonly size: SampleCount = 0,
} where highs.size == 0 or highs.size == max_samples

// The samples that are held, in the order that they came.
pub spec fn Backlog.samples(self) -> [i32] {
  claim result.size == @size

  range_list(0, @size).map(at => joined(@lows[at], @highs.get(at) else 0))
}

pub fn Backlog.new() -> Backlog {
  claim result.size == 0

  Backlog {}
}

// Adds as many of the samples as there's room for, and returns how many that was.
pub simd fn Backlog.fill(edit self, samples: [i32]) -> Size {
  claim result == min(samples.size, max_samples - old @size), @size == old @size + result
  claim @samples() == (old self).samples() + samples[..result]

  added = samples.first_items(max_samples - @size)
  (start, end) = (@size, @size + added.size)
  var any_high = i32(0)
  edit lows = @lows[start..end]
  for at, sample in added {
    invariant if any_high == 0 {
      every i in 0..at { high_half(added[i]) == 0 }
    }

    lows[at] = i16.wrap(sample)
    any_high |= high_half(sample)
  }

  // Until now, every high half has been 0.
  if any_high != 0 and @highs.is_empty() { @highs = List.filled(max_samples, i16(0)) }
  if not @highs.is_empty() {
    edit highs = @highs[start..end]
    for at, sample in added { highs[at] = i16.wrap(high_half(sample)) }
  }

  @size = end
  added.size
}

inline fn high_half(sample: i32) -> i32 {
  claim joined(i16.wrap(sample), i16.wrap(result)) == sample by bits

  (sample +% (1 << 15)) >> 16
}

inline fn joined(low: i32, high: i16) -> i32 { low +% (i32(high) <<% 16) }

// Moves all the samples into an empty block.
pub simd fn Backlog.drain(edit self, edit block: Block) {
  require block.size == 0
  claim block.samples() == (old self).samples(), @size == 0

  count = replace(edit @size, 0)
  edit samples = block.grow_to(count)
  for at, edit sample in samples { sample = @lows[at] }
  if @highs.is_empty() { return }

  var any_high = i16(0)
  for at, high in @highs[..count] {
    samples[at] = joined(samples[at], high)
    any_high |= high
  }

  // They're given up after a block that didn't need them, so that a spike doesn't cost for good.
  if any_high == 0 { @highs = [] }
}
