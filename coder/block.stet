// The samples that an encoder has gathered for its next block.

import ./frames { SampleCount, max_samples }

// `values` begins with the last sample of the block before, or 0, since every part of a block is
// coded from the sample before it.
pub type Block { values: [i32; 1 + max_samples], pub readonly size: SampleCount = 0 }

pub fn Block.new() -> Block { Block { values: [0; 1 + max_samples] } }

pub fn Block.samples(self) -> [i32] { @values[1..1 + @size] }

// The sample before the one at a position.
pub fn Block.before(self, at: SampleCount) -> i32 { @values[at] }

// Adds as many of the samples as there's room for, and returns how many that was.
pub fn Block.fill(edit self, samples: [i32]) -> Size {
  count = min(samples.size, max_samples - @size)
  @values[1 + @size..1 + @size + count].copy_from(samples[..count])
  @size += count
  count
}

// Starts the block that follows this one.
pub fn Block.advance(edit self) {
  @values[0] = @values[@size]
  @size = 0
}
