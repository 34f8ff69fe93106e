// The samples that an encoder has gathered for its next block.

import ./frames { SampleCount, max_samples }
import ./rows { Counts, Samples, row_size }

// `values` begins with the last sample of the block before, since every part of a block is
// coded from the sample before it. It ends with a spare row, so that a row can start anywhere.
pub type Block { values: [i32; 1 + max_samples + row_size], pub readonly size: SampleCount = 0 }

pub fn Block.new() -> Block { Block { values: [0; 1 + max_samples + row_size] } }

pub fn Block.samples(self) -> [i32] { @values[1..1 + @size] }

// The sample before the one at a position.
pub fn Block.before(self, at: SampleCount) -> i32 { @values[at] }

// The row that starts at a position. Any lanes past the block's end are meaningless.
pub inline fn Block.row(self, at: SampleCount) -> [i32] { @values[1 + at..1 + at + row_size] }

// Takes the row that's `age` samples after each start, and returns a row for each of its samples.
pub inline fn Block.columns(self, starts: Counts, age: SampleCount) -> [Samples; row_size] {
  var taken = [[i32(0); row_size]; row_size], columns = [[i32(0); row_size]; row_size]
  for lane in 0..row_size {
    row = @row(min(Int(starts[lane]) + age, max_samples))
    for at in 0..row_size { taken[lane][at] = row[at] }
  }

  for at in 0..row_size {
    for lane in 0..row_size { columns[at][lane] = taken[lane][at] }
  }

  columns
}

// Adds as many of the samples as there's room for, and returns how many that was.
pub fn Block.fill(edit self, samples: [i32]) -> Size {
  count = min(samples.size, max_samples - @size)
  @values[1 + @size..1 + @size + count].copy_from(samples[..count])
  @size += count
  count
}

// The first block of a recording has no sample before it, so its own first sample stands in.
// Starting from 0 would look like a jump that didn't settle.
pub fn Block.begin_recording(edit self) { @values[0] = @values[1] }

// Starts the block that follows this one.
pub fn Block.advance(edit self) {
  @values[0] = @values[@size]
  @size = 0
}
