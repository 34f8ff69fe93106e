// The samples that are being coded.

import ./frames { SampleCount, max_samples }
import ./rows { Counts, Samples, row_size }

// `values` begins with the last sample of the block before, since every part of a block is
// coded from the sample before it. It ends with a spare row, so that a row can start anywhere.
pub type Block { values: [i32; 1 + max_samples + row_size], pub readonly size: SampleCount = 0 }

pub fn Block.new() -> Block {
  claim result.size == 0

  Block { values: [0; 1 + max_samples + row_size] }
}

pub fn Block.samples(self) -> [i32] { @values[1..1 + @size] }

// The sample before the one at a position.
pub fn Block.before(self, at: SampleCount) -> i32 { @values[at] }

// The sample at a position, where -1 has the one before the block.
pub spec fn Block.sample(self, at: Int) -> i32 { @values.get(at + 1) else 0 }

// The row that starts at a position. Any lanes past the block's end are meaningless.
pub inline fn Block.row(self, at: SampleCount) -> [i32] { @values[1 + at..1 + at + row_size] }

// Takes the row that's `age` samples after each start, and returns a row for each of its samples.
// A lane that has gone past the end of the block gets meaningless ones.
pub inline fn Block.columns(self, starts: Counts, age: SampleCount) -> [Samples; row_size] {
  claim every lane in 0..row_size {
    every at in 0..row_size {
      starts[lane] + age > max_samples or result[at][lane] == @sample(starts[lane] + age + at)
    }
  }

  var taken = [[i32(0); row_size]; row_size], columns = [[i32(0); row_size]; row_size]
  for lane in 0..row_size {
    row = @row(min(Int(starts[lane]) + age, max_samples))
    for at in 0..row_size { taken[lane][at] = row[at] }
  }

  for at in 0..row_size {
    for lane in 0..row_size { columns[at][lane] = taken[lane][at] }
  }

  columns
}

// Gives an empty block some samples, and returns them to be filled in.
pub fn Block.grow_to(edit self, size: SampleCount) -> edit [i32] {
  require @size == 0

  @size = size
  @values[1..1 + size]
}

// Says which sample came before the block's first.
pub fn Block.follow(edit self, before: i32) { @values[0] = before }
