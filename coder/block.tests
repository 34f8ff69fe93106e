// Makes a block for a test, of as many of the samples as fit.
pub fn block_of(samples: [i32], before: i32 = 0) -> Block {
  var block = Block.new()
  kept = samples.first_items(max_samples)
  block.grow_to(kept.size).copy_from(kept)
  block.follow(before)
  block
}
