// Chooses which levels a block's codebook remembers, for its stretches to share.

import ./batches { Batches }
import ./block { Block }
import ./levels { Levels }
import ./steps { Codebook }
import ./tariff { Tariff }

pub type Bits = Int where 0 <= it < 1 << 33

// A block's stretches, fitted to a codebook. `bits` is its exact size.
pub data Coding { codebook: Codebook, fitted: Batches, bits: Bits }

pub spec fn Coding.is_exact(self, block: Block) -> Bool {
  @fitted.cover(block) and @fitted.are_exact(block, @codebook)
}

// The same stretches, moved onto some levels wherever that saves bits. Returns none if there are no
// levels. `previous` is the codebook that the decoder has.
fn Coding.with_levels(self, known: Levels, block: Block, previous: Codebook) -> Coding? {
  proved require @is_exact(block)
  claim if result is some(shared) { shared.is_exact(block) }

  if known.is_empty() { return none }
  codebook = Codebook { ..@codebook, levels: known }
  var fitted = copy @fitted
  bits = codebook.bits(previous) + fitted.snap(block, Tariff.of(codebook))
  Coding { codebook, fitted, bits }
}

// The codings of a block that there are to choose from. The last three are none if they'd have no
// levels, and the last two also if they'd be the same as `kept`.
pub data Candidates {
  unshared: Coding,  // With no levels.
  kept: Coding?,     // With those that the decoder already has.
  found: Coding?,    // With those that recur in this block.
  rival: Coding?,    // With the rival's.
}

pub spec fn Candidates.are_exact(self, block: Block) -> Bool {
  @unshared.is_exact(block)
    and (if @kept is some(kept) { kept.is_exact(block) })
    and (if @found is some(found) { found.is_exact(block) })
    and if @rival is some(rival) { rival.is_exact(block) }
}

pub fn Candidates.of(
  block: Block,
  previous: Codebook,
  take unshared: Coding,
  found_levels: Levels,
  rival_levels: Levels,
) -> Candidates {
  proved require unshared.is_exact(block)
  claim result.are_exact(block)
  claim never panics
  claim terminates

  kept = unshared.with_levels(previous.levels, block, previous)
  var found: Coding? = none, rival: Coding? = none
  if found_levels != previous.levels { found = unshared.with_levels(found_levels, block, previous) }
  if rival_levels != previous.levels { rival = unshared.with_levels(rival_levels, block, previous) }
  Candidates { unshared, kept, found, rival }
}

// The smallest, or the earliest of those that tie. The rival's may be larger by its credit, so long
// as it's smaller than the block's plain differences.
pub fn Candidates.best(self, rival_credit: Size, plain_bits: Size) -> read Coding {
  var best: read Coding = @unshared
  if @kept is some(kept) and kept.bits < best.bits { best = kept }
  if @found is some(found) and found.bits < best.bits { best = found }
  if @rival is some(rival) {
    credit = if rival.bits < plain_bits { rival_credit } else { 0 }
    if rival.bits - credit < best.bits { best = rival }
  }

  best
}
