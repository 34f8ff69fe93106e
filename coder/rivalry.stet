// Lets new levels pay for being sent over several blocks.
//
// Sending levels costs more than a short block can save by them. So if each block had to pay for
// its own, a channel that's flushed often would keep the ones that it had for good, however badly
// they suited it.

import ./block { Block }
import ./levels { Levels }
import ./sharing { Bits, Candidates, Coding }
import ./steps { Codebook }

// A block of this size loses about 1% at most by keeping levels that it can't pay to replace.
const long_block = 1024

// This is more than any levels take to send. Savings beyond it would only keep a rival in place
// after the signal had changed again.
const max_savings = 2048

type Savings = Int where 0 <= it <= max_savings

// Levels that weren't worth sending, and the bits that they'd have saved since.
pub type Rival { pub readonly levels: Levels = [], savings: Savings = 0 }

pub fn Rival.new() -> Rival { Rival {} }

// How many more bits a block may take in order to send them. It's only half of their savings, or
// levels would keep replacing each other in a signal that has more than a block shows.
pub fn Rival.credit(self) -> Savings { @savings / 2 }

// Takes account of a block for which `chosen` was the best of the candidates. If that kept the
// decoder's levels, those that were found in the block become the rival if they'd have saved more.
// If it didn't, the savings were against levels that are gone, so there's no rival.
pub fn Rival.update(
  edit self,
  block: Block,
  previous: Codebook,
  candidates: Candidates,
  chosen: Coding,
  plain_bits: Bits,
) {
  if chosen.codebook.levels != previous.levels {
    self = Rival {}
    return
  }

  total = @savings + gain(candidates.rival, chosen, plain_bits)
  found_gain = gain(candidates.found, chosen, plain_bits)
  if block.size < long_block and found_gain > max(total, 0) and candidates.found is some(found) {
    self = Rival { levels: found.codebook.levels, savings: min(found_gain, max_savings) }
  } else if total > 0 {
    @savings = min(total, max_savings)
  } else {
    self = Rival {}
  }
}

// What a candidate would have saved the block, if the decoder had already had its levels.
fn gain(candidate: Coding?, chosen: Coding, plain_bits: Bits) -> Int {
  Coding { codebook, bits, .. } = candidate else return 0
  bits_once_sent = bits - levels.bits(codebook.levels, codebook.jump_shift)
  min(chosen.bits, plain_bits) - min(bits_once_sent, plain_bits)
}
