// Lets new levels pay for being sent over several blocks.
//
// Sending levels costs more than a short block can save by them. So if each block had to pay for
// its own, a channel that's flushed often would keep the ones that it had for good, however badly
// they suited it.

import ./levels { Levels }

// A block of this size loses about 1% at most by keeping levels that it can't pay to replace.
const long_block = 1024

// This is more than any levels take to send. Savings beyond it would only keep a rival in place
// after the signal had changed again.
const max_savings = 2048

type Savings = Int where 0 <= it <= max_savings

// What some levels would have saved a block if the decoder already had them.
pub type Gain = Int where -(1 << 40) < it < 1 << 40

// Levels that weren't worth sending, and the bits that they'd have saved since.
pub type Rival { pub readonly levels: Levels = [], savings: Savings = 0 }

pub fn Rival.new() -> Rival { Rival {} }

// How many more bits a block may take in order to send them. It's only half of their savings, or
// levels would keep replacing each other in a signal that has more than a block shows.
pub fn Rival.credit(self) -> Savings { @savings / 2 }

// Takes account of a block that kept the decoder's levels. Those that were found in it become the
// rival if they'd have saved more.
pub fn Rival.compare(edit self, gain: Gain, found: Levels, found_gain: Gain, block_size: Size) {
  total = @savings + gain
  self = if block_size < long_block and found_gain > max(total, 0) {
    Rival { levels: found, savings: min(found_gain, max_savings) }
  } else if total > 0 {
    Rival { levels: @levels, savings: min(total, max_savings) }
  } else {
    Rival {}
  }
}
