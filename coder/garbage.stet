// Tells how garbled a block is, and how much more its steps have to save as a result.
//
// A garbage sample is far from where the signal rests, and has a value that nothing else in the
// block has. That sets it apart from a brief visit to another level, a ringing or a pulse that
// repeats, whose steps are well worth finding.

import cpu/simd512
import ./block { Block }
import ./frames { SampleCount }
import ./rice

// A change is calm if it folds to this many bits, so garbage of 24 bits or of 32 has 8 more. The
// wider one is for a signal that's too loud for the other.
type CalmWidth = Int where 0 <= it <= 24
const calm_widths: [CalmWidth; 2] = [16, 24]

// Garbage is at least this many times as far from the signal as a calm change goes.
const far = 8

// Within the signal's own range, only this many samples in a row can be garbage. More could be a
// visit to another level.
const max_burst = 4

// Values are told apart by this many slots, each as wide as a calm change.
const slot_count = 1024
type Slots = [Bool; slot_count]

// A block is garbled if it has this many garbage values, and one more for every
// `samples_per_extra_value`. That's 32 in a full block, or a little under 1% of it.
const min_values = 16
const samples_per_extra_value = 256

// Loud noise rests by chance, which doesn't show its range. So it's taken to have no rests unless
// more than one sample in this many is one.
const samples_per_chance_rest = 256

// The price is the square of the count of garbage values, over this. A full block that's only just
// garbled is then charged 16 bits, or about as much again as a step costs, and the price reaches
// its limit at 256 values.
const price_divisor = 64

// This leaves a few steps in a block at most, and is well within what the search's keys can hold.
const max_price = 1024

pub type Price = Int where 0 <= it <= max_price

// The bits that the search adds to its price for a step.
//
// Garbage makes a stretch look ever louder to the search, so it keeps starting new ones. Pruning
// would then join hundreds of them in turn, and count the whole of the longer one each time. So the
// more garbage there is, the more a step has to save.
pub fn price(block: Block) -> Price {
  values = count(block)
  min(values * values / price_divisor, max_price)
}

// Counts a block's different garbage values, or returns 0 if they're too few to matter.
fn count(block: Block) -> SampleCount {
  claim never panics
  claim terminates

  least = min_values + block.size / samples_per_extra_value
  for width in calm_widths {
    // A closer look is slow. Few blocks have enough tall changes, into garbage and out of it, and
    // enough different values, to need one.
    if count_changes(block, u32(far) << width) < 2 * least { break }
    if count_slots(block, width) < least { continue }
    var is_taken = [false; slot_count]
    range = resting_range(block, width, edit is_taken) else continue
    found = count_strays(block, width, range, edit is_taken)
    if found >= least { return found }
  }

  0
}

simd fn count_changes(block: Block, least: u32) -> u32 {
  simd512.enable()
  var total: u32 = 0
  for at in 0..block.size { total = total +% u32(change(block, at) >= least) }
  total
}

simd fn count_slots(block: Block, width: CalmWidth) -> Int {
  var is_taken = [false; slot_count]
  for sample in block.samples() { is_taken[slot(sample, width)] = true }
  is_taken.count(one => one)
}

// The lowest and the highest of the samples at which a signal rests.
data RestingRange { low: i32, high: i32 }

// The signal rests where it's calm three times in a row, which garbage hardly ever is. This takes
// the slots of those samples, and returns none if there are too few to go by.
fn resting_range(block: Block, width: CalmWidth, edit is_taken: Slots) -> RestingRange? {
  calm = u32(1) << width
  var low = i32.max_value(), high = i32.min_value(), rests = 0, calm_run = 0
  for at, sample in block.samples() {
    calm_run = if change(block, at) < calm { calm_run + 1 } else { 0 }
    if calm_run < 3 { continue }
    (low, high, rests) = (min(low, sample), max(high, sample), rests + 1)
    is_taken[slot(sample, width)] = true
  }

  if rests <= block.size / samples_per_chance_rest { return none }
  RestingRange { low, high }
}

// Counts the samples that stray far from where the signal rests. Each takes its slot, so a value
// that's been seen before isn't counted.
fn count_strays(
  block: Block,
  width: CalmWidth,
  range: RestingRange,
  edit is_taken: Slots,
) -> SampleCount {
  calm = u32(1) << width
  RestingRange { low, high } = range

  // A jump may overshoot that range by as much again. This is folded, as the distances are.
  middle = i32((Int(low) + Int(high)) / 2)
  reach = 3 * (Int(high) - Int(low)) + far * Int(calm)

  var found = 0, start: SampleCount = 0
  for next in 0..block.size {
    invariant 0 <= found <= start <= next

    // The samples from `start` up to `end` lie between two calm changes.
    if change(block, next) >= calm { continue }
    (end, origin) = (max(next - 1, start), block.before(start))
    comes_back = end - start <= max_burst and rice.fold(block.before(next), origin) < calm
    for at in start..end {
      sample = block.before(at + 1)
      is_garbage = rice.fold(sample, middle) > reach
        or (comes_back and rice.fold(sample, origin) >= far * calm)
      if is_garbage {
        found += Int(not replace(edit is_taken[slot(sample, width)], true))
      }
    }

    start = next + 1
  }

  found
}

inline fn slot(sample: i32, width: CalmWidth) -> Int { Int(u32.wrap(sample) >> width) % slot_count }

inline fn change(block: Block, at: Int) -> u32 { rice.fold(block.before(at + 1), block.before(at)) }
