// Decides how to code a block as steps.

import ./batches { Batches }
import ./block { Block }
import ./frames
import ./layout
import ./learning
import ./levels
import ./noise { Noise }
import ./pruning
import ./recurring
import ./rice { Shift }
import ./rivalry { Gain, Rival }
import ./search
import ./settling { Curve }
import ./steps { Codebook, Plan, Stretch }
import ./tariff { Priced, Tariff }

// A new curve changes where the steps are found, and they then show the curve more clearly. Once
// it's been learned, a block needs no further search.
const max_curves_tried = 2

// A curve shapes the search, whose steps then teach the curve, so a wrong one can keep itself in
// place. Once in this many blocks of about a size, it's compared with one learned from scratch.
// It's a prime, so that each block of a shorter cycle gets a turn.
const relearning_period = 17

// Counts blocks, and comes round to 0 for each one that relearns the curve.
type Beat = Int where 0 <= it < relearning_period

// Blocks are counted apart by the power of two that their size rounds up to. With one count, a
// rhythm of flushes could give every turn to a block that's too short to learn from.
const beat_count = 13

// What a new encoder charges for a step. Prices only change in a block that has steps, so one that
// was too high to find any would never come down. One that's too low is put right by pruning.
const max_step_price = 15

// This leaves a few steps in a block at most, and is well within what the search's keys can hold.
const max_garbage_price = 1024

// Stretches whose lengths call for this shift last 500 samples or more.
const rare_shift = 9

// All that an encoder has learned about its channel. It only steers the choices for later blocks,
// and a decoder needs none of it. So it lasts through a restart point, since learning it all again
// would take longer and find less.
pub type Planner {
  // The codebook of the last block that had steps. The search starts from its curve and its prices.
  latest: Codebook = Codebook {},
  rival: Rival = Rival.new(),
  beats: [Beat; beat_count] = [0; beat_count],
}

pub fn Planner.new() -> Planner { Planner {} }

// Returns a plan for the block that the caller has to use, or none if the best that's found is no
// smaller than `plain_bits`. `previous` is the codebook that the decoder has.
pub fn Planner.plan(edit self, block: Block, previous: Codebook, plain_bits: Size) -> Plan? {
  require block.size > 0
  proved require plain_bits < 1 << 33
  claim if result is some(chosen) {
    chosen.previous == previous
      and chosen.is_exact(block)
      and chosen.steps_pay(block)
      and chosen.bits < plain_bits
  }

  claim never panics
  claim terminates

  estimate = Noise.of(block)
  var best = learned(block, previous, @latest, estimate)
  is_relearning = @count_block(block.size)
  if is_relearning and @latest.curve != (Curve {}) {
    afresh = learned(block, previous, Codebook { ..@latest, curve: Curve {} }, estimate)
    if afresh.bits < best.bits { best = afresh }
  }

  (codebook, stretches) = with_levels(block, previous, best, plain_bits, edit @rival)
  chosen = pruned(block, previous, codebook, stretches)
  if chosen.bits >= plain_bits { return none }
  @latest = chosen.codebook
  chosen
}

// Returns whether it's this block's turn to learn the curve from scratch.
fn Planner.count_block(edit self, size: frames.SampleCount) -> Bool {
  require size > 0

  edit beat = @beats[(size - 1).bit_width()]
  beat = (beat + 1) % relearning_period
  beat == 0
}

// A way to code a block that may still have steps that don't pay. `bits` is its exact size.
data Draft { codebook: Codebook, fitted: Batches, stretches: List<Priced>, bits: Int }

spec fn Draft.is_exact(self, block: Block) -> Bool {
  @fitted.cover(block)
    and @fitted.are_exact(block, @codebook)
    and tariff.cover(@stretches, block.size)
}

// Pruning can change which shifts suit the stretches, and new shifts change what a step is worth.
// So the two take turns, and pruning has the last.
fn pruned(
  block: Block,
  previous: Codebook,
  take first: Codebook,
  take unpruned: List<Priced>,
) -> Plan {
  proved require tariff.cover(unpruned, block.size), tariff.are_exact(unpruned, block, first)
  claim result.previous == previous, result.is_exact(block), result.steps_pay(block)
  claim never panics
  claim terminates

  var codebook = take first, stretches = take unpruned
  loop {
    decreases stretches.size

    count = stretches.size
    pruning.prune(block, Tariff.of(codebook), edit stretches)
    if stretches.size == count { break }
    retuned = tuned(block, codebook, stretches)
    if retuned == codebook { break }
    codebook = retuned
    prices = Tariff.of(codebook)
    spec before = stretches
    for at, edit one in stretches {
      invariant every i in 0..at {
        stretches[i].stretch == before[i].stretch and stretches[i].is_exact(block, codebook)
      }

      invariant stretches[at..] == before[at..]

      one = prices.priced(block, one.stretch, one.leftover_bits)
    }
  }

  chosen = Plan.new(previous, codebook, stretches)
  proof plan_is_as_priced(chosen, stretches, block)
  chosen
}

proof fn plan_is_as_priced(chosen: Plan, stretches: [Priced], block: Block) {
  spec codebook = chosen.codebook

  require chosen.stretches == stretches.map(one => one.stretch)
  require tariff.are_exact(stretches, block, codebook), tariff.steps_pay(stretches, block, codebook)

  claim chosen.steps_pay(block)
  claim stretches.sum(one => one.bits)
    == layout.stretches_fields(block, codebook, chosen.stretches).size

  prove every at, one in stretches {
    layout.stretch_size(block, codebook, chosen.stretches[at]) == one.bits
  }
}

// Drafts a block with the curve of `first`, and then with any better ones that its steps show.
fn learned(block: Block, previous: Codebook, first: Codebook, estimate: Noise) -> Draft {
  require block.size > 0
  proved require estimate.ahead.size == block.size.ceil_div(noise.part_size)
  claim result.is_exact(block), 0 <= result.bits < 1 << 33
  claim never panics
  claim terminates

  var best = draft(block, previous, first, estimate)
  for _ in 0..max_curves_tried {
    curve = learning.better_curve(block, best.codebook.curve, best.stretches) else break
    next = draft(
      block,
      previous,
      Codebook { ..best.codebook, curve, levels: copy first.levels },
      estimate,
    )
    if next.bits >= best.bits { break }
    best = next
  }

  best
}

// Searches for steps with the curve and the prices of `trial`, and fits a level to each stretch.
fn draft(block: Block, previous: Codebook, trial: Codebook, estimate: Noise) -> Draft {
  require block.size > 0
  claim result.is_exact(block)
  proved require estimate.ahead.size == block.size.ceil_div(noise.part_size)
  claim 0 <= result.bits < 1 << 33
  claim never panics
  claim terminates

  shift = estimate.typical.log2().round().to_int_clamped(0, 31)
  untuned = Codebook { ..trial, usual_shift: shift, levels: [] }
  spans = search.divide(
    block,
    untuned.curve,
    estimate,
    step_price(trial) + garbage_price(estimate.garbage_count),
    trial.length_shift >= rare_shift,
  )
  var fitted = Batches.of(block, spans, shift)
  fitted.fit(block, Tariff.of(untuned))

  stretches = fitted.in_order(proof_only(block), proof_only(untuned))
  codebook = tuned(block, untuned, stretches)
  bits = codebook.bits(previous) + fitted.reprice(proof_only(block), Tariff.of(codebook))
  Draft { codebook, fitted, stretches, bits }
}

// Returns the smallest of four codings: with no levels remembered, with the ones that the decoder
// already has, with the ones that recur in this block, or with the rival's, less their credit.
fn with_levels(
  block: Block,
  previous: Codebook,
  unshared: Draft,
  plain_bits: Size,
  edit rival: Rival,
) -> (Codebook, List<Priced>) {
  proved require unshared.is_exact(block), 0 <= unshared.bits < 1 << 33, plain_bits < 1 << 33
  claim tariff.cover(result.1, block.size), tariff.are_exact(result.1, block, result.0)
  claim never panics
  claim terminates

  var best = copy unshared.codebook, fewest = unshared.bits, snapped: Batches? = none
  var gains = [Gain(0); 3]
  found = recurring.find_levels(block, Tariff.of(unshared.codebook), unshared.stretches)
  for at, known in [previous.levels, found, rival.levels] {
    if known.is_empty() or (at > 0 and known == previous.levels) { continue }
    codebook = Codebook { ..unshared.codebook, levels: known }
    var shared = copy unshared.fitted
    bits = codebook.bits(previous) + shared.snap(block, Tariff.of(codebook))
    bits_once_sent = bits - levels.bits(known, codebook.jump_shift)
    gains[at] = min(fewest, plain_bits) - min(bits_once_sent, plain_bits)
    credit = if at == 2 and bits < plain_bits { rival.credit() } else { 0 }
    if bits - credit < fewest { (best, fewest, snapped) = (codebook, bits, shared) }
  }

  if best.levels == previous.levels {
    rival.compare(gains[2], found, gains[1], block.size)
  } else {
    rival = Rival.new()
  }

  chosen = if snapped is some(shared) { shared } else { unshared.fitted }
  (best, chosen.in_order(proof_only(block), proof_only(best)))
}

// About what one more step would cost: the shortest codes for a length and a level. The search
// can't tell which levels are remembered, so it charges halfway between the two kinds. Taking all
// to be remembered would make steps look so cheap that loud noise was cut into single samples.
fn step_price(codebook: Codebook) -> Int {
  var level_bits: Int = codebook.jump_shift
  if not codebook.levels.is_empty() {
    level_bits = (level_bits + levels.index_width(codebook.levels.size)) / 2
  }

  min(codebook.length_shift + level_bits + 3, max_step_price)
}

// Garbage makes a stretch look ever louder to the search, so it keeps starting new ones. Pruning
// would then join hundreds of them in turn, and count the whole of the longer one each time. So the
// more garbage there is, the more a step has to save.
fn garbage_price(count: frames.SampleCount) -> Int { min(count * count / 64, max_garbage_price) }

// Returns the codebook with the shifts that suit these stretches.
simd fn tuned(block: Block, codebook: Codebook, stretches: [Priced]) -> Codebook {
  require stretches.size <= frames.max_samples
  claim result.curve == codebook.curve

  var lengths = List.filled(stretches.size, u32(0)), jumps = copy lengths
  var shifts = List.filled(stretches.size, u8(0))
  for at, Priced { stretch, .. } in stretches {
    lengths[at] = u32(stretch.size() - 1)
    jumps[at] = rice.fold(stretch.level, block.before(stretch.start))
    shifts[at] = u8(stretch.shift)
  }

  (length_shift, jump_shift) = (rice.best_shift(lengths).0, rice.best_shift(jumps).0)
  Codebook { ..codebook, length_shift, jump_shift, usual_shift: median(shifts) }
}

// The smallest shift that at least half of them don't exceed.
inline fn median(shifts: [u8]) -> Shift {
  var found: Shift = 0
  for bit in reverse 0..rice.shift_width {
    trial = found | (1 << bit)
    var below: u16 = 0
    for shift in shifts { below = below +% u16(shift < u8(trial)) }
    if 2 * Int(below) < shifts.size { found = trial }
  }

  found
}
