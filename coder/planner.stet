// Decides how to code a block as steps.

import ./batches { Batches }
import ./block { Block }
import ./frames
import ./garbage
import ./layout
import ./learning
import ./levels
import ./noise { Noise }
import ./pruning
import ./recurring
import ./rice { Shift }
import ./rivalry { Rival }
import ./search
import ./settling { Curve }
import ./sharing { Candidates, Coding }
import ./steps { Codebook, Plan, Stretch }
import ./tariff { Priced, Tariff }

// A new curve changes where the steps are found, and they then show the curve more clearly. Once
// it's been learned, a block needs no further search.
const max_curves_tried = 2

// A curve shapes the search, whose steps then teach the curve, so a wrong one can keep itself in
// place. Once in this many blocks of about a size, it's compared with one learned from scratch.
// It's a prime, so that each block of a shorter cycle gets a turn.
const relearning_period = 17

// Counts blocks, and comes round to 0 for each one that relearns the curve.
type Beat = Int where 0 <= it < relearning_period

// Blocks are counted apart by the power of two that their size rounds up to. With one count, a
// rhythm of flushes could give every turn to a block that's too short to learn from.
const beat_count = 13

// What a new encoder charges for a step. Prices only change in a block that has steps, so one that
// was too high to find any would never come down. One that's too low is put right by pruning.
const max_step_price = 15

// Stretches whose lengths call for this shift last 500 samples or more.
const rare_shift = 9

// All that an encoder has learned about its channel. It only steers the choices for later blocks,
// and a decoder needs none of it. So it lasts through a restart point, since learning it all again
// would take longer and find less.
pub type Planner {
  // The codebook of the last block that had steps. The search starts from its curve and its prices.
  latest: Codebook = Codebook {},
  rival: Rival = Rival.new(),
  beats: [Beat; beat_count] = [0; beat_count],
}

pub fn Planner.new() -> Planner { Planner {} }

// Returns a plan for the block that the caller has to use, or none if the best that's found is no
// smaller than `plain_bits`. `previous` is the codebook that the decoder has.
pub fn Planner.plan(edit self, block: Block, previous: Codebook, plain_bits: Size) -> Plan? {
  require block.size > 0
  proved require plain_bits < 1 << 33
  claim if result is some(chosen) {
    chosen.previous == previous
      and chosen.is_exact(block)
      and chosen.steps_pay(block)
      and chosen.bits < plain_bits
  }

  claim never panics
  claim terminates

  survey = Survey { noise: Noise.of(block), garbage_price: garbage.price(block) }
  var best = learned(block, previous, @latest, survey)
  is_relearning = @count_block(block.size)
  if is_relearning and @latest.curve != (Curve {}) {
    afresh = learned(block, previous, Codebook { ..@latest, curve: Curve {} }, survey)
    if afresh.coding.bits < best.coding.bits { best = afresh }
  }

  found = recurring.find_levels(block, Tariff.of(best.coding.codebook), best.stretches)
  candidates = Candidates.of(block, previous, take best.coding, found, @rival.levels)
  coding = candidates.best(@rival.credit(), plain_bits)
  @rival.update(block, previous, candidates, coding, plain_bits)

  stretches = coding.fitted.in_order(proof_only(block), proof_only(coding.codebook))
  chosen = pruned(block, previous, coding.codebook, stretches)
  if chosen.bits >= plain_bits { return none }
  @latest = chosen.codebook
  chosen
}

// Returns whether it's this block's turn to learn the curve from scratch.
fn Planner.count_block(edit self, size: frames.SampleCount) -> Bool {
  require size > 0

  edit beat = @beats[(size - 1).bit_width()]
  beat = (beat + 1) % relearning_period
  beat == 0
}

// What's measured once in a block, for all its drafts.
data Survey { noise: Noise, garbage_price: garbage.Price }

// A coding with no remembered levels, which may still have steps that don't pay.
data Draft { coding: Coding, stretches: List<Priced> }

spec fn Draft.is_exact(self, block: Block) -> Bool {
  @coding.is_exact(block) and tariff.cover(@stretches, block.size)
}

// Pruning can change which shifts suit the stretches, and new shifts change what a step is worth.
// So the two take turns, and pruning has the last.
fn pruned(
  block: Block,
  previous: Codebook,
  take first: Codebook,
  take unpruned: List<Priced>,
) -> Plan {
  proved require tariff.cover(unpruned, block.size), tariff.are_exact(unpruned, block, first)
  claim result.previous == previous, result.is_exact(block), result.steps_pay(block)
  claim never panics
  claim terminates

  var codebook = take first, stretches = take unpruned
  loop {
    decreases stretches.size

    count = stretches.size
    pruning.prune(block, Tariff.of(codebook), edit stretches)
    if stretches.size == count { break }
    retuned = tuned(block, codebook, stretches)
    if retuned == codebook { break }
    codebook = retuned
    prices = Tariff.of(codebook)
    spec before = stretches
    for at, edit one in stretches {
      invariant every i in 0..at {
        stretches[i].stretch == before[i].stretch and stretches[i].is_exact(block, codebook)
      }

      invariant stretches[at..] == before[at..]

      one = prices.priced(block, one.stretch, one.leftover_bits)
    }
  }

  chosen = Plan.new(previous, codebook, stretches)
  proof plan_is_as_priced(chosen, stretches, block)
  chosen
}

proof fn plan_is_as_priced(chosen: Plan, stretches: [Priced], block: Block) {
  spec codebook = chosen.codebook

  require chosen.stretches == stretches.map(one => one.stretch)
  require tariff.are_exact(stretches, block, codebook), tariff.steps_pay(stretches, block, codebook)

  claim chosen.steps_pay(block)
  claim stretches.sum(one => one.bits)
    == layout.stretches_fields(block, codebook, chosen.stretches).size

  prove every at, one in stretches {
    layout.stretch_size(block, codebook, chosen.stretches[at]) == one.bits
  }
}

// Drafts a block with the curve of `first`, and then with any better ones that its steps show.
fn learned(block: Block, previous: Codebook, first: Codebook, survey: Survey) -> Draft {
  require block.size > 0
  proved require survey.noise.ahead.size == block.size.ceil_div(noise.part_size)
  claim result.is_exact(block)
  claim never panics
  claim terminates

  var best = draft(block, previous, first, survey)
  for _ in 0..max_curves_tried {
    curve = learning.better_curve(block, best.coding.codebook.curve, best.stretches) else break
    next = draft(
      block,
      previous,
      Codebook { ..best.coding.codebook, curve, levels: copy first.levels },
      survey,
    )
    if next.coding.bits >= best.coding.bits { break }
    best = next
  }

  best
}

// Searches for steps with the curve and the prices of `trial`, and fits a level to each stretch.
fn draft(block: Block, previous: Codebook, trial: Codebook, survey: Survey) -> Draft {
  require block.size > 0
  claim result.is_exact(block)
  proved require survey.noise.ahead.size == block.size.ceil_div(noise.part_size)
  claim never panics
  claim terminates

  shift = survey.noise.typical.log2().round().to_int_clamped(0, 31)
  untuned = Codebook { ..trial, usual_shift: shift, levels: [] }
  spans = search.divide(
    block,
    untuned.curve,
    survey.noise,
    step_price(trial) + survey.garbage_price,
    trial.length_shift >= rare_shift,
  )
  var fitted = Batches.of(block, spans, shift)
  fitted.fit(block, Tariff.of(untuned))

  stretches = fitted.in_order(proof_only(block), proof_only(untuned))
  codebook = tuned(block, untuned, stretches)
  bits = codebook.bits(previous) + fitted.reprice(proof_only(block), Tariff.of(codebook))
  Draft { coding: Coding { codebook, fitted, bits }, stretches }
}

// About what one more step would cost: the shortest codes for a length and a level. The search
// can't tell which levels are remembered, so it charges halfway between the two kinds. Taking all
// to be remembered would make steps look so cheap that loud noise was cut into single samples.
fn step_price(codebook: Codebook) -> Int {
  var level_bits: Int = codebook.jump_shift
  if not codebook.levels.is_empty() {
    level_bits = (level_bits + levels.index_width(codebook.levels.size)) / 2
  }

  min(codebook.length_shift + level_bits + 3, max_step_price)
}

// Returns the codebook with the shifts that suit these stretches.
simd fn tuned(block: Block, codebook: Codebook, stretches: [Priced]) -> Codebook {
  require stretches.size <= frames.max_samples
  claim result.curve == codebook.curve

  var lengths = List.filled(stretches.size, u32(0)), jumps = copy lengths
  var shifts = List.filled(stretches.size, u8(0))
  for at, Priced { stretch, .. } in stretches {
    lengths[at] = u32(stretch.size() - 1)
    jumps[at] = rice.fold(stretch.level, block.before(stretch.start))
    shifts[at] = u8(stretch.shift)
  }

  (length_shift, jump_shift) = (rice.best_shift(lengths).0, rice.best_shift(jumps).0)
  Codebook { ..codebook, length_shift, jump_shift, usual_shift: median(shifts) }
}

// The smallest shift that at least half of them don't exceed.
inline fn median(shifts: [u8]) -> Shift {
  var found: Shift = 0
  for bit in reverse 0..rice.shift_width {
    trial = found | (1 << bit)
    var below: u16 = 0
    for shift in shifts { below = below +% u16(shift < u8(trial)) }
    if 2 * Int(below) < shifts.size { found = trial }
  }

  found
}
