// Decides how to code a block as steps.

import ./block { Block }
import ./fitting
import ./garbage
import ./learning
import ./levels
import ./noise { Noise }
import ./pruning
import ./recurring
import ./rice { Shift }
import ./search
import ./settling { Curve }
import ./steps { Codebook, Plan, Stretch }

// A new curve changes where the steps are found, and they then show the curve more clearly. Once
// it's been learned, a block needs no further search.
const max_curves_tried = 2

// A curve shapes the search, whose steps then teach the curve, so a wrong one can keep itself in
// place. Once in this many blocks of about a size, it's compared with one learned from scratch.
// It's a prime, so that each block of a shorter cycle gets a turn.
pub const relearning_period = 17

// What a new encoder charges for a step. Prices only change in a block that has steps, so one that
// was too high to find any would never come down. One that's too low is put right by pruning.
const max_step_price = 15

// Levels that were too dear for a short block to send, and the bits that they'd have saved since.
pub data Rival { levels: levels.Levels = [], savings: Int = 0 }

// `previous` is the codebook of the last block that had steps.
pub fn plan(
  block: Block,
  previous: Codebook,
  plain_bits: Int,
  edit rival: Rival,
  relearns: Bool = false,
) -> Plan {
  require block.size > 0

  estimate = Noise.of(block)
  var best = learned(block, previous, previous.curve, estimate)
  if relearns and previous.curve != (Curve {}) {
    afresh = learned(block, previous, Curve {}, estimate)
    if afresh.bits < best.bits { best = afresh }
  }

  pruned(block, previous, with_levels(block, previous, best, plain_bits, edit rival))
}

// Pruning can change which shifts suit the stretches, and new shifts change what a step is worth.
// So the two take turns, and pruning has the last.
fn pruned(block: Block, previous: Codebook, unpruned: Plan) -> Plan {
  var codebook = copy unpruned.codebook, stretches = copy unpruned.stretches
  loop {
    count = stretches.size
    stretches = pruning.prune(block, codebook, stretches)
    if stretches.size == count { break }
    retuned = tuned(block, codebook, stretches)
    if retuned == codebook { break }
    codebook = retuned
  }

  Plan.new(block, previous, codebook, stretches)
}

// Drafts a block with a first curve, and then with any better ones that its steps show.
fn learned(block: Block, previous: Codebook, first: Curve, estimate: Noise) -> Plan {
  var best = draft(block, previous, Codebook { ..previous, curve: first }, estimate)
  for _ in 0..max_curves_tried {
    curve = learning.better_curve(block, best.codebook.curve, best.stretches) else break
    next = draft(
      block,
      previous,
      Codebook { ..best.codebook, curve, levels: copy previous.levels },
      estimate,
    )
    if next.bits >= best.bits { break }
    best = next
  }

  best
}

// Searches for steps with the curve and the prices of `trial`, and fits a level to each stretch.
fn draft(block: Block, previous: Codebook, trial: Codebook, estimate: Noise) -> Plan {
  shift = estimate.typical.log2().round().to_int_clamped(0, 31)
  codebook = Codebook { ..trial, usual_shift: shift, levels: [] }
  price = step_price(trial) + min(garbage.count(block).pow(2) / 64, 1024)
  stretches = search.divide(block, codebook.curve, estimate, price).map(span => {
    guess = Stretch { start: span.start, end: span.end, level: span.level, shift }
    fitting.fit(block, codebook, guess).stretch
  })

  Plan.new(block, previous, tuned(block, codebook, stretches), stretches)
}

// Returns the smallest of three plans: with no levels remembered, with the ones that the decoder
// already has, or with the ones that recur in this block. The rival's levels are sent instead once
// they'd have saved twice what that costs.
fn with_levels(
  block: Block,
  previous: Codebook,
  take unshared: Plan,
  plain_bits: Int,
  edit rival: Rival,
) -> Plan {
  var best = copy unshared
  found = recurring.find_levels(block, unshared.codebook, unshared.stretches)
  for known in [previous.levels, found] {
    if snapped(block, previous, unshared, known) is some(shared) and shared.bits < best.bits {
      best = shared
    }
  }

  if rival.levels != previous.levels
      and snapped(block, previous, unshared, rival.levels) is some(shared) {
    credit = if shared.bits < plain_bits { rival.savings / 2 } else { 0 }
    if shared.bits < best.bits + credit { best = copy shared }
    rival.savings += gain(shared, best, plain_bits)
  }

  if block.size < 1024
      and found != previous.levels
      and snapped(block, previous, unshared, found) is some(shared)
      and gain(shared, best, plain_bits) > rival.savings {
    rival = Rival { levels: found, savings: gain(shared, best, plain_bits) }
  }

  rival.savings = min(rival.savings, 2048)
  if rival.savings <= 0 or best.codebook.levels != previous.levels { rival = Rival {} }
  best
}

fn snapped(block: Block, previous: Codebook, unshared: Plan, known: levels.Levels) -> Plan? {
  if known.is_empty() { return none }
  codebook = Codebook { ..unshared.codebook, levels: known }
  Plan.new(block, previous, codebook, recurring.snap(block, codebook, unshared.stretches))
}

// The bits that a plan would have saved the block, if its levels hadn't had to be sent.
fn gain(other: Plan, best: Plan, plain_bits: Int) -> Int {
  sending_bits = levels.bits(other.codebook.levels, other.codebook.jump_shift)
  min(best.bits, plain_bits) - min(other.bits - sending_bits, plain_bits)
}

// About what one more step would cost: the shortest codes for a length and a level. The search
// can't tell which levels are remembered, so it charges halfway between the two kinds. Taking all
// to be remembered would make steps look so cheap that loud noise was cut into single samples.
fn step_price(codebook: Codebook) -> Int {
  var level_bits: Int = codebook.jump_shift
  if not codebook.levels.is_empty() {
    level_bits = (level_bits + levels.index_width(codebook.levels.size)) / 2
  }

  min(codebook.length_shift + level_bits + 3, max_step_price)
}

// Returns the codebook with the shifts that suit these stretches.
fn tuned(block: Block, codebook: Codebook, stretches: [Stretch]) -> Codebook {
  (length_shift, _) = rice.best_shift(stretches.map(s => u32(s.size() - 1)))
  (jump_shift, _) = rice.best_shift(stretches.map(s => rice.fold(s.level, block.before(s.start))))
  Codebook { ..codebook, length_shift, jump_shift, usual_shift: median_shift(stretches) }
}

fn median_shift(stretches: [Stretch]) -> Shift {
  var counts = [0; 1 << rice.shift_width], seen = 0
  for stretch in stretches { counts[stretch.shift] += 1 }
  for shift, count in counts {
    seen += count
    if 2 * seen >= stretches.size { return shift }
  }

  panic("the counts add up to the number of stretches")
}
