// Removes each step that doesn't save more bits than it costs, by an exact count.

part proofs/pruning

import cpu/simd512
import ./block { Block }
import ./fitting
import ./layout
import ./levels { Level }
import ./screening
import ./steps { Codebook, Stretch }
import ./tariff { Priced, Tariff }

// Fitting seldom improves on `between` by more than this many bits, and a quarter for each sample.
pub const fitting_gain = 4

// A stretch's size doesn't depend on its neighbors, so joining some can only change the worth of
// the steps near them. One pass with a stack therefore leaves no step that should go.
pub simd fn prune(block: Block, prices: Tariff, edit stretches: List<Priced>) {
  spec codebook = prices.codebook
  proved require tariff.cover(stretches, block.size), tariff.are_exact(stretches, block, codebook)
  claim tariff.cover(stretches, block.size), tariff.are_exact(stretches, block, codebook)
  claim tariff.steps_pay(stretches, block, codebook)
  claim stretches.size <= (old stretches).size
  claim never panics
  claim terminates

  simd512.enable()
  doubts = screening.screen(block, prices, stretches)

  // The stack is the first `kept` items. The screening only knows the stretches as they came, so
  // it's no guide near one that has been joined.
  var kept: Size = 0, at: Size = 0, intact_count = 0
  while at < stretches.size {
    invariant kept <= at <= stretches.size, stretches[at..] == (old stretches)[at..]
    invariant is_stack(stretches[..kept], block, codebook, end_before(old stretches, at))
    decreases stretches.size - at
    invariant 0 <= intact_count <= at,
      are_intact(stretches[..kept], old stretches, at, intact_count)

    if intact_count >= 2 {
      cleared_count = min(doubts.next(at), stretches.size) - at
      spec stack = stretches[..kept]
      if kept < at { stretches.copy_items(at, kept, cleared_count) }
      prove stretches[..kept + cleared_count] == stack + (old stretches)[at..at + cleared_count]
      proof stack_takes_run(stack, block, codebook, old stretches, at, at + cleared_count)
      (kept, at) = (kept + cleared_count, at + cleared_count)
      if at == stretches.size { break }
    }

    var right = copy stretches[at]
    intact_count += 1
    loop {
      invariant kept <= at,
        right.is_exact(block, codebook),
        right.stretch.end == stretches[at].stretch.end
      invariant is_stack(stretches[..kept], block, codebook, right.stretch.start)
      invariant intact_count == 0
        or (right == (old stretches)[at]
          and 0 < intact_count <= at + 1
          and are_intact(stretches[..kept], old stretches, at, intact_count - 1))

      if (intact_count < 2 or doubts.has_pair(at))
          and kept >= 1
          and join(block, prices, stretches[kept - 1], right) is some(joined) {
        (right, kept) = (joined, kept - 1)
      } else if (intact_count < 3 or doubts.has_triple(at))
          and kept >= 2
          and bridge(block, prices, stretches[kept - 2], stretches[kept - 1], right)
            is some(joined) {
        (right, kept) = (joined, kept - 2)
      } else {
        prove pays_on(stretches[..kept], right, block, codebook)
        break
      }

      intact_count = 0
    }

    spec below = stretches[..kept]
    stretches[kept] = right
    prove stretches[..kept + 1] == below + [right]
    proof stack_takes_one(below, block, codebook, right)
    (kept, at) = (kept + 1, at + 1)
  }

  stretches.truncate(kept)
}

// Returns one stretch that's no larger than the two, if one of theirs or a level between will do.
inline fn join(block: Block, prices: Tariff, left: Priced, right: Priced) -> Priced? {
  proved require left.stretch.end == right.stretch.start
  claim if result is some(joined) { is_join(joined, left, right, block, prices.codebook) }
  claim result is not none
    or layout.pays(block, prices.codebook, left.stretch, right.stretch, left.bits + right.bits)

  guess = between(left.stretch, right.stretch)
  choices = [left.stretch.as_level(), right.stretch.as_level(), guess.as_level()]
  leftovers = prices.leftover_bits(block, guess.start, guess.end, choices)

  // Most steps are worth far more than fitting could win back, and fitting is slow.
  apart_bits = left.bits + right.bits
  close_bits = apart_bits + fitting_gain + guess.size() / 4
  least_header = prices.least_header_bits(guess.size())
  is_side_far = least_header + min(leftovers[0], leftovers[1]) > apart_bits
  if is_side_far & (least_header + leftovers[2] > close_bits) { return none }

  var middle = prices.priced(block, guess, leftovers[2])
  if middle.bits <= close_bits { middle = fitting.improve(block, prices, middle) }

  side = run_on(block, prices, left.stretch, right.stretch, leftovers[0], leftovers[1])
  best = if side.bits <= middle.bits { side } else { middle }
  if best.bits <= apart_bits { best } else { none }
}

// The steps into and out of a spike can each need the other, and still not pay as a pair.
inline fn bridge(
  block: Block,
  prices: Tariff,
  left: Priced,
  blip: Priced,
  right: Priced,
) -> Priced? {
  proved require left.stretch.end < right.stretch.start
  claim if result is some(joined) { is_join(joined, left, right, block, prices.codebook) }
  claim result is not none
    or layout.pays(
      block,
      prices.codebook,
      left.stretch,
      right.stretch,
      left.bits + blip.bits + right.bits,
    )

  (start, end) = (left.stretch.start, right.stretch.end)
  leftovers =
    prices.leftover_bits(block, start, end, [left.stretch.as_level(), right.stretch.as_level()])
  apart_bits = left.bits + blip.bits + right.bits
  if prices.least_header_bits(end - start) + min(leftovers[0], leftovers[1]) > apart_bits {
    return none
  }

  side = run_on(block, prices, left.stretch, right.stretch, leftovers[0], leftovers[1])
  if side.bits <= apart_bits { side } else { none }
}

// Lets the first or the last of some stretches cover them all, whichever takes fewer bits.
inline fn run_on(
  block: Block,
  prices: Tariff,
  first: Stretch,
  last: Stretch,
  first_leftovers: Int,
  last_leftovers: Int,
) -> Priced {
  forward = prices.priced(block, Stretch { ..first, end: last.end }, first_leftovers)
  backward = prices.priced(block, Stretch { ..last, start: first.start }, last_leftovers)
  if forward.bits <= backward.bits { forward } else { backward }
}

// Guesses the level and the shift of two stretches taken as one.
inline fn between(left: Stretch, right: Stretch) -> Stretch {
  proved require left.end == right.start
  claim result.start == left.start, result.end == right.end
  claim never panics

  size = left.size() + right.size()
  height = Int(right.level) - Int(left.level)
  rise = height * right.size() / size
  proof rise_is_between(height, left.size(), right.size())

  // The two levels' distances from their mean add to the noise.
  mean_distance = 2 * rise.abs() * left.size() / size
  shift = max(max(left.shift, right.shift), Int(mean_distance).bit_width() - 1)
  Stretch { start: left.start, end: right.end, level: i32(Int(left.level) + rise), shift }
}
