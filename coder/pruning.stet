// Removes each step that doesn't save more bits than it costs, by an exact count.

import ./block { Block }
import ./fitting { Priced }
import ./steps { Codebook, Stretch }

// A stretch's size doesn't depend on its neighbors, so joining two can only change the worth of the
// steps on either side. One pass with a stack therefore leaves no step that should go.
pub fn prune(block: Block, codebook: Codebook, stretches: [Stretch]) -> List<Stretch> {
  var kept = List<Priced>()
  for stretch in stretches {
    var right = fitting.price(block, codebook, stretch)
    while kept.last() is some(left) {
      joined = join(block, codebook, left.stretch, right.stretch)
      if joined.bits > left.bits + right.bits { break }
      right = joined
      _ = kept.pop()
    }

    kept.push(right)
  }

  kept.map(priced => priced.stretch)
}

// Returns the cheapest of three ways to do without the step between two stretches: the left one
// runs on, the right one starts early, or a level is fitted between them.
fn join(block: Block, codebook: Codebook, left: Stretch, right: Stretch) -> Priced {
  (start, end) = (left.start, right.end)
  level = (Int(left.level) * left.size() + Int(right.level) * right.size()) / (end - start)
  between = Stretch { start, end, level: i32(level), shift: max(left.shift, right.shift) }

  var best = fitting.fit(block, codebook, between)
  for side in [left, right] {
    priced = fitting.price(block, codebook, Stretch { ..side, start, end })
    if priced.bits < best.bits { best = priced }
  }

  best
}
