import ./block { block_of }
import ./steps { Codebook, Stretch }

fn price_all(block: Block, prices: Tariff, starts: [Int], shift: rice.Shift) -> List<Priced> {
  List.filled_by(starts.size, at => {
    (start, end) = (starts[at], starts.get(at + 1) else block.size)
    prices.price(block, Stretch { start, end, level: block.before(end), shift })
  })
}

test "a step that's cleared does pay, alone and with the one before" (
  first: i32,
  changes: List<(i8, Bool)>,
  scale: rice.Shift,
  shift: rice.Shift,
  codebook: Codebook,
) {
  var samples: List<i32> = [first], starts: List<Int> = [0]
  for (change, is_step) in changes {
    if is_step { starts.push(samples.size) }
    samples.push(samples[samples.size - 1] +% (i32(change) <<% (scale * Int(is_step))))
  }

  block = block_of(samples)
  prices = Tariff.of(codebook)
  stretches = price_all(block, prices, starts, shift)
  doubts = screen(block, prices, stretches)
  for at in 1..stretches.size {
    for from in max(at - 2, 0)..at {
      is_doubtful = if from == at - 1 { doubts.has_pair(at) } else { doubts.has_triple(at) }
      if is_doubtful { continue }
      (left, right) = (stretches[from].stretch, stretches[at].stretch)
      for side in [left, right] {
        joined = prices.price(block, Stretch { ..side, start: left.start, end: right.end })
        expect joined.bits > stretches[from..=at].sum(one => one.bits)
      }
    }
  }
}

test "clear steps are cleared" {
  block = block_of(List.filled_by(400, at => i32(at / 10 * 1000)))
  prices = Tariff.of(Codebook {})
  doubts = screen(block, prices, price_all(block, prices, List.filled_by(40, at => 10 * at), 0))
  for at in 2..40 { expect not doubts.has_pair(at) and not doubts.has_triple(at) }
}
