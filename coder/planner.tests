import ../demo/sensor { Sensor }
import ../tests/signals/awkward { Signal }
import ./block { block_of }

// Plans a block as if the one before it had left this codebook, however large the plan is.
pub fn plan_after(block: Block, previous: Codebook) -> Plan {
  var planner = Planner { latest: previous }
  planner.plan(block, previous, 1 << 20) else panic("no block takes that many bits")
}

// Counts bits by writing them, so that it doesn't rely on the sizes that the planner worked with.
fn written_bits(block: Block, codebook: Codebook, stretches: [Stretch]) -> Int {
  var writer = rice.Writer.new(2000 + 200 * block.size)
  unpriced = stretches.map(stretch => Priced { stretch, leftover_bits: 0, bits: 0 })
  Plan.new(codebook, codebook, unpriced).write(block, edit writer)
  writer.position()
}

// Leaves out each step, and each two in a row, by letting the stretch on either side run on.
fn expect_every_step_pays(block: Block, chosen: Plan) {
  bits = written_bits(block, chosen.codebook, chosen.stretches)
  for step_count in 1..=2 {
    for at in step_count..chosen.stretches.size {
      (first, last) = (chosen.stretches[at - step_count], chosen.stretches[at])
      for side in [first, last] {
        var without = copy chosen.stretches
        without[at] = Stretch { ..side, start: first.start, end: last.end }
        without.remove_range(at - step_count, at)
        expect written_bits(block, chosen.codebook, without) > bits
      }
    }
  }
}

test "leaving out any step of an awkward block makes it larger" {
  block = block_of(each(Signal.all).record(400))
  previous = each(Codebook {}, Codebook { length_shift: 0, jump_shift: 0 })
  expect_every_step_pays(block, plan_after(block, previous))
}

test "leaving out any step of a sensor's block makes it larger" {
  block = block_of(each(sensor.all()).record(700, each(1, 2)))

  // A codebook that makes steps look cheap has the search propose far too many.
  previous = each(Codebook {}, Codebook { length_shift: 0, jump_shift: 0 })
  expect_every_step_pays(block, plan_after(block, previous))
}

test "leaving out any step of any block makes it larger" (
  first: i32,
  rest: List<i32>,
  previous: Codebook,
) {
  block = block_of([first] + rest)
  expect_every_step_pays(block, plan_after(block, previous))
}

// The unpruned search, by exact sizes. It tries every stretch, around its median, at every shift.
fn exhaustive_bits(block: Block, codebook: Codebook) -> Int {
  prices = Tariff.of(codebook)
  var fewest: List<Int> = [written_bits(block, codebook, [])]
  for end in 1..=block.size {
    var best = Int.max_value()
    for start in 0..end {
      level = block.samples()[start..end].sorted()[(end - start) / 2]
      for shift in 0..8 {
        stretch = Stretch { start, end, level, shift }
        best = min(best, fewest[start] + prices.price(block, stretch).bits)
      }
    }

    fewest.push(best)
  }

  fewest[block.size]
}

test "the pruned search comes within 3% of an exhaustive one" {
  source = Sensor { name: "brief", levels: sensor.ladder(100, 1.5, 4.0), mean_dwell: 12.0 }
  var found = 0, fewest = 0
  for seed in 0..6 {
    block = block_of(source.record(100, seed))
    chosen = plan_after(block, Codebook {})
    found += written_bits(block, chosen.codebook, chosen.stretches)
    fewest += exhaustive_bits(block, chosen.codebook)
  }

  expect 100 * found <= 103 * fewest
}
