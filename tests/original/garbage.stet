// Counts the different values of a block's garbage, or gives 0 if they're too few to matter.

import ./block { Block }
import ./rice

pub fn count(block: Block) -> Int {
  changes = List.filled_by(block.size, at => Int(rice.fold(block.before(at + 1), block.before(at))))
  least = 16 + block.size / 256
  for calm in [1 << 16, 1 << 24] {
    found = garbage_slots(block, changes, calm).size
    if found >= least and changes.count(change => change >= 8 * calm) >= 2 * least { return found }
  }

  0
}

fn garbage_slots(block: Block, changes: [Int], calm: Int) -> Set<Int> {
  var rests = List<i32>(), calm_places = List<Int>(), slots = Set<Int>()
  for at, change in changes {
    if change < calm { calm_places.push(at) }
    if at >= 2 and changes[at - 2..=at].all(one => one < calm) { rests.push(block.samples()[at]) }
  }

  if rests.size <= block.size / 256 { return slots }
  (low, high) = (Int(rests.min() else 0), Int(rests.max() else 0))
  rest_slots = Set.of(rests.map(sample => slot(sample, calm)))
  for index, next in calm_places {
    start = if index == 0 { 0 } else { calm_places[index - 1] + 1 }
    if next <= start { continue }
    (origin, between) = (block.before(start), block.samples()[start..next - 1])
    is_burst = between.size <= 4 and rice.fold(block.before(next), origin) < calm
    for sample in between {
      is_outside = rice.fold(sample, i32((low + high) / 2)) > 3 * (high - low) + 8 * calm
      is_garbage = is_outside or (is_burst and rice.fold(sample, origin) >= 8 * calm)
      if is_garbage and not rest_slots.has(slot(sample, calm)) { slots.add(slot(sample, calm)) }
    }
  }

  slots
}

fn slot(sample: i32, calm: Int) -> Int {
  Int(sample).floor_div(calm).floor_mod(min(1024, (1 << 32) / calm))
}
