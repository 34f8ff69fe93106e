// Divides a block into level stretches, by pruned dynamic programming.
//
// The cheapest way to code the first n samples ends with a stretch that starts somewhere, so it
// costs as much as the cheapest way up to that start, a step, and that stretch's leftovers. Trying
// every start would take quadratic time. The search keeps just one vector of starts, and at each
// sample the one that has fallen furthest behind makes way for a new one.
//
// Costs are in bits, but they're estimates: each sample is charged for a Rice code around the level
// and noise that its stretch has shown so far, allowing for the settling curve. The planner counts
// the exact bits afterward.
//
// A second search starts afresh at the middle of the block, in the other half of a wide vector. A
// step wipes out what a search remembers, so soon after the next one the first search usually has
// just the candidates and costs that the second had there. The rest of its work is then already
// done. If that never happens it carries on alone, so the answer is always that of one search.

import cpu/simd512
import ./block { Block }
import ./frames { SampleCount, max_samples }
import ./noise { Noise, part_size }
import ./rice { escape_quotient }
import ./settling { Curve, max_taps }

// Twice as many would save about 0.2% on steps that are as faint as the noise, and nothing on
// others.
const lanes = 8

// A key holds a candidate's cost above its start, so one comparison finds both for the cheapest.
// After each part, costs are measured from the cheapest. A sample adds under 50 bits and the
// dearest candidate is always dropped, so they stay far below the 8,192 bits that a key can hold.
const start_width = 12
const start_mask: i32 = (1 << start_width) - 1
const ticks_per_bit: F32 = 64.0
const unused_key = 1 << 30

// A new stretch is taken to have the noise ahead of it, as if it had shown that for this many
// samples.
const noise_prior_weight: u32 = 8

// The best Rice divisor for some numbers is ln 2 times their mean.
const divisor_per_number: F32 = 0.693

// What an escape takes, on average, besides the logarithm of its number.
const escape_bits = F32(escape_quotient + rice.shift_width) - 0.5

pub data Span { start: SampleCount, end: SampleCount, level: i32 } where start < end

const max_parts = max_samples / part_size

type Part = Int where 0 <= it < max_parts

// For each sample, the start and the jump of the last stretch in the best division up to it.
type Trail {
  keys: [u16; max_samples] = [0; max_samples],  // Their low bits, which have the start.
  jumps: [F32; max_samples] = [0.0; max_samples],
}

// The stretches that might be the last one in the cheapest division, with one in each lane. With
// twice as many lanes, the even ones are the first search's and the odd ones the second's.
type Candidates<n> {
  keys: [i32; n],
  origins: [i32; n],   // The sample before the stretch.
  jumps: [F32; n],     // From the origin to the level, which a float couldn't hold.
  weights: [F32; n],   // How many settled samples the jump's estimate is worth.
  counts: [u32; n],    // How many samples the divisor's estimate is worth.
  divisors: [u32; n],  // The bits of a float, which is the Rice divisor for its noise.
}

inline fn Candidates.new() -> Candidates<n> {
  var keys = [i32(0); n]
  for lane in 0..n { keys[lane] = i32(unused_key + lane) }
  Candidates {
    keys,
    origins: [0; n],
    jumps: [0.0; n],
    weights: [1.0; n],
    counts: [noise_prior_weight; n],
    divisors: [F32(1).bits(); n],
  }
}

inline fn of_search<T: Plain + Copy>(row: [T; 2 * lanes], search: Int) -> [T; lanes] {
  var own = [row[0]; lanes]
  for lane in 0..lanes { own[lane] = row[2 * lane + search] }
  own
}

inline fn first_search(both: Candidates<16>) -> Candidates<8> {
  Candidates {
    keys: of_search(both.keys, 0),
    origins: of_search(both.origins, 0),
    jumps: of_search(both.jumps, 0),
    weights: of_search(both.weights, 0),
    counts: of_search(both.counts, 0),
    divisors: of_search(both.divisors, 0),
  }
}

// What a stretch begins with, and what the settling curve means for it at each age.
type Outlook {
  opening_costs: [i32; max_parts] = [0; max_parts],
  divisors: [u32; max_parts] = [0; max_parts],
  first_gain: F32,

  // The part of the jump that a sample should show. The last item stands for every later age.
  gains: [F32; max_taps] = [1.0; max_taps],

  // What to multiply an error by for the number that would be coded. Folding doubles it, but a
  // young stretch's level will still move toward the sample, so part of the error won't be paid
  // for.
  scales: [F32; max_taps] = [2.0; max_taps],
}

inline fn Outlook.new(curve: Curve, estimate: Noise, step_bits: Int) -> Outlook {
  // A first sample that shows next to none of the jump still has to give an estimate of it.
  first_gain = max(curve.gain(0), 1.0 / 256.0)
  var outlook = Outlook { first_gain }, weight = first_gain * first_gain
  for age in 0..max_taps - 1 {
    gain = curve.gain(age + 1)
    outlook.gains[age] = gain
    outlook.scales[age] = 2.0 * (weight / (weight + gain * gain)).sqrt()
    weight += gain * gain
  }

  for part, divisor in estimate.ahead {
    outlook.opening_costs[part] = to_key(F32(step_bits) + 0.5 + log2(divisor.bits()))
    outlook.divisors[part] = divisor.bits()
  }

  outlook
}

// Puts two parts' values for each sample side by side, as the lanes of two searches are.
inline fn paired<T: Plain + Copy>(rows: [[T; part_size]; 2]) -> [T; 2 * part_size] {
  var pairs = [rows[0][0]; 2 * part_size]
  for at in 0..2 * part_size { pairs[at] = rows[at & 1][at >> 1] }
  pairs
}

// Takes each search through its part. For each sample, it charges the candidates and lets them
// learn from it, apart from the dearest, whose lane goes to a stretch that starts there.
inline fn Candidates.advance(
  edit self,
  block: Block,
  parts: [Part; 2],
  size: Size,
  outlook: Outlook,
  edit trail: Trail,
) {
  require size <= part_size

  searches = n / lanes
  var samples = [[i32(0); part_size]; 2], costs = [[i32(0); part_size]; 2]
  var first_jumps = [[F32(0); part_size]; 2]
  for search in 0..2 {
    start = parts[search] * part_size
    opening_cost = outlook.opening_costs[parts[search]] | i32(start)
    for at in 0..part_size {
      samples[search][at] = block.before(start + at + 1)
      jump = samples[search][at] -% block.before(start + at)
      first_jumps[search][at] = F32(jump) * (1.0 / outlook.first_gain)
      costs[search][at] = opening_cost +% i32(at) -% start_mask
    }
  }

  (sample_pairs, cost_pairs, jump_pairs) = (paired(samples), paired(costs), paired(first_jumps))
  befores = [block.before(parts[0] * part_size), block.before(parts[1] * part_size)]
  divisors = [outlook.divisors[parts[0]], outlook.divisors[parts[1]]]
  var before = [i32(0); n], opening_divisors = [u32(0); n], best = [i32(0); n]
  var gains = [F32(0); n], scales = [F32(0); n]
  for lane in 0..n {
    (before[lane], opening_divisors[lane]) = (befores[lane % searches], divisors[lane % searches])
    (gains[lane], scales[lane]) = (outlook.gains[lane % max_taps], outlook.scales[lane % max_taps])
  }

  for at in 0..size {
    worst = across_lanes(@keys, (a, b) => max(a, b))
    for lane in 0..n {
      pair_at = 2 * at + lane % searches
      sample = sample_pairs[pair_at]
      stage = Int(min(@counts[lane], noise_prior_weight + max_taps - 1)) % n
      (gain, divisor) = (gains[stage], F32.from_bits(@divisors[lane]))

      // The slow operations come first, so that the rest needn't wait for them.
      share = 1.0 / F32(i32.wrap(@counts[lane]))
      shortest_code = 0.5 + log2(@divisors[lane])
      error = F32(sample -% @origins[lane]) - gain * @jumps[lane]
      number = error.abs() * scales[stage]
      weight = @weights[lane] + gain * gain
      quotient = number / divisor
      pull = gain / weight

      // A spike leaves the level alone, and has a limited effect on the noise.
      spike_size = F32(escape_quotient) * divisor
      is_spike = number >= spike_size
      suited = divisor_per_number * if number < spike_size { number } else { spike_size }
      learned = divisor + (suited - divisor) * share
      jump = if is_spike { @jumps[lane] } else { @jumps[lane] + error * pull }
      bits = if is_spike {
        escape_bits + rough_log2(bits_from_one(number))
      } else {
        quotient + shortest_code
      }

      is_new = @keys[lane] == worst[lane]
      opening_key = (best[lane] | start_mask) +% cost_pairs[pair_at]
      @origins[lane] = if is_new { before[lane] } else { @origins[lane] }
      @counts[lane] = if is_new { noise_prior_weight } else { @counts[lane] +% 1 }
      @weights[lane] = if is_new { outlook.first_gain * outlook.first_gain } else { weight }
      @jumps[lane] = if is_new { jump_pairs[pair_at] } else { jump }
      @divisors[lane] = if is_new { opening_divisors[lane] } else { bits_from_one(learned) }
      @keys[lane] = if is_new { opening_key } else { @keys[lane] +% to_key(bits) }
      before[lane] = sample
    }

    best = across_lanes(@keys, (a, b) => min(a, b))
    @record(best, [parts[0] * part_size + at, parts[1] * part_size + at], edit trail)
  }

  for lane in 0..n { @keys[lane] = @keys[lane] -% (best[lane] & ~start_mask) }
}

// Notes each search's cheapest candidate, at the position that it has reached.
inline fn Candidates.record(self, best: [i32; n], positions: [Int; 2], edit trail: Trail) {
  // Only these copies are indexed by data, so the candidates can stay in registers.
  var winners: u32 = 0, keys = [i32(0); n], jumps = [F32(0); n]
  for lane in 0..n {
    winners |= if @keys[lane] == best[lane] { u32(1) << lane } else { 0 }
  }

  for lane in 0..n { (keys[lane], jumps[lane]) = (@keys[lane], @jumps[lane]) }
  for search in 0..n / lanes {
    own_lanes: u32 = if n == lanes { 0xff } else { u32(0x5555) << search }
    winner = (winners & own_lanes).trailing_zeros() % n
    trail.keys[positions[search]] = u16.wrap(keys[winner])
    trail.jumps[positions[search]] = jumps[winner]
  }
}

// Combines all of a search's lanes, and leaves the answer in each. The search waits for this at
// every sample, and a trip through a scalar register would double the wait.
inline fn across_lanes<n>(row: [i32; n], combine: fn(i32, i32) -> i32) -> [i32; n] {
  var halves = row, quarters = row, all = row
  for lane in 0..n { halves[lane] = combine(row[lane], row[lane ^ (n / 2)]) }
  for lane in 0..n {
    quarters[lane] = combine(halves[lane], halves[lane ^ (n / 4)])
  }

  for lane in 0..n {
    all[lane] = combine(quarters[lane], quarters[lane ^ (n / 8)])
  }

  all
}

// Returns stretches that cover the block. `step_bits` is the price of each.
pub simd fn divide(block: Block, curve: Curve, estimate: Noise, step_bits: Int) -> List<Span> {
  simd512.enable()
  outlook = Outlook.new(curve, estimate, step_bits)
  part_count = estimate.ahead.size
  middle = part_count / 2

  var trail = Trail {}, both = Candidates<16>.new()
  var second_keys = [[i32(0); lanes]; max_parts / 2]
  paired_count = if middle > 1 { part_count - middle } else { 0 }
  whole_size = min(block.size, part_size)  // A constant would have the loop unrolled, and slower.
  for part in 0..paired_count {
    both.advance(block, [part, middle + part], whole_size, outlook, edit trail)
    second_keys[part] = of_search(both.keys, 1)
  }

  // All else about a candidate follows from its start, so equal keys mean equal searches.
  var live = first_search(both)
  for part in paired_count..part_count {
    size = min(block.size - part * part_size, part_size)
    live.advance(block, [part, part], size, outlook, edit trail)
    if paired_count > 0 and are_same(live.keys, second_keys[part - middle]) { break }
  }

  trace_back(block, trail)
}

// Whether two searches have the same keys, in any lanes.
inline fn are_same(keys: [i32; lanes], others: [i32; lanes]) -> Bool {
  var matches = [u32(0); lanes], total: u32 = 0
  for other in others {
    for lane in 0..lanes { matches[lane] |= u32(keys[lane] == other) }
  }

  for lane in 0..lanes { total = total +% matches[lane] }
  total == lanes
}

inline fn trace_back(block: Block, trail: Trail) -> List<Span> {
  var spans = List<Span>(), end: SampleCount = block.size
  while end > 0 {
    start = Int(trail.keys[end - 1]) & start_mask
    level = block.before(start) +% i32.wrap(trail.jumps[end - 1].round().to_int_clamped())
    spans.push(Span { start, end, level })
    end = start
  }

  spans.reverse()
  spans
}

// Adding 2^23 leaves a float's whole part in its low bits.
inline fn to_key(bits: F32) -> i32 {
  i32.wrap(bits_from_one(bits.mul_add(ticks_per_bit, F32(1 << 23))) <<% start_width)
}

// The bits of a float, or of 1 if it's smaller. That spares `bits` its slow test for a NaN.
inline fn bits_from_one(x: F32) -> u32 {
  (if x > 1.0 { x } else { 1.0 }).bits()
}

// Reads a float's exponent and fraction as one number, which is within 0.09 of its logarithm.
inline fn rough_log2(float_bits: u32) -> F32 {
  F32(i32.wrap(float_bits)).mul_add(1.0 / F32(1 << 23), -127.0)
}

// Is within 0.01. Over a long stretch, the rough one's error adds up to the price of a false step.
inline fn log2(float_bits: u32) -> F32 {
  rough = rough_log2(float_bits)
  fraction = rough - rough.floor()
  rough + 0.346 * fraction * (1.0 - fraction)
}
