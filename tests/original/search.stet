// Divides a block into level stretches, by pruned dynamic programming.
//
// The cheapest way to code the first n samples ends with a stretch that starts somewhere, so it
// costs as much as the cheapest way up to that start, a step, and that stretch's leftovers. Trying
// every start would take quadratic time. The search keeps just one vector of starts, and at each
// sample the one that has fallen furthest behind makes way for a new one.
//
// Costs are in bits, but they're estimates: each sample is charged for a Rice code around the level
// and noise that its stretch has shown so far, allowing for the settling curve. The planner counts
// the exact bits afterward.

import ./block { Block }
import ./frames { SampleCount, max_samples }
import ./noise { Noise }
import ./rice { escape_quotient }
import ./settling { Curve, max_taps }

// Twice as many would save about 0.2% on steps that are as faint as the noise, and nothing on
// others.
const lanes = 8

// A key holds a candidate's cost above its start, so one comparison finds both for the cheapest.
// Costs are measured from the cheapest. A sample adds under 50 bits and the dearest candidate is
// always dropped, so they stay far below the 8,192 bits that a key can hold.
const start_width = 12
const start_mask: i32 = (1 << start_width) - 1
const ticks_per_bit: F32 = 64.0
const unused_key = 1 << 30

// A new stretch is taken to have the noise ahead of it, as if it had shown that for this many
// samples.
const noise_prior_weight: F32 = 8.0

// The best Rice divisor for some numbers is ln 2 times their mean.
const divisor_per_number: F32 = 0.693

// What an escape takes, on average, besides the logarithm of its number.
const escape_bits = F32(escape_quotient + rice.shift_width) - 0.5

pub data Span { start: SampleCount, end: SampleCount, level: i32 } where start < end

// The stretches that might be the last one in the cheapest division, with one in each lane.
type Candidates {
  keys: [i32; lanes],
  origins: [i32; lanes] = [0; lanes],  // The sample before the stretch.
  jumps: [F32; lanes] = [0.0; lanes],  // From the origin to the level, which a float couldn't hold.
  weights: [F32; lanes] = [1.0; lanes],  // How many settled samples the jump's estimate is worth.
  ages: [u32; lanes] = [0; lanes],  // How many samples it has had after its first.
  divisors: [F32; lanes] = [1.0; lanes],  // The Rice divisor for its noise, not rounded.
}

// What a stretch begins with, and what the settling curve means for it at each age.
type Outlook {
  opening_cost: i32 = 0,
  divisor: F32 = 1.0,
  first_gain: F32,

  // The part of the jump that a sample should show. The last item stands for every later age.
  gains: [F32; max_taps] = [1.0; max_taps],

  // What to multiply an error by for the number that would be coded. Folding doubles it, but a
  // young stretch's level will still move toward the sample, so part of the error won't be paid
  // for.
  scales: [F32; max_taps] = [2.0; max_taps],
}

fn Outlook.new(curve: Curve) -> Outlook {
  // A first sample that shows next to none of the jump still has to give an estimate of it.
  first_gain = max(curve.gain(0), 1.0 / 256.0)
  var outlook = Outlook { first_gain }, weight = first_gain * first_gain
  for age in 0..max_taps - 1 {
    gain = curve.gain(age + 1)
    outlook.gains[age] = gain
    outlook.scales[age] = 2.0 * (weight / (weight + gain * gain)).sqrt()
    weight += gain * gain
  }

  outlook
}

// Charges each candidate for the sample at a position and lets it learn from that sample, apart
// from the dearest, whose lane goes to a stretch that starts there.
inline fn Candidates.advance(
  edit self,
  block: Block,
  at: SampleCount,
  outlook: Outlook,
  best: [i32; lanes],
) {
  (origin, sample) = (block.before(at), block.row(at)[0])
  worst = across_lanes(@keys, (a, b) => max(a, b))
  for lane in 0..lanes {
    stage = Int(min(@ages[lane], max_taps - 1))
    (gain, divisor) = (outlook.gains[stage], @divisors[lane])
    error = F32(sample -% @origins[lane]) - gain * @jumps[lane]
    number = error.abs() * outlook.scales[stage]
    spike_size = F32(escape_quotient) * divisor
    is_spike = number >= spike_size
    bits = if is_spike {
      escape_bits + rough_log2(number)
    } else {
      number / divisor + (0.5 + log2(divisor))
    }

    key = @keys[lane] -% (best[lane] & ~start_mask) +% to_key(bits)

    // A spike leaves the level alone, and has a limited effect on the noise.
    weight = @weights[lane] + gain * gain
    jump = @jumps[lane] + if is_spike { 0.0 } else { error * (gain / weight) }
    suited = divisor_per_number * if is_spike { spike_size } else { number }
    share = 1.0 / (F32(i32.wrap(@ages[lane])) + noise_prior_weight)
    learned = divisor + (suited - divisor) * share

    is_new = @keys[lane] == worst[lane]
    @keys[lane] = if is_new { outlook.opening_cost | i32(at) } else { key }
    @origins[lane] = if is_new { origin } else { @origins[lane] }
    @jumps[lane] = if is_new { F32(sample -% origin) * (1.0 / outlook.first_gain) } else { jump }
    @weights[lane] = if is_new { outlook.first_gain * outlook.first_gain } else { weight }
    @ages[lane] = if is_new { 0 } else { @ages[lane] +% 1 }
    @divisors[lane] = if is_new { outlook.divisor } else if learned > 1.0 { learned } else { 1.0 }
  }
}

// Combines all the lanes, and leaves the answer in each. The search waits for this at every sample,
// and a trip through a scalar register would double the wait.
inline fn across_lanes(row: [i32; lanes], combine: fn(i32, i32) -> i32) -> [i32; lanes] {
  var halves = row, quarters = row, all = row
  for lane in 0..lanes { halves[lane] = combine(row[lane], row[lane ^ 4]) }
  for lane in 0..lanes { quarters[lane] = combine(halves[lane], halves[lane ^ 2]) }
  for lane in 0..lanes { all[lane] = combine(quarters[lane], quarters[lane ^ 1]) }
  all
}

// Returns stretches that cover the block. `step_bits` is the price of each.
pub simd fn divide(block: Block, curve: Curve, estimate: Noise, step_bits: Int) -> List<Span> {
  // For each sample, the start and the jump of the last stretch in the best division up to it.
  var starts = [u16(0); max_samples], jumps = [F32(0); max_samples]

  var outlook = Outlook.new(curve)
  var live = Candidates { keys: [0; lanes] }
  for lane in 0..lanes { live.keys[lane] = i32(unused_key + lane) }

  var best = [i32(0); lanes]
  for index, divisor in estimate.ahead {
    outlook.divisor = divisor
    outlook.opening_cost = to_key(F32(step_bits) + 0.5 + log2(divisor))
    start = index * noise.part_size
    for at in start..min(start + noise.part_size, block.size) {
      live.advance(block, at, outlook, best)
      best = across_lanes(live.keys, (a, b) => min(a, b))

      var jump: u32 = 0
      for lane in 0..lanes {
        jump |= if live.keys[lane] == best[lane] { live.jumps[lane].bits() } else { 0 }
      }

      starts[at] = u16(best[0] & start_mask)
      jumps[at] = F32.from_bits(jump)
    }
  }

  trace_back(block, starts, jumps)
}

fn trace_back(block: Block, starts: [u16], jumps: [F32]) -> List<Span> {
  var spans = List<Span>(), end: SampleCount = block.size
  while end > 0 {
    var start: SampleCount = starts[end - 1]
    var level = block.before(start) +% i32.wrap(jumps[end - 1].round().to_int_clamped())

    // The search can't tell the 32-bit limits apart, since they wrap around to be 1 apart.
    middle = block.samples()[(start + end) / 2]
    if end - start >= 16 and (middle == i32.min_value() or middle == i32.max_value()) {
      level = middle
      if last_crossing(block.samples()[start..end]) is some(at) {
        start += at
        level = block.samples()[start]
      }
    }

    spans.push(Span { start, end, level })
    end = start
  }

  spans.reverse()
  spans
}

// The last place that has 16 samples at one limit before it, and 16 at the other after it.
fn last_crossing(samples: [i32]) -> Int? {
  (top, bottom) = ([i32.max_value(); 16], [i32.min_value(); 16])
  for at in reverse 16..samples.size - 15 {
    (left, right) = (samples[at - 16..at], samples[at..at + 16])
    if (left == top and right == bottom) or (left == bottom and right == top) { return at }
  }

  none
}

// Adding 2^23 leaves a float's whole part in its low bits.
inline fn to_key(bits: F32) -> i32 {
  i32.wrap((bits * ticks_per_bit + F32(1 << 23)).bits() <<% start_width)
}

// Reads a float's exponent and fraction as one number, which is within 0.09 of its logarithm.
inline fn rough_log2(x: F32) -> F32 { F32(i32.wrap(x.bits())) / F32(1 << 23) - 127.0 }

// Is within 0.01. Over a long stretch, the rough one's error adds up to the price of a false step.
inline fn log2(x: F32) -> F32 {
  rough = rough_log2(x)
  fraction = rough - rough.floor()
  rough + 0.346 * fraction * (1.0 - fraction)
}
