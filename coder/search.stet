// Divides a block into level stretches, by pruned dynamic programming.
//
// The cheapest way to code the first n samples ends with a stretch that starts somewhere, so it
// costs as much as the cheapest way up to that start, a step, and that stretch's leftovers. Trying
// every start would take quadratic time. The search keeps just one vector of starts, and at each
// sample the one that has fallen furthest behind makes way for a new one.
//
// Costs are in bits, but they're estimates: each sample is charged for a Rice code around the level
// and noise that its stretch has shown so far, allowing for the settling curve. The planner counts
// the exact bits afterward.

import arrays
import ./block { Block }
import ./frames { SampleCount, max_samples }
import ./rice { escape_quotient }
import ./settling { Curve, max_taps }

const lanes = 16

// A key holds a candidate's cost above its start, so one comparison finds both for the cheapest.
// Costs are measured from the cheapest. A sample adds under 50 bits and the dearest candidate is
// always dropped, so they stay far below the 8,192 bits that a key can hold.
const start_width = 12
const start_mask: i32 = (1 << start_width) - 1
const ticks_per_bit: F32 = 64.0
const unused_key = 1 << 30

// A new stretch is taken to have the block's noise, as if it had shown that for this many samples.
const noise_prior_weight: F32 = 6.0

// The best Rice divisor for leftovers, as a multiple of their mean size. That's 2 ln 2.
const divisor_per_error: F32 = 1.386

pub data Span { start: SampleCount, end: SampleCount, level: i32 } where start < end

// A stretch that might be the last one in the cheapest division.
data Candidate {
  key: i32,
  origin: i32,  // The sample before the stretch.
  jump: F32,    // From the origin to the level, which a float couldn't always hold.
  weight: F32,  // How many settled samples the estimate of the level is worth.
  age: u32,
  divisor: F32,  // The Rice divisor that suits its noise, which needn't be a power of two here.
}

// Charges the candidate for one more sample, and then lets it learn from that sample. `gain` is
// the part of the jump that the sample should show.
inline fn Candidate.extended(self, sample: i32, gain: F32) -> Candidate {
  error = F32(sample -% @origin) - gain * @jump
  weight = @weight + gain * gain
  share = 1.0 / weight

  // The final level will have moved toward this sample, so part of the error won't be paid for.
  number = error.abs() * (2.0 * (@weight * share).sqrt())
  quotient = number / @divisor
  is_spike = quotient >= F32(escape_quotient)
  prefix_bits = if is_spike { F32(escape_quotient + rice.shift_width - 1) } else { quotient }
  bits = prefix_bits + 0.5 + log2(if is_spike { number } else { @divisor })

  // A spike leaves the level alone, and has a limited effect on the noise.
  suited = 0.5 * divisor_per_error * if is_spike { F32(escape_quotient) * @divisor } else { number }
  divisor =
    @divisor + (suited - @divisor) * (1.0 / (F32(i32.wrap(@age)) + 1.0 + noise_prior_weight))
  Candidate {
    key: @key +% to_key(bits),
    origin: @origin,
    jump: if is_spike { @jump } else { @jump + error * (gain * share) },
    weight: if is_spike { @weight } else { weight },
    age: @age +% 1,
    divisor: if divisor > 1.0 { divisor } else { 1.0 },
  }
}

// Each field of the candidates is a vector of its own.
type Candidates {
  keys: [i32; lanes],
  origins: [i32; lanes] = [0; lanes],
  jumps: [F32; lanes] = [0.0; lanes],
  weights: [F32; lanes] = [1.0; lanes],
  ages: [u32; lanes] = [1; lanes],
  divisors: [F32; lanes] = [1.0; lanes],
}

// Extends every candidate by a sample, apart from the dearest, whose place goes to the newcomer.
inline fn Candidates.advance(
  edit self,
  sample: i32,
  gains: [F32; max_taps],
  newcomer: Candidate,
  best_cost: i32,
) {
  var worst = i32.min_value()
  for lane in 0..lanes { worst = max(worst, @keys[lane]) }

  for lane in 0..lanes {
    next = Candidate {
      key: @keys[lane] -% best_cost,
      origin: @origins[lane],
      jump: @jumps[lane],
      weight: @weights[lane],
      age: @ages[lane],
      divisor: @divisors[lane],
    }.extended(sample, gains[Int(min(@ages[lane] -% 1, max_taps - 1))])

    is_dropped = @keys[lane] == worst
    @keys[lane] = if is_dropped { newcomer.key } else { next.key }
    @origins[lane] = if is_dropped { newcomer.origin } else { next.origin }
    @jumps[lane] = if is_dropped { newcomer.jump } else { next.jump }
    @weights[lane] = if is_dropped { newcomer.weight } else { next.weight }
    @ages[lane] = if is_dropped { newcomer.age } else { next.age }
    @divisors[lane] = if is_dropped { newcomer.divisor } else { next.divisor }
  }
}

// Returns the key and the jump of the cheapest candidate.
inline fn Candidates.cheapest(self) -> (i32, F32) {
  var best = i32.max_value(), jump: u32 = 0
  for lane in 0..lanes { best = min(best, @keys[lane]) }
  for lane in 0..lanes {
    jump |= if @keys[lane] == best { @jumps[lane].bits() } else { 0 }
  }

  (best, F32.from_bits(jump))
}

// Returns stretches that cover the block. `divisor` suits the block's noise, and `step_bits` is the
// price of each stretch.
pub simd fn divide(block: Block, curve: Curve, divisor: F32, step_bits: Int) -> List<Span> {
  // For each sample, the start and the jump of the last stretch in the best division up to it.
  var starts = [u16(0); max_samples], jumps = [F32(0); max_samples]

  // A first sample that shows next to none of the jump still has to give an estimate of it.
  first_gain = max(curve.gain(0), 1.0 / 256.0)
  later_gains: [F32; max_taps] =
    arrays.filled_by(age => if age + 1 < max_taps { curve.gain(age + 1) } else { 1.0 })

  var live = Candidates { keys: arrays.filled_by(lane => i32(unused_key + lane)) }
  var best_cost: i32 = 0
  opening_cost = to_key(F32(step_bits) + 0.5 + log2(divisor))
  for at, sample in block.samples() {
    origin = block.before(at)
    key = opening_cost | i32(at)
    newcomer = Candidate {
      key,
      origin,
      jump: F32(sample -% origin) * (1.0 / first_gain),
      weight: first_gain * first_gain,
      age: 1,
      divisor,
    }

    live.advance(sample, later_gains, newcomer, best_cost)

    (best, jump) = live.cheapest()
    best_cost = best & ~start_mask
    starts[at] = u16(best & start_mask)
    jumps[at] = jump
  }

  trace_back(block, starts, jumps)
}

fn trace_back(block: Block, starts: [u16], jumps: [F32]) -> List<Span> {
  var spans = List<Span>(), end: SampleCount = block.size
  while end > 0 {
    start = starts[end - 1]
    level = block.before(start) +% i32.wrap(jumps[end - 1].round().to_int_clamped())
    spans.push(Span { start, end, level })
    end = start
  }

  spans.reverse()
  spans
}

// Adding 2^23 leaves a float's whole part in its low bits.
inline fn to_key(bits: F32) -> i32 {
  i32.wrap((bits * ticks_per_bit + F32(1 << 23)).bits() <<% start_width)
}

// Is within 0.01 of the logarithm. A float's bits alone come within 0.09, but over a long stretch
// that error adds up to the price of a false step.
inline fn log2(x: F32) -> F32 {
  rough = F32(i32.wrap(x.bits())) / F32(1 << 23) - 127.0
  fraction = rough - rough.floor()
  rough + 0.346 * fraction * (1.0 - fraction)
}

// Estimates the Rice divisor for the block's noise from the differences between its samples. Each
// round caps them at three times the last round's mean, so that jumps and spikes count for little.
pub simd fn typical_divisor(block: Block) -> F32 {
  require block.size > 0

  var cap = u32.max_value(), total = u64(0)
  for _ in 0..4 {
    total = 0
    for at, sample in block.samples() { total += min(rice.fold(sample, block.before(at)), cap) }
    cap = u32(min(3 * total / u64(block.size) + 1, u64(cap)))
  }

  // Folding doubles a size, and a difference has twice the noise's variance.
  mean_error = F32(total) / F32(block.size) / (2.0 * F32(2).sqrt())
  max(divisor_per_error * mean_error, 1.0)
}
