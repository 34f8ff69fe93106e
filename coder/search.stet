// Divides a block into level stretches, by pruned dynamic programming.
//
// The cheapest way to code the first n samples ends with a stretch that starts somewhere, so it
// costs as much as the cheapest way up to that start, a step, and that stretch's leftovers. Trying
// every start would take quadratic time. The search keeps just one vector of starts, and at each
// sample the one that has fallen furthest behind makes way for a new one.
//
// Costs are in bits, but they're estimates: each sample is charged for a Rice code around the level
// and noise that its stretch has shown so far, allowing for the settling curve. The planner counts
// the exact bits afterward.
//
// One search spends most of its time waiting for its last sample's results, so four run side by
// side, each starting afresh in its own quarter of the block. A step wipes out what a search
// remembers. So soon after one, a search that has run on into the next quarter usually has just the
// candidates and costs that the next search had there, and can take that one's work as its own.
// Until then it carries on alone, so the answer is always that of one search from the start.

import cpu/simd512
import ./block { Block }
import ./frames { SampleCount, max_samples }
import ./noise { Noise, part_size }
import ./rice { escape_quotient }
import ./rows { row_size }
import ./settling { Curve, max_taps }

// Twice as many would save about 0.2% on steps that are as faint as the noise, and nothing on
// others.
const lanes = 8

// A key holds a candidate's cost above its start, so one comparison finds both for the cheapest.
// After each part, costs are measured from the cheapest. A sample adds under 50 bits and the
// dearest candidate is always dropped, so they stay far below the 8,192 bits that a key can hold.
const start_width = 12
const start_mask: i32 = (1 << start_width) - 1
const ticks_per_bit: F32 = 64.0
const unused_key = 1 << 30

// A new stretch is taken to have the noise ahead of it, as if it had shown that for this many
// samples.
const noise_prior_weight: u32 = 8

// The best Rice divisor for some numbers is ln 2 times their mean.
const divisor_per_number: F32 = 0.693

// What an escape takes, on average, besides the logarithm of its number.
const escape_bits = F32(escape_quotient + rice.shift_width) - 0.5

// A signal is pinned once it has stayed at a 32-bit limit for this long. Between briefer stays, a
// step seldom pays.
const min_stay = 16

pub data Span { start: SampleCount, end: SampleCount, level: i32 } where start < end

// Whether the spans, in order, have each of a block's samples just once.
pub spec fn cover(spans: [Span], size: Int) -> Bool {
  0 < spans.size <= size
    and spans[0].start == 0
    and spans[spans.size - 1].end == size
    and (every at in 1..spans.size { spans[at - 1].end == spans[at].start })
    and every span in spans { span.end <= size }
}

const searches = 4

// How many parts a search goes on into the next quarter, at least, before it's left to go alone.
const overlap = 4

const max_parts = max_samples / part_size

type Part = Int where 0 <= it < max_parts

// For each sample of a part, the start and the jump of the last stretch in the best division up to
// it. The start is in the low bits of the key.
data Trail { keys: [u16; part_size] = [0; part_size], jumps: [F32; part_size] = [0.0; part_size] }

// The stretches that might be the last one in the cheapest division, with one in each lane. One
// search has a row of 8. Four searches share two rows of 16, and take the lanes in turn.
type Candidates<n> {
  keys: [i32; n],
  origins: [i32; n],   // The sample before the stretch.
  jumps: [F32; n],     // From the origin to the level, which a float couldn't hold.
  weights: [F32; n],   // How many settled samples the jump's estimate is worth.
  counts: [u32; n],    // How many samples the divisor's estimate is worth.
  divisors: [u32; n],  // The bits of a float, which is the Rice divisor for its noise.
}

type One = Candidates<lanes>
type Half = Candidates<row_size>

// `first` keeps the keys of a search's two rows apart.
inline fn Candidates.new(first: Int) -> Candidates<n> {
  var keys = [i32(0); n]
  for lane in 0..n { keys[lane] = i32(unused_key + first + lane) }
  Candidates {
    keys,
    origins: [0; n],
    jumps: [0.0; n],
    weights: [1.0; n],
    counts: [noise_prior_weight; n],
    divisors: [F32(1).bits(); n],
  }
}

inline fn lanes_of<T: Plain + Copy>(
  search: Int,
  low: [T; row_size],
  high: [T; row_size],
) -> [T; lanes] {
  var own = [low[0]; lanes]
  for at in 0..lanes / 2 {
    (own[at], own[lanes / 2 + at]) = (low[searches * at + search], high[searches * at + search])
  }

  own
}

inline fn one_of(search: Int, low: Half, high: Half) -> One {
  Candidates {
    keys: lanes_of(search, low.keys, high.keys),
    origins: lanes_of(search, low.origins, high.origins),
    jumps: lanes_of(search, low.jumps, high.jumps),
    weights: lanes_of(search, low.weights, high.weights),
    counts: lanes_of(search, low.counts, high.counts),
    divisors: lanes_of(search, low.divisors, high.divisors),
  }
}

// What a stretch begins with, and what the settling curve means for it at each age.
type Outlook {
  opening_costs: [i32; max_parts] = [0; max_parts],
  divisors: [u32; max_parts] = [0; max_parts],
  first_gain: F32,

  // The part of the jump that a sample should show. The last age stands for every later one. The
  // ages are listed twice, so that a count can pick from a row of either width.
  gains: [F32; row_size] = [1.0; row_size],

  // What to multiply an error by for the number that would be coded. Folding doubles it, but a
  // young stretch's level will still move toward the sample, so part of the error won't be paid
  // for.
  scales: [F32; row_size] = [2.0; row_size],
}

inline fn Outlook.new(curve: Curve, estimate: Noise, step_bits: Int) -> Outlook {
  // A first sample that shows next to none of the jump still has to give an estimate of it.
  first_gain = max(curve.gain(0), 1.0 / 256.0)
  var outlook = Outlook { first_gain }, weight = first_gain * first_gain
  for age in 0..max_taps - 1 {
    gain = curve.gain(age + 1)
    scale = 2.0 * (weight / (weight + gain * gain)).sqrt()
    (outlook.gains[age], outlook.gains[max_taps + age]) = (gain, gain)
    (outlook.scales[age], outlook.scales[max_taps + age]) = (scale, scale)
    weight += gain * gain
  }

  for part, divisor in estimate.ahead {
    outlook.opening_costs[part] = to_key(F32(step_bits) + 0.5 + log2(divisor.bits()))
    outlook.divisors[part] = divisor.bits()
  }

  outlook
}

// What each of `n` searches needs for a part. Their items for a sample are side by side, so with
// one search, only the start of each array is used.
type Feed<n> {
  befores: [i32; searches * (part_size + 1)],  // The sample before each, and the last.
  opening_costs: [i32; searches * part_size],  // With the start, and less `start_mask`.
  opening_jumps: [u32; searches * part_size],
  opening_divisors: [u32; n],
}

inline fn Feed.new() -> Feed<n> {
  Feed {
    befores: [0; searches * (part_size + 1)],
    opening_costs: [0; searches * part_size],
    opening_jumps: [0; searches * part_size],
    opening_divisors: [0; n],
  }
}

inline fn Feed.fill(edit self, block: Block, outlook: Outlook, first: Part, spacing: Part) {
  var befores = [[i32(0); part_size]; n]
  var costs = [[i32(0); part_size]; n]
  var jumps = [[u32(0); part_size]; n]
  for search in 0..n {
    part: Part = first + search * spacing
    start = part * part_size
    for at in 0..part_size {
      befores[search][at] = block.before(start + at)
      costs[search][at] = (outlook.opening_costs[part] | i32(start)) +% i32(at) -% start_mask
      jump = block.before(start + at + 1) -% block.before(start + at)
      jumps[search][at] = (F32(jump) * (1.0 / outlook.first_gain)).bits()
    }

    @befores[n * part_size + search] = block.before(start + part_size)
    @opening_divisors[search] = outlook.divisors[part]
  }

  for k in 0..n * part_size { @befores[k] = befores[k % n][k / n] }
  for k in 0..n * part_size { @opening_costs[k] = costs[k % n][k / n] }
  for k in 0..n * part_size { @opening_jumps[k] = jumps[k % n][k / n] }
}

// How a sample compares with each candidate. These are slow to work out, so both rows' are begun
// before either is needed.
type Comparison<n> {
  errors: [F32; n],
  numbers: [F32; n],         // What would be coded.
  weights: [F32; n],         // With the sample's.
  jump_shares: [F32; n],     // How much of the error the jump should take up.
  divisor_shares: [F32; n],  // How far the divisor should move toward one that suits the sample.
  shortest_codes: [F32; n],
}

inline fn Candidates.compare<n, m>(
  self,
  feed: Feed<m>,
  at: Int,
  outlook: Outlook,
) -> Comparison<n> {
  zeros = [F32(0); n]
  var seen = Comparison {
    errors: zeros,
    numbers: zeros,
    weights: zeros,
    jump_shares: zeros,
    divisor_shares: zeros,
    shortest_codes: zeros,
  }

  var gains = [F32(0); n], scales = [F32(0); n]
  for lane in 0..n {
    (gains[lane], scales[lane]) = (outlook.gains[lane], outlook.scales[lane])
  }

  for lane in 0..n {
    stage = Int(min(@counts[lane], noise_prior_weight + max_taps - 1)) % n
    gain = gains[stage]
    seen.divisor_shares[lane] = 1.0 / F32(i32.wrap(@counts[lane]))
    seen.errors[lane] =
      F32(feed.befores[m * (at + 1) + lane % m] -% @origins[lane]) - gain * @jumps[lane]
    seen.weights[lane] = @weights[lane] + gain * gain
    seen.numbers[lane] = seen.errors[lane].abs() * scales[stage]
    seen.jump_shares[lane] = gain / seen.weights[lane]
    seen.shortest_codes[lane] = 0.5 + log2(@divisors[lane])
  }

  seen
}

// Lets each candidate learn from a sample, and returns the bits to charge it. The dearest gives its
// lane to a stretch that starts there.
inline fn Candidates.learn<n, m>(
  edit self,
  seen: Comparison<n>,
  worst: [i32; n],
  feed: Feed<m>,
  at: Int,
  outlook: Outlook,
) -> [F32; n] {
  var bits = [F32(0); n]
  for lane in 0..n {
    (number, divisor) = (seen.numbers[lane], F32.from_bits(@divisors[lane]))
    quotient = number / divisor

    // A spike leaves the level alone, and has a limited effect on the noise.
    spike_size = F32(escape_quotient) * divisor
    is_spike = number >= spike_size
    suited = divisor_per_number * if number < spike_size { number } else { spike_size }
    learned = divisor + (suited - divisor) * seen.divisor_shares[lane]
    moved = @jumps[lane] + seen.errors[lane] * seen.jump_shares[lane]
    jump = if is_spike { @jumps[lane] } else { moved }

    is_new = @keys[lane] == worst[lane]
    @origins[lane] = if is_new { feed.befores[m * at + lane % m] } else { @origins[lane] }
    @counts[lane] = if is_new { noise_prior_weight } else { @counts[lane] +% 1 }
    @weights[lane] = if is_new {
      outlook.first_gain * outlook.first_gain
    } else {
      seen.weights[lane]
    }

    @jumps[lane] = if is_new { F32.from_bits(feed.opening_jumps[m * at + lane % m]) } else { jump }
    @divisors[lane] = if is_new { feed.opening_divisors[lane % m] } else { bits_from_one(learned) }
    bits[lane] = if is_spike {
      escape_bits + rough_log2(bits_from_one(number))
    } else {
      quotient + seen.shortest_codes[lane]
    }
  }

  bits
}

// A new stretch costs as much as the best division before it, and its opening.
inline fn Candidates.charge<n, m>(
  edit self,
  bits: [F32; n],
  best: [i32; n],
  worst: [i32; n],
  feed: Feed<m>,
  at: Int,
) {
  for lane in 0..n {
    opening_key = (best[lane] | start_mask) +% feed.opening_costs[m * at + lane % m]
    @keys[lane] = if @keys[lane] == worst[lane] {
      opening_key
    } else {
      @keys[lane] +% to_key(bits[lane])
    }
  }
}

inline fn Candidates.measure_from(edit self, best: [i32; n]) {
  for lane in 0..n { @keys[lane] = @keys[lane] -% (best[lane] & ~start_mask) }
}

// Returns a bit for each lane, which is set if its candidate is its search's cheapest.
inline fn Candidates.winners(self, best: [i32; n]) -> u32 {
  var bits: u32 = 0
  for lane in 0..n {
    bits |= if @keys[lane] == best[lane] { u32(1) << lane } else { 0 }
  }

  bits
}

// Combines each lane with the one that's `apart` from it.
inline fn paired<n>(row: [i32; n], apart: Int, combine: fn(i32, i32) -> i32) -> [i32; n] {
  var combined = row
  for lane in 0..n { combined[lane] = combine(row[lane], row[lane ^ apart]) }
  combined
}

// These combine all of a search's keys, and leave the answer in each of its lanes. The search waits
// for that at every sample, and a trip through a scalar register would double the wait.
inline fn across_one(one: One, combine: fn(i32, i32) -> i32) -> [i32; lanes] {
  paired(paired(paired(one.keys, 4, combine), 2, combine), 1, combine)
}

inline fn across_four(low: Half, high: Half, combine: fn(i32, i32) -> i32) -> [i32; row_size] {
  var both = [i32(0); row_size]
  for lane in 0..row_size { both[lane] = combine(low.keys[lane], high.keys[lane]) }
  paired(paired(both, 8, combine), 4, combine)
}

// Takes one search through a part.
inline fn advance_one(
  edit one: One,
  feed: Feed<1>,
  size: Size,
  outlook: Outlook,
  edit trail: Trail,
) {
  require size <= part_size

  var best = [i32(0); lanes]
  for at in 0..size {
    worst = across_one(one, (a, b) => max(a, b))
    bits = one.learn(one.compare(feed, at, outlook), worst, feed, at, outlook)
    one.charge(bits, best, worst, feed, at)
    best = across_one(one, (a, b) => min(a, b))

    // Only this copy is indexed by data, so the candidates can stay in registers.
    var jumps = [F32(0); lanes]
    for lane in 0..lanes { jumps[lane] = one.jumps[lane] }
    trail.keys[at] = u16.wrap(best[0])
    trail.jumps[at] = jumps[one.winners(best).trailing_zeros() % lanes]
  }

  one.measure_from(best)
}

// Takes four searches through parts that are `spacing` apart.
inline fn advance_four(
  edit low: Half,
  edit high: Half,
  feed: Feed<searches>,
  first: Part,
  spacing: Part,
  size: Size,
  outlook: Outlook,
  edit trails: [Trail],
) {
  require size <= part_size, first + (searches - 1) * spacing < trails.size

  var best = [i32(0); row_size]
  for at in 0..size {
    worst = across_four(low, high, (a, b) => max(a, b))
    low_seen = low.compare(feed, at, outlook)
    high_seen = high.compare(feed, at, outlook)
    low_bits = low.learn(low_seen, worst, feed, at, outlook)
    high_bits = high.learn(high_seen, worst, feed, at, outlook)
    low.charge(low_bits, best, worst, feed, at)
    high.charge(high_bits, best, worst, feed, at)
    best = across_four(low, high, (a, b) => min(a, b))

    var keys = [i32(0); 2 * row_size], jumps = [F32(0); 2 * row_size]
    for lane in 0..row_size {
      (keys[lane], keys[row_size + lane]) = (low.keys[lane], high.keys[lane])
      (jumps[lane], jumps[row_size + lane]) = (low.jumps[lane], high.jumps[lane])
    }

    winners = low.winners(best) | (high.winners(best) << row_size)
    trails[first].note(at, keys, jumps, winners & 0x1111_1111)
    trails[first + spacing].note(at, keys, jumps, winners & 0x2222_2222)
    trails[first + 2 * spacing].note(at, keys, jumps, winners & 0x4444_4444)
    trails[first + 3 * spacing].note(at, keys, jumps, winners & 0x8888_8888)
  }

  low.measure_from(best)
  high.measure_from(best)
}

inline fn Trail.note(
  edit self,
  at: Int,
  keys: [i32; 2 * row_size],
  jumps: [F32; 2 * row_size],
  winner: u32,
) {
  lane = winner.trailing_zeros() % (2 * row_size)
  (@keys[at], @jumps[at]) = (u16.wrap(keys[lane]), jumps[lane])
}

// Returns stretches that cover the block. `step_bits` is the price of each. `are_steps_rare` is a
// hint that only affects the speed.
pub simd fn divide(
  block: Block,
  curve: Curve,
  estimate: Noise,
  step_bits: Int,
  are_steps_rare: Bool = false,
) -> List<Span> {
  proved require estimate.ahead.size == block.size.ceil_div(part_size)
  claim block.size == 0 or cover(result, block.size)
  claim never panics
  claim terminates

  simd512.enable()
  outlook = Outlook.new(curve, estimate, step_bits)
  part_count = estimate.ahead.size
  spacing = max(part_count - overlap, 0) / searches
  shared_count = if spacing < overlap or are_steps_rare {
    0
  } else {
    part_count - (searches - 1) * spacing
  }

  var trails = List.filled(part_count, Trail {})
  var low = Half.new(0), high = Half.new(row_size), feeds = Feed<searches>.new()
  var keys_after = List<([i32; row_size], [i32; row_size])>()
  keys_after.reserve(shared_count)

  // The last part's samples past the block's end do no harm. With a constant here, the loops would
  // be unrolled, and slower.
  size = min(block.size, part_size)
  for part in 0..shared_count {
    feeds.fill(block, outlook, part, spacing)
    advance_four(edit low, edit high, feeds, part, spacing, size, outlook, edit trails)
    keys_after.push((low.keys, high.keys))
  }

  // Where searches overlap, the earlier one came last, so its trail is the one that was left.
  var one = one_of(0, low, high), feed = Feed<1>.new(), done = shared_count, next = 1
  ends = (copy low, copy high)  // Picking lanes by data would keep `low` and `high` in memory.
  while done < part_count {
    if shared_count > 0 {
      // All else about a candidate follows from its start, so equal keys mean equal searches.
      if done >= next * spacing + shared_count { next += 1 }
      (low_keys, high_keys) = keys_after[done - 1 - next * spacing]
      if are_same(one.keys, lanes_of(next, low_keys, high_keys)) {
        (one, done) = (one_of(next, ends.0, ends.1), next * spacing + shared_count)
        continue
      }
    }

    feed.fill(block, outlook, done, 0)
    advance_one(edit one, feed, size, outlook, edit trails[done])
    done += 1
  }

  trace_back(block, trails)
}

// Whether two searches have the same keys, in any lanes.
inline fn are_same(keys: [i32; lanes], others: [i32; lanes]) -> Bool {
  var matches = [u32(0); lanes], total: u32 = 0
  for other in others {
    for lane in 0..lanes { matches[lane] |= u32(keys[lane] == other) }
  }

  for lane in 0..lanes { total = total +% matches[lane] }
  total == lanes
}

inline fn trace_back(block: Block, trails: [Trail]) -> List<Span> {
  claim block.size == 0 or cover(result, block.size)

  var spans = List<Span>(), end: SampleCount = block.size
  while end > 0 {
    invariant spans.size <= block.size - end, every span in spans { span.end <= block.size }
    invariant if spans.last() is some(last) {
      last.start == end and spans[0].end == block.size
    } else {
      end == block.size
    }

    invariant every i in 1..spans.size { spans[i].end == spans[i - 1].start }

    trail = trails[(end - 1) / part_size]
    at = (end - 1) % part_size

    // The cheapest candidate has always started by now. But that rests on estimates in floats, and
    // one that was wrong should only cost some bits, and not the recording.
    start = min(Int(trail.keys[at]) & start_mask, end - 1)
    level = block.before(start) +% i32.wrap(trail.jumps[at].round().to_int_clamped())
    span = pinned_part(block, Span { start, end, level })
    spans.push(span)
    end = span.start
  }

  spans.reverse()
  spans
}

// A float is too coarse to tell the two 32-bit limits apart, since they wrap around to be 1 apart.
// So this gives a span that's pinned its exact level, and keeps just the part after its last jump
// between them.
inline fn pinned_part(block: Block, span: Span) -> Span {
  proved require span.end <= block.size
  claim span.start <= result.start, result.end == span.end

  samples = block.samples()
  middle = samples[(span.start + span.end) / 2]
  if span.end - span.start < min_stay or not is_limit(middle) { return span }
  for at in reverse span.start + min_stay..span.end - min_stay + 1 {
    level = samples[at]
    if is_limit(level)
        and samples[at - min_stay..at].all(sample => sample == ~level)
        and samples[at..at + min_stay].all(sample => sample == level) {
      return Span { start: at, end: span.end, level }
    }
  }

  Span { ..span, level: middle }
}

inline fn is_limit(sample: i32) -> Bool { sample == i32.min_value() or sample == i32.max_value() }

// Adding 2^23 leaves a float's whole part in its low bits.
inline fn to_key(bits: F32) -> i32 {
  i32.wrap(bits_from_one(bits.mul_add(ticks_per_bit, F32(1 << 23))) <<% start_width)
}

// The bits of a float, or of 1 if it's smaller. That spares `bits` its slow test for a NaN.
inline fn bits_from_one(x: F32) -> u32 {
  (if x > 1.0 { x } else { 1.0 }).bits()
}

// Reads a float's exponent and fraction as one number, which is within 0.09 of its logarithm.
inline fn rough_log2(float_bits: u32) -> F32 {
  F32(i32.wrap(float_bits)).mul_add(1.0 / F32(1 << 23), -127.0)
}

// Is within 0.01. Over a long stretch, the rough one's error adds up to the price of a false step.
inline fn log2(float_bits: u32) -> F32 {
  rough = rough_log2(float_bits)
  fraction = rough - rough.floor()
  rough + 0.346 * fraction * (1.0 - fraction)
}
