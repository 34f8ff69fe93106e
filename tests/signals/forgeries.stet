// Forged sections of every shape, with checksums that match, and the forgeries that are slowest to
// salvage.

import crc
import random { Rng }
import ../helpers/forged { restart_frame }

pub fn any_section(seed: Int) -> List<u8> {
  (count, payload) = any_block(seed)
  number = [u64(0), 100_000, 1 << 63][seed % 3]
  restart_frame(number, count, payload, first: u64(seed % 2))
}

// Returns a count and a payload. Random bytes are refused at their first few fields, so this begins
// as a sound payload does. It goes on with bits that are mostly ones, which make short codes and
// brief stretches, or mostly zeros, which make escapes. Its count has nothing to do with those, so
// few blocks are sound.
pub fn any_block(seed: Int) -> (Int, List<u8>) {
  var rng = random.new(seed), bits = List<Bool>()
  put(edit bits, rng.below(1 << 32), 32)
  has_steps = rng.chance(0.75)
  put(edit bits, Int(has_steps), 1)
  if has_steps { put_codebook(edit bits, edit rng) } else { put(edit bits, any_shift(edit rng), 5) }

  size = any_size(edit rng, 2048)
  var density = any_density(edit rng)
  while bits.size < 8 * size {
    if rng.below(8 * size) == 0 { density = any_density(edit rng) }
    bits.push(rng.chance(density))
  }

  count = [4096, any_size(edit rng, 4096), min(size * rng.between(1, 9), 4096)][rng.below(3)]
  (max(count, 1), packed(bits[..8 * size]))
}

// Sound headers that overlap, and promise payloads that aren't there. `lead` comes over and over,
// with a checksum after it for each of its marks.
pub fn overlapping_headers(lead: [u8], size: Size) -> List<u8> {
  var bytes = List<u8>()
  while bytes.size < size {
    bytes.extend(lead)
    for _ in 0..lead.count(byte => byte == 'S') {
      bytes.put_le32(crc.crc32c(0, bytes.last_items(20)))
    }
  }

  bytes
}

// Sound sections in which each sample is a stretch of its own, and takes three bits.
pub fn brief_stretches(size: Size) -> List<u8> {
  // It has steps, shifts of 0, no curve and one level.
  var bits = List<Bool>()
  for (field, width) in [(0, 32), (1, 1), (0, 15), (0, 1), (1, 1), (1, 5), (1, 1), (0, 5)] {
    put(edit bits, field, width)
  }

  bits.grow_by(3 * 4096, true)
  payload = packed(bits)
  numbers = List.filled_by(size / payload.size, at => u64(4096 * at))
  numbers.flat_map(number => restart_frame(number, 4096, payload))
}

// It has no curve, and up to two levels.
fn put_codebook(edit bits: List<Bool>, edit rng: Rng) {
  (jump_shift, level_count) = (any_shift(edit rng), rng.below(3))
  for shift in [any_shift(edit rng), jump_shift, any_shift(edit rng)] { put(edit bits, shift, 5) }
  put(edit bits, 0, 1)
  put(edit bits, 1, 1)
  put(edit bits, level_count, 5)
  for _ in 0..level_count {
    put(edit bits, 1, 1 + jump_shift)
    put(edit bits, any_shift(edit rng), 5)
  }
}

fn put(edit bits: List<Bool>, field: Int, width: Int) {
  for place in 0..width { bits.push((field >> place) & 1 == 1) }
}

fn packed(bits: [Bool]) -> List<u8> {
  bits.chunks(8).map(byte => u8(List.filled_by(byte.size, at => Int(byte[at]) << at).sum()))
}

// Every scale is equally likely.
fn any_size(edit rng: Rng, most: Int) -> Int { rng.between(0, most >> rng.below(most.bit_width())) }

// Small shifts are the likeliest, since they make the most codes of a byte.
fn any_shift(edit rng: Rng) -> Int { rng.below(1 << rng.below(6)) >> rng.below(2) }

fn any_density(edit rng: Rng) -> F64 { [0.0, 0.05, 0.5, 0.9, 0.99, 1.0][rng.below(6)] }
