part of rice

// Whether a writer's fields hold these bits. The waiting ones have been stored too.
spec fn is_holding(bytes: [u8], at: Int, word: u64, waiting: Int, written: [Bool]) -> Bool {
  0 <= at < bytes.size
    and 0 <= waiting < 8
    and word >> waiting == 0
    and bytes[at] == word
    and written.size == 8 * at + waiting
    and has_bits(bytes, 0, written)
}

// Storing a word with a run above the waiting bits adds that run, and changes nothing before it.
proof fn store_adds_run(
  before: [u8],
  after: [u8],
  at: Int,
  word: u64,
  waiting: Int,
  written: [Bool],
  run: u64,
  size: Int,
) {
  require is_holding(before, at, word, waiting, written), 0 <= size <= max_run, run >> size == 0
  require after.size == before.size, at + 8 <= after.size, after[..at] == before[..at]
  require every k in 0..8 { after[at + k] == byte_of(word | (run <<% waiting), k) }

  spec count = waiting + size
  spec stored = word | (run <<% waiting)
  spec all = written + field(run, size)
  claim is_holding(after, at + count / 8, stored >> (count & 56), count % 8, all)

  bit_lists.fields_join(word, waiting, run, size)
  prove (stored >> (count & 56)) >> (count % 8) == 0 by bits
  prove byte_of(stored, count / 8) == stored >> (count & 56) by bits
  low_bits.same_bytes_match(stored, after, at)
  bit_lists.field_bits(run, size)
  unfold has_bits(before, 0, written)
  unfold has_bits(after, 0, all)
  prove every i in 0..all.size { low_bits.bit_at(after, i) == Int(all[i]) } by {
    if i >= 8 * at {
      bit_lists.joined_bit(word, waiting, run, i - 8 * at)
      prove low_bits.bit_at(after, i) == Int(has_bit(stored, i - 8 * at))
      if i < written.size { byte_has_bit(before, at, i - 8 * at) }
    } else {
      prove low_bits.bit_at(after, i) == low_bits.bit_at(before, i)
    }
  }
}

proof fn byte_has_bit(bytes: [u8], at: Int, place: Int) {
  require 0 <= at < bytes.size, 0 <= place < 8
  claim low_bits.bit_at(bytes, 8 * at + place) == Int(has_bit(u64(bytes[at]), place))
}

proof fn cut_is_padded(bytes: [u8], at: Int, word: u64, waiting: Int, written: [Bool]) {
  require is_holding(bytes, at, word, waiting, written)

  spec kept = bytes[..(written.size + 7) / 8]
  claim is_padded(kept, written)

  unfold has_bits(bytes, 0, written)
  unfold has_bits(kept, 0, written)
  prove every i in 0..8 * kept.size { low_bits.bit_at(kept, i) == low_bits.bit_at(bytes, i) }
  prove every i in written.size..8 * kept.size { low_bits.bit_at(bytes, i) == 0 } by {
    byte_has_bit(bytes, at, i - 8 * at)
    prove not has_bit(word, i - 8 * at) by bits
  }
}
