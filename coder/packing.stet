// Writes long series of Rice codes. They're listed first, and then made a row at a time and
// written in fours.

part proofs/packing

import cpu/simd512
import ./bit_lists { field }
import ./rice { Shift, shift_width }
import ./rows { Counts, row_size }

// Added to a code's shift, this asks for a zero bit after the code.
const zero_after = 1 << shift_width

const pack_size = 2 * row_size
const four_count = pack_size / 4

pub type Codes { numbers: List<u32>, shifts: List<u8>, count: Size = 0 }
  claim @count <= @numbers.size == @shifts.size

// The bits that `write` would write.
pub spec fn Codes.bits(self) -> [Bool] { listed(@numbers[..@count], @shifts[..@count]) }

// How many more codes there's room for.
pub spec fn Codes.room(self) -> Int { @numbers.size - row_size - @count }

spec fn listed(numbers: [u32], shifts: [u8]) -> [Bool] {
  require shifts.size == numbers.size

  if numbers.size == 0 { return [] }
  last = numbers.size - 1
  listed(numbers[..last], shifts[..last]) + entry(numbers[last], shifts[last])
}

spec fn entry(number: u32, shift: u8) -> [Bool] {
  rice.code(number, shift % zero_after) + field(0, shift / zero_after)
}

// Leaves a row to spare, so that a whole one can be stored wherever a code can.
pub fn Codes.new(capacity: Size) -> Codes {
  claim result.bits() == [], result.room() == capacity

  size = capacity + row_size
  Codes { numbers: List.filled(size, u32(0)), shifts: List.filled(size, u8(0)) }
}

pub fn Codes.of(numbers: [u32], shift: Shift) -> Codes {
  claim result.bits() == rice.codes(numbers, shift)

  shifts = List.filled(numbers.size, u8(shift))
  proof listed_with_one_shift(numbers, shifts, shift)
  Codes { numbers: copy numbers, shifts, count: numbers.size }
}

pub inline fn Codes.push(edit self, number: u32, shift: Shift, has_zero_after: Bool = false) {
  proved require @room() >= 1
  claim @room() == (old self).room() - 1
  claim @bits() == (old self).bits() + rice.code(number, shift) + field(0, Int(has_zero_after))

  @numbers[@count] = number
  @shifts[@count] = u8(shift + zero_after * Int(has_zero_after))
  @count += 1
}

// Stores the code either way, which is quicker than a branch that can't be predicted.
pub inline fn Codes.push_if(edit self, is_wanted: Bool, number: u32, shift: Shift) {
  proved require @room() >= 1
  claim @room() >= (old self).room() - 1
  claim @bits() == (old self).bits() + if is_wanted { rice.code(number, shift) } else { [] }

  (@numbers[@count], @shifts[@count]) = (number, u8(shift))
  @count += Int(is_wanted)
}

// Adds the first `count` numbers of a row.
pub inline fn Codes.push_row(edit self, numbers: Counts, shift: Shift, count: Size) {
  require count <= row_size
  proved require @room() >= count
  claim @room() == (old self).room() - count
  claim @bits() == (old self).bits() + rice.codes(numbers[..count], shift)

  edit number_slots = @numbers[@count..@count + row_size]
  for lane in 0..row_size { number_slots[lane] = numbers[lane] }
  edit shift_slots = @shifts[@count..@count + row_size]
  for lane in 0..row_size { shift_slots[lane] = u8(shift) }
  proof listed_splits(@numbers, @shifts, @count, @count + count)
  proof listed_with_one_shift(numbers[..count], @shifts[@count..@count + count], shift)
  @count += count
}

pub simd fn Codes.write(self, edit writer: rice.Writer) {
  proved require @bits().size <= writer.room()
  claim writer.written == old writer.written + @bits()
  claim never panics
  claim terminates

  simd512.enable()
  var start: Size = 0
  while start < @count {
    invariant writer.written == old writer.written + listed(@numbers[..start], @shifts[..start])

    end = min(start + pack_size, @count)
    (numbers, shifts) = (@numbers[start..end], @shifts[start..end])
    proof listed_splits(@numbers, @shifts, start, end)
    proof listed_splits(@numbers, @shifts, end, @count)
    start = end
    if numbers.size == pack_size and put_pack(numbers, shifts, edit writer) { continue }
    spec before = writer.written
    for at, number in numbers {
      invariant writer.written == before + listed(numbers[..at], shifts[..at])

      proof listed_splits(numbers, shifts, at + 1, numbers.size)
      writer.put_code(number, shifts[at] % zero_after)
      writer.put(0, shifts[at] / zero_after)
    }
  }
}

// Returns false, and writes nothing, if any of the codes are too long to be joined.
inline fn put_pack(numbers: [u32], shifts: [u8], edit writer: rice.Writer) -> Bool {
  require numbers.size == pack_size, shifts.size == pack_size
  proved require listed(numbers, shifts).size <= writer.room()
  claim writer.written == old writer.written + if result { listed(numbers, shifts) } else { [] }

  var codes = [u32(0); pack_size], sizes = [u32(0); pack_size], too_long: u32 = 0
  for lane in 0..pack_size {
    shift = u32(shifts[lane]) % zero_after
    codes[lane] = rice.lane_bits(numbers[lane], shift)
    sizes[lane] = rice.lane_size(numbers[lane], shift) +% u32(shifts[lane]) / zero_after
  }

  var twos = [u64(0); row_size], two_sizes = [u64(0); row_size]
  for lane in 0..row_size {
    (first, second) = (2 * lane, 2 * lane + 1)
    twos[lane] = u64(codes[first]) | (u64(codes[second]) <<% Int(sizes[first] & 63))
    two_sizes[lane] = u64(sizes[first]) +% u64(sizes[second])
  }

  var fours = [u64(0); four_count], four_sizes = [u64(0); four_count]
  for lane in 0..four_count {
    (first, second) = (2 * lane, 2 * lane + 1)
    fours[lane] = twos[first] | (twos[second] <<% Int(two_sizes[first] & 63))
    four_sizes[lane] = two_sizes[first] +% two_sizes[second]
  }

  for lane in 0..pack_size {
    invariant if too_long == 0 {
      every i in 0..lane { sizes[i] <= 32 }
    }

    too_long |= if sizes[lane] > 32 { u32(1) << lane } else { 0 }
  }

  for lane in 0..four_count {
    invariant if too_long == 0 {
      every i in 0..pack_size { sizes[i] <= 32 }
    }

    invariant if too_long == 0 {
      every i in 0..lane { four_sizes[i] <= rice.max_run }
    }

    too_long |= if four_sizes[lane] > rice.max_run { u32(1) << lane } else { 0 }
  }

  if too_long != 0 { return false }
  proof fours_are_listed(numbers, shifts, fours, four_sizes)
  writer.put_runs(fours, four_sizes)
  true
}
