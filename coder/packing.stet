// Writes long series of Rice codes. They're listed first, and then made a row at a time and
// written in fours.

import cpu/simd512
import ./rice { Shift, shift_width }
import ./rows { Counts, row_size }

// Added to a code's shift, this asks for a zero bit after the code.
const zero_after = 1 << shift_width

const pack_size = 2 * row_size
const four_count = pack_size / 4

pub type Codes { numbers: List<u32>, shifts: List<u8>, count: Size = 0 }

// Leaves a row to spare, so that a whole one can be stored wherever a code can.
pub fn Codes.new(capacity: Size) -> Codes {
  size = capacity + row_size
  Codes { numbers: List.filled(size, u32(0)), shifts: List.filled(size, u8(0)) }
}

pub fn Codes.of(numbers: [u32], shift: Shift) -> Codes {
  Codes { numbers: copy numbers, shifts: List.filled(numbers.size, u8(shift)), count: numbers.size }
}

pub inline fn Codes.push(edit self, number: u32, shift: Shift, has_zero_after: Bool = false) {
  @numbers[@count] = number
  @shifts[@count] = u8(shift + zero_after * Int(has_zero_after))
  @count += 1
}

// Takes back the last few codes. That's quicker than a branch that can't be predicted.
pub inline fn Codes.unpush(edit self, count: Size) { @count -= count }

// Adds the first `count` numbers of a row.
pub inline fn Codes.push_row(edit self, numbers: Counts, shift: Shift, count: Size) {
  edit number_slots = @numbers[@count..@count + row_size]
  for lane in 0..row_size { number_slots[lane] = numbers[lane] }
  edit shift_slots = @shifts[@count..@count + row_size]
  for lane in 0..row_size { shift_slots[lane] = u8(shift) }
  @count += count
}

pub simd fn Codes.write(self, edit writer: rice.Writer) {
  simd512.enable()
  for start in 0..@count by pack_size {
    end = min(start + pack_size, @count)
    (numbers, shifts) = (@numbers[start..end], @shifts[start..end])
    if numbers.size == pack_size and put_pack(numbers, shifts, edit writer) { continue }
    for at, number in numbers {
      writer.put_code(number, shifts[at] % zero_after)
      writer.put(0, shifts[at] / zero_after)
    }
  }
}

// Returns false, and writes nothing, if any of the codes are too long to be joined.
inline fn put_pack(numbers: [u32], shifts: [u8], edit writer: rice.Writer) -> Bool {
  require numbers.size == pack_size, shifts.size == pack_size

  var codes = [u32(0); pack_size], sizes = [u32(0); pack_size], too_long: u32 = 0
  for lane in 0..pack_size {
    shift = u32(shifts[lane]) % zero_after
    codes[lane] = rice.lane_bits(numbers[lane], shift)
    sizes[lane] = rice.lane_size(numbers[lane], shift) +% u32(shifts[lane]) / zero_after
  }

  var twos = [u64(0); row_size], two_sizes = [u64(0); row_size]
  for lane in 0..row_size {
    (first, second) = (2 * lane, 2 * lane + 1)
    twos[lane] = u64(codes[first]) | (u64(codes[second]) <<% Int(sizes[first] & 63))
    two_sizes[lane] = u64(sizes[first]) +% u64(sizes[second])
  }

  var fours = [u64(0); four_count], four_sizes = [u64(0); four_count]
  for lane in 0..four_count {
    (first, second) = (2 * lane, 2 * lane + 1)
    fours[lane] = twos[first] | (twos[second] <<% Int(two_sizes[first] & 63))
    four_sizes[lane] = two_sizes[first] +% two_sizes[second]
  }

  for lane in 0..pack_size {
    too_long |= if sizes[lane] > 32 { u32(1) << lane } else { 0 }
  }

  for lane in 0..four_count {
    too_long |= if four_sizes[lane] > rice.max_run { u32(1) << lane } else { 0 }
  }

  if too_long != 0 { return false }
  writer.put_runs(fours, four_sizes)
  true
}
