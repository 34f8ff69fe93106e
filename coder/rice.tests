test fold {
  10, 10                  => 0
  9, 10                   => 1
  11, 10                  => 2
  -2147483648, 0          => 4294967295
  -2147483648, 2147483647 => 2
}

fn written(number: u32, shift: Shift) -> List<u8> {
  var writer = Writer.new(code_size(number, shift))
  writer.put_code(number, shift)
  writer.finish()
}

test "codes, worked by hand" {
  expect written(0, 0) == [0b1]
  expect written(0b10_01, 2) == [0b01_100]
  expect written(11, 0) == [0, 0b1000]

  // This is the first escape. Its highest one is bit 3, and the bits below that are 100.
  expect written(12, 0) == [0, 0b0011_0000, 0b100_0]
}

test "codes are read back as they were written" (codes: List<(u32, Shift)>) {
  bits = codes.sum(((number, shift)) => code_size(number, shift))
  var writer = Writer.new(bits)
  for (number, shift) in codes { writer.put_code(number, shift) }
  expect writer.position() == bits

  bytes = writer.finish()
  var reader = Reader.new(bytes)
  for (number, shift) in codes { expect reader.get_code(shift) == number }
  expect reader.is_at_end()
}

test "a reader isn't at its end if it stops early, overruns, or leaves a one" {
  bytes: List<u8> = [0xff, 0b011]
  for width in 0..=24 {
    var reader = Reader.new(bytes)
    _ = reader.get(width)
    expect reader.is_at_end() == (10 <= width <= 16)
  }
}

test "no shift beats the best one" (numbers: List<u32>, other: Shift) {
  (shift, bits) = best_shift(numbers)
  expect bits == numbers.sum(number => code_size(number, shift))
  expect bits <= numbers.sum(number => code_size(number, other))
}

test "a lane's size is the code's" (number: u32, shift: Shift) {
  expect lane_size(number, u32(shift)) == code_size(number, shift)
  expect lane_excess(number, u32(shift)) == code_size(number, shift) - shift - 1
}

// A high `sparseness` makes long runs of zeros, and so escapes.
test "codes that are found together are those read one by one" (
  noise: List<(u8, u8)>,
  sparseness: u8,
  shift: Shift,
  count: u8,
) {
  bytes = noise.map(((byte, chance)) => if chance < sparseness / 4 { 0 } else { byte })
  var together = Reader.new(bytes), one_by_one = Reader.new(bytes)
  var windows = [u32(0); 260], numbers = [i32(0); 260]
  together.find_codes(shift, count, edit windows, edit numbers)
  for at in 0..count {
    expect number_in(windows[at], shift, numbers[at]) == one_by_one.get_code(shift)
  }

  expect together.position == one_by_one.position
}
