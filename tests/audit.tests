// The encoder gives the audit nothing to find, so these recordings are made by hand.

import ../coder/frames
import ./helpers/forged { framed }

// A recording of one block. Its payload is 32 zeros, and then these bits in the order given.
fn recording(count: frames.SampleCount, bits: Str) -> List<u8> {
  digits = bits.replace(" ", "")
  var payload = List.filled(4 + digits.size.ceil_div(8), u8(0))
  for at, digit in digits.bytes { payload[4 + at / 8] |= u8(digit == '1') << (at % 8) }
  framed(count, payload)
}

test "the audit finds samples that have changed" {
  bytes = recording(2, "0 00000 1 1")
  expect broken_rules(bytes, [0, 0]) == []
  expect broken_rules(bytes, [0, 1]) == ["the samples have changed"]
}

test "the audit finds differences that have the wrong shift" {
  expect broken_rules(recording(2, "0 10000 10 10"), [0, 0])
    == ["block 0 is larger than its differences"]
}

test "the audit finds a step that goes nowhere" {
  expect broken_rules(recording(2, "1 00000 00000 00000 0 0  1 1 1 1  1 1 1 1"), [0, 0])
    == ["block 0 is larger than its differences", "block 0's step at 1 doesn't pay"]
}
