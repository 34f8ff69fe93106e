data Code { number: u32, width: Shift, shift: Shift, has_zero_after: Bool }

// A small `widest` makes codes that are short enough to be joined.
test "listed codes are written as they would be one by one" (pattern: List<Code>, widest: Shift) {
  var codes = Codes.new(5 * pattern.size), one_by_one = rice.Writer.new(250 * pattern.size)
  for _ in 0..5 {
    for code in pattern {
      number = code.number >> (31 - min(code.width, widest))
      shift = min(code.shift, widest)
      codes.push(number, shift, code.has_zero_after)
      one_by_one.put_code(number, shift)
      one_by_one.put(0, Int(code.has_zero_after))
    }
  }

  var packed = rice.Writer.new(one_by_one.position())
  codes.write(edit packed)
  expect packed.position() == one_by_one.position()
  expect packed.finish() == one_by_one.finish()
}
