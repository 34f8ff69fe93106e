import ./block { block_of }
import ./steps { Codebook }

test "fitting finds a level and its noise from a poor guess, and ignores a spike" {
  block = block_of(List.filled_by(200, i => i32(if i == 50 { 1 << 30 } else { 992 + i * 7 % 16 })))
  guess = Stretch { start: 0, end: 200, level: each(0, 990, 70_000), shift: each(0, 3, 20) }
  fitted = fit(block, Tariff.of(Codebook {}), guess).stretch
  expect 999 <= fitted.level <= 1001 and 2 <= fitted.shift <= 3
}

test "fitting never makes a stretch larger" (
  first: i32,
  rest: List<i32>,
  level: i32,
  shift: Shift,
) {
  block = block_of([first] + rest)
  guess = Stretch { start: 0, end: block.size, level, shift }
  fitted = fit(block, Tariff.of(Codebook {}), guess)
  expect fitted == Tariff.of(Codebook {}).price(block, fitted.stretch)
  expect fitted.bits <= Tariff.of(Codebook {}).price(block, guess).bits
}
