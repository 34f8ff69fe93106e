test expected {
  100, 500, 4096  => 100
  100, 500, 1024  => 400
  100, 500, 0     => 500
  100, 500, -1024 => 600
  1, 0, 2048      => 1
  -1, 0, 2048     => 0
}

test "the two halves make the rounded product" (origin: i32, level: i32, tap: Tap) {
  remaining = (Int(origin -% level) * Int(tap) + 2048).floor_div(4096)
  expect expected(origin, level, tap) == i32.wrap(Int(level) + remaining)
}

test "a curve of more than eight taps is refused" {
  bytes = [u8(each(9..16))]
  var reader = rice.Reader.new(bytes)
  expect read(edit reader) is none
}
