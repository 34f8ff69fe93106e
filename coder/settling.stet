// The curve by which a signal settles after a jump.
//
// Each tap is the part of the jump that's still to come at one of a stretch's first samples. The
// jump is measured from the sample before the stretch, so one that interrupts another starts from
// wherever the signal had got to.

import ./layout
import ./parsing
import ./rice

pub const max_taps = 8
pub const tap_width = 14
const count_width = 4
const fraction_width = 12

// The tap for the whole of a jump.
pub const whole = 1 << fraction_width

// From -2 to 2 jumps, which leaves room for any overshoot.
pub type Tap = i32 where -2 * whole <= it < 2 * whole

pub type TapCount = Int where 0 <= it <= max_taps

pub data Curve { taps: [Tap; max_taps] = [0; max_taps] }

// Returns the sample that's expected at a tap, on the way from `origin` to `level`.
pub inline fn expected(origin: i32, level: i32, tap: Tap) -> i32 {
  claim if tap == 0 { result == level }

  // The product needs 46 bits, so it's made in two halves that each fit a vector's lane.
  jump = origin -% level
  low_half = (jump & (whole - 1)) * tap + whole / 2
  level +% (jump >> fraction_width) *% tap +% (low_half >> fraction_width)
}

// The two halves make the rounded product that FORMAT.md gives.
pub proof fn expected_is_rounded(origin: i32, level: i32, tap: Tap) {
  spec remaining = (Int(origin -% level) * tap + 2048).floor_div(4096)
  claim expected(origin, level, tap) == i32.wrap(level + remaining)
}

// The tap for any sample of a stretch.
pub spec fn Curve.tap(self, age: Int) -> Tap { @taps.get(age) else 0 }

// The part of a jump that has happened by one of a stretch's first samples.
pub inline fn Curve.gain(self, age: Int) -> F32 {
  require 0 <= age < max_taps

  1.0 - F32(@taps[age]) / F32(whole)
}

// Zeros at the end aren't written.
pub fn Curve.tap_count(self) -> TapCount {
  claim every age in result..max_taps { @taps[age] == 0 }

  (@taps.find_last_where(tap => tap != 0) else -1) + 1
}

pub fn Curve.bits(self) -> Int {
  claim result == layout.curve_fields(self).size

  count_width + tap_width * @tap_count()
}

pub fn Curve.write(self, edit writer: rice.Writer) {
  proved require layout.curve_fields(self).size <= writer.room()
  claim writer.written == old writer.written + layout.curve_fields(self)

  writer.put(u64(@tap_count()), count_width)
  spec before = writer.written
  for age, tap in @taps[..@tap_count()] {
    invariant writer.written == before + layout.tap_fields(self, age)

    writer.put(u64(tap + 2 * whole), tap_width)
  }
}

pub fn read(edit reader: rice.Reader) -> Curve? {
  require reader.position <= 60
  claim reader.position <= 190
  spec parsed = parsing.curve_at(old reader.bytes, old reader.position)
  claim if result is some(curve) { parsed == (curve, reader.position) } else { parsed is none }

  count = reader.get(count_width)
  if count > max_taps { return none }

  var curve = Curve {}
  spec start = reader.position
  for age in 0..count {
    invariant reader.position == start + tap_width * age

    curve.taps[age] = i32(reader.get(tap_width) - 2 * whole)
  }

  curve
}
