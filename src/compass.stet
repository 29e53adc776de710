// Arithmetic on wind directions, which wrap around at north.
import ./units { Amount, Degrees }

// Returns the shortest turn from one direction to another. Clockwise is positive.
pub fn turn(from: Degrees, to: Degrees) -> Amount {
  claim -180 < result <= 180
  claim from + result == to or from + result == to + 360 or from + result == to - 360

  straight = to - from
  if straight > 180 { straight - 360 } else if straight <= -180 { straight + 360 } else { straight }
}

claim turn(359, 1) == 2 and turn(1, 359) == -2

pub proof fn is_as_far_either_way(a: Degrees, b: Degrees) {
  claim turn(a, b).abs() == turn(b, a).abs()
}

pub data Breeze { direction: Degrees, minutes: Int }

// Winds that cancel out to a tenth of their time or less have no prevailing direction. The margin
// keeps the rounding of sines from deciding a day that's at exactly a tenth.
const least_steadiness = 0.1 + 1e-9

// Returns the mean of the directions as vectors, since the plain mean of 359 and 1 is due south.
pub fn prevailing(breezes: [Breeze]) -> Degrees? {
  var east = 0.0, north = 0.0, minutes = 0.0
  for breeze in breezes {
    angle = F64(breeze.direction).to_radians()
    east += angle.sin() * F64(breeze.minutes)
    north += angle.cos() * F64(breeze.minutes)
    minutes += F64(breeze.minutes)
  }

  if east.hypot(north) <= minutes * least_steadiness { return none }

  signed =
    Amount.from_float(east.atan2(north).to_degrees(), :half_even) else panic("an angle is finite")
  if signed < 0 { signed + 360 } else { signed }
}
