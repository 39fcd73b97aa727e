// The steps along a straight line by which a fire is moved, for a move or for a separation.
import ./plan { Point, point }

// Moving a fire can heat a point more before it heats it less, so searches try every step in turn.
pub const step = 100

pub inline fn to_centimeter(length: Int, scale: F64) -> F64 {
  claim if scale >= 0.0 and length >= 0 { not (result < 0.0) }
  claim if scale >= 0.0 and length <= 0 { not (result > 0.0) }

  10.0 * (F64(length) * scale / 10.0).round()
}

// For a length that has been rounded already.
pub fn as_int(length: F64) -> Int { length.to_int() else panic("a direction has a length") }

// This is true of the normal of any wall that a site file can hold.
pub spec fn is_within_10_km(direction: Point) -> Bool {
  1 <= max(direction.x.abs(), direction.y.abs()) <= 10_000_000
}

// The move that goes this far in a direction, in whole centimeters, which a surveyor can measure.
pub fn offset_at(direction: Point, distance: Int) -> Point {
  claim if distance >= 0 and is_within_10_km(direction) {
    result.x * direction.x >= 0 and result.y * direction.y >= 0
  }

  scale = F64(distance) / direction.length()
  prove if distance >= 0 and is_within_10_km(direction) { scale >= 0.0 }
  point(as_int(to_centimeter(direction.x, scale)), as_int(to_centimeter(direction.y, scale)))
}
