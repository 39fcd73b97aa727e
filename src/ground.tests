// Writes the positions of things along a line at any angle, as a site file has them.
import math { tau }
import vectors { Vec2 }

// A place in meters: how far along a line it is, and how far in front of it.
pub type Place = (F64, F64)

// Where that line really is. Positions are entered to the centimeter, unless `is_exact`.
pub data Ground { start: Vec2<F64>, angle: F64, is_exact: Bool = false }

pub fn Ground.position(self, at: Place) -> Text {
  (along, out) = at
  east = @start.x + along * @angle.cos() + out * @angle.sin()
  north = @start.y + along * @angle.sin() - out * @angle.cos()
  if @is_exact { "[{east}, {north}]" } else { "[{east.to_fixed(2)}, {north.to_fixed(2)}]" }
}

// The fields of a wall or a rectangle that runs between two places.
pub fn Ground.ends(self, left: Place, right: Place) -> Text {
  angle = @angle + (left.1 - right.1).atan2(right.0 - left.0)
  eighth = (8.0 * angle / tau).round().to_int() else panic("it's finite")
  compass = ["south", "southeast", "east", "northeast", "north", "northwest", "west", "southwest"]
  facing = compass[eighth.floor_mod(8)]
  "\"left\": {@position(left)}, \"right\": {@position(right)}, \"facing\": \"{facing}\""
}
