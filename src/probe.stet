// Tries a fire at one position after another along a line.
import ./exposure { weaknesses }
import ./grid { Grid }
import ./heat { heat_at, heat_map }
import ./plan { Point, point }
import ./site { Rectangle }

// Moving a fire can heat a point more before it heats it less, so searches try every step in turn.
pub const step = 100

// The move that goes this far in a direction, in whole centimeters, which a surveyor can measure.
pub fn offset_toward(direction: Point, distance: Int) -> Point {
  scale = F64(distance) / direction.length()
  point(to_centimeter(F64(direction.x) * scale), to_centimeter(F64(direction.y) * scale))
}

fn to_centimeter(length: F64) -> Int {
  10 * ((length / 10.0).round().to_int() else panic("a direction has a length"))
}

// A sampled point of the wall with this index, and the limit that applies there.
data Witness { wall: Size, along: Int, up: Int, limit: F64 }

// The point that was farthest over its limit at one position is usually still over it at the next.
// A Probe remembers that point, and so rules out most positions without mapping any wall. Give it
// the same grids each time.
pub type Probe { witness: Witness? = none }

pub fn Probe.new() -> Probe { Probe {} }

// Whether the point that it remembers is too hot. If it isn't, another may be.
pub fn Probe.rules_out(self, grids: [Grid], rectangles: [Rectangle]) -> Bool {
  at = @witness else return false
  F64(heat_at(grids[at.wall].wall, rectangles, at.along, at.up)) > at.limit
}

// Whether every point of every wall passes. It starts with the wall that failed last.
pub fn Probe.passes(edit self, grids: [Grid], rectangles: [Rectangle]) -> Bool {
  first = @witness?.wall else 0
  for i in 0..grids.size {
    wall = (first + i) % grids.size
    weak = weaknesses(grids[wall], heat_map(grids[wall], rectangles))
    worst = weak.max_by(each => F64(each.hottest.heat) / each.material.limit) else continue
    spot = worst.hottest
    @witness = Witness { wall, along: spot.along, up: spot.up, limit: worst.material.limit }
    return false
  }

  true
}
