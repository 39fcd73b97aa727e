// Tries a fire at one position after another along some straight lines.
import ./exposure { hot_point }
import ./grid { Grid }
import ./heat { heat_at }
import ./plan { Point, point }
import ./site { Rectangle }

// Moving a fire can heat a point more before it heats it less, so searches try every step in turn.
pub const step = 100

// The move that goes this far in a direction, in whole centimeters, which a surveyor can measure.
pub fn offset_toward(direction: Point, distance: Int) -> Point {
  scale = F64(distance) / direction.length()
  point(to_centimeter(F64(direction.x) * scale), to_centimeter(F64(direction.y) * scale))
}

fn to_centimeter(length: F64) -> Int {
  10 * ((length / 10.0).round().to_int() else panic("a direction has a length"))
}

// A sampled point of the wall with this index, and the limit that applies there.
data Witness { wall: Size, along: Int, up: Int, limit: F64 }

// It takes one hot point to rule a position out, and that's usually the one that ruled out the last
// position on the same line. So few positions need a search of every wall.
pub type Probe { grids: [Grid], witnesses: List<Witness?> }

pub fn Probe.new(grids: [Grid], line_count: Size) -> Probe {
  Probe { grids, witnesses: List.filled_by(line_count, _ => none) }
}

// Whether the point that it remembers for the line is too hot. If it isn't, another may be.
pub fn Probe.rules_out(self, line: Size, rectangles: [Rectangle]) -> Bool {
  at = @witnesses[line] else return false
  F64(heat_at(@grids[at.wall].wall, rectangles, at.along, at.up)) > at.limit
}

// Whether every point of every wall passes.
pub fn Probe.passes(edit self, line: Size, rectangles: [Rectangle]) -> Bool {
  first = @witnesses[line]?.wall else 0
  found = find_witness(@grids, rectangles, first)
  @witnesses[line] = found
  found is none
}

// The point that's farthest over its limit, on the first wall that fails, counting from `first`.
fn find_witness(grids: [Grid], rectangles: [Rectangle], first: Size) -> Witness? {
  for i in 0..grids.size {
    wall = (first + i) % grids.size
    hot = hot_point(grids[wall], rectangles) else continue
    return Witness { wall, along: hot.spot.along, up: hot.spot.up, limit: hot.limit }
  }

  none
}
