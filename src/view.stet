// How a glowing rectangle looks from a wall. This is the part of the work that's the same for a
// whole wall or a whole column of it, so it can afford F64.
//
// Positions here are in the wall's own frame: x runs along it from its left end, y is the distance
// in front of it, and z is the height above its base. All are in millimeters.
import math { tau }
import vectors { Vec2, vec2 }
import ./plan { Point, Segment, to_float }
import ./site { Rectangle, Wall }

// A rectangle that's touching a wall is treated as standing this far off it. In the wall's very
// plane it would be seen edge on, and seem to cast nothing.
pub const contact_gap = 1.0

// A point that's closer than this to a rectangle's plane sees it edge on.
pub const edge_on = 0.001

// Is positive for a point on the right of someone who walks from the wall's left end to its right.
pub spec fn depth(wall: Segment, at: Point) -> Int { depth_of(wall, at.x, at.y) }

pub spec fn depth_of(wall: Segment, x: Int, y: Int) -> Int {
  (x - wall.left.x) * (wall.right.y - wall.left.y)
    - (y - wall.left.y) * (wall.right.x - wall.left.x)
}

// Whether the two face the same way, given that they're parallel.
spec fn face_alike(a: Segment, b: Segment) -> Bool {
  (a.left.x < a.right.x) == (b.left.x < b.right.x)
    and (a.left.y < a.right.y) == (b.left.y < b.right.y)
}

// No part of the rectangle is in front of the wall. If it lies in the wall's line, as a window of
// the same building does, it glows outward and not at the wall.
pub spec fn is_behind(wall: Segment, glow: Segment) -> Bool {
  opaque
  (left, right) = (depth(wall, glow.left), depth(wall, glow.right))
  if left == 0 and right == 0 { face_alike(wall, glow) } else { left <= 0 and right <= 0 }
}

pub spec fn is_all_behind(wall: Wall, rectangles: [Rectangle]) -> Bool {
  every glow in rectangles { is_behind(wall.line, glow.line) }
}

pub fn faces_away(wall: Segment, glow: Segment) -> Bool {
  claim result == is_behind(wall, glow)

  (left, right) = (wall.side(glow.left), wall.side(glow.right))
  is_face_to_face = left == 0 and right == 0 and wall.direction().dot(glow.direction()) < 0
  left <= 0 and right <= 0 and not is_face_to_face
}

// The part of a rectangle that's in front of a wall.
pub data View {
  left: Vec2<F64>,
  right: Vec2<F64>,
  direction: Vec2<F64>,  // from left to right, with a length of 1
  bottom: F32,
  top: F32,
  height: F32,
  middle: Int,  // twice the height of its middle, which is exact
  scale: F32,   // turns the sum over its edges into kW/m²
}

// The rectangles that the wall can see, in order.
pub fn views(wall: Wall, rectangles: [Rectangle]) -> List<View> {
  claim result.is_empty() == is_all_behind(wall, rectangles)

  var seen = List<View>()
  for glow in rectangles {
    if not faces_away(wall.line, glow.line) { seen.push(view(wall, glow)) }
  }

  seen
}

// It mustn't be one that the wall faces away from.
pub fn view(wall: Wall, glow: Rectangle) -> View {
  var seen = whole_view(wall, glow)
  if seen.left.y.abs() < contact_gap and seen.right.y.abs() < contact_gap {
    seen.left.y += contact_gap
    seen.right.y += contact_gap
  }

  if seen.left.y < 0.0 { seen.left = crossing(seen.left, seen.right) }
  if seen.right.y < 0.0 { seen.right = crossing(seen.right, seen.left) }
  seen
}

// It has all of the rectangle, just where it is, even if that's behind the wall.
pub fn whole_view(wall: Wall, glow: Rectangle) -> View {
  View {
    left: in_frame(wall.line, glow.line.left.minus(wall.line.left)),
    right: in_frame(wall.line, glow.line.right.minus(wall.line.left)),
    direction: in_frame(wall.line, glow.line.direction()) / glow.line.length(),
    bottom: F32(glow.heights.low - wall.heights.low),
    top: F32(glow.heights.high - wall.heights.low),
    height: F32(glow.heights.size()),
    middle: glow.heights.low + glow.heights.high - 2 * wall.heights.low,
    scale: F32(glow.power / tau),
  }
}

// The products are exact, so a site that's far from the origin loses no precision.
pub inline fn in_frame(wall: Segment, offset: Point) -> Vec2<F64> {
  vec2(to_float(offset.dot(wall.direction())), to_float(offset.dot(wall.normal()))) / wall.length()
}

// Where the line between the two points meets the wall's plane.
fn crossing(behind: Vec2<F64>, ahead: Vec2<F64>) -> Vec2<F64> {
  vec2(ahead.x + (behind.x - ahead.x) * ahead.y / (ahead.y - behind.y), 0.0)
}

// One of a rectangle's upright edges, as it's seen from a column of the wall.
pub data Upright {
  distance: F32,
  lean: F32,  // the sine of its bearing from straight ahead
}

// A View from one column. Large positions have been subtracted by now, so F32 is precise enough.
pub data Sight {
  left: Upright,
  right: Upright,
  depth_squared: F32,  // the depth is the column's distance from the rectangle's plane
  ends_product: F32,   // of the distances along that plane to the rectangle's two ends
  width: F32,
  squareness: F32,  // 1 if the rectangle faces the wall head on, and 0 if it's at right angles
}

// Returns none if the column sees the rectangle's back, or only its edge.
pub inline fn View.sight_from(self, along: Int) -> Sight? {
  if @is_seen_from(F64(along)) { @sight(F64(along)) } else { none }
}

// How far a column is in front of the rectangle's plane.
pub inline fn View.depth_at(self, along: F64) -> F64 {
  (@left - vec2(along, 0.0)).cross(@direction)
}

pub inline fn View.is_seen_from(self, along: F64) -> Bool { @depth_at(along) >= edge_on }

// It has no branch, for the sake of vector code, and means nothing unless the column sees it.
pub inline fn View.sight(self, along: F64) -> Sight {
  column = vec2(along, 0.0)
  (left, right) = (@left - column, @right - column)
  depth = @depth_at(along)
  (start, end) = (left.dot(@direction), right.dot(@direction))
  Sight {
    left: upright(left),
    right: upright(right),
    depth_squared: F32(depth * depth),
    ends_product: F32(start * end),
    width: F32((end - start).abs()),
    squareness: F32(-@direction.x),
  }
}

inline fn upright(offset: Vec2<F64>) -> Upright {
  distance = offset.length_squared().sqrt()
  Upright { distance: F32(distance), lean: F32(offset.x / distance) }
}
