// The plain version of the heat at a point: Lambert's formula for any polygon, in three dimensions
// and in F64. It shares no code with the SIMD version. There's a plain distance too.
import math { tau }
import vectors { Vec3, vec3 }
import ./site { Rectangle, Wall }
import ./plan { Point, Segment }

type Vector = Vec3<F64>

// A glowing rectangle, as it's seen from a point at the origin.
pub data Scene { wall_normal: Vector, glow_normal: Vector, corners: List<Vector> }

// The site is turned so that the wall faces south. That's done with exact products, so a corner
// that's kilometers away is still on the right side of the wall.
pub fn scene(wall: Wall, glow: Rectangle, along: Int, up: Int) -> Scene {
  (start, end) = (wall.line.left, wall.line.right)
  (east, north) = (i128(end.x - start.x), i128(end.y - start.y))
  length = F64(east * east + north * north).sqrt()
  eye = vec3(F64(along), 0.0, F64(wall.heights.low + up))
  (left, right, heights) = (glow.line.left, glow.line.right, glow.heights)
  corners = [
    (left, heights.low),
    (right, heights.low),
    (right, heights.high),
    (left, heights.high),
  ].map(((at, z)) => {
    (x, y) = (i128(at.x - start.x), i128(at.y - start.y))
    vec3(F64(x * east + y * north) / length, F64(y * east - x * north) / length, F64(z)) - eye
  })

  Scene {
    wall_normal: vec3(0.0, -1.0, 0.0),
    glow_normal: (corners[1] - corners[0]).cross(corners[3] - corners[0]).normalize_or_zero(),
    corners,
  }
}

// A point that's within `edge_on` of a rectangle's plane gets nothing from it.
pub fn heat(wall: Wall, rectangles: [Rectangle], along: Int, up: Int, edge_on: F64 = 0.001) -> F64 {
  var total = 0.0
  for glow in rectangles {
    total += glow.power * view_factor(scene(wall, glow, along, up), edge_on)
  }

  total
}

fn view_factor(seen: Scene, edge_on: F64) -> F64 {
  normal = seen.wall_normal

  // A rectangle that's touching the wall counts as a millimeter off it.
  depths = seen.corners.map(corner => corner.dot(normal))
  is_behind = depths.all(depth => depth <= 0.0) and depths.any(depth => depth < 0.0)
  is_touching = not is_behind and depths.all(depth => depth.abs() < 1.0)
  corners = seen.corners.map(corner => if is_touching { corner + normal } else { corner })
  if -corners[0].dot(seen.glow_normal) < edge_on { return 0.0 }

  polygon = part_in_front(corners, normal)
  var sum = 0.0
  for i, from in polygon {
    to = polygon[(i + 1) % polygon.size]
    axis = from.cross(to)
    sum += axis.length().atan2(from.dot(to)) * axis.normalize_or_zero().dot(normal)
  }

  sum.abs() / tau
}

fn part_in_front(polygon: [Vector], normal: Vector) -> List<Vector> {
  var kept = List<Vector>()
  for i, from in polygon {
    to = polygon[(i + 1) % polygon.size]
    (a, b) = (from.dot(normal), to.dot(normal))
    if a > 0.0 { kept.push(from) }
    if (a > 0.0) != (b > 0.0) { kept.push(from + (to - from) * (a / (a - b))) }
  }

  kept
}

// The distance from a point to the nearest place on the line.
pub fn distance(line: Segment, at: Point) -> F64 {
  (run, to_point) = (line.direction(), at.minus(line.left))
  share = (F64(to_point.dot(run)) / F64(run.dot(run))).clamp(0.0, 1.0)
  (F64(to_point.x) - share * F64(run.x)).hypot(F64(to_point.y) - share * F64(run.y))
}
