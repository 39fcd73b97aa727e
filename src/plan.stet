// The site as it's seen from above. Lengths are whole millimeters, so that every question of which
// side a point is on has an exact answer.

// A position or an offset. x grows to the east, and y to the north.
pub data Point { x: Int, y: Int }

pub fn point(x: Int, y: Int) -> Point { Point { x, y } }
pub fn Point.plus(self, offset: Point) -> Point { point(@x + offset.x, @y + offset.y) }
pub fn Point.minus(self, other: Point) -> Point { point(@x - other.x, @y - other.y) }
pub fn Point.dot(self, other: Point) -> i128 { i128(@x) * other.x + i128(@y) * other.y }
pub fn Point.length(self) -> F64 { to_float(@dot(self)).sqrt() }

pub spec fn Point.is_at(self, start: Point, offset: Point) -> Bool {
  @x == start.x + offset.x and @y == start.y + offset.y
}

// Lengthens each leg of an offset to a whole multiple of `unit`.
pub fn Point.rounded_up(self, unit: Int) -> Point {
  claim result.is_rounding_of(self, unit)

  point(@x.sign() * @x.abs().round_up(unit), @y.sign() * @y.abs().round_up(unit))
}

pub spec fn Point.is_multiple_of(self, unit: Int) -> Bool {
  unit > 0 and @x.abs() % unit == 0 and @y.abs() % unit == 0
}

// Each leg is the shortest multiple that goes at least as far as the offset's, the same way.
pub spec fn Point.is_rounding_of(self, offset: Point, unit: Int) -> Bool {
  @is_multiple_of(unit) and just_covers(@x, offset.x, unit) and just_covers(@y, offset.y, unit)
}

spec fn just_covers(rounded: Int, leg: Int, unit: Int) -> Bool {
  if leg < 0 { leg - unit < rounded <= leg } else { leg <= rounded < leg + unit }
}

pub fn nearest_millimeter(length: F64) -> Int {
  length.round().to_int() else panic("a length is finite")
}

// Gives what F64(n) does, but in one instruction if n fits in an Int.
pub inline fn to_float(n: i128) -> F64 {
  if Int.of(n) is some(small) { F64(small) } else { F64(n) }
}

// The line that a wall or a glowing rectangle stands on. Its ends are named as they're seen by
// someone who stands in front of it.
pub data Segment { left: Point, right: Point } where left != right

pub fn Segment.direction(self) -> Point { @right.minus(@left) }
pub fn Segment.length(self) -> F64 { @direction().length() }

// Points straight out from the front, and is as long as the segment.
pub fn Segment.normal(self) -> Point { point(@right.y - @left.y, @left.x - @right.x) }

// Is positive in front of the segment's line, zero on it and negative behind it. It's the distance
// from the line times the segment's length.
pub fn Segment.side(self, at: Point) -> i128 { at.minus(@left).dot(@normal()) }

pub fn Segment.moved(self, offset: Point) -> Segment {
  Segment { left: @left.plus(offset), right: @right.plus(offset) }
}

// The south-west and north-east corners of the box around something.
pub data Extent { low: Point, high: Point }

pub inline fn Segment.box(self) -> Extent {
  Extent { low: @left, high: @left }.joined(Extent { low: @right, high: @right })
}

pub inline fn Extent.joined(self, other: Extent) -> Extent {
  Extent {
    low: point(min(@low.x, other.low.x), min(@low.y, other.low.y)),
    high: point(max(@high.x, other.high.x), max(@high.y, other.high.y)),
  }
}

inline fn Extent.swept(self, offset: Point) -> Extent {
  @joined(Extent { low: @low.plus(offset), high: @high.plus(offset) })
}

inline fn Extent.meets(self, other: Extent) -> Bool {
  other.low.x <= @high.x
    and other.high.x >= @low.x
    and other.low.y <= @high.y
    and other.high.y >= @low.y
}

pub inline fn Extent.distance_to(self, other: Extent) -> F64 {
  east = max(max(other.low.x - @high.x, @low.x - other.high.x), 0)
  north = max(max(other.low.y - @high.y, @low.y - other.high.y), 0)
  point(east, north).length()
}

// The shortest way from one thing to another. If they touch, the direction means nothing.
pub data Gap { distance: F64, direction: Point }

pub fn Segment.gap_to(self, other: Segment) -> Gap {
  if @divides(other) and other.divides(self) { return Gap { distance: 0.0, direction: @normal() } }

  [
    @gap_to_point(other.left),
    @gap_to_point(other.right),
    other.gap_to_point(@left).reversed(),
    other.gap_to_point(@right).reversed(),
  ].min_by(gap => gap.distance) else panic("there are four")
}

fn Gap.reversed(self) -> Gap { Gap { ..self, direction: point(0, 0).minus(@direction) } }

fn Segment.divides(self, other: Segment) -> Bool {
  @side(other.left).sign() * @side(other.right).sign() < 0
}

pub fn Segment.gap_to_point(self, at: Point) -> Gap {
  (from_left, from_right) = (at.minus(@left), at.minus(@right))
  if from_left.dot(@direction()) < 0 {
    return Gap { distance: from_left.length(), direction: from_left }
  }

  if from_right.dot(@direction()) > 0 {
    return Gap { distance: from_right.length(), direction: from_right }
  }

  in_front = Gap { distance: to_float(@side(at)).abs() / @length(), direction: @normal() }
  if @side(at) < 0 { in_front.reversed() } else { in_front }
}

// A stack's footprint: a convex polygon with some area, whose sides face outward.
pub type Outline { pub readonly corners: List<Point>, box: Extent }
  claim every corner in @corners { @box.has(corner) }

spec fn Extent.has(self, at: Point) -> Bool {
  @low.x <= at.x <= @high.x and @low.y <= at.y <= @high.y
}

fn outline(take corners: List<Point>) -> Outline {
  claim result.corners == corners

  var box = Extent { low: corners[0], high: corners[0] }
  for at in corners { box = box.joined(Extent { low: at, high: at }) }
  Outline { corners, box }
}

// Returns none unless the corners go once around a convex polygon, in either direction.
pub fn Outline.of(corners: [Point]) -> Outline? {
  if corners.size < 3 or Set.of(corners).size < corners.size { return none }

  [outline(corners), outline(corners.reversed())].first_where(each => {
    each.sides().all(side => {
      corners.all(corner => side.side(corner) <= 0) and corners.any(corner => side.side(corner) < 0)
    })
  })
}

pub fn Outline.sides(self) -> List<Segment> {
  claim result.size == @corners.size
  claim every i, side in result {
    side.left == @corners[i] and side.right == @corners[(i + 1) % @corners.size]
  }

  List.filled_by(@corners.size, i => @side(i))
}

inline fn Outline.side(self, i: Size) -> Segment {
  Segment { left: @corners[i], right: @corners[if i + 1 < @corners.size { i + 1 } else { 0 }] }
}

pub fn Outline.moved(self, offset: Point) -> Outline {
  claim result.corners.size == @corners.size
  claim every i, corner in @corners { result.corners[i].is_at(corner, offset) }

  outline(@corners.map(corner => corner.plus(offset)))
}

// Whether one of the two has a side that the whole of the other is at least `gap` in front of.
pub fn Outline.is_clear_of(self, other: Outline, gap: Int) -> Bool {
  @has_in_front(other, gap) or other.has_in_front(self, gap)
}

fn Outline.has_in_front(self, other: Outline, gap: Int) -> Bool {
  for i in 0..@corners.size {
    side = @side(i)
    if side.side(other.corners[0]) < 0 { continue }
    needed = F64(gap) * side.length()
    if other.corners.all(corner => to_float(side.side(corner)) >= needed) { return true }
  }

  false
}

// Whether the two share any ground, even if it's only a corner.
pub fn Outline.touches(self, other: Outline) -> Bool {
  @box.meets(other.box) and not @has_beyond(other) and not other.has_beyond(self)
}

fn Outline.has_beyond(self, other: Outline) -> Bool {
  @sides().any(side => other.corners.all(corner => side.side(corner) > 0))
}

// Between their nearest points, for a line that isn't inside the outline.
pub fn Outline.distance_to(self, line: Segment) -> F64 {
  @sides().map(side => line.gap_to(side).distance).min() else panic("an outline has sides")
}

// Is true if a move of up to `reach` could bring the outline to the barrier, and may be if not.
pub inline fn Outline.is_near(self, barrier: Segment, reach: Int) -> Bool {
  @box.swept(point(reach, reach)).swept(point(-reach, -reach)).meets(barrier.box())
}

// A straight line has the whole barrier on one side, and every corner on the other, both before the
// slide and after it. They may touch the line, but the outline can't have crossed the barrier.
pub spec fn Outline.misses(self, barrier: Segment, offset: Point) -> Bool {
  opaque
  any axis: Point { axis != point(0, 0) and @is_divided(barrier, offset, axis) }
}

// The line is at right angles to the axis.
spec fn Outline.is_divided(self, barrier: Segment, offset: Point, axis: Point) -> Bool {
  (left, right, travel) =
    (reach(barrier.left, axis), reach(barrier.right, axis), reach(offset, axis))
  (every corner in @corners { reach(corner, axis) + max(travel, 0) <= min(left, right) })
    or every corner in @corners { reach(corner, axis) + min(travel, 0) >= max(left, right) }
}

spec fn reach(at: Point, axis: Point) -> Int { at.x * axis.x + at.y * axis.y }

// Whether any of the barrier is inside the outline at any time while it slides by the offset.
// Touching doesn't count, so a stack that's against a wall can slide along it or away from it.
// With a `depth`, it's only true if it would stay so with the barrier shifted by up to that much.
pub inline fn Outline.runs_into(self, barrier: Segment, offset: Point, depth: Int = 0) -> Bool {
  claim if depth == 0 and not result { @misses(barrier, offset) }

  is_near = @box.swept(offset).meets(barrier.box())
  prove is_near
    or @is_divided(barrier, offset, point(1, 0))
    or @is_divided(barrier, offset, point(0, 1))
  is_near and @cuts_into(barrier, offset, depth)
}

fn Outline.cuts_into(self, barrier: Segment, offset: Point, depth: Int) -> Bool {
  claim if depth == 0 and not result { @misses(barrier, offset) }

  // Two convex shapes are apart if a line that's parallel to a side of one of them runs between.
  if @stays_apart(barrier, offset, barrier.normal(), depth) { return false }
  if offset != point(0, 0) and @stays_apart(barrier, offset, point(offset.y, -offset.x), depth) {
    return false
  }

  for i in 0..@corners.size {
    if @stays_apart(barrier, offset, @side(i).normal(), depth) { return false }
  }

  true
}

fn Outline.stays_apart(self, barrier: Segment, offset: Point, axis: Point, depth: Int) -> Bool {
  claim if depth == 0 { result == @is_divided(barrier, offset, axis) }

  start = shadow(@corners, axis)
  travel = offset.dot(axis)
  swept = Shadow { low: start.low + min(travel, 0), high: start.high + max(travel, 0) }
  allowance = i128(depth) * (axis.x.abs() + axis.y.abs())
  swept.distance_to(shadow([barrier.left, barrier.right], axis)) >= -allowance
}

// The stretch of an axis that a shape covers, in units that are scaled by the axis's length.
data Shadow { low: i128, high: i128 }

fn shadow(corners: [Point], axis: Point) -> Shadow {
  claim every corner in corners { result.low <= reach(corner, axis) <= result.high }
  claim any corner in corners { reach(corner, axis) == result.low }
  claim any corner in corners { reach(corner, axis) == result.high }

  var low = corners[0].dot(axis), high = low
  for corner in corners[1..] {
    low = min(low, corner.dot(axis))
    high = max(high, corner.dot(axis))
  }

  Shadow { low, high }
}

// Is negative if the two overlap.
fn Shadow.distance_to(self, other: Shadow) -> i128 { max(other.low - @high, @low - other.high) }
