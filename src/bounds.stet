// Limits on the heat that one rectangle can cast on a stretch of wall. They let a search pass over
// points without working them out, and still give the answer that working them all out would.
//
// A rectangle with power P casts P ∫ y d / (π r⁴) dA on a point. There y is a piece's distance in
// front of the wall, d is the point's distance in front of the rectangle, and r is the distance
// between the two. If no r is under R, then ∫ dA / (π r⁴) is at most min(A / (π R²), 1) / R². Each
// limit here is that, times the most that the rest of the integrand or of its derivative can be.
//
// None of them is proved. assumptions.stet says what the proofs of the searches assume of them.
import math { pi, tau }
import ./plan { Extent, Segment, point }
import ./site { Rectangle }
import ./view { View, edge_on }

// How far F32 can take a rectangle's sum from the truth, for each radian that its edges take up.
// That's 33 roundings, which is about twice what a term goes through.
const term_error = 2e-6

const sum_error = 6e-8  // what each rectangle adds to that, as a fire's total is rounded

const position_error = 2e-15  // how far F64 can misplace an end, for each unit of its distance

const margin: F32 = 1.01  // covers the rounding of the limits themselves

// A window that's in its wall to the centimeter usually casts less than this on it. Counting more
// as noise would slow the searches of a finely sampled wall.
const max_trace: F32 = 0.02

// A View, with what the limits need to know of it.
pub type Source {
  pub readonly view: View,
  seen_from: F64,  // no column outside these two sees it
  seen_to: F64,
  x_low: F64,
  x_high: F64,
  y_low: F32,
  y_high: F32,
  power: F32,
  area: F32,  // divided by π
  perimeter: F32,
  plane_share: F32,
  total_error: F32,  // the share of its heat that rounding the fire's total may add or lose
  blur: F32,
}

// `count` is the number of rectangles in its fire.
pub fn Source.new(view: View, wall_length: F64, count: Int) -> Source {
  (left, right, slope) = (view.left, view.right, view.direction.y)
  (x_low, x_high) = (least(left.x, right.x), most(left.x, right.x))
  y_high = most(left.y, right.y)
  width = F32((right - left).dot(view.direction).abs())

  // Taking half of the depth that counts leaves room for rounding.
  turn = (view.depth_at(0.0) - edge_on / 2.0) / slope
  Source {
    view,
    seen_from: if slope < 0.0 { turn } else { 0.0 },
    seen_to: if slope > 0.0 { turn } else { wall_length },
    x_low,
    x_high,
    y_low: F32(least(left.y, right.y)),
    y_high: F32(y_high),
    power: view.scale * F32(tau),
    area: width * view.height * F32(1.0 / pi),
    perimeter: 2.0 * (width + view.height),
    plane_share: plane_share(view),
    total_error: F32(sum_error * F64(count)),
    blur: F32(
      position_error * (most(x_high, -x_low) + most(y_high, -least(left.y, right.y)) + wall_length)
    ),
  }
}

// What holds at every height, over a stretch of the wall. All are zero if none of it sees the
// rectangle. A trace of heat may be left out of what's called true here, and be counted as noise.
pub data Limits {
  heat: F32,   // the most that the true heat can be
  noise: F32,  // the most that a computed heat can differ from the true one
  bulge: F32,  // how far the true heat can rise over a straight line from one end to the other
  bend: F32,   // the same from one row to another, for each square millimeter of their distance
}

// From one row to another, the heat can also dip under the straight line, by this many bends.
pub const sag_per_bend: F32 = 5.0

pub inline fn Source.limits(self, from: F64, to: F64) -> Limits {
  (start, end) = (most(from, @seen_from), least(to, @seen_to))
  (depth_a, depth_b) = (F32(@view.depth_at(start)), F32(@view.depth_at(end)))
  beside = F32(most(most(@x_low - end, start - @x_high), 0.0))
  depth = most(least(depth_a, depth_b), F32(edge_on))
  closeness = margin / most(beside * beside + @y_low * @y_low, depth * depth).sqrt()
  wall_cosine = least(@y_high * closeness, 1.0)
  glow_cosine = least(most(depth_a, depth_b).abs() * closeness, 1.0)
  power = if start <= end { @power * margin } else { 0.0 }
  head_on = power * least(@area * closeness * closeness, 1.0) * wall_cosine
  reach = F32(end - start) * closeness

  // The heat drops to zero where the rectangle is seen edge on, a little before it truly would.
  drop = power * wall_cosine * F32(2.0 * edge_on) * closeness
  noise = if start <= end { @noise(closeness) } else { 0.0 }

  // Close to a rectangle that faces as the wall does, the heat bends sharply but is only a trace.
  // Counting all of it as noise saves a search around each of a building's own windows.
  from_plane = power * @plane_share
  is_trace = from_plane < least(head_on * glow_cosine, max_trace)
  counted = if is_trace { 0.0 } else { head_on }
  Limits {
    heat: least(counted * glow_cosine, from_plane),
    noise: if is_trace { noise + from_plane } else { noise },
    bulge: counted * (F32(@view.direction.y.abs()) + glow_cosine / 2.0) * reach * reach + drop,
    bend: counted * glow_cosine / 2.0 * closeness * closeness,
  }
}

// The most of a point's view that the rectangle can fill, however close it is. If it's turned by θ
// from facing as the wall does, its whole plane fills (1 - cos θ) / 2, which is at most sin² θ / 2
// up to a right angle.
fn plane_share(view: View) -> F32 {
  (cosine, sine) = (view.direction.x, view.direction.y)
  if cosine > 0.0 { F32(sine * sine / 2.0) } else { 1.0 }
}

// The noise at any point that's at least 1 / `closeness` from the rectangle.
pub inline fn Source.noise(self, closeness: F32) -> F32 {
  turns = least(@perimeter * closeness * F32(1.0 / tau), 1.0)
  in_total = @total_error * least(turns, @plane_share + F32(term_error))
  @power * margin * (F32(term_error) * turns + in_total + @blur * closeness)
}

// The least that the computed heat can be over a stretch of a wall. It may be negative.
pub fn Source.floor(self, from: F64, to: F64, wall_height: F64) -> F64 {
  depth = least(@view.depth_at(from), @view.depth_at(to))
  if depth < edge_on { return 0.0 }

  beside = most(@x_high - from, to - @x_low)
  rise = most(F64(@view.top), wall_height - F64(@view.bottom))
  farthest_squared = beside * beside + F64(@y_high) * F64(@y_high) + rise * rise
  facing = F64(@y_low + @y_high) / 2.0 * depth
  F64(@power * @area / margin) * facing / (farthest_squared * farthest_squared)
    - F64(@limits(from, to).noise)
}

// A whole fire, as far as it matters to a wall that's a long way off.
pub type Glimpse { box: Extent, strength: F64, noise: F64 }

pub fn Glimpse.new(rectangles: [Rectangle]) -> Glimpse {
  var box = rectangles.first()?.line.box() else Extent { low: point(0, 0), high: point(0, 0) }
  var strength = 0.0, power = 0.0
  for glow in rectangles {
    box = box.joined(glow.line.box())
    strength += glow.power * glow.line.length() * F64(glow.heights.size()) / pi
    power += glow.power
  }

  Glimpse { box, strength, noise: power * (2.0 * term_error + sum_error * F64(rectangles.size)) }
}

// Whether it can tell that no point of the wall gets more than the limit. Beyond a meter, the error
// in a position on Earth does less than a second `term_error`.
pub inline fn Glimpse.is_harmless(self, wall: Segment, limit: F64) -> Bool {
  distance = @box.distance_to(wall.box())
  distance >= 1000.0 and F64(margin) * (@strength / (distance * distance) + @noise) <= limit
}

// Unlike min and max, these take one instruction, since they don't look for NaN.
pub inline fn least<T: Ordered + Plain>(a: T, b: T) -> T {
  if a < b { a } else { b }
}

pub inline fn most<T: Ordered + Plain>(a: T, b: T) -> T {
  if a > b { a } else { b }
}
