import random
import ./plain

fn square(x: Int, y: Int, size: Int) -> Outline {
  corners = [point(x, y), point(x + size, y), point(x + size, y + size), point(x, y + size)]
  Outline.of(corners) else panic("a square is convex")
}

const south_wall = Segment { left: point(0, 0), right: point(100, 0) }

test "a wall whose left end is to the west faces south" {
  expect south_wall.side(point(500, -1)) > 0
  expect south_wall.side(point(500, 0)) == 0
  expect south_wall.side(point(50, 1)) < 0
}

test "the gap between segments is measured to a face or to an end" {
  expect south_wall.gap_to(Segment { left: point(50, -7), right: point(60, -20) })
    == Gap { distance: 7.0, direction: point(0, -100) }
  expect south_wall.gap_to(Segment { left: point(103, 4), right: point(200, 4) })
    == Gap { distance: 5.0, direction: point(3, 4) }
  expect south_wall.gap_to(Segment { left: point(-2, -50), right: point(-2, 50) })
    == Gap { distance: 2.0, direction: point(-100, 0) }
  expect south_wall.gap_to(Segment { left: point(50, -7), right: point(60, 20) }).distance == 0.0
}

test "an outline's sides face outward, whichever way its corners are listed" {
  corners = [point(0, 0), point(9, 0), point(9, 9), point(0, 9)]
  outline = Outline.of(if each(true, false) { corners.reversed() } else { corners })
    else panic("a square is convex")
  expect outline.sides().size == 4
  expect outline.sides().all(side => side.side(point(4, 4)) < 0)
}

test "an outline has to go once around a convex shape" {
  expect Outline.of([]) is none
  expect Outline.of([point(0, 0), point(5, 0)]) is none
  expect Outline.of([point(0, 0), point(5, 0), point(9, 0)]) is none
  expect Outline.of([point(0, 0), point(9, 9), point(9, 0), point(0, 9)]) is none
  expect Outline.of([point(0, 0), point(9, 0), point(3, 3), point(0, 9)]) is none
  expect Outline.of([point(0, 0), point(9, 0), point(0, 9), point(0, 0)]) is none
  expect Outline.of([point(0, 0), point(4, 0), point(9, 0), point(0, 9)]) is not none
}

test "a stack against a wall can slide along it or away from it, but not into it" {
  stack = square(10, -10, 10)
  expect not stack.runs_into(south_wall, point(0, 0))
  expect not stack.runs_into(south_wall, point(500, 0))
  expect not stack.runs_into(south_wall, point(3, -1))
  expect stack.runs_into(south_wall, point(0, 1))
  expect stack.runs_into(south_wall, point(0, 500))
}

test "outlines are clear of each other if the gap fits between them" {
  expect square(0, 0, 10).is_clear_of(square(15, 3, 4), 5)
  expect not square(0, 0, 10).is_clear_of(square(15, 3, 4), 6)
  expect square(0, 0, 10).is_clear_of(square(10, 3, 4), 0)
  expect not square(0, 0, 10).is_clear_of(square(3, 3, 4), 0)
}

type Small = Int where -6 <= it <= 6

// Looks for a place on the barrier and a time at which that place is inside a sliding square.
fn is_ever_inside(barrier: Segment, size: Int, offset: Point, steps: Int) -> Bool {
  for time in 0..=steps {
    for place in 0..=steps {
      x = barrier.left.x * steps + barrier.direction().x * place - offset.x * time
      y = barrier.left.y * steps + barrier.direction().y * place - offset.y * time
      if 0 < x < size * steps and 0 < y < size * steps { return true }
    }
  }

  false
}

test "running into a barrier matches a search of small steps" (
  left: (Small, Small),
  right: (Small, Small),
  slide: (Small, Small),
) {
  if left == right { return }
  barrier = Segment { left: point(left.0, left.1), right: point(right.0, right.1) }
  offset = point(slide.0, slide.1)

  // A hit may be a graze that only small steps find. That search stops as soon as it has one.
  hits = square(0, 0, 3).runs_into(barrier, offset)
  expect hits == is_ever_inside(barrier, 3, offset, if hits { 600 } else { 60 })
}

test "the slightest graze counts as running into a barrier" {
  barrier = Segment { left: point(-6, 4), right: point(3, -6) }
  expect square(0, 0, 3).runs_into(barrier, point(2, -5))
  expect is_ever_inside(barrier, 3, point(2, -5), 600)
}

// Three or more of the corners of a stretched octagon.
fn any_outline(edit rng: random.Rng) -> Outline {
  octagon = [(1, 0), (2, 0), (3, 1), (3, 2), (2, 3), (1, 3), (0, 2), (0, 1)]
  (start, skew, scale) = (any_point(edit rng), rng.below(3) - 1, 1 + rng.below(3))
  loop {
    kept = octagon.filter(_ => rng.below(3) > 0)
    corners = kept.map(((x, y)) => start.plus(point(scale * x + skew * y, 2 * y)))
    if Outline.of(corners) is some(found) { return found }
  }
}

fn any_point(edit rng: random.Rng) -> Point { point(rng.below(21) - 10, rng.below(21) - 10) }

// Whether some of the line is strictly inside the convex hull of the points. It cuts the line down
// by each edge of the hull. Equal fractions of such small numbers are equal as floats too.
fn enters_hull(line: Segment, points: [Point]) -> Bool {
  var from = 0.0, to = 1.0
  for left in points {
    for right in points {
      if left == right { continue }
      edge = Segment { left, right }
      if points.any(each => edge.side(each) > 0) { continue }
      (start, end) = (F64(edge.side(line.left)), F64(edge.side(line.right)))
      if start >= 0.0 and end >= 0.0 { return false }
      if start >= 0.0 { from = max(from, start / (start - end)) }
      if end >= 0.0 { to = min(to, start / (start - end)) }
    }
  }

  from < to
}

test "any outline runs into a barrier just if that enters the ground that it sweeps" (seed: u64) {
  var rng = random.new(seed)
  moving = any_outline(edit rng)
  (left, right, offset) = (any_point(edit rng), any_point(edit rng), any_point(edit rng))
  if left == right { return }
  barrier = Segment { left, right }
  swept = moving.corners + moving.corners.map(corner => corner.plus(offset))
  expect moving.runs_into(barrier, offset) == enters_hull(barrier, swept)
}

test "any outlines that are clear of each other have the whole gap between them" (seed: u64) {
  var rng = random.new(seed)
  (one, other, gap) = (any_outline(edit rng), any_outline(edit rng), rng.below(8))
  if not one.is_clear_of(other, gap) { return }
  for (a, b) in [(one, other), (other, one)] {
    for side in a.sides() {
      expect not enters_hull(side, b.corners)
      for corner in b.corners { expect plain.distance(side, corner) >= F64(gap) - 1e-9 }
    }
  }

  expect not one.is_clear_of(one, 0)
}

test "outlines touch just if their sides meet, or one has a corner of the other" (seed: u64) {
  var rng = random.new(seed)
  (one, other) = (any_outline(edit rng), any_outline(edit rng))
  do_sides_meet = one.sides().any(a => other.sides().any(b => a.gap_to(b).distance == 0.0))
  is_inside = [(one, other), (other, one)].any(((outer, inner)) => {
    outer.sides().all(side => side.side(inner.corners[0]) <= 0)
  })

  expect one.touches(other) == (do_sides_meet or is_inside)
}

test "each leg is rounded up in length, unless it's a multiple already" {
  expect point(2040, 2720).rounded_up(250) == point(2250, 2750)
  expect point(0, -6100).rounded_up(500) == point(0, -6500)
  expect point(-6000, 10).rounded_up(1000) == point(-6000, 1000)
}
