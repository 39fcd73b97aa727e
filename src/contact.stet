// Positions are measured to the centimeter, so things that touch are often entered as overlapping.
// This moves a fire out of what it's only just in, as the site is read.
import vectors { Vec2, vec2 }
import ./plan { Outline, Point, Segment, nearest_millimeter, point }
import ./site { Stack, Wall }
import ./view { in_frame }

// How far one thing may be into another, and still only be touching it.
pub const tolerance = 50

// A depth that's worked out in F64 may be off by this much.
const hair = 1e-6

// Centimeters can overlap two ends that only meet by 15 mm.
const end_overlap = 20.0

// Two lines run along each other if they could stay within the tolerance for this far.
const parallel_run = 2000.0

// A stack that has to go farther than this is wedged. Between two lines that are almost parallel,
// it could otherwise be slid to another part of the yard.
const longest_slide = 500

fn is_tolerated(depth: F64) -> Bool { depth <= F64(tolerance) + hair }

// A building's rectangle would cast nothing from just behind a wall, so it's moved out to touch it.
pub fn out_of_walls(entered: Segment, walls: [Wall]) -> Segment {
  var glow = copy entered
  for wall in walls {
    depth = depth_into(wall.line, entered) else continue
    if not is_tolerated(depth) { continue }

    // An earlier wall may have moved it some or all of the way.
    if depth_into(wall.line, glow) is some(rest) and rest > 0.0 {
      glow = glow.moved(way_out(wall.line, rest))
    }
  }

  glow
}

// Returns none unless the rectangle runs along the wall and faces it. Only the stretch that they
// share counts, since their lines drift apart beyond it.
fn depth_into(wall: Segment, glow: Segment) -> F64? {
  if wall.direction().dot(glow.direction()) >= 0 { return none }

  // They face each other, so the rectangle's right end comes first along the wall.
  start = in_frame(wall, glow.right.minus(wall.left))
  end = in_frame(wall, glow.left.minus(wall.left))
  (from, to) = (max(start.x, 0.0), min(end.x, wall.length()))
  shorter = min(wall.length(), glow.length())
  if to - from <= min(end_overlap, shorter / 2.0) { return none }

  (run, rise) = (end.x - start.x, end.y - start.y)
  if rise.abs() * min(shorter, parallel_run) / run > F64(2 * tolerance) { return none }

  -min(start.y + rise * (from - start.x) / run, end.y - rise * (end.x - to) / run)
}

// A move of at least `depth`, out from the wall's front.
fn way_out(wall: Segment, depth: F64) -> Point {
  legs = [wall.normal().x, wall.normal().y].map(leg => {
    length = (depth * F64(leg.abs()) / wall.length()).ceil()
    leg.sign() * (length.to_int() else panic("a wall has a length"))
  })

  point(legs[0], legs[1])
}

// Slides a stack out of the barriers that it's only just in. One that can't be freed is left there.
pub fn out_of_barriers(stack: Stack, walls: [Wall], barriers: [Segment]) -> Stack {
  // So a position that has been suggested is read back just as it was checked.
  claim if is_free(stack.outline, barriers) { identical(result, stack) }

  if is_free(stack.outline, barriers) { return stack }

  obstacles = barriers
    .filter(line => stack.outline.is_near(line, longest_slide + 2 * tolerance))
    .map(line => Obstacle(stack.outline, line, walls.any(wall => wall.line == line)))
  exact = shortest_slide(obstacles) else return stack
  offset = nearest_point(exact, at => {
    obstacles.all(obstacle => obstacle.depth_after(to_vector(at)) <= hair)
      and is_free(stack.outline.moved(at), barriers)
  }) else return stack

  stack.moved(offset)
}

fn is_free(outline: Outline, barriers: [Segment]) -> Bool {
  not barriers.any(line => outline.runs_into(line, point(0, 0)))
}

pub fn is_too_deep(outline: Outline, barrier: Segment) -> Bool {
  outline.runs_into(barrier, point(0, 0)) and Obstacle(outline, barrier, false).exits.is_empty()
}

// Any slide that goes at least `depth` in this direction takes a stack out of a barrier. The depth
// is negative if it's out already.
data Exit { direction: Vec2<F64>, depth: F64 }

// What it takes to bring all of the points out to the line's front.
fn Exit.new(line: Segment, points: [Point]) -> Exit {
  deepest = points.map(at => line.side(at)).min() else panic("there are points")
  Exit { direction: to_vector(line.normal()) / line.length(), depth: -F64(deepest) / line.length() }
}

// A barrier, as the exits from it that are within the tolerance.
data Obstacle { exits: List<Exit> }

// Two convex shapes are apart if one is wholly in front of a side of the other.
fn Obstacle.new(outline: Outline, barrier: Segment, is_wall: Bool) -> Obstacle {
  front = Exit(barrier, outline.corners)
  back = Exit(Segment { left: barrier.right, right: barrier.left }, outline.corners)
  var exits = [front, back] + outline.sides().map(side => {
    exit = Exit(side, [barrier.left, barrier.right])
    Exit { ..exit, direction: -exit.direction }
  })

  // A thin stack could leave a wall by either face, but would cast nothing from behind it.
  is_thin = is_tolerated(front.depth) and is_tolerated(back.depth)
  if is_wall and is_thin and outline.runs_into(barrier, point(0, 0)) {
    exits.retain(exit => exit.direction.dot(front.direction) > 0.0)
  }

  Obstacle { exits: exits.filter(exit => is_tolerated(exit.depth)) }
}

fn Obstacle.depth_after(self, slide: Vec2<F64>) -> F64 {
  @exits.map(exit => exit.depth - exit.direction.dot(slide)).min() else F64.infinity()
}

// Only a few obstacles decide it, so it takes in one at a time until the rest are cleared too.
fn shortest_slide(obstacles: [Obstacle]) -> Vec2<F64>? {
  var slide = vec2(0.0, 0.0), met = List<Obstacle>()
  while obstacles.max_by(each => each.depth_after(slide)) is some(deepest)
      and deepest.depth_after(slide) > hair {
    met.push(deepest)
    slide = try slides_through(met.flat_map(each => each.exits))
      .filter(way => way.length() <= F64(longest_slide))
      .filter(way => met.all(each => each.depth_after(way) <= hair))
      .min_by(way => way.length())
  }

  slide
}

// The shortest slide goes straight through one exit, or only just gets through two.
fn slides_through(exits: [Exit]) -> List<Vec2<F64>> {
  var slides = exits.map(exit => exit.direction * exit.depth)
  for i, one in exits {
    for other in exits[..i] {
      (a, b) = (one.direction, other.direction)
      if a.cross(b) == 0.0 { continue }
      slides.push((vec2(b.y, -b.x) * one.depth - vec2(a.y, -a.x) * other.depth) / a.cross(b))
    }
  }

  slides
}

// In a sharp corner, the first whole millimeters that fit can be some way from the tip.
fn nearest_point(to: Vec2<F64>, fits: fn(Point) -> Bool) -> Point? {
  center = point(nearest_millimeter(to.x), nearest_millimeter(to.y))
  for reach in [2, tolerance] {
    var around = List<Point>()
    for x in -reach..=reach {
      for y in -reach..=reach { around.push(center.plus(point(x, y))) }
    }

    around.sort_by(at => (to_vector(at) - to).length())
    if around.first_where(at => fits(at)) is some(found) { return found }
  }

  none
}

fn to_vector(offset: Point) -> Vec2<F64> { vec2(F64(offset.x), F64(offset.y)) }
