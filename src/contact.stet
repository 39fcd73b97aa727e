// Positions are measured to the centimeter, so things that touch are often entered as overlapping.
// This moves a fire out of what it's only just in, as the site is read.
import ./plan { Point, Segment, point }
import ./site { Wall }
import ./view { in_frame }

// How far one thing may be into another, and still only be touching it.
pub const tolerance = 50

// A depth that's worked out in F64 may be off by this much.
const hair = 1e-6

// Centimeters can overlap two ends that only meet by 15 mm.
const end_overlap = 20.0

// Two lines run along each other if they could stay within the tolerance for this far.
const parallel_run = 2000.0

fn is_tolerated(depth: F64) -> Bool { depth <= F64(tolerance) + hair }

// A building's rectangle would cast nothing from just behind a wall, so it's moved out to touch it.
pub fn out_of_walls(entered: Segment, walls: [Wall]) -> Segment {
  var glow = copy entered
  for wall in walls {
    depth = depth_into(wall.line, entered) else continue
    if not is_tolerated(depth) { continue }

    // An earlier wall may have moved it some or all of the way.
    if depth_into(wall.line, glow) is some(rest) and rest > 0.0 {
      glow = glow.moved(way_out(wall.line, rest))
    }
  }

  glow
}

// Returns none unless the rectangle runs along the wall and faces it. Only the stretch that they
// share counts, since their lines drift apart beyond it.
fn depth_into(wall: Segment, glow: Segment) -> F64? {
  if wall.direction().dot(glow.direction()) >= 0 { return none }

  // They face each other, so the rectangle's right end comes first along the wall.
  start = in_frame(wall, glow.right.minus(wall.left))
  end = in_frame(wall, glow.left.minus(wall.left))
  (from, to) = (max(start.x, 0.0), min(end.x, wall.length()))
  shorter = min(wall.length(), glow.length())
  if to - from <= min(end_overlap, shorter / 2.0) { return none }

  (run, rise) = (end.x - start.x, end.y - start.y)
  if rise.abs() * min(shorter, parallel_run) / run > F64(2 * tolerance) { return none }

  -min(start.y + rise * (from - start.x) / run, end.y - rise * (end.x - to) / run)
}

// A move of at least `depth`, out from the wall's front.
fn way_out(wall: Segment, depth: F64) -> Point {
  legs = [wall.normal().x, wall.normal().y].map(leg => {
    length = (depth * F64(leg.abs()) / wall.length()).ceil()
    leg.sign() * (length.to_int() else panic("a wall has a length"))
  })

  point(legs[0], legs[1])
}
