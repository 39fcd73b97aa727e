// How far apart a fire and one wall have to be, whatever else is in the way.
import ./exposure { passes, wall_passes }
import ./grid { Grid }
import ./plan { Gap, Point, Segment, point }
import ./probe { offset_at, step }
import ./site { Rectangle, all_moved }

pub type Needed =
  | at(distance: Int, offset: Point)  // the wall passes with the fire moved by the offset
  | beyond(move: Int)                 // it doesn't pass at any step up to this

// A distance is between the nearest points of the fire and the wall, as they're seen from above.
pub data Separation { now: Int, needed: Needed }

// The wall passes with the fire where it's said to be needed, and at every step up to `max_move`
// that leaves at least as much between them.
pub spec fn Separation.is_enough(self, grid: Grid, rectangles: [Rectangle], max_move: Int) -> Bool {
  :at(distance, offset) = @needed else return true
  (if all_moved(rectangles, offset) returns moved { wall_passes(grid, moved) })
    and if way_apart(grid.wall.line, rectangles) returns away {
      every n in 1..max_move / step + 1 {
        passes_unless_nearer(grid, rectangles, away, n, distance)
      }
    }
}

spec fn passes_unless_nearer(
  grid: Grid,
  rectangles: [Rectangle],
  away: Point,
  steps: Int,
  distance: Int,
) -> Bool {
  if offset_at(away, steps * step) returns offset
      and distance_at(grid.wall.line, rectangles, offset) returns apart
      and apart >= distance
      and all_moved(rectangles, offset) returns moved {
    wall_passes(grid, moved)
  }
}

pub fn Separation.of(
  grids: [Grid],
  wall: Size,
  rectangles: [Rectangle],
  max_move: Int,
) -> Separation {
  claim result.is_enough(grids[wall], rectangles, max_move)
  claim if result.needed is :at(distance, _) { distance > result.now }
  claim if result.needed is :at(distance, offset) {
    distance == distance_at(grids[wall].wall.line, rectangles, offset)
  }

  line = grids[wall].wall.line
  now = distance_at(line, rectangles, point(0, 0))
  away = way_apart(line, rectangles)
  too_near = widest_failure(grids[wall..wall + 1], rectangles, away, max_move, now)
  for n in 1..max_move / step + 1 {
    // A building that wraps around the wall may come closer to it before it gets farther.
    offset = offset_at(away, n * step)
    distance = distance_at(line, rectangles, offset)
    if distance > too_near { return Separation { now, needed: :at(distance, offset) } }
  }

  Separation { now, needed: :beyond(max_move / step * step) }
}

// The greatest distance at which a step fails, or `now` if that's more. The first step that passes
// isn't enough, since a window that's above the flames sees more of them from farther out.
fn widest_failure(
  grids: [Grid],
  rectangles: [Rectangle],
  away: Point,
  max_move: Int,
  now: Int,
) -> Int {
  proved require grids.size == 1
  claim result >= now
  claim every n in 1..max_move / step + 1 {
    passes_unless_nearer(grids[0], rectangles, away, n, result + 1)
  }

  line = grids[0].wall.line
  var widest = now
  for n in reverse 1..max_move / step + 1 {
    invariant widest >= now and every done in n..max_move / step + 1 {
      passes_unless_nearer(grids[0], rectangles, away, done, widest + 1)
    }

    offset = offset_at(away, n * step)

    // Until a step has failed, it's quicker to see that one passes than to measure it.
    if widest > now and distance_at(line, rectangles, offset) <= widest { continue }
    if not passes(grids, all_moved(rectangles, offset)) {
      widest = max(widest, distance_at(line, rectangles, offset))
    }
  }

  widest
}

// Directly away from the wall's nearest point, which is straight out unless the fire is beyond the
// wall's end.
fn way_apart(wall: Segment, rectangles: [Rectangle]) -> Point {
  start = gap(wall, rectangles, point(0, 0))
  if start.distance > 0.0 { return start.direction }

  // Going straight out would only slide a rectangle past the end that it's touching, so that one
  // backs away instead. If a building wraps around the wall, there may be no way to open a gap.
  touching = rectangles.filter(glow => wall.gap_to(glow.line).distance == 0.0)
  ways = [wall.normal()] + touching.map(glow => point(0, 0).minus(glow.line.normal()))
  ways.first_where(way => gap(wall, rectangles, offset_at(way, step)).distance > 0.6 * F64(step))
    else wall.normal()
}

fn distance_at(wall: Segment, rectangles: [Rectangle], offset: Point) -> Int {
  whole(gap(wall, rectangles, offset).distance)
}

fn gap(wall: Segment, rectangles: [Rectangle], offset: Point) -> Gap {
  rectangles.map(glow => wall.gap_to(glow.line.moved(offset))).min_by(each => each.distance)
    else panic("a fire has a rectangle")
}

fn whole(distance: F64) -> Int { distance.round().to_int() else panic("a distance is finite") }
