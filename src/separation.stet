// How far apart a fire and one wall have to be, whatever else is in the way.
import ./exposure { wall_passes }
import ./grid { Grid }
import ./plan { Gap, Point, Segment, point }
import ./probe { Probe, batch, offset_at, step }
import ./site { Rectangle, all_moved }

pub type Needed =
  | at(distance: Int, offset: Point)  // the wall passes with the fire moved by the offset
  | beyond(move: Int)                 // it doesn't pass at any step up to this

// A distance is between the nearest points of the fire and the wall, as they're seen from above.
pub data Separation { now: Int, needed: Needed }

// The wall passes with the fire where it's said to be needed.
pub spec fn Separation.is_enough(self, grid: Grid, rectangles: [Rectangle]) -> Bool {
  if @needed is :at(_, offset) and all_moved(rectangles, offset) returns moved {
    wall_passes(grid, moved)
  }
}

pub fn Separation.of(
  grids: [Grid],
  wall: Size,
  rectangles: [Rectangle],
  max_move: Int,
) -> Separation {
  claim result.is_enough(grids[wall], rectangles)
  claim if result.needed is :at(distance, offset) {
    distance == whole(gap(grids[wall].wall.line, rectangles, offset).distance)
  }

  line = grids[wall].wall.line
  now = whole(gap(line, rectangles, point(0, 0)).distance)
  away = way_apart(line, rectangles)
  var trial = Probe(grids[wall..wall + 1], rectangles, max_move)
  for first in step..=max_move by batch {
    // A building that wraps around the wall may come closer to it before it gets farther.
    outcome = trial.first_pass(away, first, min(first + batch - step, max_move), offset => {
      if whole(gap(line, rectangles, offset).distance) > now { :allowed } else { :refused }
    })

    :passes(_, offset) = outcome else continue
    return Separation { now, needed: :at(whole(gap(line, rectangles, offset).distance), offset) }
  }

  Separation { now, needed: :beyond(max_move / step * step) }
}

// Directly away from the wall's nearest point, which is straight out unless the fire is beyond the
// wall's end.
fn way_apart(wall: Segment, rectangles: [Rectangle]) -> Point {
  start = gap(wall, rectangles, point(0, 0))
  if start.distance > 0.0 { return start.direction }

  // Going straight out would only slide a rectangle past the end that it's touching, so that one
  // backs away instead. If a building wraps around the wall, there may be no way to open a gap.
  touching = rectangles.filter(glow => wall.gap_to(glow.line).distance == 0.0)
  ways = [wall.normal()] + touching.map(glow => point(0, 0).minus(glow.line.normal()))
  ways.first_where(way => gap(wall, rectangles, offset_at(way, step)).distance > 0.6 * F64(step))
    else wall.normal()
}

fn gap(wall: Segment, rectangles: [Rectangle], offset: Point) -> Gap {
  rectangles.map(glow => wall.gap_to(glow.line.moved(offset))).min_by(each => each.distance)
    else panic("a fire has a rectangle")
}

fn whole(distance: F64) -> Int { distance.round().to_int() else panic("a distance is finite") }
