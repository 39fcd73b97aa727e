// How far apart a fire and one wall have to be, whatever else is in the way.
import ./exposure { wall_passes }
import ./grid { Grid }
import ./plan { Gap, Point, Segment, point }
import ./probe { Probe, batch, step }
import ./site { Rectangle, all_moved }

pub type Needed =
  | at(distance: Int, offset: Point)  // the wall passes with the fire moved by the offset
  | beyond(move: Int)                 // it doesn't pass at any step up to this

// A distance is between the nearest points of the fire and the wall, as they're seen from above.
pub data Separation { now: Int, needed: Needed }

// The wall passes with the fire where it's said to be needed.
pub spec fn Separation.is_enough(self, grid: Grid, rectangles: [Rectangle]) -> Bool {
  if @needed is :at(_, offset) and all_moved(rectangles, offset) returns moved {
    wall_passes(grid, moved)
  }
}

// Moves the fire directly away from the wall's nearest point, which is straight out unless the fire
// is beyond the wall's end.
pub fn Separation.of(
  grids: [Grid],
  wall: Size,
  rectangles: [Rectangle],
  max_move: Int,
) -> Separation {
  claim result.is_enough(grids[wall], rectangles)
  claim if result.needed is :at(distance, offset) {
    distance == whole(gap(grids[wall].wall.line, rectangles, offset).distance)
  }

  line = grids[wall].wall.line
  start = gap(line, rectangles, point(0, 0))
  now = whole(start.distance)
  away = if start.distance == 0.0 { line.normal() } else { start.direction }
  var trial = Probe(grids[wall..wall + 1], rectangles, max_move)
  for first in step..=max_move by batch {
    // A building that wraps around the wall may come closer to it before it gets farther.
    outcome = trial.first_pass(away, first, min(first + batch - step, max_move), offset => {
      if whole(gap(line, rectangles, offset).distance) > now { :allowed } else { :refused }
    })

    :passes(_, offset) = outcome else continue
    return Separation { now, needed: :at(whole(gap(line, rectangles, offset).distance), offset) }
  }

  Separation { now, needed: :beyond(max_move / step * step) }
}

fn gap(wall: Segment, rectangles: [Rectangle], offset: Point) -> Gap {
  rectangles.map(glow => wall.gap_to(glow.line.moved(offset))).min_by(each => each.distance)
    else panic("a fire has a rectangle")
}

fn whole(distance: F64) -> Int { distance.round().to_int() else panic("a distance is finite") }
