// How far apart a fire and one wall have to be, whatever else is in the way.
import ./grid { Grid }
import ./plan { Gap, Point, Segment }
import ./probe { Probe, offset_toward, step }
import ./site { Rectangle }

pub type Needed =
  | at(distance: Int, offset: Point)  // the wall passes with the fire moved by the offset
  | beyond(move: Int)                 // it doesn't pass at any step up to this

// A distance is between the nearest points of the fire and the wall, as they're seen from above.
pub data Separation { now: Int, needed: Needed }

// Moves the fire directly away from the wall's nearest point, which is straight out unless the fire
// is beyond the wall's end.
pub fn Separation.of(grid: Grid, rectangles: [Rectangle], max_move: Int) -> Separation {
  line = grid.wall.line
  start = gap(line, rectangles)
  now = whole(start.distance)
  away = if start.distance == 0.0 { line.normal() } else { start.direction }
  grids = [grid]
  var trial = Probe(grids, 1)
  for move in step..=max_move by step {
    offset = offset_toward(away, move)
    moved = rectangles.map(glow => glow.moved(offset))
    if trial.rules_out(0, moved) { continue }

    // A building that wraps around the wall may come closer to it before it gets farther.
    distance = whole(gap(line, moved).distance)
    if distance > now and trial.passes(0, moved) {
      return Separation { now, needed: :at(distance, offset) }
    }
  }

  Separation { now, needed: :beyond(max_move / step * step) }
}

fn gap(wall: Segment, rectangles: [Rectangle]) -> Gap {
  rectangles.map(glow => wall.gap_to(glow.line)).min_by(each => each.distance)
    else panic("a fire has a rectangle")
}

fn whole(distance: F64) -> Int { distance.round().to_int() else panic("a distance is finite") }
