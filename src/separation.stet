// How far apart a fire and one wall have to be, whatever else is in the way.
import ./grid { Grid }
import ./plan { Segment }
import ./probe { Probe, offset_toward, step }
import ./site { Rectangle }

pub type Needed =
  | at(distance: Int, move: Int)  // the wall passes once the fire has moved straight out this far
  | beyond(move: Int)             // it doesn't pass at any step up to this

// A distance is between the nearest points of the fire and the wall, as they're seen from above.
pub data Separation { now: Int, needed: Needed }

pub fn Separation.of(grid: Grid, rectangles: [Rectangle], max_move: Int) -> Separation {
  line = grid.wall.line
  now = distance(line, rectangles)
  grids = [grid]
  var trial = Probe(grids, 1)
  for move in step..=max_move by step {
    offset = offset_toward(line.normal(), move)
    moved = rectangles.map(glow => glow.moved(offset))
    if not trial.rules_out(0, moved) and trial.passes(0, moved) {
      return Separation { now, needed: :at(distance(line, moved), move) }
    }
  }

  Separation { now, needed: :beyond(max_move / step * step) }
}

fn distance(wall: Segment, rectangles: [Rectangle]) -> Int {
  nearest =
    rectangles.map(glow => wall.distance_to(glow.line)).min() else panic("a fire has a rectangle")
  nearest.round().to_int() else panic("a distance is finite")
}
