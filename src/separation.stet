// How far apart a fire and one wall have to be, whatever else is in the way.
part separation_rules

import ./assumptions { bounds_hold }
import ./exposure { is_slight, is_under_a_tenth, passes, wall_passes }
import ./grid { Grid }
import ./ignition { in_heat_order }
import ./plan { Gap, Point, Segment, point }
import ./probe { is_within_10_km, offset_at, step }
import ./site { Fire, Rectangle }

data Piece { glow: Rectangle, is_shifted: Bool }

// What's taken away from one wall for its separation, and which way. The rest of the fire keeps
// burning where it stands.
pub type Shift {
  pieces: List<Piece>,  // all that burns, in the order in which the heats are added
  shifted: List<Rectangle>,
  away: Point,
}

pub fn Shift.of(grid: Grid, fires: [Fire], burning: [Size]) -> Shift {
  claim result.is_for(grid, fires, burning)

  wall = grid.wall.line
  if burning is [only] { return Shift.alone(wall, fires[only].rectangles()) }

  chosen = choose_shifted(grid, fires, burning)
  shifted = rectangles_of(fires, chosen)
  pieces = in_heat_order(fires, burning).map(each => {
    Piece { glow: each.glow, is_shifted: chosen.has(each.owner) }
  })

  // The way that leads directly away for one of several could take another through the wall.
  Shift {
    pieces,
    shifted,
    away: if chosen.size == 1 { way_apart(wall, shifted) } else { wall.normal() },
  }
}

fn rectangles_of(fires: [Fire], chosen: [Size]) -> List<Rectangle> {
  chosen.flat_map(i => fires[i].rectangles())
}

// For a fire that doesn't spread.
fn Shift.alone(wall: Segment, rectangles: [Rectangle]) -> Shift {
  Shift {
    pieces: rectangles.map(glow => Piece { glow, is_shifted: true }),
    shifted: rectangles,
    away: way_apart(wall, rectangles),
  }
}

// The stacks and buildings that each cast more than a slight heat on the wall, or else all of them.
fn choose_shifted(grid: Grid, fires: [Fire], burning: [Size]) -> List<Size> {
  claim are_chosen(result, grid, fires, burning)

  heating = burning.filter(i => not is_slight(grid, fires[i].rectangles()))
  if heating.is_empty() { burning } else { heating }
}

// All that burns, with what's shifted moved by the offset.
fn Shift.fire_at(self, offset: Point) -> List<Rectangle> {
  claim result.size == @pieces.size
  claim every i, piece in @pieces {
    travel = if piece.is_shifted { offset } else { point(0, 0) }
    result[i].line.left.is_at(piece.glow.line.left, travel)
      and result[i].line.right.is_at(piece.glow.line.right, travel)
      and result[i].heights == piece.glow.heights
      and identical(result[i].power, piece.glow.power)
  }

  @pieces.map(piece => if piece.is_shifted { piece.glow.moved(offset) } else { piece.glow })
}

pub type Needed =
  | at(distance: Int, offset: Point)  // the wall passes with what's shifted moved by the offset
  | beyond(move: Int)                 // no step up to this leaves a gap that's wide enough

// A distance is between the nearest points of what's shifted and the wall, as seen from above.
pub data Separation { now: Int, needed: Needed }

pub fn Separation.of(grids: [Grid], wall: Size, shift: Shift, max_move: Int) -> Separation {
  claim result.is_enough(grids[wall], shift, max_move)
  claim result.keeps_course(shift)
  claim if result.needed is :at(distance, _) { distance > result.now }
  claim if result.needed is :at(distance, offset) {
    distance == distance_at(grids[wall].wall.line, shift.shifted, offset)
  }

  line = grids[wall].wall.line
  now = distance_at(line, shift.shifted, point(0, 0))
  too_near = widest_failure(grids[wall..wall + 1], shift, max_move, now)
  for n in 1..max_move / step + 1 {
    // A building that wraps around the wall may come closer to it before it gets farther.
    offset = offset_at(shift.away, n * step)
    distance = distance_at(line, shift.shifted, offset)
    if distance > too_near { return Separation { now, needed: :at(distance, offset) } }
  }

  Separation { now, needed: :beyond(max_move / step * step) }
}

// The greatest distance at which a step fails, or `now` if that's more. The first step that passes
// isn't enough, since a window that's above the flames sees more of them from farther out.
fn widest_failure(grids: [Grid], shift: Shift, max_move: Int, now: Int) -> Int {
  proved require grids.size == 1
  claim result >= now
  claim every n in 1..max_move / step + 1 { passes_unless_nearer(grids[0], shift, n, result + 1) }

  line = grids[0].wall.line
  var widest = now
  for n in reverse 1..max_move / step + 1 {
    invariant widest >= now and every done in n..max_move / step + 1 {
      passes_unless_nearer(grids[0], shift, done, widest + 1)
    }

    offset = offset_at(shift.away, n * step)

    // Until a step has failed, it's quicker to see that one passes than to measure it.
    if widest > now and distance_at(line, shift.shifted, offset) <= widest { continue }
    if not passes(grids, shift.fire_at(offset)) {
      widest = max(widest, distance_at(line, shift.shifted, offset))
    }
  }

  widest
}

// Directly away from the wall's nearest point, which is straight out unless the fire is beyond the
// wall's end.
fn way_apart(wall: Segment, rectangles: [Rectangle]) -> Point {
  start = gap(wall, rectangles, point(0, 0))
  if start.distance > 0.0 { return start.direction }

  // Going straight out would only slide a rectangle past the end that it's touching, so that one
  // backs away instead. If a building wraps around the wall, there may be no way to open a gap.
  touching = rectangles.filter(glow => wall.gap_to(glow.line).distance == 0.0)
  ways = [wall.normal()] + touching.map(glow => point(0, 0).minus(glow.line.normal()))
  ways.first_where(way => gap(wall, rectangles, offset_at(way, step)).distance > 0.6 * F64(step))
    else wall.normal()
}

fn distance_at(wall: Segment, rectangles: [Rectangle], offset: Point) -> Int {
  whole(gap(wall, rectangles, offset).distance)
}

fn gap(wall: Segment, rectangles: [Rectangle], offset: Point) -> Gap {
  rectangles.map(glow => wall.gap_to(glow.line.moved(offset))).min_by(each => each.distance)
    else panic("a fire has a rectangle")
}

fn whole(distance: F64) -> Int { distance.round().to_int() else panic("a distance is finite") }
