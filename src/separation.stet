// How far apart a fire and one wall have to be, whatever else is in the way.
part separation_rules

import ./assumptions { bounds_hold }
import ./contact
import ./exposure { is_slight, is_under_a_tenth, passes, wall_passes }
import ./grid { Grid }
import ./ignition { Owned, in_heat_order }
import ./plan { Gap, Point, Segment, point }
import ./probe { is_within_10_km, offset_at, step }
import ./site { Fire, Rectangle }
import ./view { depth }

data Piece { glow: Rectangle, is_shifted: Bool }

// What's taken away from one wall for its separation, and which way. The rest of the fire keeps
// burning where it stands.
pub type Shift {
  pieces: List<Piece>,  // all that burns, in the order in which the heats are added
  shifted: List<Rectangle>,
  away: Point,
}

pub fn Shift.of(grid: Grid, fires: [Fire], burning: [Size]) -> Shift {
  claim result.is_for(grid, fires, burning)
  claim identical(result.rectangles(), whole_fire(fires, burning).map(each => each.glow))

  choice = Choice.of(grid, fires, burning)
  shifted = choice.rectangles(grid, fires)
  Shift {
    pieces: whole_fire(fires, burning).map(each => {
      Piece { glow: each.glow, is_shifted: choice.shifts(grid, fires, each) }
    }),
    shifted: shifted.map(each => each.glow),
    away: choose_way(grid.wall.line, fires, shifted),
  }
}

// In the order in which the heats are added. A fire that doesn't spread keeps its own.
fn whole_fire(fires: [Fire], burning: [Size]) -> List<Owned> {
  claim if burning is [only] {
    identical(result.map(each => each.glow), fires[only].rectangles())
  } else {
    identical(result, in_heat_order(fires, burning))
  }

  if burning is [only] { owned_by(fires, only) } else { in_heat_order(fires, burning) }
}

fn rectangles_of(fires: [Fire], chosen: [Size]) -> List<Owned> {
  chosen.flat_map(owner => owned_by(fires, owner))
}

fn owned_by(fires: [Fire], owner: Size) -> List<Owned> {
  fires[owner].rectangles().map(glow => Owned { owner, glow })
}

// The stacks and buildings that are shifted, and whether the wall sees any of their rectangles.
data Choice { owners: List<Size>, is_any_seen: Bool }

fn Choice.of(grid: Grid, fires: [Fire], burning: [Size]) -> Choice {
  claim result.is_for(grid, fires, burning)

  owners = choose_shifted(grid, fires, burning)
  is_any_seen = rectangles_of(fires, owners).any(each => not is_unseen(grid, fires, each))
  Choice { owners, is_any_seen }
}

// What the wall can't see stays put, unless that would leave nothing to shift.
fn Choice.shifts(self, grid: Grid, fires: [Fire], owned: Owned) -> Bool {
  claim result == @has(grid, fires, owned)

  @owners.has(owned.owner) and not (@is_any_seen and is_unseen(grid, fires, owned))
}

fn Choice.rectangles(self, grid: Grid, fires: [Fire]) -> List<Owned> {
  claim identical(result, rectangles_of(fires, @owners).filter(each => @has(grid, fires, each)))

  rectangles_of(fires, @owners).filter(each => @shifts(grid, fires, each))
}

// The stacks and buildings that each cast more than a slight heat on the wall, or else all of them.
fn choose_shifted(grid: Grid, fires: [Fire], burning: [Size]) -> List<Size> {
  claim are_chosen(result, grid, fires, burning)

  if burning.size == 1 { return burning }

  heating = burning.filter(i => not is_slight(grid, fires[i].rectangles()))
  if heating.is_empty() { burning } else { heating }
}

// Whether it's a building's rectangle that's in or behind the wall's line, and hardly heats the
// wall.
fn is_unseen(grid: Grid, fires: [Fire], owned: Owned) -> Bool {
  claim if bounds_hold(grid, [owned.glow]) {
    result
      == (fires[owned.owner] is :building(_)
        and not is_over_5_cm_out(grid.wall.line, owned.glow.line.left)
        and not is_over_5_cm_out(grid.wall.line, owned.glow.line.right)
        and is_under_a_tenth(grid, [owned.glow]))
  }

  (wall, line) = (grid.wall.line, owned.glow.line)
  fires[owned.owner] is :building(_)
    and not stands_out(wall, line.left)
    and not stands_out(wall, line.right)
    and is_slight(grid, [owned.glow])
}

// Whether the point is too far in front of the wall's line to count as being in it.
fn stands_out(wall: Segment, at: Point) -> Bool {
  claim result == is_over_5_cm_out(wall, at)

  (side, run) = (wall.side(at), wall.direction())
  side > 0 and side * side > contact.tolerance * contact.tolerance * run.dot(run)
}

// The way that leads directly away for the nearest rectangle could take another through the wall.
fn choose_way(wall: Segment, fires: [Fire], shifted: [Owned]) -> Point {
  claim have_one_owner(shifted) or result == wall.normal()

  owner = shifted[0].owner
  if shifted.any(each => each.owner != owner) { return wall.normal() }

  var rectangles = shifted.map(each => each.glow)
  (nearest, way) = way_apart(wall, rectangles)
  is_within_45_degrees = way.dot(wall.normal()) >= way.dot(wall.direction()).abs()
  if fires[owner] is :stack(_) or is_within_45_degrees { return way }

  _ = rectangles.remove(nearest)
  if rectangles.all(other => is_past_the_end(wall, way, other.line)) { way } else { wall.normal() }
}

// Whether all of the line is at or past the end of the wall that the way leans toward.
fn is_past_the_end(wall: Segment, way: Point, line: Segment) -> Bool {
  lean = way.dot(wall.direction()).sign()
  end = if lean > 0 { wall.right } else { wall.left }
  lean != 0 and [line.left, line.right].all(at => lean * at.minus(end).dot(wall.direction()) >= 0)
}

// All that burns, with what's shifted moved by the offset.
fn Shift.fire_at(self, offset: Point) -> List<Rectangle> {
  claim result.size == @pieces.size
  claim every i, piece in @pieces {
    travel = if piece.is_shifted { offset } else { point(0, 0) }
    result[i].line.left.is_at(piece.glow.line.left, travel)
      and result[i].line.right.is_at(piece.glow.line.right, travel)
      and result[i].heights == piece.glow.heights
      and identical(result[i].power, piece.glow.power)
  }

  @pieces.map(piece => if piece.is_shifted { piece.glow.moved(offset) } else { piece.glow })
}

pub type Needed =
  | at(distance: Int, offset: Point)  // the wall passes with what's shifted moved by the offset
  | beyond(move: Int)                 // no step up to this leaves a gap that's wide enough

// A distance is between the nearest points of what's shifted and the wall, as seen from above.
pub data Separation { now: Int, needed: Needed }

pub fn Separation.of(grids: [Grid], wall: Size, shift: Shift, max_move: Int) -> Separation {
  claim result.is_enough(grids[wall], shift, max_move)
  claim result.keeps_course(shift)
  claim if result.needed is :at(distance, _) { distance > result.now }
  claim if result.needed is :at(distance, offset) {
    distance == distance_at(grids[wall].wall.line, shift.shifted, offset)
  }

  line = grids[wall].wall.line
  now = distance_at(line, shift.shifted, point(0, 0))
  too_near = widest_failure(grids[wall..wall + 1], shift, max_move, now)
  for n in 1..max_move / step + 1 {
    // A building that wraps around the wall may come closer to it before it gets farther.
    offset = offset_at(shift.away, n * step)
    distance = distance_at(line, shift.shifted, offset)
    if distance > too_near { return Separation { now, needed: :at(distance, offset) } }
  }

  Separation { now, needed: :beyond(max_move / step * step) }
}

// The greatest distance at which a step fails, or `now` if that's more. The first step that passes
// isn't enough, since a window that's above the flames sees more of them from farther out.
fn widest_failure(grids: [Grid], shift: Shift, max_move: Int, now: Int) -> Int {
  proved require grids.size == 1
  claim result >= now
  claim every n in 1..max_move / step + 1 { passes_unless_nearer(grids[0], shift, n, result + 1) }

  line = grids[0].wall.line
  var widest = now
  for n in reverse 1..max_move / step + 1 {
    invariant widest >= now and every done in n..max_move / step + 1 {
      passes_unless_nearer(grids[0], shift, done, widest + 1)
    }

    offset = offset_at(shift.away, n * step)

    // Until a step has failed, it's quicker to see that one passes than to measure it.
    if widest > now and distance_at(line, shift.shifted, offset) <= widest { continue }
    if not passes(grids, shift.fire_at(offset)) {
      widest = max(widest, distance_at(line, shift.shifted, offset))
    }
  }

  widest
}

// Directly away from the wall's nearest point, which is straight out unless the fire is beyond the
// wall's end. It also returns the index of the rectangle that sets that way.
fn way_apart(wall: Segment, rectangles: [Rectangle]) -> (Size, Point) {
  gaps = rectangles.map(glow => wall.gap_to(glow.line))
  nearest = gaps.find_min_by(each => each.distance) else panic("a fire has a rectangle")
  if gaps[nearest].distance > 0.0 { return (nearest, gaps[nearest].direction) }
  if opens_a_gap(wall, rectangles, wall.normal()) { return (nearest, wall.normal()) }

  // Going straight out would only slide a rectangle past the end that it's touching, so that one
  // backs away instead. If a building wraps around the wall, there may be no way to open a gap.
  for i, glow in rectangles {
    back = point(0, 0).minus(glow.line.normal())
    if gaps[i].distance == 0.0 and opens_a_gap(wall, rectangles, back) { return (i, back) }
  }

  (nearest, wall.normal())
}

fn opens_a_gap(wall: Segment, rectangles: [Rectangle], way: Point) -> Bool {
  gap(wall, rectangles, offset_at(way, step)).distance > 0.6 * F64(step)
}

fn distance_at(wall: Segment, rectangles: [Rectangle], offset: Point) -> Int {
  whole(gap(wall, rectangles, offset).distance)
}

fn gap(wall: Segment, rectangles: [Rectangle], offset: Point) -> Gap {
  rectangles.map(glow => wall.gap_to(glow.line.moved(offset))).min_by(each => each.distance)
    else panic("a fire has a rectangle")
}

fn whole(distance: F64) -> Int { distance.round().to_int() else panic("a distance is finite") }
