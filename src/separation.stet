// How far apart a fire and one wall have to be, whatever else is in the way.
part separation_rules

import ./assumptions { bounds_hold }
import ./contact
import ./exposure { is_slight, is_under_a_tenth, passes_one, wall_passes }
import ./grid { Grid }
import ./ignition { Owned, whole_fire }
import ./plan { Point, Segment, nearest_millimeter, point }
import ./site { Fire, Rectangle }
import ./steps { is_within_10_km, offset_at, step }
import ./view { depth }

// What's taken away from one wall for its separation, and which way. The rest of the fire keeps
// burning where it stands.
pub type Shift {
  pub readonly rectangles: List<Rectangle>,  // all that burns, as the wall is judged against it
  shifted: List<Size>,                       // the indexes of those that are taken away
  away: Point,
}

pub fn Shift.of(grid: Grid, fires: [Fire], burning: [Size]) -> Shift {
  claim result.is_for(grid, fires, burning)
  claim identical(result.rectangles, whole_fire(fires, burning).map(each => each.glow))

  fire = whole_fire(fires, burning)
  shifted = choose_rectangles(grid, fires, fire, choose_owners(grid, fires, burning))
  Shift {
    rectangles: fire.map(each => each.glow),
    shifted,
    away: choose_way(grid.wall.line, fires, shifted.map(i => fire[i])),
  }
}

// The stacks and buildings that each cast more than a slight heat on the wall, or else all of them.
fn choose_owners(grid: Grid, fires: [Fire], burning: [Size]) -> List<Size> {
  claim are_chosen(result, grid, fires, burning) and (burning.size != 1 or result == burning)

  // One alone is chosen whatever it casts, so this only saves a search of the wall.
  if burning.size == 1 { return burning }

  heating = burning.filter(i => not is_slight(grid, fires[i].rectangles()))
  if heating.is_empty() { burning } else { heating }
}

// The indexes of the owners' rectangles that the wall can see, or else of all of theirs.
fn choose_rectangles(grid: Grid, fires: [Fire], fire: [Owned], owners: [Size]) -> List<Size> {
  claim are_shifted(result, grid, fires, fire, owners)

  var theirs = List<Size>(), seen = List<Size>()
  for i, each in fire {
    invariant every j: Size {
      theirs.has(j) == (j < i and owners.has(fire[j].owner))
        and seen.has(j) == (theirs.has(j) and is_seen(grid, fires, fire[j]))
    }

    if not owners.has(each.owner) { continue }
    theirs.push(i)
    if not is_unseen(grid, fires, each) { seen.push(i) }
  }

  if seen.is_empty() { theirs } else { seen }
}

// Whether it's a building's rectangle that's in or behind the wall's line, and hardly heats the
// wall.
fn is_unseen(grid: Grid, fires: [Fire], owned: Owned) -> Bool {
  claim if bounds_hold(grid, [owned.glow]) {
    result
      == (fires[owned.owner] is :building(_)
        and not is_over_5_cm_out(grid.wall.line, owned.glow.line.left)
        and not is_over_5_cm_out(grid.wall.line, owned.glow.line.right)
        and is_under_a_tenth(grid, [owned.glow]))
  }

  (wall, line) = (grid.wall.line, owned.glow.line)
  fires[owned.owner] is :building(_)
    and not stands_out(wall, line.left)
    and not stands_out(wall, line.right)
    and is_slight(grid, [owned.glow])
}

// Whether the point is too far in front of the wall's line to count as being in it.
fn stands_out(wall: Segment, at: Point) -> Bool {
  claim result == is_over_5_cm_out(wall, at)

  (side, run) = (wall.side(at), wall.direction())
  side > 0 and side * side > contact.tolerance * contact.tolerance * run.dot(run)
}

// Several things go straight out. One goes directly away, unless it's a building that this could
// take through the wall.
fn choose_way(wall: Segment, fires: [Fire], shifted: [Owned]) -> Point {
  claim (every each in shifted { each.owner == shifted[0].owner }) or result == wall.normal()

  owner = shifted[0].owner
  if shifted.any(each => each.owner != owner) { return wall.normal() }

  // A tie goes by the owner's own order, so that it goes the same way whatever else burns.
  var lines = shifted.sorted_by(each => each.index).map(each => each.glow.line)
  leader = lines.remove(find_leader(wall, lines) else return wall.normal())
  way = directly_away(wall, leader)
  if fires[owner] is :building(_) and could_cross(wall, way, lines) { wall.normal() } else { way }
}

// The index of the line that the rest follow: the nearest, or one that has to back away from the
// wall. It's none if they touch the wall and go straight out.
fn find_leader(wall: Segment, lines: [Segment]) -> Size? {
  nearest =
    lines.find_min_by(line => wall.gap_to(line).distance) else panic("a fire has a rectangle")
  if not touches(wall, lines[nearest]) { return nearest }
  if opens_a_gap(wall, lines, wall.normal()) { return none }

  // Going straight out would only slide a line past the end that it's touching. If a building wraps
  // around the wall, there may be no way to open a gap.
  lines.find_where(
    line => touches(wall, line) and opens_a_gap(wall, lines, directly_away(wall, line))
  )
}

fn touches(wall: Segment, line: Segment) -> Bool { wall.gap_to(line).distance == 0.0 }

// Away from the wall's nearest point, or backward if the line is touching it.
fn directly_away(wall: Segment, line: Segment) -> Point {
  if touches(wall, line) { point(0, 0).minus(line.normal()) } else { wall.gap_to(line).direction }
}

// A way has to open most of a step's gap, or it would mainly slide the fire past the wall's end.
// This is the cosine of 53 degrees, so a way that's within 45 of the best one is enough, even once
// its step is rounded to centimeters.
const least_opening = 0.6

fn opens_a_gap(wall: Segment, lines: [Segment], way: Point) -> Bool {
  gap(wall, lines, offset_at(way, step)) > least_opening * F64(step)
}

// Whether a way that suits the leader could take one of the other lines through the wall: it's over
// 45 degrees from straight out, and that line isn't past the end that it leans toward.
fn could_cross(wall: Segment, way: Point, others: [Segment]) -> Bool {
  is_sideways = way.dot(wall.normal()) < way.dot(wall.direction()).abs()
  is_sideways and not others.all(line => is_past_the_end(wall, way, line))
}

// Whether all of the line is at or past the end of the wall that the way leans toward.
fn is_past_the_end(wall: Segment, way: Point, line: Segment) -> Bool {
  lean = way.dot(wall.direction()).sign()
  end = if lean > 0 { wall.right } else { wall.left }
  lean != 0 and [line.left, line.right].all(at => lean * at.minus(end).dot(wall.direction()) >= 0)
}

// All that burns, with what's shifted moved by the offset.
fn Shift.fire_at(self, offset: Point) -> List<Rectangle> {
  claim result.size == @rectangles.size
  claim every i, glow in @rectangles {
    travel = if @shifted.has(i) { offset } else { point(0, 0) }
    result[i].line.left.is_at(glow.line.left, travel)
      and result[i].line.right.is_at(glow.line.right, travel)
      and result[i].heights == glow.heights
      and identical(result[i].power, glow.power)
  }

  var fire = copy @rectangles
  for i in @shifted { fire[i].line = @rectangles[i].line.moved(offset) }
  fire
}

// Where what's shifted stands, before it's moved.
fn Shift.lines(self) -> List<Segment> {
  claim result.size == @shifted.size
  claim every n, i in @shifted { result[n] == @rectangles[i].line }

  @shifted.map(i => @rectangles[i].line)
}

pub type Needed =
  | at(distance: Int, offset: Point)  // the wall passes with what's shifted moved by the offset
  | beyond(move: Int)                 // no step up to this leaves a gap that's wide enough

// A distance is between the nearest points of what's shifted and the wall, as seen from above.
pub data Separation { now: Int, needed: Needed }

pub fn Separation.of(grid: Grid, shift: Shift, max_move: Int) -> Separation {
  claim result.is_enough(grid, shift, max_move)
  claim result.keeps_course(shift)
  claim if result.needed is :at(distance, _) { distance > result.now }
  claim if result.needed is :at(distance, offset) {
    distance == distance_at(grid.wall.line, shift.lines(), offset)
  }

  (line, shifted) = (grid.wall.line, shift.lines())
  now = distance_at(line, shifted, point(0, 0))
  too_near = widest_failure(grid, shift, max_move, now)
  for n in 1..max_move / step + 1 {
    // A building that wraps around the wall may come closer to it before it gets farther.
    offset = offset_at(shift.away, n * step)
    distance = distance_at(line, shifted, offset)
    if distance > too_near { return Separation { now, needed: :at(distance, offset) } }
  }

  Separation { now, needed: :beyond(max_move / step * step) }
}

// The greatest distance at which a step fails, or `now` if that's more. The first step that passes
// isn't enough, since a window that's above the flames sees more of them from farther out.
fn widest_failure(grid: Grid, shift: Shift, max_move: Int, now: Int) -> Int {
  claim result >= now
  claim every n in 1..max_move / step + 1 { passes_unless_nearer(grid, shift, n, result + 1) }

  (line, shifted) = (grid.wall.line, shift.lines())
  var widest = now
  for n in reverse 1..max_move / step + 1 {
    // Each step that has been tried either passes, or leaves no more than the widest gap so far.
    invariant widest >= now and every done in n..max_move / step + 1 {
      passes_unless_nearer(grid, shift, done, widest + 1)
    }

    offset = offset_at(shift.away, n * step)

    // Until a step has failed, it's quicker to see that one passes than to measure it.
    if widest > now and distance_at(line, shifted, offset) <= widest { continue }
    if not passes_one(grid, shift.fire_at(offset)) {
      widest = max(widest, distance_at(line, shifted, offset))
    }
  }

  widest
}

fn distance_at(wall: Segment, lines: [Segment], offset: Point) -> Int {
  nearest_millimeter(gap(wall, lines, offset))
}

fn gap(wall: Segment, lines: [Segment], offset: Point) -> F64 {
  lines.map(line => wall.gap_to(line.moved(offset)).distance).min()
    else panic("a fire has a rectangle")
}
