// Finds the shortest move that makes a stack safe for every wall, and for its neighbors.
import math { tau }
import ./exposure
import ./grid { Grid }
import ./ignition { Fuel, Neighbors }
import ./plan { Outline, Point, Segment, point }
import ./probe { Outcome, Probe, batch }
import ./room { Access, Room, can_be_entered, comes_no_nearer, goes_no_farther_behind }
import ./steps { step }

const compass_points = 16

// Most moves are short, so the search starts with only what's in the way within this distance.
const first_reach = 8 * batch

// What an earlier search has found out.
pub type Hint =
  | at_least(distance: Int)   // no shorter move need be tried
  | unrounded(offset: Point)  // this is the move to give, if it's still safe once it's rounded up

// For a second search in a smaller room, once the first has ended at this move. A move is within a
// centimeter of its step, so that step isn't skipped. A rounded one says nothing of its step.
pub fn Hint.after(self, found: Point) -> Hint {
  match self {
    :at_least(_) => :at_least(found.length().to_int() else panic("a length is finite"))
    :unrounded(_) => self
  }
}

// The hint, the search's witnesses and its narrowed room aren't trusted: the answer is checked
// afresh, against every wall, the whole room and all of the neighbors.
pub fn suggest(
  fuel: Fuel,
  grids: [Grid],
  room: Room,
  neighbors: Neighbors,
  hint: Hint = :at_least(0),
) -> Point? {
  claim if result is some(offset) {
    exposure.passes(grids, fuel.stack.moved(offset).rectangles())
  }

  // The position passes at every sampled point of every wall.
  claim if result is some(offset) {
    exposure.passes_all(grids, fuel.stack.moved(offset).rectangles())
  }

  claim if result is some(offset) {
    every barrier in room.barriers {
      not fuel.stack.outline.runs_into(barrier, offset)
        and fuel.stack.outline.misses(barrier, offset)
    }
  }

  claim if result is some(offset) {
    every other in room.taken {
      fuel.stack.outline.moved(offset).is_clear_of(other, room.aisle)
    }
  }

  claim if result is some(offset) {
    every wall in room.keep_in_front_of { goes_no_farther_behind(wall, fuel.stack.outline, offset) }
  }

  claim if result is some(offset) {
    every wall in room.keep_away_from { comes_no_nearer(wall, fuel.stack.outline, offset) }
  }

  claim if result is some(offset) { can_be_entered(fuel.stack.outline.moved(offset)) }
  claim if result is some(offset) { neighbors.are_safe_with(fuel.moved(offset)) }
  claim if result is some(offset) { offset.is_multiple_of(room.round_to) }

  if hint is :unrounded(found)
      and round_and_check(fuel, grids, room, neighbors, found) is some(offset) {
    return offset
  }

  shortest = if hint is :at_least(distance) { distance } else { 0 }
  round_and_check(fuel, grids, room, neighbors, try search(fuel, grids, room, neighbors, shortest))
}

// A longer move isn't always a safer one, so the check has to come after the rounding.
fn round_and_check(
  fuel: Fuel,
  grids: [Grid],
  room: Room,
  neighbors: Neighbors,
  found: Point,
) -> Point? {
  offset = found.rounded_up(room.round_to)
  is_safe = exposure.passes(grids, fuel.stack.moved(offset).rectangles())
    and neighbors.allow(fuel.moved(offset))
  if is_safe and room.allows(fuel.stack.outline, offset) { offset } else { none }
}

fn search(fuel: Fuel, grids: [Grid], room: Room, neighbors: Neighbors, shortest: Int) -> Point? {
  (stack, ways) = (fuel.stack, directions(room.keep_in_front_of))
  var trial = Trial(fuel, grids, neighbors, room), is_open = ways.map(_ => true)
  start = max(shortest / step, 1) * step
  var near = room.near(stack.outline, start - step + first_reach)
  for first in start..=room.max_move by batch {
    var last = min(first + batch - step, room.max_move), found: Point? = none
    if last > near.max_move { near = room.near(stack.outline, 4 * near.max_move) }
    for i, direction in ways {
      if not is_open[i] or last < first { continue }
      match trial.first_pass(direction, first, last, offset => near.access(stack.outline, offset)) {
        :none_yet => {}
        :closed => is_open[i] = false

        // A later direction has to beat it.
        :passes(distance, offset) => (found, last) = (offset, distance - step)
      }
    }

    if found is not none or not is_open.has(true) { return found }
  }

  none
}

// A probe of the heat between the stack and a neighbor. If the stack is the one that's heated, it
// stays put, and the fire is moved the opposite way.
data NeighborProbe { probe: Probe, is_reversed: Bool }

// All that a position has to pass. Of the `others`, the one that last refused one comes first.
type Trial {
  outline: read Outline,
  neighbors: read Neighbors,
  walls: Probe,
  others: List<NeighborProbe>,
}

fn Trial.new(fuel: Fuel, grids: [Grid], neighbors: Neighbors, room: Room) -> Trial {
  own = fuel.flames.rectangles
  (reach, round_to) = (room.reach(room.max_move), room.round_to)
  var others = List<NeighborProbe>()
  for other in neighbors.stacks {
    others.push(NeighborProbe {
      probe: Probe(other.faces, own, reach, round_to),
      is_reversed: false,
    })
  }

  for flames in neighbors.fires {
    others.push(NeighborProbe {
      probe: Probe(fuel.faces, flames.rectangles, reach, round_to),
      is_reversed: true,
    })
  }

  Trial {
    outline: fuel.stack.outline,
    neighbors,
    walls: Probe(grids, own, reach, round_to),
    others,
  }
}

// Finds the first step from `first` to `last` that `access` allows and that every probe passes.
fn Trial.first_pass(
  edit self,
  direction: Point,
  first: Int,
  last: Int,
  access: fn(Point) -> Access,
) -> Outcome {
  var from = first
  while from <= last {
    outcome = @walls.first_pass(direction, from, last, access)
    :passes(distance, offset) = outcome else return outcome
    from = @next_hope(direction, distance, last) else return :none_yet
    if from > distance { continue }
    if not @neighbors.touch(@outline.moved(offset)) { return outcome }
    from += step
  }

  :none_yet
}

// Returns `first` if all of the others pass it, or else the next step that one that doesn't would.
fn Trial.next_hope(edit self, direction: Point, first: Int, last: Int) -> Int? {
  for i in 0..@others.size {
    way = if @others[i].is_reversed { point(0, 0).minus(direction) } else { direction }
    outcome = @others[i].probe.first_pass(way, first, last, _ => :allowed)
    next = if outcome is :passes(distance, _) { distance } else { none }
    if next != first {
      @others.swap(0, i)
      return next
    }
  }

  first
}

// In order of preference: straight out from the walls, along them, and then around the compass.
fn directions(walls: [Segment]) -> List<Point> {
  walls.map(wall => wall.normal())
    + walls.map(wall => wall.direction())
    + walls.map(wall => wall.left.minus(wall.right))
    + List.filled_by(compass_points, i => {
      bearing = tau * F64(i) / F64(compass_points)
      point(component(bearing.sin()), component(bearing.cos()))
    })
}

fn component(fraction: F64) -> Int {
  (fraction * 1e9).round().to_int() else panic("a sine is at most 1")
}
