// Finds the shortest move that makes a stack safe for every wall.
import math { tau }
import ./exposure
import ./grid { Grid }
import ./plan { Point, Segment, point }
import ./probe { Probe, batch, step }
import ./room { Room, goes_no_farther_behind }
import ./site { Stack }

const compass_points = 16

// Most moves are short, so the search starts with only what's in the way within this distance.
const first_reach = 8 * batch

// The search's witnesses and its narrowed room aren't trusted: its answer is checked afresh,
// against every wall and the whole room.
pub fn suggest(stack: Stack, grids: [Grid], room: Room) -> Point? {
  claim if result is some(offset) { exposure.passes(grids, stack.moved(offset).rectangles()) }

  // The position passes at every sampled point of every wall.
  claim if result is some(offset) { exposure.passes_all(grids, stack.moved(offset).rectangles()) }

  claim if result is some(offset) {
    every barrier in room.barriers {
      not stack.outline.runs_into(barrier, offset) and stack.outline.misses(barrier, offset)
    }
  }

  claim if result is some(offset) {
    every other in room.taken { stack.outline.moved(offset).is_clear_of(other, room.aisle) }
  }

  claim if result is some(offset) {
    every wall in room.overheated { goes_no_farther_behind(wall, stack.outline, offset) }
  }

  offset = try search(stack, grids, room)
  passes = exposure.passes(grids, stack.moved(offset).rectangles())
  if passes and room.allows(stack.outline, offset) { offset } else { none }
}

fn search(stack: Stack, grids: [Grid], room: Room) -> Point? {
  ways = directions(room.overheated)
  rectangles = stack.rectangles()
  var trial = Probe(grids, rectangles, room.max_move), is_open = ways.map(_ => true)
  var near = room.near(stack.outline, first_reach)
  for first in step..=room.max_move by batch {
    var last = min(first + batch - step, room.max_move), found: Point? = none
    if last > near.max_move { near = room.near(stack.outline, 4 * near.max_move) }
    for i, direction in ways {
      if not is_open[i] or last < first { continue }
      match trial.first_pass(direction, first, last, offset => near.access(stack.outline, offset)) {
        :none_yet => {}
        :closed => is_open[i] = false

        // A later direction has to beat it.
        :passes(distance, offset) => (found, last) = (offset, distance - step)
      }
    }

    if found is not none or not is_open.has(true) { return found }
  }

  none
}

// In order of preference: straight out from the walls, along them, and then around the compass.
fn directions(walls: [Segment]) -> List<Point> {
  walls.map(wall => wall.normal())
    + walls.map(wall => wall.direction())
    + walls.map(wall => wall.left.minus(wall.right))
    + List.filled_by(compass_points, i => {
      bearing = tau * F64(i) / F64(compass_points)
      point(component(bearing.sin()), component(bearing.cos()))
    })
}

fn component(fraction: F64) -> Int {
  (fraction * 1e9).round().to_int() else panic("a sine is at most 1")
}
