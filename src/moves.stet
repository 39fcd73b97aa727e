// Finds the shortest move that makes a stack safe for every wall.
import math { tau }
import ./exposure
import ./grid { Grid }
import ./heat { heat_map }
import ./plan { Point, Segment, point }
import ./probe { Probe, offset_toward, step }
import ./room { Room }
import ./site { Stack }

const compass_points = 16

// Most moves are short, so the search starts with only what's in the way within this distance.
const first_reach = 12_800

// The search's shortcuts aren't trusted: its answer is checked afresh, at every point of every
// wall.
pub fn suggest(stack: Stack, grids: [Grid], room: Room) -> Point? {
  claim if result is some(offset) {
    every grid in grids { exposure.passes(grid, stack.moved(offset).rectangles()) }
  }

  tested claim if result is some(offset) and every grid in grids { grid.is_sound() } {
    every grid in grids {
      every surface in grid.surfaces {
        exposure.is_safe(surface, heat_map(grid, stack.moved(offset).rectangles()))
      }
    }
  }

  claim if result is some(offset) {
    every barrier in room.barriers { not stack.outline.runs_into(barrier, offset) }
  }

  claim if result is some(offset) {
    every other in room.taken { stack.outline.moved(offset).is_clear_of(other, room.aisle) }
  }

  offset = try search(stack, grids, room)
  rectangles = stack.moved(offset).rectangles()
  passes = grids.all(grid => exposure.passes(grid, rectangles))
  if passes and room.allows(stack.outline, offset) { offset } else { none }
}

fn search(stack: Stack, grids: [Grid], room: Room) -> Point? {
  ways = directions(room.overheated)
  var trial = Probe(grids, ways.size)
  var is_open = ways.map(_ => true)
  var near = room.near(stack.outline, first_reach)
  for distance in step..=room.max_move by step {
    if distance > near.max_move { near = room.near(stack.outline, 4 * near.max_move) }
    for i, direction in ways {
      if not is_open[i] { continue }
      offset = offset_toward(direction, distance)
      rectangles = stack.moved(offset).rectangles()
      if trial.rules_out(i, rectangles) { continue }
      access = near.access(stack.outline, offset)
      is_open[i] = access is not :closed
      if access is :allowed and trial.passes(i, rectangles) { return offset }
    }
  }

  none
}

// In order of preference: straight out from the walls, along them, and then around the compass.
fn directions(walls: [Segment]) -> List<Point> {
  walls.map(wall => wall.normal())
    + walls.map(wall => wall.direction())
    + walls.map(wall => wall.left.minus(wall.right))
    + List.filled_by(compass_points, i => {
      bearing = tau * F64(i) / F64(compass_points)
      point(component(bearing.sin()), component(bearing.cos()))
    })
}

fn component(fraction: F64) -> Int {
  (fraction * 1e9).round().to_int() else panic("a sine is at most 1")
}
