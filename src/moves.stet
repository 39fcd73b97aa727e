// Finds the shortest move that makes a stack safe for every wall.
import math { tau }
import ./exposure
import ./grid { Grid }
import ./heat { heat_map }
import ./plan { Outline, Point, Segment, point }
import ./probe { Probe, offset_toward, step }
import ./site { Barrier, Stack }

const compass_points = 16

// What limits where one stack may go.
pub data Room {
  barriers: List<Barrier>,
  overheated: List<Segment>,  // the walls that it overheats where it stands
  taken: List<Outline>,       // where other stacks are, or have been told to go
  aisle: Int,
  max_move: Int,
}

// The search's shortcuts aren't trusted: its answer is checked afresh, at every point of every
// wall.
pub fn suggest(stack: Stack, grids: [Grid], room: Room) -> Point? {
  claim if result is some(offset) {
    every grid in grids { exposure.passes(grid, stack.moved(offset).rectangles()) }
  }

  tested claim if result is some(offset) and every grid in grids { grid.is_sound() } {
    every grid in grids {
      every surface in grid.surfaces {
        exposure.is_safe(surface, heat_map(grid, stack.moved(offset).rectangles()))
      }
    }
  }

  claim if result is some(offset) {
    every barrier in room.barriers { not stack.outline.runs_into(barrier.line, offset) }
  }

  claim if result is some(offset) {
    every other in room.taken { stack.outline.moved(offset).is_clear_of(other, room.aisle) }
  }

  offset = try search(stack, grids, room)
  rectangles = stack.moved(offset).rectangles()
  passes = grids.all(grid => exposure.passes(grid, rectangles))
  if passes and room.allows(stack.outline, offset) { offset } else { none }
}

fn search(stack: Stack, grids: [Grid], room: Room) -> Point? {
  ways = directions(room.overheated)
  var trial = Probe(grids, ways.size)
  for distance in step..=room.max_move by step {
    for i, direction in ways {
      offset = offset_toward(direction, distance)
      rectangles = stack.moved(offset).rectangles()
      if trial.rules_out(i, rectangles) { continue }
      if room.allows(stack.outline, offset) and trial.passes(i, rectangles) { return offset }
    }
  }

  none
}

// In order of preference: straight out from the walls, along them, and then around the compass.
fn directions(walls: [Segment]) -> List<Point> {
  walls.map(wall => wall.normal())
    + walls.map(wall => wall.direction())
    + walls.map(wall => wall.left.minus(wall.right))
    + List.filled_by(compass_points, i => {
      bearing = tau * F64(i) / F64(compass_points)
      point(component(bearing.sin()), component(bearing.cos()))
    })
}

fn component(fraction: F64) -> Int {
  (fraction * 1e9).round().to_int() else panic("a sine is at most 1")
}

fn Room.allows(self, outline: Outline, offset: Point) -> Bool {
  moved = outline.moved(offset)
  not @barriers.any(barrier => outline.runs_into(barrier.line, offset))
    and @taken.all(other => moved.is_clear_of(other, @aisle))
    and not @overheated.any(wall => slips_behind(wall, outline, offset))
}

// Around the end of a wall the heat on it is zero, but that may be inside the building.
fn slips_behind(wall: Segment, outline: Outline, offset: Point) -> Bool {
  outline.corners.any(corner => wall.side(corner) >= 0 and wall.side(corner.plus(offset)) < 0)
}
