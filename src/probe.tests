import ./heat { heat_map }
import ./samples { offset_toward }
import ./scenes { any_scene }
import ./site { centimeter }

test "a witness is never hotter than a full map has it" (seed: u64, east: i8, north: i8) {
  if east == 0 and north == 0 { return }
  scene = any_scene(seed, 6, 4)
  (grids, direction) = ([scene.grid], point(east, north))
  var trial = Probe(grids, scene.rectangles, batch, centimeter)
  bearing = copy trial.bearings[trial.bearing_of(0)]
  offsets = offsets_toward(direction, step, centimeter)
  maps = List.filled_by(lanes, k => {
    offset = offset_toward(direction, (k + 1) * step)
    expect (F64(offset.x), F64(offset.y)) == (offsets.x[k], offsets.y[k])
    heat_map(grids[0], scene.rectangles.map(glow => glow.moved(offset)))
  })

  for column, along in grids[0].columns {
    for row, up in grids[0].rows {
      floors = bearing.floors(F64(along), F32(up), offsets)
      for k, map in maps { expect floors[k] <= map.at(column, row) }
    }
  }
}

type Steps = Int where 1 <= it <= 100_000
type Centimeters = Int where 1 <= it <= 1000

test "16 steps are rounded up just as each is alone" (
  east: i8,
  north: i8,
  steps: Steps,
  unit: Centimeters,
) {
  if east == 0 and north == 0 { return }
  (direction, round_to) = (point(east, north), unit * centimeter)
  offsets = offsets_toward(direction, steps * step, round_to)
  for k in 0..lanes {
    offset = offset_toward(direction, (steps + k) * step).rounded_up(round_to)
    expect (F64(offset.x), F64(offset.y)) == (offsets.x[k], offsets.y[k])
  }
}
