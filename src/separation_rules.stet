// What the claims in separation.stet mean.
part of separation

// It shifts just the chosen rectangles, and those of several things go straight out.
pub spec fn Shift.is_for(self, grid: Grid, fires: [Fire], burning: [Size]) -> Bool {
  opaque
  if whole_fire(fires, burning) returns fire {
    (any owners: List<Size> {
      are_chosen(owners, grid, fires, burning)
        and (burning.size != 1 or owners == burning)
        and are_shifted(@shifted, grid, fires, fire, owners)
    })
      and identical(@rectangles, fire.map(each => each.glow))
      and (have_one_owner(@shifted, fire)
        or if grid.wall.line.normal() returns normal { @away == normal })
  }
}

// They're the owners' rectangles. One that the wall can't see is only among them if it can't see
// any.
spec fn are_shifted(
  shifted: [Size],
  grid: Grid,
  fires: [Fire],
  fire: [Owned],
  owners: [Size],
) -> Bool {
  opaque
  is_any_seen = any each in fire { owners.has(each.owner) and is_seen(grid, fires, each) }
  every i: Size {
    shifted.has(i)
      == (i < fire.size
        and owners.has(fire[i].owner)
        and (is_seen(grid, fires, fire[i]) or not is_any_seen))
  }
}

spec fn is_seen(grid: Grid, fires: [Fire], owned: Owned) -> Bool {
  opaque
  if is_unseen(grid, fires, owned) returns is_hidden { not is_hidden }
}

// A depth is the distance in front of the wall's line, times the wall's length.
spec fn is_over_5_cm_out(wall: Segment, at: Point) -> Bool {
  (east, north) = (wall.right.x - wall.left.x, wall.right.y - wall.left.y)
  depth(wall, at) > 0
    and depth(wall, at) * depth(wall, at) > 50 * 50 * (east * east + north * north)
}

spec fn have_one_owner(shifted: [Size], fire: [Owned]) -> Bool {
  every i in shifted {
    every j in shifted { fire.get(i)?.owner == fire.get(j)?.owner }
  }
}

// They're those that each cast at least 0.1 kW/m² on a point of the wall, or all if none does.
spec fn are_chosen(chosen: [Size], grid: Grid, fires: [Fire], burning: [Size]) -> Bool {
  opaque
  if every i in burning { is_bounded(grid, fires, i) } {
    every i: Size {
      chosen.has(i)
        == (burning.has(i)
          and (heats(grid, fires, i) or not any j in burning { heats(grid, fires, j) }))
    }
  }
}

spec fn heats(grid: Grid, fires: [Fire], index: Size) -> Bool {
  fires.get(index) is some(fire)
    and fire.rectangles() returns _
    and not is_under_a_tenth(grid, fire.rectangles())
}

spec fn is_bounded(grid: Grid, fires: [Fire], index: Size) -> Bool {
  if fires.get(index) is some(fire) and fire.rectangles() returns rectangles {
    bounds_hold(grid, rectangles)
  }
}

// The wall passes with the fire where it's said to be needed, and at every step up to `max_move`
// that leaves at least as much between them.
pub spec fn Separation.is_enough(self, grid: Grid, shift: Shift, max_move: Int) -> Bool {
  :at(distance, offset) = @needed else return true
  (if shift.fire_at(offset) returns moved { wall_passes(grid, moved) })
    and every n in 1..max_move / step + 1 { passes_unless_nearer(grid, shift, n, distance) }
}

// Rounding to centimeters never turns the offset back against the shift's way.
pub spec fn Separation.keeps_course(self, shift: Shift) -> Bool {
  if @needed is :at(_, offset) and is_within_10_km(shift.away) {
    offset.x * shift.away.x + offset.y * shift.away.y >= 0
  }
}

spec fn passes_unless_nearer(grid: Grid, shift: Shift, steps: Int, distance: Int) -> Bool {
  if offset_at(shift.away, steps * step) returns offset
      and shift.lines() returns lines
      and distance_at(grid.wall.line, lines, offset) returns apart
      and apart >= distance
      and shift.fire_at(offset) returns moved {
    wall_passes(grid, moved)
  }
}
