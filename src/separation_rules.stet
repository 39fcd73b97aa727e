// What the claims in separation.stet mean.
part of separation

// It shifts just the chosen rectangles, and those of several things go straight out.
pub spec fn Shift.is_for(self, grid: Grid, fires: [Fire], burning: [Size]) -> Bool {
  opaque
  any choice: Choice {
    choice.is_for(grid, fires, burning)
      and (if choice.rectangles(grid, fires) returns shifted {
        identical(@shifted, shifted.map(each => each.glow))
          and (have_one_owner(shifted)
            or if grid.wall.line.normal() returns normal { @away == normal })
      })
      and if whole_fire(fires, burning) returns owned {
        owned.size == @pieces.size and every i, each in owned {
          identical(@pieces[i].glow, each.glow)
            and @pieces[i].is_shifted == choice.has(grid, fires, each)
        }
      }
  }
}

spec fn Choice.is_for(self, grid: Grid, fires: [Fire], burning: [Size]) -> Bool {
  opaque
  are_chosen(@owners, grid, fires, burning)
    and (burning.size != 1 or @owners == burning)
    and if rectangles_of(fires, @owners) returns owned {
      @is_any_seen == any each in owned { is_seen(grid, fires, each) }
    }
}

// A rectangle that the wall can't see is only among them if it can't see any.
spec fn Choice.has(self, grid: Grid, fires: [Fire], owned: Owned) -> Bool {
  @owners.has(owned.owner) and (is_seen(grid, fires, owned) or not @is_any_seen)
}

spec fn is_seen(grid: Grid, fires: [Fire], owned: Owned) -> Bool {
  opaque
  if is_unseen(grid, fires, owned) returns is_hidden { not is_hidden }
}

// A depth is the distance in front of the wall's line, times the wall's length.
spec fn is_over_5_cm_out(wall: Segment, at: Point) -> Bool {
  (east, north) = (wall.right.x - wall.left.x, wall.right.y - wall.left.y)
  depth(wall, at) > 0
    and depth(wall, at) * depth(wall, at) > 50 * 50 * (east * east + north * north)
}

spec fn have_one_owner(owned: [Owned]) -> Bool {
  every each in owned { each.owner == owned[0].owner }
}

// They're those that each cast at least 0.1 kW/m² on a point of the wall, or all if none does.
spec fn are_chosen(chosen: [Size], grid: Grid, fires: [Fire], burning: [Size]) -> Bool {
  opaque
  if every i in burning { is_bounded(grid, fires, i) } {
    every i: Size {
      chosen.has(i)
        == (burning.has(i)
          and (heats(grid, fires, i) or not any j in burning { heats(grid, fires, j) }))
    }
  }
}

spec fn heats(grid: Grid, fires: [Fire], index: Size) -> Bool {
  fires.get(index) is some(fire)
    and fire.rectangles() returns _
    and not is_under_a_tenth(grid, fire.rectangles())
}

spec fn is_bounded(grid: Grid, fires: [Fire], index: Size) -> Bool {
  if fires.get(index) is some(fire) and fire.rectangles() returns rectangles {
    bounds_hold(grid, rectangles)
  }
}

// All that burns, where it stands.
pub spec fn Shift.rectangles(self) -> [Rectangle] { @pieces.map(piece => piece.glow) }

// The wall passes with the fire where it's said to be needed, and at every step up to `max_move`
// that leaves at least as much between them.
pub spec fn Separation.is_enough(self, grid: Grid, shift: Shift, max_move: Int) -> Bool {
  :at(distance, offset) = @needed else return true
  (if shift.fire_at(offset) returns moved { wall_passes(grid, moved) })
    and every n in 1..max_move / step + 1 { passes_unless_nearer(grid, shift, n, distance) }
}

// Rounding to centimeters never turns the offset back against the shift's way.
pub spec fn Separation.keeps_course(self, shift: Shift) -> Bool {
  if @needed is :at(_, offset) and is_within_10_km(shift.away) {
    offset.x * shift.away.x + offset.y * shift.away.y >= 0
  }
}

spec fn passes_unless_nearer(grid: Grid, shift: Shift, steps: Int, distance: Int) -> Bool {
  if offset_at(shift.away, steps * step) returns offset
      and distance_at(grid.wall.line, shift.shifted, offset) returns apart
      and apart >= distance
      and shift.fire_at(offset) returns moved {
    wall_passes(grid, moved)
  }
}
