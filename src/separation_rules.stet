// What the claims in separation.stet mean.
part of separation

// It shifts the rectangles of just the chosen stacks and buildings, and several go straight out.
pub spec fn Shift.is_for(self, grid: Grid, fires: [Fire], burning: [Size]) -> Bool {
  opaque
  if burning.size == 1 {
    return identical(@shifted, @rectangles()) and every piece in @pieces { piece.is_shifted }
  }

  any chosen: List<Size> {
    are_chosen(chosen, grid, fires, burning)
      and (chosen.size == 1 or if grid.wall.line.normal() returns normal { @away == normal })
      and (if rectangles_of(fires, chosen) returns shifted { identical(@shifted, shifted) })
      and if in_heat_order(fires, burning) returns owned {
        owned.size == @pieces.size and every i, each in owned {
          identical(@pieces[i].glow, each.glow) and @pieces[i].is_shifted == chosen.has(each.owner)
        }
      }
  }
}

// They're those that each cast at least 0.1 kW/m² on a point of the wall, or all if none does.
spec fn are_chosen(chosen: [Size], grid: Grid, fires: [Fire], burning: [Size]) -> Bool {
  opaque
  if every i in burning { is_bounded(grid, fires, i) } {
    every i: Size {
      chosen.has(i)
        == (burning.has(i)
          and (heats(grid, fires, i) or not any j in burning { heats(grid, fires, j) }))
    }
  }
}

spec fn heats(grid: Grid, fires: [Fire], index: Size) -> Bool {
  fires.get(index) is some(fire)
    and fire.rectangles() returns _
    and not is_under_a_tenth(grid, fire.rectangles())
}

spec fn is_bounded(grid: Grid, fires: [Fire], index: Size) -> Bool {
  if fires.get(index) is some(fire) and fire.rectangles() returns rectangles {
    bounds_hold(grid, rectangles)
  }
}

// All that burns, where it stands.
pub spec fn Shift.rectangles(self) -> [Rectangle] { @pieces.map(piece => piece.glow) }

// The wall passes with the fire where it's said to be needed, and at every step up to `max_move`
// that leaves at least as much between them.
pub spec fn Separation.is_enough(self, grid: Grid, shift: Shift, max_move: Int) -> Bool {
  :at(distance, offset) = @needed else return true
  (if shift.fire_at(offset) returns moved { wall_passes(grid, moved) })
    and every n in 1..max_move / step + 1 { passes_unless_nearer(grid, shift, n, distance) }
}

// Rounding to centimeters never turns the offset back against the shift's way.
pub spec fn Separation.keeps_course(self, shift: Shift) -> Bool {
  if @needed is :at(_, offset) and is_within_10_km(shift.away) {
    offset.x * shift.away.x + offset.y * shift.away.y >= 0
  }
}

spec fn passes_unless_nearer(grid: Grid, shift: Shift, steps: Int, distance: Int) -> Bool {
  if offset_at(shift.away, steps * step) returns offset
      and distance_at(grid.wall.line, shift.shifted, offset) returns apart
      and apart >= distance
      and shift.fire_at(offset) returns moved {
    wall_passes(grid, moved)
  }
}
