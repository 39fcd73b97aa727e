// What the claims in survey.stet mean.
part of survey

// It has all that the fire with this index ends up burning.
spec fn Finding.is_about(self, yard: Yard, start: Size) -> Bool {
  yard.fires.get(start) is some(fire)
    and identical(@fire, fire)
    and yard.is_true_spread(@spread, start)
    and yard.rectangles(@spread.burning) returns _
    and identical(@rectangles, yard.rectangles(@spread.burning))
}

spec fn Finding.is_true(self, yard: Yard, start: Size, grids: [Grid], max_move: Int) -> Bool {
  @is_about(yard, start) and @judges(yard.fires, grids, max_move) and @has_true_peaks(grids)
}

spec fn Finding.has_true_peaks(self, grids: [Grid]) -> Bool {
  @peaks.size == grids.size
    and every wall, grid in grids { is_true_peak(@peaks[wall], grid, @rectangles) }
}

// A wall that faces away from the fire receives exactly zero from it.
spec fn is_true_peak(peak: F32, grid: Grid, rectangles: [Rectangle]) -> Bool {
  is_near_peak(peak, grid, rectangles) and if is_all_behind(grid.wall, rectangles) { peak == 0.0 }
}

pub spec fn Survey.faces_away_from_all(self, wall: Size) -> Bool {
  @grids.get(wall) is some(grid)
    and every finding in @findings { is_all_behind(grid.wall, finding.rectangles) }
}

// The wall passes where the fire stands, or else it has a harm. That names just the surfaces that
// are too hot, and any separation that it gives is one from which the wall passes.
spec fn Finding.judges(self, fires: [Fire], grids: [Grid], max_move: Int) -> Bool {
  are_all_harms(@harms, grids, fires, @spread.burning, @rectangles, max_move)
}

spec fn are_all_harms(
  harms: [Harm],
  grids: [Grid],
  fires: [Fire],
  burning: [Size],
  rectangles: [Rectangle],
  max_move: Int,
) -> Bool {
  opaque
  (every wall, grid in grids { passes_or_is_listed(harms, wall, grid, rectangles) })
    and every harm in harms {
      harm.wall < grids.size
        and harm.is_true_of(grids[harm.wall], fires, burning, rectangles, max_move)
    }
}

spec fn passes_or_is_listed(harms: [Harm], wall: Int, grid: Grid, rectangles: [Rectangle]) -> Bool {
  wall_passes(grid, rectangles) or any harm in harms { harm.wall == wall }
}

spec fn Harm.is_true_of(
  self,
  grid: Grid,
  fires: [Fire],
  burning: [Size],
  rectangles: [Rectangle],
  max_move: Int,
) -> Bool {
  opaque
  not @weaknesses.is_empty()
    and (if bounds_hold(grid, rectangles) { names_the_unsafe(@weaknesses, grid, rectangles) })
    and any shift: Shift {
      shift.is_for(grid, fires, burning)
        and identical(shift.rectangles, rectangles)
        and @separation.is_enough(grid, shift, max_move)
        and @separation.keeps_course(shift)
    }
}

// They're just the walls that are overheated by the fires that this stack or building burns in.
spec fn lists_overheated(walls: [Size], findings: [Finding], fire: Int) -> Bool {
  every wall: Size {
    walls.has(wall) == any finding in findings { finding.overheats(wall, fire) }
  }
}

spec fn Finding.overheats(self, wall: Size, fire: Int) -> Bool {
  (any i in @spread.burning { i == fire }) and any harm in @harms { harm.wall == wall }
}
