// What the claims in survey.stet mean.
part of survey

// It has all that the fire with this index ends up burning.
spec fn Finding.is_about(self, yard: Yard, start: Size) -> Bool {
  yard.fires.get(start) is some(fire)
    and identical(@fire, fire)
    and yard.is_true_spread(@spread, start)
    and yard.rectangles(@spread.burning) returns _
    and identical(@rectangles, yard.rectangles(@spread.burning))
}

spec fn Finding.is_true(self, yard: Yard, start: Size, grids: [Grid], max_move: Int) -> Bool {
  @is_about(yard, start) and @judges(yard.fires, grids, max_move) and @has_true_peaks(grids)
}

spec fn Finding.has_true_peaks(self, grids: [Grid]) -> Bool {
  @peaks.size == grids.size
    and every wall, grid in grids { is_true_peak(@peaks[wall], grid, @rectangles) }
}

// A wall that faces away from the fire receives exactly zero from it.
spec fn is_true_peak(peak: F32, grid: Grid, rectangles: [Rectangle]) -> Bool {
  is_near_peak(peak, grid, rectangles) and if is_all_behind(grid.wall, rectangles) { peak == 0.0 }
}

pub spec fn Survey.faces_away_from_all(self, wall: Size) -> Bool {
  @grids.get(wall) is some(grid)
    and every finding in @findings { is_all_behind(grid.wall, finding.rectangles) }
}

// The wall passes where the fire stands, or else it has a harm. That names just the surfaces that
// are too hot, and any separation that it gives is one from which the wall passes.
spec fn Finding.judges(self, fires: [Fire], grids: [Grid], max_move: Int) -> Bool {
  are_all_harms(@harms, grids, fires, @spread.burning, @rectangles, max_move)
}

spec fn are_all_harms(
  harms: [Harm],
  grids: [Grid],
  fires: [Fire],
  burning: [Size],
  rectangles: [Rectangle],
  max_move: Int,
) -> Bool {
  opaque
  (every wall, grid in grids { passes_or_is_listed(harms, wall, grid, rectangles) })
    and every harm in harms {
      harm.wall < grids.size
        and harm.is_true_of(grids[harm.wall], fires, burning, rectangles, max_move)
    }
}

spec fn passes_or_is_listed(harms: [Harm], wall: Int, grid: Grid, rectangles: [Rectangle]) -> Bool {
  wall_passes(grid, rectangles) or any harm in harms { harm.wall == wall }
}

spec fn Harm.is_true_of(
  self,
  grid: Grid,
  fires: [Fire],
  burning: [Size],
  rectangles: [Rectangle],
  max_move: Int,
) -> Bool {
  opaque
  not @weaknesses.is_empty()
    and (if bounds_hold(grid, rectangles) { names_the_unsafe(@weaknesses, grid, rectangles) })
    and any shift: Shift {
      shift.is_for(grid, fires, burning)
        and identical(shift.rectangles, rectangles)
        and @separation.is_enough(grid, shift, max_move)
        and @separation.keeps_course(shift)
    }
}

// A site file can hold it.
spec fn can_be_entered(at: Point) -> Bool {
  at.x.abs() <= 10_000_000_000 and at.y.abs() <= 10_000_000_000
}

// The move is safe for every wall, and can be made.
spec fn is_good_move(
  site: Site,
  grids: [Grid],
  fire: Size,
  overheated: [Size],
  offset: Point,
  to: Outline,
) -> Bool {
  opaque
  stack = site.stacks.get(fire) else return false
  (if stack.moved(offset) returns moved and moved.rectangles() returns rectangles {
    identical(to, moved.outline) and passes_all(grids, rectangles)
  })
    and (every corner in to.corners { can_be_entered(corner) })
    and (every wall in site.walls { stack.outline.misses(wall.line, offset) })
    and (every fence in site.fences { stack.outline.misses(fence.line, offset) })
    and (every building in site.buildings {
      every glow in building.rectangles { stack.outline.misses(glow.line, offset) }
    })
    and (every i, other in site.stacks { i == fire or is_apart(to, other.outline, site.aisle) })
    and (if stack.rectangles() returns alone {
      every grid in grids {
        wall_passes(grid, alone) or comes_no_nearer(grid.wall.line, stack.outline, offset)
      }
    })
    and every index in overheated {
      site.walls.get(index) is some(wall)
        and goes_no_farther_behind(wall.line, stack.outline, offset)
    }
}

spec fn is_apart(one: Outline, other: Outline, aisle: Int) -> Bool {
  opaque
  if one.is_clear_of(other, aisle) returns is_clear { is_clear }
}

// They're just the walls that are overheated by the fires that this stack or building burns in.
spec fn lists_overheated(walls: [Size], findings: [Finding], fire: Int) -> Bool {
  every wall: Size {
    walls.has(wall) == any finding in findings { finding.overheats(wall, fire) }
  }
}

spec fn Finding.overheats(self, wall: Size, fire: Int) -> Bool {
  (any i in @spread.burning { i == fire }) and any harm in @harms { harm.wall == wall }
}

// Just the stacks that overheat a wall get advice. A move leaves the stack to burn alone.
spec fn is_good_advice(
  site: Site,
  yard: Yard,
  grids: [Grid],
  fire: Size,
  overheated: [Size],
  advice: Advice?,
) -> Bool {
  (advice is not none) == (fire < site.stacks.size and not overheated.is_empty())
    and if advice is some(:move(offset, to)) {
      is_good_move(site, grids, fire, overheated, offset, to) and any moved: Fuel {
        is_sent(yard, fire, offset, moved)
          and identical(moved.stack.outline, to)
          and yard.is_isolated(fire, moved)
      }
    }
}

// Each leg of a move is a whole multiple of the unit, and the corners are just where it puts them.
spec fn is_round(site: Site, fire: Int, advice: Advice?, unit: Int) -> Bool {
  opaque
  some(:move(offset, to)) = advice else return true
  stack = site.stacks.get(fire) else return false
  offset.is_multiple_of(unit)
    and to.corners.size == stack.outline.corners.size
    and every i, corner in stack.outline.corners { to.corners[i].is_at(corner, offset) }
}

spec fn is_sent(yard: Yard, stack: Int, offset: Point, moved: Fuel) -> Bool {
  yard.fuels.get(stack) is some(fuel)
    and fuel.moved(offset) returns _
    and identical(moved, fuel.moved(offset))
}

spec fn Planner.is_whole(self) -> Bool { @site.is_fenced_by(@barriers) and @yard.is_of(@site) }

spec fn Planner.is_sound(self, fire: Size, advice: Advice?) -> Bool {
  @overheated.get(fire) is some(walls) and is_good_advice(@site, @yard, @grids, fire, walls, advice)
}

spec fn are_apart(one: Fuel, other: Fuel, aisle: Int) -> Bool {
  opaque
  is_apart(one.stack.outline, other.stack.outline, aisle) and one.is_unlit_with(other)
}

// No two stacks are sent to the same ground, within an aisle of each other, or to where either
// would light the other.
spec fn are_kept_apart(advice: [Advice?], yard: Yard, aisle: Int) -> Bool {
  every j in 0..advice.size {
    every i in 0..j {
      if advice[j] is some(:move(offset, _))
          and advice[i] is some(:move(earlier, _))
          and yard.fuels.get(j) is some(one)
          and yard.fuels.get(i) is some(other)
          and one.moved(offset) returns moved
          and other.moved(earlier) returns sent {
        are_apart(moved, sent, aisle)
      }
    }
  }
}
