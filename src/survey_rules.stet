// What the claims in survey.stet mean.
part of survey

spec fn Finding.is_about(self, fire: Fire) -> Bool {
  identical(@fire, fire)
    and fire.rectangles() returns _
    and identical(@rectangles, fire.rectangles())
}

// They differ in nothing but their advice.
spec fn Finding.has_facts_of(self, other: Finding) -> Bool {
  identical(@fire, other.fire)
    and identical(@rectangles, other.rectangles)
    and identical(@peaks, other.peaks)
    and identical(@harms, other.harms)
}

spec fn Finding.has_true_peaks(self, grids: [Grid]) -> Bool {
  @peaks.size == grids.size
    and every wall, grid in grids { is_true_peak(@peaks[wall], grid, @rectangles) }
}

// A wall that faces away from the fire receives exactly zero from it.
spec fn is_true_peak(peak: F32, grid: Grid, rectangles: [Rectangle]) -> Bool {
  is_near_peak(peak, grid, rectangles) and if is_all_behind(grid.wall, rectangles) { peak == 0.0 }
}

pub spec fn Survey.faces_away_from_all(self, wall: Size) -> Bool {
  @grids.get(wall) is some(grid)
    and every finding in @findings { is_all_behind(grid.wall, finding.rectangles) }
}

// The wall passes where the fire stands, or else it has a harm. That names just the surfaces that
// are too hot, and any separation that it gives is one from which the wall passes.
spec fn Finding.judges(self, grids: [Grid], max_move: Int) -> Bool {
  are_all_harms(@harms, grids, @rectangles, max_move)
}

spec fn are_all_harms(
  harms: [Harm],
  grids: [Grid],
  rectangles: [Rectangle],
  max_move: Int,
) -> Bool {
  opaque
  (every wall, grid in grids { passes_or_is_listed(harms, wall, grid, rectangles) })
    and every harm in harms {
      harm.wall < grids.size and harm.is_true_of(grids[harm.wall], rectangles, max_move)
    }
}

spec fn passes_or_is_listed(harms: [Harm], wall: Int, grid: Grid, rectangles: [Rectangle]) -> Bool {
  wall_passes(grid, rectangles) or any harm in harms { harm.wall == wall }
}

spec fn Harm.is_true_of(self, grid: Grid, rectangles: [Rectangle], max_move: Int) -> Bool {
  opaque
  not @weaknesses.is_empty()
    and (if bounds_hold(grid, rectangles) { names_the_unsafe(@weaknesses, grid, rectangles) })
    and @separation.is_enough(grid, rectangles, max_move)
}

// A site file can hold it.
spec fn can_be_entered(at: Point) -> Bool {
  at.x.abs() <= 10_000_000_000 and at.y.abs() <= 10_000_000_000
}

// The move is safe for every wall, and can be made.
spec fn is_good_move(
  site: Site,
  grids: [Grid],
  fire: Size,
  overheated: [Size],
  offset: Point,
  to: Outline,
) -> Bool {
  opaque
  stack = site.stacks.get(fire) else return false
  (if stack.moved(offset) returns moved and moved.rectangles() returns rectangles {
    identical(to, moved.outline) and passes_all(grids, rectangles)
  })
    and (every corner in to.corners { can_be_entered(corner) })
    and (every wall in site.walls { stack.outline.misses(wall.line, offset) })
    and (every fence in site.fences { stack.outline.misses(fence.line, offset) })
    and (every building in site.buildings {
      every glow in building.rectangles { stack.outline.misses(glow.line, offset) }
    })
    and (every i, other in site.stacks { i == fire or is_apart(to, other.outline, site.aisle) })
    and every index in overheated {
      site.walls.get(index) is some(wall)
        and goes_no_farther_behind(wall.line, stack.outline, offset)
    }
}

spec fn is_apart(one: Outline, other: Outline, aisle: Int) -> Bool {
  opaque
  if one.is_clear_of(other, aisle) returns is_clear { is_clear }
}

spec fn Finding.is_well_advised(self, site: Site, grids: [Grid], fire: Size) -> Bool {
  if @advice is some(:move(offset, to)) {
    is_good_move(site, grids, fire, @harms.map(harm => harm.wall), offset, to)
  }
}

// No two stacks are sent to the same ground, or within an aisle of each other.
spec fn are_kept_apart(findings: [Finding], aisle: Int) -> Bool {
  every j in 0..findings.size {
    every i in 0..j {
      if findings[j].advice is some(:move(_, to)) and findings[i].advice is some(:move(_, other)) {
        is_apart(to, other, aisle)
      }
    }
  }
}
