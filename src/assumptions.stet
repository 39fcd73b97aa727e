// All that the proofs of the searches take on trust: four limits on the heat, which come from the
// calculus and the error analysis in bounds.stet. They aren't proved. assumptions.tests tries them
// on the whole range of sites that a file may describe.
import ./bounds { Glimpse }
import ./glare { Glare, Heats, Strip, backs_are_unseen }
import ./grid { Grid, Patch, Run }
import ./heat { lanes, sampled_heat }
import ./site { Rectangle }
import ./view { views }

pub spec fn bounds_hold(grid: Grid, rectangles: [Rectangle]) -> Bool {
  opaque
  views(grid.wall, rectangles) returns _
    and backs_are_unseen(grid, rectangles)
    and glimpse_holds(grid, rectangles, grid.lowest_limit)
    and if Glare(grid, rectangles) returns glare { ceiling_holds(glare) and strips_hold(glare) }
}

// A fire that's called harmless heats no point past the limit.
spec fn glimpse_holds(grid: Grid, rectangles: [Rectangle], limit: F64) -> Bool {
  if Glimpse(rectangles) returns glimpse
      and glimpse.is_harmless(grid.wall.line, limit) returns true {
    every column in 0..grid.columns.size {
      every row in 0..grid.rows.size { F64(sampled_heat(grid, rectangles, column, row)) <= limit }
    }
  }
}

// No point is over the whole wall's ceiling.
pub spec fn ceiling_holds(glare: Glare) -> Bool {
  glare.is_under(glare.grid.whole(), glare.ceiling())
}

// No point is over its lane's ceiling, in any strip and between any two rows.
pub spec fn strips_hold(glare: Glare) -> Bool {
  opaque
  every last in 0..glare.grid.columns.size {
    every first in 0..last + 1 {
      if Strip(glare, Run { first, last }) returns strip { strip_holds(glare, strip) }
    }
  }
}

pub spec fn strip_holds(glare: Glare, strip: Strip) -> Bool {
  opaque
  every last in 0..glare.grid.rows.size {
    every first in 0..last + 1 { lanes_hold(glare, strip, Run { first, last }) }
  }
}

pub spec fn lanes_hold(glare: Glare, strip: Strip, between: Run) -> Bool {
  // The ceilings also hold beyond either row, if that leads away from the core.
  rows = Run {
    first: if between.first <= glare.core.first { 0 } else { between.first },
    last: if between.last >= glare.core.last { glare.grid.rows.size - 1 } else { between.last },
  }

  if strip.row(glare.grid, between.first) returns low
      and strip.row(glare.grid, between.last) returns high
      and glare.rise(between) returns rise {
    caps(glare, strip, rows, strip.ceilings(low.heats, high.heats, rise))
  }
}

pub spec fn caps(glare: Glare, strip: Strip, rows: Run, ceilings: Heats) -> Bool {
  every k in 0..lanes {
    glare.is_under(Patch { columns: strip.reach(k), rows }, ceilings[k])
  }
}
