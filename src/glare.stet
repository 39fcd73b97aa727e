// One fire as one wall sees it. This works out the heat at chosen points, with one column in each
// lane of a vector, and says how hot the points between them can be.
import ./bounds { Source, least, most, sag_per_bend }
import ./grid { Grid, Run }
import ./heat { add_heat, heat_from, lanes }
import ./plan { Segment }
import ./site { Rectangle }
import ./view { Sight, Upright, faces_away, view }

pub type Heats = [F32; lanes]

// A rectangle's heat in a column is highest level with its middle, and only falls from there. So
// the fire's heat only falls above and below its `core`, the rows that span all those middles.
pub type Glare {
  pub readonly grid: read Grid,
  pub readonly sources: List<Source>,  // the rectangles that any column sees, in order
  pub readonly core: Run,
}

pub fn Glare.new(grid: Grid, rectangles: [Rectangle]) -> Glare {
  length = F64(grid.columns[grid.columns.size - 1])
  var sources = List<Source>(), lowest = Int.max_value(), highest = Int.min_value()
  for glow in rectangles {
    if faces_away(grid.wall.line, glow.line) or turns_its_back(glow.line, grid.wall.line) {
      continue
    }

    seen = view(grid.wall, glow)
    if not seen.is_seen_from(0.0) and not seen.is_seen_from(length) { continue }
    sources.push(Source(seen, length, rectangles.size))
    (lowest, highest) = (min(lowest, seen.middle), max(highest, seen.middle))
  }

  if sources.is_empty() { return Glare { grid, sources, core: grid.whole().rows } }

  first = grid.rows[1..].partition_point(up => 2 * up <= lowest)
  last = grid.rows[..grid.rows.size - 1].partition_point(up => 2 * up < highest)
  Glare { grid, sources, core: Run { first, last } }
}

// Whether all of the wall is at least 2 mm behind the rectangle, which leaves room for its gap.
inline fn turns_its_back(glow: Segment, wall: Segment) -> Bool {
  clearance = 2 * (glow.direction().x.abs() + glow.direction().y.abs())
  glow.side(wall.left) < -clearance and glow.side(wall.right) < -clearance
}

// No point of the wall gets more than this.
pub fn Glare.ceiling(self) -> F32 {
  length = F64(@grid.columns[@grid.columns.size - 1])
  var total = F32(0)
  for source in @sources {
    limits = source.limits(0.0, length)
    total += limits.heat + limits.noise
  }

  total
}

// Whether it can tell that every point in a stretch of the wall gets some heat.
pub fn Glare.is_lit(self, from: F64, to: F64) -> Bool {
  @sources.any(source => source.floor(from, to, F64(@grid.wall.heights.size())) > 0.0)
}

// The distance from the first of the rows to the last, or 0 if there's none between them.
pub fn Glare.rise(self, rows: Run) -> F32 {
  if rows.size() > 2 { F32(@grid.rows[rows.last] - @grid.rows[rows.first]) } else { 0.0 }
}

// The heat at every point in part of one column, which is what `heat_map` gives, to the bit.
pub fn Glare.column_heats(self, column: Size, rows: Run) -> List<F32> {
  heights = List.filled_by(rows.size().round_up(lanes), i => {
    F32(@grid.rows[min(rows.first + i, rows.last)])
  })

  var heats = List.filled(heights.size, F32(0))
  for source in @sources {
    add_heat(source.view, [@grid.columns[column]], heights, edit heats)
  }

  heats.truncate(rows.size())
  heats
}

// A Sight for each lane.
data Sights {
  is_seen: [u32; lanes],
  left_distance: Heats,
  left_lean: Heats,
  right_distance: Heats,
  right_lean: Heats,
  depth_squared: Heats,
  ends_product: Heats,
  width: Heats,
}

data Sighted { source: read Source, sights: Sights }

// Up to 16 evenly spaced columns, one in each lane. Spare lanes repeat the last column.
//
// Each lane answers for the columns from its own to the next lane's, or for just its own if the
// step is 1.
pub type Strip {
  pub readonly columns: Run,
  pub readonly step: Int,
  pub readonly noise: Heats,
  bulge: Heats,
  bend: Heats,
  sighted: List<Sighted>,
}

// The columns are all taken if they fit. If they don't, the step is a multiple of 15, so that the
// stretch from one lane to the next can be cut into full strips.
pub simd fn Strip.new(glare: Glare, columns: Run) -> Strip {
  gaps = lanes - 1
  step = if columns.size() <= lanes { 1 } else { (columns.size() - 1).ceil_div(gaps * gaps) * gaps }
  var from = [0.0; lanes], to = [0.0; lanes]
  for k in 0..lanes {
    column = min(columns.first + k * step, columns.last)
    from[k] = F64(glare.grid.columns[column])
    to[k] = if step == 1 {
      from[k]
    } else {
      F64(glare.grid.columns[min(column + step, columns.last)])
    }
  }

  var noise = [F32(0); lanes], bulge = noise, bend = noise, sighted = List<Sighted>()
  sighted.reserve(glare.sources.size)
  for source in glare.sources {
    seen = source.view
    if not seen.is_seen_from(from[0]) and not seen.is_seen_from(from[gaps]) { continue }

    var sights = Sights {
      is_seen: [0; lanes],
      left_distance: noise,
      left_lean: noise,
      right_distance: noise,
      right_lean: noise,
      depth_squared: noise,
      ends_product: noise,
      width: noise,
    }

    for k in 0..lanes {
      sight = seen.sight(from[k])
      sights.is_seen[k] = u32(seen.is_seen_from(from[k]))
      sights.left_distance[k] = sight.left.distance
      sights.left_lean[k] = sight.left.lean
      sights.right_distance[k] = sight.right.distance
      sights.right_lean[k] = sight.right.lean
      sights.depth_squared[k] = sight.depth_squared
      sights.ends_product[k] = sight.ends_product
      sights.width[k] = sight.width
    }

    for k in 0..lanes {
      limits = source.limits(from[k], to[k])
      noise[k] += limits.noise
      bulge[k] += limits.bulge
      bend[k] += limits.bend
    }

    sighted.push(Sighted { source, sights })
  }

  Strip { columns, step, noise, bulge, bend, sighted }
}

pub fn Strip.column(self, lane: Int) -> Size { min(@columns.first + lane * @step, @columns.last) }

// The heat in each lane's column, at that lane's height. It's what `heat_map` gives, to the bit.
pub simd fn Strip.heats(self, heights: Heats) -> Heats {
  var total = [F32(0); lanes]
  for each in @sighted {
    (seen, sights) = (each.source.view, each.sights)
    for k in 0..lanes {
      sight = Sight {
        left: Upright { distance: sights.left_distance[k], lean: sights.left_lean[k] },
        right: Upright { distance: sights.right_distance[k], lean: sights.right_lean[k] },
        depth_squared: sights.depth_squared[k],
        ends_product: sights.ends_product[k],
        width: sights.width[k],
        squareness: F32(-seen.direction.x),
      }

      heat = heat_from(seen, sight, heights[k])
      total[k] += if sights.is_seen[k] != 0 { heat } else { 0.0 }
    }
  }

  total
}

// The heats in one row of a strip.
pub data Row { index: Size, heats: Heats }

pub fn Strip.row(self, grid: Grid, index: Size) -> Row {
  Row { index, heats: @heats([F32(grid.rows[index]); lanes]) }
}

// The first and the last of the rows.
pub fn Strip.ends(self, grid: Grid, rows: Run) -> (Row, Row) {
  first = @row(grid, rows.first)
  (first, if rows.size() == 1 { first } else { @row(grid, rows.last) })
}

// The least that each lane's own column can get between two rows.
pub simd fn Strip.floors(self, low: Heats, high: Heats, rise: F32) -> Heats {
  var floors = [F32(0); lanes]
  for k in 0..lanes {
    floors[k] = least(low[k], high[k]) - sag_per_bend * @bend[k] * rise * rise - 2.0 * @noise[k]
  }

  floors
}

// The most that any of each lane's columns can get, in two rows and between them. It holds beyond
// a row too, if that leads away from the core.
pub simd fn Strip.ceilings(self, low: Heats, high: Heats, rise: F32) -> Heats {
  var ends = [F32(0); lanes], ceilings = ends
  for k in 0..lanes { ends[k] = most(low[k], high[k]) }
  for k in 0..lanes {
    across = most(ends[k], ends[min(k + 1, lanes - 1)]) + @bulge[k]
    ceilings[k] =
      (if @step == 1 { ends[k] } else { across }) + @bend[k] * rise * rise + 2.0 * @noise[k]
  }

  ceilings
}
