// One fire as one wall sees it. This works out the heat at chosen points, with one column in each
// lane of a vector, and says how hot the points between them can be.
import ./bounds { Source, least, most, sag_per_bend }
import ./grid { Grid, Patch, Run }
import ./heat { add_heat, heat_from, lanes, plus, sampled_heat, total_heat }
import ./plan { Segment }
import ./site { Rectangle }
import ./view { Sight, Upright, View, faces_away, is_all_behind, view, views }

pub type Heats = [F32; lanes]
pub type Lane = Int where 0 <= it < lanes

const minus_zero: u32 = 1 << 31  // the bits of the one value that adding zero would change

// A rectangle's heat in a column is highest level with its middle, and only falls from there. So
// the fire's heat only falls above and below its `core`, the rows that span all those middles.
pub type Glare {
  pub readonly grid: read Grid,
  pub readonly sources: List<Source>,  // the rectangles that any column sees, in order
  pub readonly core: Run,
}
  claim @core.last < @grid.rows.size

// The heat that the sources give a sampled point.
pub spec fn Glare.heat(self, column: Int, row: Int) -> F32 {
  opaque
  (some(along), some(up)) = (@grid.columns.get(column), @grid.rows.get(row)) else return 0.0
  heat_of(@sources, F64(along), F32(up))
}

// No point of the patch has more heat than the level, or a heat that isn't a number.
pub spec fn Glare.is_under(self, patch: Patch, level: F32) -> Bool {
  every column in patch.columns.first..patch.columns.last + 1 {
    every row in patch.rows.first..patch.rows.last + 1 { @heat(column, row) <= level }
  }
}

spec fn heat_of(sources: [Source], along: F64, up: F32) -> F32 {
  last = sources.last() else return 0.0
  plus(heat_of(sources[..sources.size - 1], along, up), last.view, along, up)
}

// No column sees a rectangle that's passed over for having its back to the wall.
pub spec fn backs_are_unseen(grid: Grid, rectangles: [Rectangle]) -> Bool {
  every glow in rectangles {
    if faces_away(grid.wall.line, glow.line) returns false
        and turns_its_back(glow.line, grid.wall.line) returns true
        and view(grid.wall, glow) returns seen {
      every along in grid.columns { not seen.is_seen_from(F64(along)) }
    }
  }
}

proof fn seen_from_an_end(seen: View, from: F64, along: F64, to: F64) {
  require 0.0 <= from <= along <= to <= 1e19
  claim if seen.is_seen_from(along) { seen.is_seen_from(from) or seen.is_seen_from(to) }
}

pub fn Glare.new(grid: Grid, rectangles: [Rectangle]) -> Glare {
  claim identical(result.grid, grid)
  claim if is_all_behind(grid.wall, rectangles) { result.sources.is_empty() }

  // What it leaves out makes no difference to any point.
  claim if backs_are_unseen(grid, rectangles) and views(grid.wall, rectangles) returns _ {
    every column in 0..grid.columns.size {
      every row in 0..grid.rows.size {
        identical(result.heat(column, row), sampled_heat(grid, rectangles, column, row))
      }
    }
  }

  length = F64(grid.columns[grid.columns.size - 1])
  var sources = List<Source>(), lowest = Int.max_value(), highest = Int.min_value()
  for i, glow in rectangles {
    invariant if backs_are_unseen(grid, rectangles)
        and views.given(grid.wall, rectangles).reaches(i) {
      every along in grid.columns {
        every up: F32 {
          identical(
            heat_of(sources, F64(along), up),
            total_heat(views.given(grid.wall, rectangles).after(i).seen, F64(along), up),
          )
        }
      }
    }

    if faces_away(grid.wall.line, glow.line) or turns_its_back(glow.line, grid.wall.line) {
      continue
    }

    seen = view(grid.wall, glow)
    prove every along in grid.columns {
      if seen.is_seen_from(F64(along)) { seen.is_seen_from(0.0) or seen.is_seen_from(length) }
    } by {
      seen_from_an_end(seen, 0.0, F64(along), length)
    }

    if not seen.is_seen_from(0.0) and not seen.is_seen_from(length) { continue }
    sources.push(Source(seen, length, rectangles.size))
    (lowest, highest) = (min(lowest, seen.middle), max(highest, seen.middle))
  }

  if sources.is_empty() { return Glare { grid, sources, core: grid.whole().rows } }

  first = grid.rows[1..].partition_point(up => 2 * up <= lowest)
  last = grid.rows[..grid.rows.size - 1].partition_point(up => 2 * up < highest)
  Glare { grid, sources, core: Run { first, last } }
}

// Whether all of the wall is at least 2 mm behind the rectangle, which leaves room for its gap.
inline fn turns_its_back(glow: Segment, wall: Segment) -> Bool {
  clearance = 2 * (glow.direction().x.abs() + glow.direction().y.abs())
  glow.side(wall.left) < -clearance and glow.side(wall.right) < -clearance
}

// No point of the wall gets more than this.
pub fn Glare.ceiling(self) -> F32 {
  length = F64(@grid.columns[@grid.columns.size - 1])
  var total = F32(0)
  for source in @sources {
    limits = source.limits(0.0, length)
    total += limits.heat + limits.noise
  }

  total
}

// Whether it can tell that every point in a stretch of the wall gets some heat.
pub fn Glare.is_lit(self, from: F64, to: F64) -> Bool {
  @sources.any(source => source.floor(from, to, F64(@grid.wall.heights.size())) > 0.0)
}

// The distance from the first of the rows to the last, or 0 if there's none between them.
pub fn Glare.rise(self, rows: Run) -> F32 {
  claim (result > 0.0) == (rows.size() > 2)

  if rows.size() <= 2 { return 0.0 }
  distance = @grid.rows[rows.last] - @grid.rows[rows.first]
  proof stays_positive(distance)
  F32(distance)
}

proof fn stays_positive(distance: Int) {
  require 1 <= distance <= Int.max_value()
  claim F32(distance) > 0.0
}

// The heat at every point in part of one column, which is what `heat_map` gives, to the bit.
pub fn Glare.column_heats(self, column: Size, rows: Run) -> List<F32> {
  heights = List.filled_by(rows.size().round_up(lanes), i => {
    F32(@grid.rows[min(rows.first + i, rows.last)])
  })

  var heats = List.filled(heights.size, F32(0))
  for source in @sources {
    add_heat(source.view, @grid.columns[column], heights, edit heats)
  }

  heats.truncate(rows.size())
  heats
}

// A Sight for each lane.
data Sights {
  is_seen: [u32; lanes],
  left_distance: Heats,
  left_lean: Heats,
  right_distance: Heats,
  right_lean: Heats,
  depth_squared: Heats,
  ends_product: Heats,
  width: Heats,
}

data Sighted { source: read Source, sights: Sights }

inline fn Sighted.sight(self, lane: Lane) -> Sight {
  Sight {
    left: Upright { distance: @sights.left_distance[lane], lean: @sights.left_lean[lane] },
    right: Upright { distance: @sights.right_distance[lane], lean: @sights.right_lean[lane] },
    depth_squared: @sights.depth_squared[lane],
    ends_product: @sights.ends_product[lane],
    width: @sights.width[lane],
    squareness: F32(-@source.view.direction.x),
  }
}

spec fn lane_heat(sighted: [Sighted], lane: Lane, up: F32) -> F32 {
  last = sighted.last() else return 0.0
  before = lane_heat(sighted[..sighted.size - 1], lane, up)
  if last.sights.is_seen[lane] == 0 { return before }
  before + heat_from(last.source.view, last.sight(lane), up)
}

// Up to 16 evenly spaced columns, one in each lane. Spare lanes repeat the last column.
//
// Each lane answers for the columns from its own to the next lane's, or for just its own if the
// step is 1.
pub type Strip {
  pub readonly columns: Run,
  pub readonly step: Size,
  pub readonly noise: Heats,
  bulge: Heats,
  bend: Heats,
  sighted: List<Sighted>,
}
  claim @step >= 1 and @columns.last <= @columns.first + (lanes - 1) * @step
  claim @step == 1 or @columns.first < @columns.last

// Each lane has the glare's heat in its own column.
pub spec fn Strip.shows(self, glare: Glare) -> Bool {
  opaque
  @columns.last < glare.grid.columns.size and every k in 0..lanes {
    every up: F32 {
      identical(
        lane_heat(@sighted, k, up),
        heat_of(glare.sources, F64(glare.grid.columns[@column(k)]), up),
      )
    }
  }
}

// The columns are all taken if they fit. If they don't, the step is a multiple of 15, so that the
// stretch from one lane to the next can be cut into full strips.
pub simd fn Strip.new(glare: Glare, columns: Run) -> Strip {
  claim result.columns == columns and result.shows(glare)

  gaps = lanes - 1
  step = if columns.size() <= lanes { 1 } else { (columns.size() - 1).ceil_div(gaps * gaps) * gaps }
  var from = [0.0; lanes], to = [0.0; lanes]
  for k in 0..lanes {
    invariant every j in 0..k {
      min(columns.first + j * step, columns.last) < glare.grid.columns.size
        and identical(from[j], F64(glare.grid.columns[min(columns.first + j * step, columns.last)]))
    }

    column = min(columns.first + k * step, columns.last)
    from[k] = F64(glare.grid.columns[column])
    to[k] = if step == 1 {
      from[k]
    } else {
      F64(glare.grid.columns[min(column + step, columns.last)])
    }
  }

  prove every k in 0..lanes { 0.0 <= from[0] <= from[k] <= from[gaps] <= 1e19 }
  var noise = [F32(0); lanes], bulge = noise, bend = noise, sighted = List<Sighted>()
  sighted.reserve(glare.sources.size)
  for i, source in glare.sources {
    invariant every k in 0..lanes {
      every up: F32 {
        identical(lane_heat(sighted, k, up), heat_of(glare.sources[..i], from[k], up))
      }
    }

    seen = source.view
    prove every k in 0..lanes {
      if seen.is_seen_from(from[k]) { seen.is_seen_from(from[0]) or seen.is_seen_from(from[gaps]) }
    } by {
      seen_from_an_end(seen, from[0], from[k], from[gaps])
    }

    if not seen.is_seen_from(from[0]) and not seen.is_seen_from(from[gaps]) { continue }

    var sights = Sights {
      is_seen: [0; lanes],
      left_distance: noise,
      left_lean: noise,
      right_distance: noise,
      right_lean: noise,
      depth_squared: noise,
      ends_product: noise,
      width: noise,
    }

    for k in 0..lanes {
      invariant every j in 0..k {
        (sights.is_seen[j] != 0) == seen.is_seen_from(from[j])
          and identical(Sighted { source, sights }.sight(j), seen.sight(from[j]))
      }

      sight = seen.sight(from[k])
      sights.is_seen[k] = u32(seen.is_seen_from(from[k]))
      sights.left_distance[k] = sight.left.distance
      sights.left_lean[k] = sight.left.lean
      sights.right_distance[k] = sight.right.distance
      sights.right_lean[k] = sight.right.lean
      sights.depth_squared[k] = sight.depth_squared
      sights.ends_product[k] = sight.ends_product
      sights.width[k] = sight.width
    }

    for k in 0..lanes {
      limits = source.limits(from[k], to[k])
      noise[k] += limits.noise
      bulge[k] += limits.bulge
      bend[k] += limits.bend
    }

    sighted.push(Sighted { source, sights })
  }

  Strip { columns, step, noise, bulge, bend, sighted }
}

pub fn Strip.column(self, lane: Int) -> Size { min(@columns.first + lane * @step, @columns.last) }

// The columns that a lane answers for.
pub spec fn Strip.reach(self, lane: Lane) -> Run {
  Run { first: @column(lane), last: @column(if @step == 1 { lane } else { lane + 1 }) }
}

// The heat in each lane's column, at that lane's height. It's what `heat_map` gives, to the bit.
pub simd fn Strip.heats(self, heights: Heats) -> Heats {
  claim every k in 0..lanes { identical(result[k], lane_heat(@sighted, k, heights[k])) }

  var total = [F32(0); lanes]
  for i, each in @sighted {
    for k in 0..lanes {
      invariant every j in 0..lanes {
        identical(total[j], lane_heat(@sighted[..if j < k { i + 1 } else { i }], j, heights[j]))
          and total[j].bits() != minus_zero
      }

      heat = heat_from(each.source.view, each.sight(k), heights[k])
      total[k] += if each.sights.is_seen[k] != 0 { heat } else { 0.0 }
    }
  }

  total
}

// The heats in one row of a strip.
pub data Row { index: Size, heats: Heats }

pub fn Strip.row(self, grid: Grid, index: Size) -> Row {
  claim result.index == index and index < grid.rows.size
  claim every k in 0..lanes {
    identical(result.heats[k], lane_heat(@sighted, k, F32(grid.rows[index])))
  }

  Row { index, heats: @heats([F32(grid.rows[index]); lanes]) }
}

pub proof fn row_is_exact(glare: Glare, strip: Strip, index: Size) {
  require strip.shows(glare), index < glare.grid.rows.size
  claim every k in 0..lanes {
    identical(strip.row(glare.grid, index).heats[k], glare.heat(strip.column(k), index))
  }
}

// The first and the last of the rows.
pub fn Strip.ends(self, grid: Grid, rows: Run) -> (Row, Row) {
  first = @row(grid, rows.first)
  (first, if rows.size() == 1 { first } else { @row(grid, rows.last) })
}

// The least that each lane's own column can get between two rows.
pub simd fn Strip.floors(self, low: Heats, high: Heats, rise: F32) -> Heats {
  var floors = [F32(0); lanes]
  for k in 0..lanes {
    floors[k] = least(low[k], high[k]) - sag_per_bend * @bend[k] * rise * rise - 2.0 * @noise[k]
  }

  floors
}

// The most that any of each lane's columns can get, in two rows and between them. It holds beyond
// a row too, if that leads away from the core.
pub simd fn Strip.ceilings(self, low: Heats, high: Heats, rise: F32) -> Heats {
  var ends = [F32(0); lanes], ceilings = ends
  for k in 0..lanes { ends[k] = most(low[k], high[k]) }
  for k in 0..lanes {
    across = most(ends[k], ends[min(k + 1, lanes - 1)]) + @bulge[k]
    ceilings[k] =
      (if @step == 1 { ends[k] } else { across }) + @bend[k] * rise * rise + 2.0 * @noise[k]
  }

  ceilings
}
