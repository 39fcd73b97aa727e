// The plain way to each answer: map the heat at every sampled point, and look at them all.
import ./exposure { Weakness }
import ./grid { Grid, Run, Surface }
import ./heat { HeatMap, heat_map }
import ./picture { Band, Frame, Pixel }
import ./search { Spot }
import ./site { Rectangle }

pub fn peak(grid: Grid, rectangles: [Rectangle]) -> F32 {
  heat_map(grid, rectangles).values.max() else panic("a wall has points")
}

pub fn passes(grid: Grid, rectangles: [Rectangle]) -> Bool {
  weaknesses(grid, rectangles).is_empty()
}

pub fn weaknesses(grid: Grid, rectangles: [Rectangle]) -> List<Weakness> {
  map = heat_map(grid, rectangles)
  grid.surfaces
    .map(surface => Weakness {
      name: surface.name,
      material: surface.material,
      hottest: hottest_spot(grid, map, surface),
    })
    .filter(each => F64(each.hottest.heat) > each.material.limit)
}

fn hottest_spot(grid: Grid, map: HeatMap, surface: Surface) -> Spot {
  var found = Spot { along: 0, up: 0, heat: -1.0 }
  for patch in surface.patches {
    for column in patch.columns.first..=patch.columns.last {
      for row in patch.rows.first..=patch.rows.last {
        heat = map.at(column, row)
        if heat > found.heat {
          found = Spot { along: grid.columns[column], up: grid.rows[row], heat }
        }
      }
    }
  }

  found
}

pub fn band_of(value: F32) -> Band {
  Band.all.first_where(band => value <= band.ceiling) else panic("heat is never NaN")
}

// Returns the rows from the top down.
pub fn pixels(grid: Grid, fires: [List<Rectangle>], frame: Frame) -> List<List<Pixel>> {
  maps = fires.map(rectangles => heat_map(grid, rectangles))
  columns = runs_under_pixels(grid.columns, frame.width)
  rows = runs_under_pixels(grid.rows, frame.height).reversed()
  var picture =
    rows.map(up => columns.map(along => Pixel { band: band_of(highest_in(maps, along, up)) }))
  for surface in grid.surfaces {
    for patch in surface.patches {
      for x, pixel_columns in columns {
        along = overlap(pixel_columns, patch.columns) else continue
        for y, pixel_rows in rows {
          up = overlap(pixel_rows, patch.rows) else continue
          if F64(highest_in(maps, along, up)) > surface.material.limit {
            picture[y][x].is_over_limit = true
          }
        }
      }
    }
  }

  picture
}

// For each pixel, from the last position at or before its start to the first at or after its end.
fn runs_under_pixels(positions: [Int], count: Int) -> List<Run> {
  length = positions[positions.size - 1]
  List.filled_by(count, i => Run {
    first: positions.partition_point(at => at * count <= length * i) - 1,
    last: positions.partition_point(at => at * count < length * (i + 1)),
  })
}

// Sharing only an end doesn't count.
fn overlap(a: Run, b: Run) -> Run? {
  (first, last) = (max(a.first, b.first), min(a.last, b.last))
  if first < last { Run { first, last } } else { none }
}

fn highest_in(maps: [HeatMap], columns: Run, rows: Run) -> F32 {
  var highest = F32(0)
  for map in maps {
    for column in columns.first..=columns.last {
      for value in map.slice(column, rows) {
        if value > highest { highest = value }
      }
    }
  }

  highest
}
