// Turns a wall's heat map into pixels, for the terminal or for a drawing.
import ./grid { Grid, Run }
import ./heat { HeatMap }

// A band of heat reaches up to its `ceiling`, in kW/m².
pub table Band | ceiling: F32   | symbol: Str | color: Str {
  zero         | 0.0            | " "         | "#e3e6ea"
  faint        | 2.5            | "."         | "#fffbe0"
  low          | 5.0            | ":"         | "#fff0a8"
  mild         | 10.0           | "-"         | "#fed976"
  warm         | 20.0           | "="         | "#feb24c"
  hot          | 40.0           | "+"         | "#fd8d3c"
  fierce       | 80.0           | "*"         | "#f0482a"
  extreme      | F32.infinity() | "%"         | "#c4122f"
}

pub fn Band.label(self) -> Text {
  if self is :extreme { "more" } else { "{@ceiling}" }
}

fn band_of(value: F32) -> Band {
  Band.all.first_where(band => value <= band.ceiling) else panic("heat is never NaN")
}

pub data Pixel { band: Band, is_over_limit: Bool = false }

// Returns the rows from the top down, as the wall is seen from the front. A pixel shows the hottest
// of the sampled points in and around it, so shrinking a map never hides a hot spot.
pub fn pixels(grid: Grid, map: HeatMap, width: Int, height: Int) -> List<List<Pixel>> {
  require width > 0, height > 0

  columns = runs_under_pixels(grid.columns, width)
  rows = runs_under_pixels(grid.rows, height).reversed()
  var picture = rows.map(up => columns.map(along => Pixel { band: band_of(peak(map, along, up)) }))
  for surface in grid.surfaces {
    for patch in surface.patches {
      for x, pixel_columns in columns {
        along = overlap(pixel_columns, patch.columns) else continue
        for y, pixel_rows in rows {
          up = overlap(pixel_rows, patch.rows) else continue
          if F64(peak(map, along, up)) > surface.material.limit {
            picture[y][x].is_over_limit = true
          }
        }
      }
    }
  }

  picture
}

// For each pixel, from the last position at or before its start to the first at or after its end.
fn runs_under_pixels(positions: [Int], count: Int) -> List<Run> {
  length = positions[positions.size - 1]
  List.filled_by(count, i => Run {
    first: positions.partition_point(at => at * count <= length * i) - 1,
    last: positions.partition_point(at => at * count < length * (i + 1)),
  })
}

// Sharing only an end doesn't count.
fn overlap(a: Run, b: Run) -> Run? {
  (first, last) = (max(a.first, b.first), min(a.last, b.last))
  if first < last { Run { first, last } } else { none }
}

fn peak(map: HeatMap, columns: Run, rows: Run) -> F32 {
  var highest = F32(0)
  for column in columns.first..=columns.last {
    for value in map.slice(column, rows) {
      if value > highest { highest = value }
    }
  }

  highest
}
