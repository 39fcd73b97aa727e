// Paints the pixels that get any heat at all. One lit point settles a pixel, so this tries as few
// as it can. Where the heat is down at the level of rounding, no bound can say which points are
// lit.
import ./bounds { Source }
import ./canvas { Canvas, Layer }
import ./grid { Grid, Patch, Run }
import ./heat { heat_from, lanes }
import ./view { Sight, View }

pub const layer: Layer = 0

// The bounds aren't tried on anything narrower than this many pixels.
const max_tried_width = 32

// The sources may be those of several fires.
pub fn paint(edit canvas: Canvas, grid: Grid, sources: [Source]) {
  var sample = Points(grid)
  for row in canvas.up.covering(Run { first: 0, last: canvas.up.runs.size - 1 }) { sample.add(row) }
  paint_columns(edit canvas, sample, sources, Run { first: 0, last: canvas.across.runs.size - 1 })
}

// Paints the pixel columns where the bounds are enough, and tries points in the others. `sample`
// has a point in each row of pixels.
fn paint_columns(edit canvas: Canvas, sample: Points, sources: [Source], xs: Run) {
  grid = sample.grid
  columns = Run {
    first: canvas.across.runs[xs.first].first,
    last: canvas.across.runs[xs.last].last,
  }

  (from, to) = (F64(grid.columns[columns.first]), F64(grid.columns[columns.last]))
  seen = sources.filter(source => source.view.is_seen_from(from) or source.view.is_seen_from(to))
  if seen.is_empty() { return }

  if seen.any(source => source.floor(from, to, F64(grid.wall.heights.size())) > 0.0) {
    canvas.paint(layer, Patch { ..grid.whole(), columns }, grid.whole())
  } else if xs.size() <= max_tried_width {
    paint_samples(edit canvas, sample, seen, xs)
    paint_rest(edit canvas, grid, seen, xs)
  } else {
    middle = xs.first + xs.size() / 2
    paint_columns(edit canvas, sample, seen, Run { ..xs, last: middle - 1 })
    paint_columns(edit canvas, sample, seen, Run { ..xs, first: middle })
  }
}

// Tries one point in each pixel, which is usually enough.
fn paint_samples(edit canvas: Canvas, sample: Points, sources: [Source], xs: Run) {
  whole = sample.grid.whole()
  for column in canvas.across.covering(xs) {
    dark = sample.dark_heights(sources, column)
    if dark.is_empty() {
      canvas.paint(layer, Patch { ..whole, columns: Run { first: column, last: column } }, whole)
    } else {
      canvas.paint_rows(layer, column, sample.rows_without(dark))
    }
  }
}

// A pixel is only left blank once all of its points have been tried.
fn paint_rest(edit canvas: Canvas, grid: Grid, sources: [Source], xs: Run) {
  for column in canvas.across.runs[xs.first].first..=canvas.across.runs[xs.last].last {
    var needed = Points(grid), next: Size = 0
    canvas.each_blank(layer, canvas.across.pixels_of(column).clamped_to(xs), y => {
      shown = canvas.up.runs[y]
      for row in max(shown.first, next)..=shown.last { needed.add(row) }
      next = shown.last + 1
    })

    if needed.rows.is_empty() { continue }
    canvas.paint_rows(layer, column, needed.rows_without(needed.dark_heights(sources, column)))
  }
}

// Some of a column's points, from the bottom up.
type Points { grid: read Grid, rows: List<Size>, heights: List<F32> }

fn Points.new(grid: Grid) -> Points { Points { grid, rows: [], heights: [] } }

fn Points.add(edit self, row: Size) {
  @rows.push(row)
  @heights.push(F32(@grid.rows[row]))
}

// Those at which none of the sources lights the column.
fn Points.dark_heights(self, sources: [Source], column: Size) -> List<F32> {
  var heights = List.filled(@heights.size + lanes, F32(0)), count = @heights.size
  heights[..count].copy_from(@heights)
  for source in sources {
    sight = source.view.sight_from(@grid.columns[column]) else continue
    count = keep_dark(source.view, sight, edit heights, count)
    if count == 0 { break }
  }

  heights.truncate(count)
  heights
}

fn Points.rows_without(self, heights: [F32]) -> List<Size> {
  var rows = List<Size>.filled(@rows.size, 0), skipped: Size = 0
  for i, row in @rows {
    rows[i - skipped] = row
    skipped += Int(heights.get(skipped) == @heights[i])
  }

  rows.truncate(@rows.size - skipped)
  rows
}

// Moves those of the first `count` heights that get no heat to the front, and returns their number.
simd fn keep_dark(seen: View, sight: Sight, edit heights: [F32], count: Size) -> Size {
  require count + lanes <= heights.size

  var kept: Size = 0
  for start in 0..count by lanes {
    var tried = [F32(0); lanes], heats = [F32(0); lanes]
    for k in 0..lanes { tried[k] = heights[start + k] }
    for k in 0..lanes { heats[k] = heat_from(seen, sight, tried[k]) }
    for k in 0..min(count - start, lanes) {
      heights[kept] = tried[k]
      kept += Int(heats[k] == 0.0)
    }
  }

  kept
}
