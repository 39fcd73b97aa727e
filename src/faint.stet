// Paints the pixels that get any heat at all. One lit point settles a pixel, so this tries as few
// as it can. Where the heat is down at the level of rounding, no bound can say which points are
// lit.
import ./bounds { Source }
import ./canvas { Canvas, Layer }
import ./grid { Grid, Patch, Run }
import ./heat { heat_from, lanes }
import ./view { Sight, View }

pub const layer: Layer = 0

// The sources may be those of several fires.
pub fn paint(edit canvas: Canvas, grid: Grid, sources: [Source]) {
  paint_sure(edit canvas, grid, sources, Run { first: 0, last: canvas.across.runs.size - 1 })
}

// Paints the pixel columns where the bounds are enough, and tries points in the others.
fn paint_sure(edit canvas: Canvas, grid: Grid, sources: [Source], xs: Run) {
  columns = Run {
    first: canvas.across.runs[xs.first].first,
    last: canvas.across.runs[xs.last].last,
  }

  (from, to) = (F64(grid.columns[columns.first]), F64(grid.columns[columns.last]))
  seen = sources.filter(source => source.view.is_seen_from(from) or source.view.is_seen_from(to))
  if seen.is_empty() { return }

  if seen.any(source => source.floor(from, to, F64(grid.wall.heights.size())) > 0.0) {
    canvas.paint(layer, Patch { ..grid.whole(), columns }, grid.whole())
  } else if xs.size() <= 16 {
    paint_tried(edit canvas, grid, seen, xs)
  } else {
    middle = xs.first + xs.size() / 2
    paint_sure(edit canvas, grid, seen, Run { ..xs, last: middle - 1 })
    paint_sure(edit canvas, grid, seen, Run { ..xs, first: middle })
  }
}

fn paint_tried(edit canvas: Canvas, grid: Grid, sources: [Source], xs: Run) {
  var rows = List<u32>()

  // A pixel's last point is also in the next pixels along and up, so those go first.
  for x in xs.first..=xs.last {
    canvas.each_blank(layer, Run { first: x, last: x }, y => {
      shown = canvas.up.runs[y]
      if not (rows.last() is some(row) and row >= shown.first) { rows.push(u32(shown.last)) }
    })

    paint_lit(edit canvas, grid, sources, canvas.across.runs[x].last, edit rows)
  }

  // A pixel is only left blank once all of its points have been tried.
  var untried = canvas.across.runs[xs.first].first
  for x in xs.first..=xs.last {
    while untried <= canvas.across.runs[x].last {
      sharing = canvas.across.pixels_of(untried)
      canvas.each_blank(layer, sharing, y => {
        shown = canvas.up.runs[y]
        next = rows.last().map(row => Int(row) + 1) else 0
        for row in max(shown.first, next)..=shown.last { rows.push(u32(row)) }
      })

      paint_lit(edit canvas, grid, sources, untried, edit rows)
      untried += 1
    }
  }
}

// Paints those of the rows that any source lights in the column, and empties the list.
fn paint_lit(
  edit canvas: Canvas,
  grid: Grid,
  sources: [Source],
  column: Size,
  edit rows: List<u32>,
) {
  if rows.is_empty() { return }

  var heights = List.filled(rows.size + lanes, F32(0)), dark = rows.size
  for i, row in rows { heights[i] = F32(grid.rows[row]) }
  for source in sources {
    sight = source.view.sight_from(grid.columns[column]) else continue
    dark = keep_dark(source.view, sight, edit heights, dark)
    if dark == 0 { break }
  }

  var next: Size = 0
  rows.retain(row => {
    is_dark = next < dark and heights[next] == F32(grid.rows[row])
    next += Int(is_dark)
    not is_dark
  })

  canvas.paint_rows(layer, column, rows)
  rows.clear()
}

// Moves those of the first `count` heights that get no heat to the front, and returns their number.
simd fn keep_dark(seen: View, sight: Sight, edit heights: [F32], count: Size) -> Size {
  require count + lanes <= heights.size

  var kept: Size = 0
  for start in 0..count by lanes {
    var tried = [F32(0); lanes], heats = [F32(0); lanes]
    for k in 0..lanes { tried[k] = heights[start + k] }
    for k in 0..lanes { heats[k] = heat_from(seen, sight, tried[k]) }
    for k in 0..min(count - start, lanes) {
      heights[kept] = tried[k]
      kept += Int(heats[k] == 0.0)
    }
  }

  kept
}
