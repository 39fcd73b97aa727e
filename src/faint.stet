// Paints the pixels that get any heat at all. One lit point settles a pixel, so this tries as few
// as it can. Where the heat is down at the level of rounding, no bound can say which points are
// lit.
import masks
import ./bounds { Source }
import ./canvas { Canvas, Layer }
import ./grid { Grid, Patch, Run }
import ./heat { heat_from, lanes }
import ./view { Sight, View }

pub const layer: Layer = 0

// The sources may be those of several fires.
pub fn paint(edit canvas: Canvas, grid: Grid, sources: [Source]) {
  paint_sure(edit canvas, grid, sources, Run { first: 0, last: canvas.across.runs.size - 1 })
}

// Paints the pixel columns where the bounds are enough, and tries points in the others.
fn paint_sure(edit canvas: Canvas, grid: Grid, sources: [Source], xs: Run) {
  columns = Run {
    first: canvas.across.runs[xs.first].first,
    last: canvas.across.runs[xs.last].last,
  }

  (from, to) = (F64(grid.columns[columns.first]), F64(grid.columns[columns.last]))
  seen = sources.filter(source => source.view.is_seen_from(from) or source.view.is_seen_from(to))
  if seen.is_empty() { return }

  if seen.any(source => source.floor(from, to, F64(grid.wall.heights.size())) > 0.0) {
    canvas.paint(layer, Patch { ..grid.whole(), columns }, grid.whole())
  } else if xs.size() <= 16 {
    paint_tried(edit canvas, grid, seen, xs)
  } else {
    middle = xs.first + xs.size() / 2
    paint_sure(edit canvas, grid, seen, Run { ..xs, last: middle - 1 })
    paint_sure(edit canvas, grid, seen, Run { ..xs, first: middle })
  }
}

fn paint_tried(edit canvas: Canvas, grid: Grid, sources: [Source], xs: Run) {
  var rows = List<u32>()

  // A pixel's last point is also in the next pixels along and up, so those go first.
  for x in xs.first..=xs.last {
    canvas.each_blank(layer, Run { first: x, last: x }, y => {
      shown = canvas.up.runs[y]
      if not (rows.last() is some(row) and row >= shown.first) { rows.push(u32(shown.last)) }
    })

    paint_lit(edit canvas, grid, sources, canvas.across.runs[x].last, edit rows)
  }

  // A pixel is only left blank once all of its points have been tried.
  var untried = canvas.across.runs[xs.first].first
  for x in xs.first..=xs.last {
    while untried <= canvas.across.runs[x].last {
      sharing = canvas.across.pixels(Run { first: untried, last: untried }, grid.whole().columns)
      canvas.each_blank(layer, sharing, y => {
        shown = canvas.up.runs[y]
        next = rows.last().map(row => Int(row) + 1) else 0
        for row in max(shown.first, next)..=shown.last { rows.push(u32(row)) }
      })

      paint_lit(edit canvas, grid, sources, untried, edit rows)
      untried += 1
    }
  }
}

// Paints those of the rows that any source lights in the column, and empties the list.
fn paint_lit(
  edit canvas: Canvas,
  grid: Grid,
  sources: [Source],
  column: Size,
  edit rows: List<u32>,
) {
  whole = grid.whole()
  for source in sources {
    if rows.is_empty() { return }
    sight = source.view.sight_from(grid.columns[column]) else continue
    var dark: Size = 0
    for start in 0..rows.size by lanes {
      end = min(start + lanes, rows.size)
      lit = lit_lanes(source.view, sight, grid.rows, rows[start..end])
      for i in start..end {
        row = rows[i]
        if (lit >> (i - start)) & 1 == 0 {
          rows[dark] = row
          dark += 1
        } else {
          point = Patch {
            columns: Run { first: column, last: column },
            rows: Run { first: row, last: row },
          }

          canvas.paint(layer, point, whole)
        }
      }
    }

    rows.truncate(dark)
  }

  rows.clear()
}

simd fn lit_lanes(seen: View, sight: Sight, positions: [Int], rows: [u32]) -> u16 {
  var heights = [F32(0); lanes], heats = [F32(0); lanes]
  for k, row in rows { heights[k] = F32(positions[row]) }
  for k in 0..lanes { heats[k] = heat_from(seen, sight, heights[k]) }
  masks.bitmask_x16(k => heats[k] > 0.0)
}
