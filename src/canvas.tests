import ./samples { segment, wall }

type Pixels = Int where 1 <= it <= 140
type Mark = Int where 0 <= it <= 10

fn run(a: Int, b: Int) -> Run { Run { first: min(a, b), last: max(a, b) } }

// It has 11 columns and 11 rows.
fn square() -> Grid { Grid(wall(segment(0, 0, 1000, 0), 1000), 100) }

test "a pixel shows the positions in it, and the nearest on each side" {
  expect Axis([0, 10, 20, 25, 40], 2).runs == [run(0, 2), run(2, 4)]
  expect Axis([0, 10, 20, 25, 40], 3).runs == [run(0, 2), run(1, 4), run(3, 4)]
  expect Axis([0, 40], 3).runs == [run(0, 1), run(0, 1), run(0, 1)]
}

test "a point is painted on just the pixels that show it" (count: Pixels, point: Mark) {
  axis = Axis(square().columns, count)
  pixels = axis.pixels_of(point)
  for pixel, shown in axis.runs {
    expect (pixels.first <= pixel <= pixels.last) == (shown.first <= point <= shown.last)
  }
}

test "a block is painted on its own layer, and not on a pixel that only touches its bounds" {
  var canvas = Canvas(square(), 5, 2)
  top_right = Patch { columns: run(6, 10), rows: run(5, 10) }
  canvas.paint(3, Patch { columns: run(0, 6), rows: run(0, 10) }, top_right)
  expect canvas.changes() == [
    Change { x: 0, y: 0, layers: 0 },
    Change { x: 3, y: 0, layers: 8 },
    Change { x: 4, y: 0, layers: 0 },
    Change { x: 0, y: 1, layers: 0 },
  ]
}

test "a shape is painted as its columns would be" (width: Pixels, height: Pixels, tops: [Mark; 9]) {
  grid = square()
  within = Patch { columns: run(2, 10), rows: run(1, 8) }
  var shape = Shape { columns: run(1, 9), low: [i32.max_value(); lanes], high: [-1; lanes] }
  var whole = Canvas(grid, width, height), by_column = Canvas(grid, width, height)
  for lane, top in tops {
    if top < 3 { continue }
    (shape.low[lane], shape.high[lane]) = (i32(top % 4), i32(top))
    by_column.paint(0, Patch { columns: run(lane + 1, lane + 1), rows: run(top % 4, top) }, within)
  }

  whole.paint_shape(0, shape, within)
  expect whole.changes() == by_column.changes()
}
