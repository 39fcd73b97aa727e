import ./glare { Glare }
import ./heat { heat_map }
import ./scenes { any_scene }

type Pixels = Int where 1 <= it <= 90

// Returns whether the picture is partly lit.
fn expect_full_maps_pixels(seed: u64, width: Int, height: Int) -> Bool {
  scene = any_scene(seed, 60, 30)
  grid = scene.grid
  var painted = Canvas(grid, width, height), expected = Canvas(grid, width, height)
  paint(edit painted, grid, Glare(grid, scene.rectangles).sources)
  map = heat_map(grid, scene.rectangles)
  for column in 0..grid.columns.size {
    for row in 0..grid.rows.size {
      if map.at(column, row) == 0.0 { continue }
      columns = Run { first: column, last: column }
      expected.paint(layer, Patch { columns, rows: Run { first: row, last: row } }, grid.whole())
    }
  }

  expect painted.changes() == expected.changes()
  painted.changes().size > height
}

test "a pixel is painted if a full map has heat in it" (seed: u64, width: Pixels, height: Pixels) {
  _ = expect_full_maps_pixels(seed, width, height)
}

test "the generated scenes' pictures are often partly lit" {
  expect List
      .filled_by(40, seed => expect_full_maps_pixels(u64(seed), 40, 20))
      .count(is_mixed => is_mixed)
    >= 8
}
