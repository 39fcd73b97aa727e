import ./heat { heat_at, heat_map }
import ./plain
import ./samples { glow, segment, span, wall }
import ./scenes { any_scene }

fn any_run(within: Run, a: u16, b: u16) -> Run {
  (one, other) = (Int(a) % within.size(), Int(b) % within.size())
  Run { first: min(one, other), last: max(one, other) }
}

test "a strip has the full map's heat, to the last bit" (seed: u64, a: u16, b: u16) {
  scene = any_scene(seed, 60, 20)
  grid = scene.grid
  map = heat_map(grid, scene.rectangles)
  glare = Glare(grid, scene.rectangles)
  strip = Strip(glare, any_run(grid.whole().columns, a, b))
  var heights = [F32(0); lanes]
  for k in 0..lanes { heights[k] = F32(grid.rows[k % grid.rows.size]) }
  heats = strip.heats(heights)
  for k in 0..lanes {
    expect heats[k].bits() == map.at(strip.column(k), k % grid.rows.size).bits()
  }
}

test "no point is over its lane's ceiling" (seed: u64, a: u16, b: u16, c: u16, d: u16) {
  scene = any_scene(seed, 300, 12)
  grid = scene.grid
  map = heat_map(grid, scene.rectangles)
  glare = Glare(grid, scene.rectangles)
  strip = Strip(glare, any_run(grid.whole().columns, a, b))
  rows = any_run(grid.whole().rows, c, d)
  core = glare.core.clamped_to(rows)
  (low, high) = (F32(grid.rows[core.first]), F32(grid.rows[core.last]))
  rise = glare.rise(core)
  ceilings = strip.ceilings(strip.heats([low; lanes]), strip.heats([high; lanes]), rise)
  for k in 0..lanes {
    for column in strip.column(k)..=strip.column(if strip.step == 1 { k } else { k + 1 }) {
      expect map.slice(column, rows).all(heat => heat <= ceilings[k])
    }
  }
}

test "no point between two rows is under its lane's floor" (seed: u64, a: u16, c: u16, d: u16) {
  scene = any_scene(seed, 16, 60)
  grid = scene.grid
  map = heat_map(grid, scene.rectangles)
  glare = Glare(grid, scene.rectangles)
  strip = Strip(glare, any_run(grid.whole().columns, a, 0))
  rows = any_run(grid.whole().rows, c, d)
  (low, high) = strip.ends(grid, rows)
  floors = strip.floors(low.heats, high.heats, glare.rise(rows))
  for k in 0..lanes {
    expect map.slice(strip.column(k), rows).all(heat => heat >= floors[k])
  }
}

test "a floor holds where the heat sags most, between two small fires" {
  grid = Grid(wall(segment(0, 0, 100, 0), 6000), 100)
  fire = [700, 5300].map(up => glow(segment(10, -3000, -10, -3000), span(up - 10, 20)))
  (glare, rows) = (Glare(grid, fire), Run { first: 25, last: 35 })
  strip = Strip(glare, grid.whole().columns)
  (low, high) = strip.ends(grid, rows)
  lowest = heat_map(grid, fire).at(0, 30)
  expect strip.floors(low.heats, high.heats, glare.rise(rows))[0] <= lowest < low.heats[0]
}

test "a rectangle's heat is within its limits, and its noise has room to spare" (seed: u64) {
  scene = any_scene(seed, 8, 8)
  grid = scene.grid
  for glow in scene.rectangles {
    rectangles = [glow]
    [source] = Glare(grid, rectangles).sources else continue
    map = heat_map(grid, rectangles)
    for column, along in grid.columns {
      end = F64(grid.columns[min(column + 2, grid.columns.size - 1)])
      limits = source.limits(F64(along), end)
      floor = source.floor(F64(along), end, F64(grid.wall.up().size()))
      for row, up in grid.rows {
        heat = F64(map.at(column, row))
        expect floor <= heat <= F64(limits.heat + limits.noise)
        expect heat.is_near(plain.heat(grid.wall, rectangles, along, up), F64(limits.noise) / 4.0)
      }
    }
  }
}

// Equal heats round the same way at each addition, so the errors of a long sum don't cancel.
test "the noise covers the rounding of a fire's total" {
  grid = Grid(wall(segment(0, 0, 1500, 0), 1000), 100)
  one = glow(segment(1500, -500, 0, -500), span(0, 1000))
  expect_noise_covers_total(grid, one)
}

fn expect_noise_covers_total(grid: Grid, one: Rectangle) {
  count = 4000
  strip = Strip(Glare(grid, List.filled(count, one)), grid.whole().columns)
  heats = strip.heats([F32(500); lanes])
  for k, along in grid.columns {
    exact = F64(count) * plain.heat(grid.wall, [one], along, 500)
    expect F64(heats[k]).is_near(exact, F64(strip.noise[k]))
  }
}

test "the noise covers the total of rectangles that face almost as the wall does, and cast little" {
  grid = Grid(wall(segment(0, 0, 1500, 0), 1000), 100)
  one = glow(segment(1500, 0, 21_500, -each(100, 1000, 10_000)), span(-9000, 19_000))
  expect_noise_covers_total(grid, one)
}

// The wall runs at a slope of 200 in 9,999, so it passes a whole millimeter every 10,001 mm. The
// rectangle ends 0.02 mm off it, where a nanometer's error changes the heat.
test "the noise covers the rounding of a position, thousands of kilometers along a wall" {
  [near, far] = [1, 900_000].map(n => {
    (x, y) = (9999 * n, 200 * n)
    grid = Grid(wall(segment(0, 0, x + 9999, y + 200), 1000), 10_001 * (n + 1))
    fire = [glow(segment(x + 1, y, x + 1 - 3000, y - 300), span(0, 1000))]
    along = 10_001 * n + 1
    noise = Glare(grid, fire).sources[0].limits(F64(along), F64(along)).noise
    (heat_at(grid.wall, fire, along, 500), noise)
  }) else panic("there are two")

  expect near.0 > 10.0 and far.0.is_near(near.0, near.1 + far.1)
}
