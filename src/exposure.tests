import ./heat { heat_map }
import ./samples { brick, segment, span, stack, wall, window }
import ./site { Part }

fn names(parts: [Part], distance: Int, spacing: Int = 250) -> List<Text?> {
  grid = Grid(wall(segment(0, 0, 20_000, 0), 4000, parts: parts), spacing)
  map = heat_map(grid, stack(2000, -4000 - distance, 4000, 4000).rectangles())
  weaknesses(grid, map).map(weakness => weakness.name)
}

test "each surface is judged by its own material" {
  near = Part { ..window(span(3000, 2000), span(1000, 2000)), name: "near" }
  far = Part { ..window(span(17_000, 2000), span(1000, 2000)), name: "far" }
  expect names([near, far], 1000) == ["near", none]
  expect names([near, far], 5000) == ["near"]
  expect names([near, far], 7000) == []
}

test "a tiny vent is named even if the spacing is wider than the wall" {
  expect names([window(span(4000, 1), span(2000, 1))], 5000, spacing: 50_000) == ["window"]
}

test "the hottest spot is opposite the middle of the fire" {
  grid = Grid(wall(segment(0, 0, 20_000, 0), 4000), 250)
  map = heat_map(grid, stack(2000, -6000, 4000, 4000).rectangles())
  [weakness] = weaknesses(grid, map) else panic("only the wall is there")
  expect weakness.material == brick
  expect weakness.hottest == Spot { along: 4000, up: 2000, heat: map.peak() }
  expect map.peak().is_near(4.0 * 13.85, 0.02)
}

test "heat that equals the limit passes, and a hair more doesn't" {
  fire = stack(2000, -6000, 4000, 4000).rectangles()
  line = segment(0, 0, 20_000, 0)
  peak = F64(heat_map(Grid(wall(line, 4000), 250), fire).peak())
  shortfall = each(0.0, 1e-9)
  grid = Grid(wall(line, 4000, Material { name: "board", limit: peak - shortfall }), 250)
  expect weaknesses(grid, heat_map(grid, fire)).is_empty() == (shortfall == 0.0)
}
