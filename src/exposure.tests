import ./full_maps
import ./report { heat_text }
import ./samples { brick, segment, span, stack, wall, window }
import ./scenes { any_scene }
import ./site { Part, Stack }

fn names(parts: [Part], distance: Int, spacing: Int = 250) -> List<Text?> {
  grid = Grid(wall(segment(0, 0, 20_000, 0), 4000, parts: parts), spacing)
  fire = stack(2000, -4000 - distance, 4000, 4000).rectangles()
  weaknesses(grid, fire).map(weakness => weakness.name)
}

test "each surface is judged by its own material" {
  near = Part { ..window(span(3000, 2000), span(1000, 2000)), name: "near" }
  far = Part { ..window(span(17_000, 2000), span(1000, 2000)), name: "far" }
  expect names([near, far], 1000) == ["near", none]
  expect names([near, far], 5000) == ["near"]
  expect names([near, far], 7000) == []
}

test "a tiny vent is named even if the spacing is wider than the wall" {
  expect names([window(span(4000, 1), span(2000, 1))], 5000, spacing: 50_000) == ["window"]
}

test "the hottest spot is opposite the middle of the fire" {
  grid = Grid(wall(segment(0, 0, 20_000, 0), 4000), 250)
  fire = stack(2000, -6000, 4000, 4000).rectangles()
  [weakness] = weaknesses(grid, fire) else panic("only the wall is there")
  expect weakness.material == brick
  expect weakness.hottest == Spot { along: 4000, up: 2000, heat: full_maps.peak(grid, fire) }
  expect full_maps.peak(grid, fire).is_near(4.0 * 13.85, 0.02)
}

test "heat that equals the limit passes, and a hair more doesn't" {
  fire = stack(2000, -6000, 4000, 4000).rectangles()
  line = segment(0, 0, 20_000, 0)
  most = F64(full_maps.peak(Grid(wall(line, 4000), 250), fire))
  shortfall = each(0.0, 1e-9)
  grid = Grid(wall(line, 4000, Material { name: "board", limit: most - shortfall }), 250)
  expect weaknesses(grid, fire).is_empty() == (shortfall == 0.0)
}

test "the searches find what a full map shows" (seed: u64, is_long: Bool) {
  scene = if is_long { any_scene(seed, 600, 6) } else { any_scene(seed, 50, 50) }
  (grid, fire) = (scene.grid, scene.rectangles)
  weak = full_maps.weaknesses(grid, fire)
  expect weaknesses(grid, fire) == weak
  expect passes([grid], fire) == weak.is_empty()
  expect passes_one(grid, fire) == weak.is_empty()

  (found, highest) = (peak(grid, fire), full_maps.peak(grid, fire))
  expect heat_text(found) == heat_text(highest)
  expect is_slight(grid, fire) == (F64(highest) < 0.1)
  expect found <= highest and may_exceed(found, F64(highest)) == (highest > 0.0)
}

test "heat is slight up to the last bit under 0.1, as a full map has it" {
  grid = Grid(wall(segment(0, 0, 20_000, 0), 4000), 250)
  bright = stack(2000, -6000, 4000, 4000)
  power = 0.1 * bright.power / F64(full_maps.peak(grid, bright.rectangles()))
  fires = List.filled_by(
    41,
    i => Stack { ..bright, power: power * (1.0 + 2e-8 * F64(i - 20)) }.rectangles(),
  )
  peaks = fires.map(fire => full_maps.peak(grid, fire))
  expect peaks.has(slight) and peaks.has(just_under(slight))
  expect fires.map(fire => is_slight(grid, fire)) == peaks.map(heat => F64(heat) < 0.1)
}
