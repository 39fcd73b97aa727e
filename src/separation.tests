import ./full_maps
import ./samples { glass, glow, offset_toward, segment, span, stack, wall }
import ./scenes { any_scene }

// By the textbook formula, a 4 m square of 100 kW/m² casts 10.15 at 6.7 m, and 9.88 at 6.8 m.
test "the separation is the first step at which the textbook formula passes" {
  grid = Grid(wall(segment(0, 0, 20_000, 0), 4000, glass), 500)
  gap = each(0, 2000, 6700)
  expect Separation.of([grid], 0, stack(2000, -4000 - gap, 4000, 4000).rectangles(), 100_000)
    == Separation { now: gap, needed: :at(6800, point(0, gap - 6800)) }
}

test "a slanted wall needs the same separation" {
  grid = Grid(wall(segment(0, 0, 16_000, 12_000), 4000, glass), 500)
  fire = [glow(segment(6000, 2000, 2800, -400), span(0, 4000))]
  expect Separation.of([grid], 0, fire, 100_000)
    == Separation { now: 2000, needed: :at(6800, point(2880, -3840)) }
}

test "the last step that's tried is the last that fits in max_move" {
  grid = Grid(wall(segment(0, 0, 20_000, 0), 4000, glass), 500)
  fire = stack(2000, -6000, 4000, 4000).rectangles()
  expect Separation.of([grid], 0, fire, 4800).needed == :at(6800, point(0, -4800))
  expect Separation.of([grid], 0, fire, 4799).needed == :beyond(4700)
  expect Separation.of([grid], 0, fire, 0).needed == :beyond(0)
}

test "a long building beside the wall's end is moved sideways, and not along its own length" {
  grid = Grid(wall(segment(0, 0, 20_000, 0), 4000, glass), 500)
  fire = [glow(segment(21_000, 90_000, 21_000, -2000), span(0, 3000))]
  :at(distance, offset) = Separation.of([grid], 0, fire, 100_000).needed else panic("it's in reach")
  expect offset.y == 0 and 0 < offset.x < 2000 and distance == 1000 + offset.x
}

test "so is one that's touching the wall's end" {
  grid = Grid(wall(segment(0, 0, 20_000, 0), 4000, glass), 500)
  fire = [glow(segment(20_000, 150_000, 20_000, -10_000), span(0, 4000))]
  expect Separation.of([grid], 0, fire, 100_000)
    == Separation { now: 0, needed: :at(4900, point(4900, 0)) }
}

test "the separation is the first step at which a full map passes" (seed: u64) {
  scene = any_scene(seed, 12, 8)
  (grid, fire, line) = (scene.grid, scene.rectangles, scene.grid.wall.line)
  start = gap(line, fire, point(0, 0))
  away = if start.distance == 0.0 { line.normal() } else { start.direction }
  first_safe = List.filled_by(35, i => offset_toward(away, (i + 1) * step)).first_where(offset => {
    whole(gap(line, fire, offset).distance) > whole(start.distance)
      and full_maps.passes(grid, fire.map(each => each.moved(offset)))
  })

  needed = Separation.of([grid], 0, fire, 3500).needed
  expect (if needed is :at(_, offset) { offset } else { none }) == first_safe
}
