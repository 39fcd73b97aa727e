import random
import ./full_maps
import ./samples { glass, glow, offset_toward, segment, span, stack, wall, window }
import ./scenes { any_scene, any_wall, place }
import ./site { Material, Part, Wall }

// By the textbook formula, a 4 m square of 100 kW/m² casts 10.15 at 6.7 m, and 9.88 at 6.8 m.
test "the separation is the first step at which the textbook formula passes" {
  grid = Grid(wall(segment(0, 0, 20_000, 0), 4000, glass), 500)
  gap = each(0, 2000, 6700)
  expect Separation.of([grid], 0, stack(2000, -4000 - gap, 4000, 4000).rectangles(), 100_000)
    == Separation { now: gap, needed: :at(6800, point(0, gap - 6800)) }
}

// From 3.2 m the brick passes, but from 4.1 to 6.5 m the window has a better view of the flames.
test "a separation isn't enough if a high window is too hot farther out" {
  brick = Material { name: "brick", limit: 50.0 }
  high = window(span(8000, 2000), span(7000, 1500))
  grid = Grid(wall(segment(0, 0, 20_000, 0), 10_000, brick, [high]), 500)
  fire = [glow(segment(14_000, -1000, 4000, -1000), span(0, 4000))]
  verdicts = [3200, 4100, 6500, 6600].map(gap => {
    full_maps.passes(grid, all_moved(fire, point(0, 1000 - gap)))
  })

  expect verdicts == [true, false, false, true]
  expect Separation.of([grid], 0, fire, 100_000).needed == :at(6600, point(0, -5600))
}

test "a slanted wall needs the same separation" {
  grid = Grid(wall(segment(0, 0, 16_000, 12_000), 4000, glass), 500)
  fire = [glow(segment(6000, 2000, 2800, -400), span(0, 4000))]
  expect Separation.of([grid], 0, fire, 100_000)
    == Separation { now: 2000, needed: :at(6800, point(2880, -3840)) }
}

test "the last step that's tried is the last that fits in max_move" {
  grid = Grid(wall(segment(0, 0, 20_000, 0), 4000, glass), 500)
  fire = stack(2000, -6000, 4000, 4000).rectangles()
  expect Separation.of([grid], 0, fire, 4800).needed == :at(6800, point(0, -4800))
  expect Separation.of([grid], 0, fire, 4799).needed == :beyond(4700)
  expect Separation.of([grid], 0, fire, 0).needed == :beyond(0)
}

test "a long building beside the wall's end is moved sideways, and not along its own length" {
  grid = Grid(wall(segment(0, 0, 20_000, 0), 4000, glass), 500)
  fire = [glow(segment(21_000, 90_000, 21_000, -2000), span(0, 3000))]
  :at(distance, offset) = Separation.of([grid], 0, fire, 100_000).needed else panic("it's in reach")
  expect offset.y == 0 and 0 < offset.x < 2000 and distance == 1000 + offset.x
}

test "so is one that's touching the wall's end" {
  grid = Grid(wall(segment(0, 0, 20_000, 0), 4000, glass), 500)
  fire = [glow(segment(20_000, 150_000, 20_000, -10_000), span(0, 4000))]
  expect Separation.of([grid], 0, fire, 100_000)
    == Separation { now: 0, needed: :at(4900, point(4900, 0)) }
}

// It goes through one of the wall's ends, at any angle, or a millimeter to either side of it.
test "a fire at a wall's end is taken away from it, and not slid along it" (
  seed: u64,
  is_at_left: Bool,
) {
  var rng = random.new(seed)
  heated = Wall { ..any_wall(edit rng, 5000, 2000), material: glass, parts: [] }
  end = if is_at_left { 0 } else { heated.along().high }
  (along, lean) = (end + rng.below(2) * (rng.below(3) - 1), rng.below(2) * (rng.below(61) - 30))
  (ahead, behind) = (100 + rng.below(500), 100 + rng.below(5000))
  ends = [-behind, ahead].map(reach => place(heated, along + reach * lean, reach * 10))
  line = if is_at_left {
    Segment { left: ends[1], right: ends[0] }
  } else {
    Segment { left: ends[0], right: ends[1] }
  }

  found = Separation.of([Grid(heated, 500)], 0, [glow(line, span(0, 2000))], 20_000)
  :at(distance, offset) = found.needed else panic("20 m is plenty")
  expect F64(distance) >= 0.45 * offset.length()
}

// By full maps, at every step.
fn expect_least_that_is_enough(grid: Grid, fire: [Rectangle]) {
  line = grid.wall.line
  start = gap(line, fire, point(0, 0))
  away = if start.distance == 0.0 { way_apart(line, fire) } else { start.direction }
  offsets = List.filled_by(35, i => offset_toward(away, (i + 1) * step))
  unsafe = offsets
    .filter(offset => not full_maps.passes(grid, fire.map(each => each.moved(offset))))
    .map(offset => whole(gap(line, fire, offset).distance))
  first_enough = offsets.first_where(offset => {
    distance = whole(gap(line, fire, offset).distance)
    distance > whole(start.distance) and unsafe.all(other => other < distance)
  })

  needed = Separation.of([grid], 0, fire, 3500).needed
  expect (if needed is :at(_, offset) { offset } else { none }) == first_enough
}

test "the separation is the first step from which full maps pass" (seed: u64) {
  scene = any_scene(seed, 12, 8)
  expect_least_that_is_enough(scene.grid, scene.rectangles)
}

type Tenths = Int where 30 <= it <= 120

// The window's heat rises for about a meter before it falls, and its limit is often under the top.
test "so it is for a window that's above the flames" (tenths: Tenths, sill: u8) {
  fire = [glow(segment(2000, -10, 0, -10), span(0, 1000))]
  line = segment(0, 0, 2000, 0)
  high = window(span(500, 1000), span(1400 + 2 * Int(sill), 300))
  limit = F64(tenths) / 10.0
  part = Part { ..high, material: Material { name: "glass", limit } }
  expect_least_that_is_enough(
    Grid(wall(line, 3000, Material { name: "brick", limit: 90.0 }, [part]), 500),
    fire,
  )
}
