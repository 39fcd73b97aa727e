import random
import ./full_maps { peak }
import ./heat { heat_map }
import ./plan { Segment, point }
import ./samples { glow, segment, span, wall }
import ./scenes { Scene, any_scene, any_stack, any_wall, one_of, place }

fn any_run(edit rng: random.Rng, size: Int) -> Run {
  (one, other) = (rng.below(size), rng.below(size))
  Run { first: min(one, other), last: max(one, other) }
}

// These two evaluate the very conditions that the proofs assume.
test "all of the assumptions hold on a small wall" {
  set_max_claim_steps(100_000_000)
  Scene { grid, rectangles } = any_scene(u64(each(0..40)), 2, 2)
  claim bounds_hold(grid, rectangles)
}

test "a lane's ceiling holds on a wall that's too long for one strip" {
  set_max_claim_steps(100_000_000)
  seed = u64(each(0..100))
  Scene { grid, rectangles } = any_scene(seed, 60, 4)
  var rng = random.new(seed)
  glare = Glare(grid, rectangles)
  (strip, between) =
    (Strip(glare, any_run(edit rng, grid.columns.size)), any_run(edit rng, grid.rows.size))
  claim lanes_hold(glare, strip, between)
}

// The rest take their heat from a full map, which is much quicker and is proved to be the same.
// This tries between any two rows, and not only those that a search would choose.
fn expect_ceilings(scene: Scene, edit rng: random.Rng) {
  (grid, map) = (scene.grid, heat_map(scene.grid, scene.rectangles))
  glare = Glare(grid, scene.rectangles)
  ceiling = glare.ceiling()
  expect map.values.all(heat => heat <= ceiling)
  for _ in 0..8 {
    strip = Strip(glare, any_run(edit rng, grid.columns.size))
    between = any_run(edit rng, grid.rows.size)
    (low, high) = strip.ends(grid, between)
    ceilings = strip.ceilings(low.heats, high.heats, glare.rise(between))
    var rows = copy between
    if between.first <= glare.core.first { rows.first = 0 }
    if between.last >= glare.core.last { rows.last = grid.rows.size - 1 }
    for k in 0..lanes {
      for column in strip.column(k)..=strip.column(if strip.step == 1 { k } else { k + 1 }) {
        expect map.slice(column, rows).all(heat => heat <= ceilings[k])
      }
    }
  }
}

test "no point is over the wall's ceiling or its lane's" (seed: u64, is_long: Bool) {
  var rng = random.new(seed)
  expect_ceilings(if is_long { any_scene(seed, 300, 8) } else { any_scene(seed, 20, 60) }, edit rng)
}

// They cross the wall's line or nearly do, at angles on both sides of what counts as a trace.
test "no point is over a ceiling beside windows that are askew in the wall" (
  seed: u64,
  has_stack: Bool,
) {
  var rng = random.new(seed)
  spacing = one_of(edit rng, [1, 10, 50, 1000])
  heated = any_wall(edit rng, spacing * (2 + rng.below(100)), spacing * (1 + rng.below(30)))
  var rectangles = List.filled_by(1 + rng.below(3), _ => {
    width = 10 + rng.below(one_of(edit rng, [200, 4000, 100_000]))
    (along, play) =
      (rng.below(heated.along().size() + width) - width, 1 + rng.below(width / 20 + 1))
    ends = [along, along + width].map(x => place(heated, x, rng.below(2 * play + 1) - play))
    glow(
      Segment { left: ends[0], right: ends[1] },
      span(rng.below(heated.up().size()), 1 + rng.below(3000)),
    )
  })

  if has_stack { rectangles.extend(any_stack(edit rng, heated).rectangles()) }
  expect_ceilings(Scene { grid: Grid(heated, spacing), rectangles }, edit rng)
}

test "a fire isn't called harmless at a limit that's just under its peak" (seed: u64) {
  Scene { grid, rectangles } = any_scene(seed, 8, 8)
  limit = F64(peak(grid, rectangles)).nextafter(-1.0)
  expect not Glimpse(rectangles).is_harmless(grid.wall.line, limit)
}

// Random fires seldom come near these bounds, but a small one that faces a point squarely does.
test "the bounds on a whole wall are within 5% of a small fire's peak, and never under it" {
  (distance, count) = (each(1000, 30_000, 2_000_000), each(1, 3))
  size = distance / 10
  grid = Grid(wall(segment(0, 0, size, 0), size), size / 2)
  rectangles = List.filled(count, glow(segment(size, -distance, 0, -distance), span(0, size)))
  highest = peak(grid, rectangles)
  glimpse = Glimpse(rectangles)
  expect not glimpse.is_harmless(grid.wall.line, F64(highest))
  expect glimpse.is_harmless(grid.wall.line, 1.05 * F64(highest))
  expect highest <= Glare(grid, rectangles).ceiling() <= 1.05 * highest
}

// A rectangle that passes just by the wall's end fills nearly all of the view that its plane does.
test "the ceiling for a rectangle that's turned away is about twice its peak, plus rounding" {
  (x, y) = (100_000, each(500, 1000, 1900, 2100, 10_000, 100_000, 1_000_000))
  grid = Grid(wall(segment(0, 0, 10, 0), 10), 5)
  rectangles = [glow(segment(-x, -y, x, y), span(-100_000, 200_000))]
  highest = peak(grid, rectangles)
  expect highest <= Glare(grid, rectangles).ceiling() <= 2.1 * highest + 0.00021
}

// Otherwise each step of a separation would search the wall, while its building burns in place.
test "a window that's in its wall to the centimeter has a slight ceiling" {
  grid = Grid(wall(segment(0, 0, 30_000, 0), 6000), 50)
  rectangles = [glow(segment(10_000, each(-7..8), 12_000, each(-7..8)), span(0, 3000))]
  expect peak(grid, rectangles) <= Glare(grid, rectangles).ceiling() < 0.01
}

// The heat bends most sharply opposite a small fire, so that's where the ceilings have least to
// spare.
test "a ceiling between two columns or two rows has little to spare opposite a small fire" {
  grid = Grid(wall(segment(0, 0, 300_000, 0), 200_000), 1000)
  fire = [glow(segment(162_500, -300_000, 152_500, -300_000), span(152_500, 10_000))]
  (glare, highest) = (Glare(grid, fire), peak(grid, fire))
  (columns, rows) = each(
    (Run { first: 150, last: 300 }, Run { first: 157, last: 158 }),
    (Run { first: 157, last: 158 }, Run { first: 150, last: 165 }),
  )

  strip = Strip(glare, columns)
  (low, high) = strip.ends(grid, rows)
  ceiling = strip.ceilings(low.heats, high.heats, glare.rise(rows))[0]
  tried = max(low.heats[0], high.heats[0])
  expect tried < highest <= ceiling
  expect ceiling - tried < 1.5 * (highest - tried)
}

// From far enough away, what a sliver seems to cast is mostly rounding.
test "a glimpse allows for rounding" {
  distance = 100_000_000 + 7919 * each(0..20)
  grid = Grid(wall(segment(0, 0, 9_000_000, 0), 1), 1_000_000)
  sliver = [glow(segment(1, -distance, 0, -distance), span(0, 10_000_000))]
  limit = F64(peak(grid, sliver)).nextafter(-1.0)
  expect not Glimpse(sliver).is_harmless(grid.wall.line, limit)
}

test "a glimpse goes by the nearest of a fire's rectangles" {
  grid = Grid(wall(segment(0, 0, 1000, 0), 1000), 500)
  near = glow(segment(1000, -3000, 0, -3000), span(0, 1000))
  far = glow(segment(1000, -90_000, 0, -90_000), span(0, 1000))
  rectangles = each([near, far], [far, near])
  expect not Glimpse(rectangles).is_harmless(grid.wall.line, F64(peak(grid, rectangles)))
}

type Small = Int where -4 <= it <= 4

// The gap that a touching rectangle is given can bring the wall out from behind it.
test "no column sees a rectangle that has its back to the wall" (
  left: (Small, Small),
  right: (Small, Small),
  slant: Small,
) {
  if left == right { return }
  stretch = each(1, 1000)
  grid = Grid(wall(segment(0, 0, 4 * stretch, slant), 1), stretch)
  line: Segment = segment(left.0 * stretch, left.1, right.0 * stretch, right.1)
  claim backs_are_unseen(grid, [glow(line, span(0, 1))])
}

test "no column sees the back of a rectangle that's within 2 mm of a slanted wall's line" {
  set_max_claim_steps(100_000_000)
  grid = Grid(wall(segment(0, 0, 700, each(1, 2, 3)), 1), 700)
  places = List.filled_by(60, i => point(300 * (i / 6) - 900, i % 6 - 2))
  rectangles = places.flat_map(left => {
    places.filter(right => right != left).map(right => glow(Segment { left, right }, span(0, 1)))
  })

  claim backs_are_unseen(grid, rectangles)
}

test "no column sees the back of a rectangle, at any scale" (seed: u64) {
  Scene { grid, rectangles } = any_scene(seed, 8, 1)
  claim backs_are_unseen(grid, rectangles)
}
