import random
import ./plain
import ./plan { Segment, point }
import ./samples { glow, segment, span, stack, wall }

// Faces south.
fn long_wall() -> Grid { Grid(wall(segment(0, 0, 10_000, 0), 4000), 1000) }

fn expect_agreement(grid: Grid, rectangles: [Rectangle]) {
  var tolerance = 0.0
  for each in rectangles { tolerance += each.power * 1e-5 }
  map = heat_map(grid, rectangles)
  for column, along in grid.columns {
    for row, up in grid.rows {
      expect map.at(column, row) >= 0.0
      expect map.at(column, row) == heat_at(grid.wall, rectangles, along, up)
      expect F64(map.at(column, row))
        .is_near(plain.heat(grid.wall, rectangles, along, up), tolerance)
    }
  }
}

test "the heat opposite a corner is that of the published view factors" {
  // A 2 m square that's 2 m away has a factor of 0.1385, or 0.0557 if it's at right angles.
  parallel = glow(segment(2000, -2000, 0, -2000), span(0, 2000))
  expect heat_map(long_wall(), [parallel]).at(0, 0).is_near(13.85, 0.005)
  square_on = glow(segment(2000, 0, 2000, -2000), span(0, 2000))
  expect heat_map(long_wall(), [square_on]).at(0, 0).is_near(5.57, 0.005)
}

test "a stack that's touching the wall casts its full power" {
  map = heat_map(long_wall(), stack(1500, -3000, 3000, 3000).rectangles())
  expect map.at(3, 1).is_near(100.0, 0.001)
}

test "a wall receives exactly zero from behind, and from the back of a rectangle" {
  rectangles = each(
    stack(1000, 1, 3000, 3000).rectangles(),
    stack(1000, 0, 3000, 3000).rectangles(),
    [glow(segment(0, 0, 5000, 0), span(0, 2000))].map(same => same),
    [glow(segment(0, -2000, 5000, -2000), span(0, 2000))].map(same => same),
  )
  expect heat_map(long_wall(), rectangles).values.all(value => value.bits() == 0)
}

test "the plain version matches a sum over small pieces of the rectangle" {
  // The second one reaches behind the wall.
  line = each(segment(7000, -2500, 2000, -4000), segment(9000, 1000, 4000, -5000))
  rectangle = glow(line, span(500, 3000))
  seen = plain.scene(long_wall().wall, rectangle, 3000, 1000)
  pieces = 200
  across = (seen.corners[1] - seen.corners[0]) / F64(pieces)
  up = (seen.corners[3] - seen.corners[0]) / F64(pieces)
  var factor = 0.0
  for i in 0..pieces {
    for j in 0..pieces {
      ray = seen.corners[0] + across * (F64(i) + 0.5) + up * (F64(j) + 0.5)
      cosines = max(ray.dot(seen.wall_normal), 0.0) * max(-ray.dot(seen.glow_normal), 0.0)
      factor += cosines * across.length() * up.length() / (pi * ray.length_squared().powi(2))
    }
  }

  expect factor > 0.01
  expect plain.heat(long_wall().wall, [rectangle], 3000, 1000).is_near(100.0 * factor, 0.002)
}

type Small = Int where -4 <= it <= 4
type Ends = (Small, Small, Small, Small)

// With so few positions, things often touch, cross and line up.
test "SIMD agrees with the plain version where things line up" (a: Ends, b: Ends, base: Small) {
  if (a.0, a.1) == (a.2, a.3) or (b.0, b.1) == (b.2, b.3) { return }
  unit = each(1, 1000)
  line = segment(a.0 * unit, a.1 * unit, a.2 * unit, a.3 * unit)
  glowing = segment(b.0 * unit, b.1 * unit, b.2 * unit, b.3 * unit)
  expect_agreement(Grid(wall(line, 2 * unit), unit), [glow(glowing, span(base * unit, 2 * unit))])
}

// Lengths of every size from a millimeter to a kilometer are as likely as each other.
fn any_length(edit rng: random.Rng) -> Int { 1 + rng.below(1 << (1 + rng.below(20))) }
fn any_offset(edit rng: random.Rng) -> Int { any_length(edit rng) * (2 * rng.below(2) - 1) }

fn any_segment(edit rng: random.Rng, origin: Int) -> Segment {
  left = point(origin + any_offset(edit rng), any_offset(edit rng) - origin)
  Segment { left, right: left.plus(point(any_offset(edit rng), any_offset(edit rng))) }
}

test "SIMD agrees with the plain version at any scale" (seed: u64, is_far_from_origin: Bool) {
  var rng = random.new(seed)
  origin = if is_far_from_origin { 9_990_000_000 } else { 0 }
  heights = span(any_offset(edit rng), any_length(edit rng))
  heated = Wall { ..wall(any_segment(edit rng, origin), 1), heights }
  rectangles = List.filled_by(3, _ => {
    glow(any_segment(edit rng, origin), span(any_offset(edit rng), any_length(edit rng)))
  })

  expect_agreement(Grid(heated, 1 + max(heated.along().high, heights.size()) / 4), rectangles)
}

test "SIMD agrees with the plain version across vectors" {
  grid = Grid(wall(segment(0, 0, 12_000, 5000), 1000), 30)
  expect grid.rows.size > 2 * lanes
  expect_agreement(grid, stack(9000, 0, 3000, 600).rectangles())
}
