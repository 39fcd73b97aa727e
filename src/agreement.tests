// Rule 3 of NOTES.md, at the limits of what a site file accepts.
import math { pi }
import random
import ./heat { heat_at }
import ./ignition { Flames }
import ./plain
import ./plan { Point, Segment, point }
import ./samples { glow, segment, span, stack, wall }
import ./scenes { one_of, place }
import ./site { Building, Fire, Rectangle, Stack, Wall, max_coordinate }
import ./site_file

const ten_km = 10_000_000

fn tolerance(rectangles: [Rectangle]) -> F64 {
  1e-5 * rectangles.sum(each => each.power) * max(F64(rectangles.size) / 400.0, 1.0)
}

fn expect_agreement(heated: Wall, rectangles: [Rectangle], along: Int, up: Int) {
  expect F64(heat_at(heated, rectangles, along, up))
    .is_near(plain.heat(heated, rectangles, along, up), tolerance(rectangles))
}

// It's often 0 or the most, and otherwise each power of two is as likely as the next.
fn any_shift(edit rng: random.Rng, most: Int) -> Int {
  size = min(rng.below(1 << rng.below(most.bit_width() + 3)), most)
  size * one_of(edit rng, [-1, 1])
}

fn on_the_map(at: Point) -> Point {
  point(at.x.clamp(-max_coordinate, max_coordinate), at.y.clamp(-max_coordinate, max_coordinate))
}

// Its direction is in whole millimeters, so that things can lie exactly in it.
fn any_long_wall(edit rng: random.Rng, longest: Int) -> (Wall, Point) {
  unit = point(1 + any_shift(edit rng, 5000).abs(), any_shift(edit rng, 5000))
  count = (F64(longest) / unit.length()).to_int() else panic("it's finite")
  room = max_coordinate - longest
  left = point(any_shift(edit rng, room), any_shift(edit rng, room))
  line = Segment { left, right: left.plus(times(unit, count)) }
  heights = span(any_shift(edit rng, ten_km), 1 + any_shift(edit rng, ten_km - 1).abs())
  (Wall { ..wall(line, 1), heights }, unit)
}

fn times(offset: Point, count: Int) -> Point { point(offset.x * count, offset.y * count) }

test "SIMD agrees along a 10 km wall, with a rectangle of any size at any distance" (seed: u64) {
  expect_agreement_along(ten_km, seed)
}

test "SIMD agrees along a stack's side, which only its positions limit" (seed: u64) {
  expect_agreement_along(max_coordinate, seed)
}

fn expect_agreement_along(longest: Int, seed: u64) {
  var rng = random.new(seed)
  (heated, unit) = any_long_wall(edit rng, longest)
  posts = (heated.line.length() / unit.length()).round().to_int() else panic("it's finite")
  post = one_of(edit rng, [posts, rng.below(posts)])
  spot = heated.line.left.plus(times(unit, post))

  // The rectangle's line passes through a place that's often on the wall, or very near it.
  reach = one_of(edit rng, [0, 3, 1000, 2 * max_coordinate])
  through = spot.plus(point(any_shift(edit rng, reach), any_shift(edit rng, reach)))
  way = one_of(edit rng, [unit, point(any_shift(edit rng, 5000), any_shift(edit rng, 5000))])
  ends = List.filled_by(2, _ => {
    nudge = point(any_shift(edit rng, 1), any_shift(edit rng, 1))
    on_the_map(through.plus(times(way, any_shift(edit rng, 1 << 34))).plus(nudge))
  })

  if ends[0] == ends[1] { return }
  up = any_shift(edit rng, heated.up().high).abs()
  base = (heated.heights.low + up + any_shift(edit rng, 3 * ten_km)).clamp(-ten_km, ten_km)
  heights = span(base, 1 + any_shift(edit rng, ten_km - 1).abs())
  middle = (F64(post) * unit.length()).to_int() else panic("it's finite")
  for _ in 0..20 {
    along = (middle + any_shift(edit rng, ten_km)).clamp(0, heated.along().high)
    expect_agreement(heated, [glow(Segment { left: ends[0], right: ends[1] }, heights)], along, up)
  }
}

test "SIMD agrees where a rectangle lies in a slanted 10 km wall, or has one end just behind it" {
  heated = wall(segment(0, 0, 11 * 474_044, 18 * 474_044), 1000)
  behind = each(0, 1)
  line = segment(11 * 1_363_412, 18 * 1_363_412, -11 * 971_564, -18 * 971_564 + behind)
  for along in 0..=heated.along().high by 99_991 {
    expect_agreement(heated, [glow(line, span(0, 1000))], along, 500)
    expect heat_at(heated, [glow(line, span(0, 1000))], along, 500).round()
      == F32(100 - 100 * behind)
  }
}

test "SIMD agrees with the wall in one corner of the map, and the fire in the opposite one" {
  far = max_coordinate
  line = segment(far - 7_071_067, far, far, far - 7_071_067)
  heated = Wall { ..wall(line, 1), heights: span(-ten_km, ten_km) }
  (width, height) = (each(1, 5000, ten_km, 2 * far), each(1, ten_km))
  fire = [glow(segment(width - far, -far, -far, width - far), span(ten_km, height))]
  for along in 0..=heated.along().high by 99_991 {
    for up in [0, ten_km] { expect_agreement(heated, fire, along, up) }
  }

  expect plain.heat(heated, fire, 0, 0) > 0.0
}

// The rectangle touches the wall's left end, and draws a millimeter away from it in its length. So
// the point that's a thousandth of that along is as near a micron from it as F64 can tell.
test "only a point that's a micron from a rectangle's plane can fall on either side of the step" {
  length = each(1000, 1_000_000, 3_000_000, ten_km, 9_000_000_000)
  heated = wall(segment(0, 0, ten_km, 0), 1000)
  fire = [glow(segment(length, -1, 0, 0), span(0, 1000))]
  step = length / 1000
  for along in [step - step / 50 - 1, step + step / 50 + 1] {
    expect_agreement(heated, fire, along, 500)
  }

  heat = F64(heat_at(heated, fire, step, 500))
  expect [0.00098, 0.00102].any(edge_on => {
    heat.is_near(plain.heat(heated, fire, step, 500, edge_on), tolerance(fire))
  })
}

// A rectangle that's 2 m square, and this many meters in front of the wall.
data Window { distance: F64, power: F64 }

// It goes by the site file, since the order in which the heats are added is part of the rule.
fn expect_building_agrees(windows: [Window]) {
  entries = windows.map(each => {
    ends = "\"left\": [2, {-each.distance}], \"right\": [0, {-each.distance}]"
    "\{{ends}, \"facing\": \"north\", \"height\": 2, \"power\": {each.power}}"
  })

  site = site_file.parse(facing_building.replace("RECTANGLES", entries.join(", ")))
  rectangles = site.fires()[0].rectangles()
  expect rectangles.size == windows.size
  for along in [0, 700, 1000] { expect_agreement(site.walls[0], rectangles, along, 1000) }
}

const facing_building = `
  {
    "materials": {"glass": 10},
    "walls": [{"name": "Front", "left": [0, 0], "right": [2, 0], "facing": "south", "height": 2,
               "material": "glass"}],
    "buildings": [{"name": "Mill", "rectangles": [RECTANGLES]}]
  }
  `

// Equal heats round the same way at each addition, so their errors don't cancel.
test "SIMD agrees for up to 4,000 rectangles in one place" {
  (count, distance, power) = (each(400, 4000), each(0.0, 0.05, 0.5), each(100.0, 168.0, 777.7))
  expect_building_agrees(List.filled(count, Window { distance, power }))
}

// Each faint one casts just under half of the last bit of the bright one's heat.
test "SIMD agrees for a bright rectangle and hundreds of faint ones" {
  faint = List.filled(each(149, 150, 299, 399), Window { distance: 20.5, power: 0.01 })
  expect_building_agrees([Window { distance: 0.0, power: 512.5 }] + faint)
}

// Additions lose most when each heat is about half of the total's last bit, so those are drawn
// often.
test "SIMD agrees for any mix of bright and faint rectangles, in any order" (seed: u64) {
  var rng = random.new(seed)
  bright = one_of(edit rng, [128.0, 256.0, 512.0]) * (1.0 + 0.3 * rng.float())
  half_bit = bright * F64(F32.epsilon()) / 2.0
  var windows = List<Window>()
  for _ in 0..1 + rng.below(2) {
    power = one_of(edit rng, [0.01, 0.01, 0.01 * 1e5.pow(rng.float())])
    distance = (4.0 * power / (pi * half_bit)).sqrt() * (0.8 + 0.4 * rng.float())
    windows.grow_by(100 + rng.below(300), Window { distance, power })
  }

  windows.insert(rng.below(2) * rng.below(windows.size), Window { distance: 0.0, power: bright })
  expect_building_agrees(windows)
}

test "SIMD agrees for a bright stack that burns together with hundreds of faint rectangles" {
  faint = Rectangle { ..glow(segment(2000, -20_500, 0, -20_500), span(0, 2000)), power: 0.01 }
  fires = [
    Fire.stack(Stack { ..stack(0, -2000, 2000, 2000), name: each("A", "Z"), power: 512.5 }),
    Fire.building(Building { name: "Mill", rectangles: List.filled(each(149, 396, 3996), faint) }),
  ]

  // The stack's other sides cast nothing here, so they aren't left to widen the tolerance.
  seen = Flames.of(fires, [0, 1]).rectangles.filter(each => each.line.normal().y > 0)
  for along in [0, 700, 1000] {
    expect_agreement(wall(segment(0, 0, 2000, 0), 2000), seen, along, 1000)
  }
}
