import random
import ./full_maps
import ./ignition { Flames }
import ./samples { glass, glow, offset_toward, segment, span, stack, wall, window, with_goods }
import ./scenes { any_scene, any_wall, box, one_of, place, stack_beside }
import ./site { Building, Fire, Material, Part, Site, Stack, Wall, all_moved }
import ./survey { Survey }
import ./view

fn alone(grid: Grid, fire: [Rectangle], max_move: Int) -> Separation {
  all_burning(grid, [building(fire)], max_move)
}

fn building(rectangles: [Rectangle]) -> Fire {
  :building(Building { name: "building", rectangles })
}

// By the textbook formula, a 4 m square of 100 kW/m² casts 10.15 at 6.7 m, and 9.88 at 6.8 m.
test "the separation is the first step at which the textbook formula passes" {
  grid = Grid(wall(segment(0, 0, 20_000, 0), 4000, glass), 500)
  gap = each(0, 2000, 6700)
  expect alone(grid, stack(2000, -4000 - gap, 4000, 4000).rectangles(), 100_000)
    == Separation { now: gap, needed: :at(6800, point(0, gap - 6800)) }
}

// From 3.2 m the brick passes, but from 4.1 to 6.5 m the window has a better view of the flames.
test "a separation isn't enough if a high window is too hot farther out" {
  brick = Material { name: "brick", limit: 50.0 }
  high = window(span(8000, 2000), span(7000, 1500))
  grid = Grid(wall(segment(0, 0, 20_000, 0), 10_000, brick, [high]), 500)
  fire = [glow(segment(14_000, -1000, 4000, -1000), span(0, 4000))]
  verdicts = [3200, 4100, 6500, 6600].map(gap => {
    full_maps.passes(grid, all_moved(fire, point(0, 1000 - gap)))
  })

  expect verdicts == [true, false, false, true]
  expect alone(grid, fire, 100_000).needed == :at(6600, point(0, -5600))
}

test "a slanted wall needs the same separation" {
  grid = Grid(wall(segment(0, 0, 16_000, 12_000), 4000, glass), 500)
  fire = [glow(segment(6000, 2000, 2800, -400), span(0, 4000))]
  expect alone(grid, fire, 100_000)
    == Separation { now: 2000, needed: :at(6800, point(2880, -3840)) }
}

test "the last step that's tried is the last that fits in max_move" {
  grid = Grid(wall(segment(0, 0, 20_000, 0), 4000, glass), 500)
  fire = stack(2000, -6000, 4000, 4000).rectangles()
  expect alone(grid, fire, 4800).needed == :at(6800, point(0, -4800))
  expect alone(grid, fire, 4799).needed == :beyond(4700)
  expect alone(grid, fire, 0).needed == :beyond(0)
}

test "a long building beside the wall's end is moved sideways, and not along its own length" {
  grid = Grid(wall(segment(0, 0, 20_000, 0), 4000, glass), 500)
  fire = [glow(segment(21_000, 90_000, 21_000, -2000), span(0, 3000))]
  :at(distance, offset) = alone(grid, fire, 100_000).needed else panic("it's in reach")
  expect offset.y == 0 and 0 < offset.x < 2000 and distance == 1000 + offset.x
}

test "a long building that's touching the wall's end is moved sideways" {
  grid = Grid(wall(segment(0, 0, 20_000, 0), 4000, glass), 500)
  fire = [glow(segment(20_000, 150_000, 20_000, -10_000), span(0, 4000))]
  expect alone(grid, fire, 100_000) == Separation { now: 0, needed: :at(4900, point(4900, 0)) }
}

// It goes through one of the wall's ends, at any angle, or a millimeter to either side of it.
test "a fire at a wall's end is taken away from it, and not slid along it" (
  seed: u64,
  is_at_left: Bool,
) {
  var rng = random.new(seed)
  heated = Wall { ..any_wall(edit rng, 5000, 2000), material: glass, parts: [] }
  end = if is_at_left { 0 } else { heated.along().high }
  (along, lean) = (end + rng.below(2) * (rng.below(3) - 1), rng.below(2) * (rng.below(61) - 30))
  (ahead, behind) = (100 + rng.below(500), 100 + rng.below(5000))
  ends = [-behind, ahead].map(reach => place(heated, along + reach * lean, reach * 10))
  line = if is_at_left {
    Segment { left: ends[1], right: ends[0] }
  } else {
    Segment { left: ends[0], right: ends[1] }
  }

  found = alone(Grid(heated, 500), [glow(line, span(0, 2000))], 20_000)
  :at(distance, offset) = found.needed else panic("20 m is plenty")
  expect F64(distance) >= 0.45 * offset.length()
}

fn distance_to(line: Segment, rectangles: [Rectangle], offset: Point) -> Int {
  nearest_millimeter(gap(line, rectangles.map(each => each.line), offset))
}

// By full maps, at every step.
fn expect_least_that_is_enough(grid: Grid, fire: [Rectangle]) {
  case = Case { grid, burning: [building(fire)] }
  (line, shifted, away) = (grid.wall.line, case.shifted()[0].rectangles(), case.way())
  offsets = List.filled_by(35, i => offset_toward(away, (i + 1) * step))
  unsafe = offsets
    .filter(offset => not full_maps.passes(grid, moved_among(fire, shifted, offset)))
    .map(offset => distance_to(line, shifted, offset))
  now = distance_to(line, shifted, point(0, 0))
  first_enough = offsets.first_where(offset => {
    distance = distance_to(line, shifted, offset)
    distance > now and unsafe.all(other => other < distance)
  })

  needed = alone(grid, fire, 3500).needed
  expect (if needed is :at(_, offset) { offset } else { none }) == first_enough
}

test "the separation is the first step from which full maps pass" (seed: u64) {
  scene = any_scene(seed, 12, 8)
  expect_least_that_is_enough(scene.grid, scene.rectangles)
}

type Tenths = Int where 30 <= it <= 120

// The window's heat rises for about a meter before it falls, and its limit is often under the top.
test "the separation for a high window is the first step from which full maps pass" (
  tenths: Tenths,
  sill: u8,
) {
  fire = [glow(segment(2000, -10, 0, -10), span(0, 1000))]
  line = segment(0, 0, 2000, 0)
  high = window(span(500, 1000), span(1400 + 2 * Int(sill), 300))
  limit = F64(tenths) / 10.0
  part = Part { ..high, material: Material { name: "glass", limit } }
  expect_least_that_is_enough(
    Grid(wall(line, 3000, Material { name: "brick", limit: 90.0 }, [part]), 500),
    fire,
  )
}

// A wall at any angle, with stacks in front of it, past its ends and behind it. Its own building
// has a window in it, and may have a wing that faces it from the side.
fn surrounded_wall(seed: u64) -> Site {
  var rng = random.new(seed)
  heated = any_wall(edit rng, 3000, 2000)
  ends = [((500, 0), (2500, 0)), ((3300, -1000), (3300, 1 + rng.below(2000)))]
  rectangles = ends[..1 + rng.below(2)].map(((left, right)) => {
    line = Segment { left: place(heated, left.0, left.1), right: place(heated, right.0, right.1) }
    glow(line, span(0, 2000))
  })

  stacks = List.filled_by(2 + rng.below(6), i => any_stack_around(edit rng, heated, "stack {i}"))
  barriers = [heated.line] + rectangles.map(each => each.line)
  Site {
    walls: [heated],
    stacks: stacks.filter(
      each => not barriers.any(line => each.outline.runs_into(line, point(0, 0)))
    ),
    buildings: [Building { name: "warehouse", rectangles }],
    spacing: 1000,
    max_move: 5000,
  }
}

// Some are so faint that they cast about 0.1 kW/m², and some catch from that little.
fn any_stack_around(edit rng: random.Rng, heated: Wall, name: Str) -> Stack {
  (along, out) = (250 * rng.below(25) - 2000, 250 * rng.below(17) - 2000)
  square = stack_beside(heated, box(along, out, 1000, 1000), 1000 + rng.below(1500))
  bare = Stack { ..square, name, power: one_of(edit rng, [0.2, 0.5, 1.0, 40.0, 100.0]) }
  with_goods(bare, one_of(edit rng, [0.01, 3.0, 12.6]), 1000)
}

// All that burns in a fire that overheats the wall, and any separation that a survey gave it.
data Case { grid: Grid, burning: List<Fire>, found: Separation? = none }

fn cases_of(site: Site) -> List<Case> {
  (found, fires) = (Survey.of(site), site.fires())
  found.findings.filter_map(finding => {
    harm = try finding.harm_to(0)
    burning = finding.spread.burning.map(i => fires[i])
    Case { grid: found.grids[0], burning, found: harm.separation }
  })
}

fn Case.heating(self) -> List<Fire> {
  @burning.filter(fire => F64(full_maps.peak(@grid, fire.rectangles())) >= 0.1)
}

// Each building has only those of its rectangles that don't stay put.
fn Case.shifted(self) -> List<Fire> {
  chosen = if @heating().is_empty() { @burning } else { @heating() }
  left = chosen
    .map(fire => match fire {
      :stack(_) => copy fire
      :building(each) =>
        :building(Building { ..each, rectangles: each.rectangles.filter(one => not @stays(one)) })
    })
    .filter(fire => not fire.rectangles().is_empty())
  if left.is_empty() { chosen } else { left }
}

fn Case.stays(self, one: Rectangle) -> Bool {
  seen = view.whole_view(@grid.wall, one)
  max(seen.left.y, seen.right.y) <= 50.0 and F64(full_maps.peak(@grid, [one])) < 0.1
}

fn Case.way(self) -> Point {
  (line, shifted) = (@grid.wall.line, @shifted())
  [only] = shifted else return line.normal()
  rectangles = only.rectangles()
  (nearest, direct) = way_apart(line, rectangles)
  lean = view.in_frame(line, direct)
  if only is :stack(_) or lean.y >= lean.x.abs() { return direct }

  for i, each in rectangles {
    for end in [each.line.left, each.line.right] {
      is_past = (lean.x < 0.0 and view.in_frame(line, end.minus(line.left)).x <= 0.0)
        or (lean.x > 0.0 and view.in_frame(line, end.minus(line.right)).x >= 0.0)
      if i != nearest and not is_past { return line.normal() }
    }
  }

  direct
}

// The index of the rectangle that sets the way, and that way. Only for a fire that's touching the
// wall does it ask the code which that is.
fn way_apart(line: Segment, rectangles: [Rectangle]) -> (Size, Point) {
  gaps = rectangles.map(each => line.gap_to(each.line))
  first = gaps.find_min_by(each => each.distance) else panic("a fire has a rectangle")
  if gaps[first].distance > 0.0 { return (first, gaps[first].direction) }

  backing = find_leader(line, rectangles.map(each => each.line)) else return (first, line.normal())
  (backing, point(0, 0).minus(rectangles[backing].line.normal()))
}

fn moved_among(rectangles: [Rectangle], shifted: [Rectangle], offset: Point) -> List<Rectangle> {
  rectangles.map(each => if shifted.has(each) { each.moved(offset) } else { each })
}

fn moved_fire(fire: Fire, shifted: [Fire], offset: Point) -> Fire {
  moving = shifted.first_where(each => each.name() == fire.name()) else return fire
  match fire {
    :stack(each) => :stack(each.moved(offset))
    :building(each) => {
      rectangles = moved_among(each.rectangles, moving.rectangles(), offset)
      :building(Building { ..each, rectangles })
    }
  }
}

// Enters the fire afresh at every step, and makes a full map of it.
fn Case.slow_separation(self, max_move: Int) -> Separation {
  (line, shifted) = (@grid.wall.line, @shifted())
  rectangles = shifted.flat_map(fire => fire.rectangles())
  away = @way()
  steps = List.filled_by(max_move / 100 + 1, n => {
    offset = offset_toward(away, 100 * n)
    fires = @burning.map(fire => moved_fire(fire, shifted, offset))
    flames = Flames.of(fires, List.filled_by(fires.size, i => Size(i)))
    Step {
      offset,
      distance: distance_to(line, rectangles, offset),
      passes: full_maps.passes(@grid, flames.rectangles),
    }
  })

  enough =
    steps.first_where(one => steps.all(other => other.passes or other.distance < one.distance))
  Separation {
    now: steps[0].distance,
    needed: if enough is some(first) {
      :at(first.distance, first.offset)
    } else {
      :beyond(max_move)
    },
  }
}

data Step { offset: Point, distance: Int, passes: Bool }

test "a separation shifts just what heats the wall, while the rest burns on" (seed: u64) {
  site = surrounded_wall(seed)
  for case in cases_of(site) { expect case.found == case.slow_separation(site.max_move) }
}

test "several things are never shifted toward the back of the wall" (seed: u64) {
  for case in cases_of(surrounded_wall(seed)) {
    some(:at(_, offset)) = case.found?.needed else continue
    line = case.grid.wall.line
    expect case.shifted().size == 1 or line.side(line.left.plus(offset)) > 0
  }
}

test "the generated sites have spread fires of which none, one, some and all heat the wall" {
  cases = List
    .filled_by(400, seed => cases_of(surrounded_wall(u64(seed))))
    .flat_map(all => all)
    .filter(case => case.burning.size > 1 and case.slow_separation(5000).needed is :at(_, _))
  expect cases.count(case => case.heating().is_empty()) >= 3
  expect cases.count(case => case.heating() is [:stack(_)]) >= 10
  expect cases.count(case => case.heating() is [:building(_)]) >= 3
  expect cases.count(case => 1 < case.heating().size < case.burning.size) >= 10
  expect cases.count(case => case.heating().size == case.burning.size) >= 10
}

// Its wings are equally near, and the one that's listed first has its heat added last.
test "a building that's the only thing shifted goes the way that it would alone" {
  grid = Grid(wall(segment(0, 0, 20_000, 0), 4000, glass), 500)
  wings = [
    glow(segment(6000, -2000, 2000, -2000), span(0, 4000)),
    Rectangle { ..glow(segment(22_000, 0, 22_000, -1000), span(0, 1000)), power: 1.0 },
  ]

  fires = [
    Fire.stack(stack(2000, 1000, 2000, 4000)),
    :building(Building { name: "mill", rectangles: wings }),
  ]
  expect Separation.of(grid, Shift.of(grid, fires, [0, 1]), 100_000) == alone(grid, wings, 100_000)
}

test "no shift is enough if what stays overheats the wall by itself" {
  grid = Grid(wall(segment(0, 0, 20_000, 0), 4000, Material { name: "film", limit: 0.05 }), 500)
  faint = Stack { ..stack(12_000, -5000, 4000, 4000), name: "faint", power: 0.1 }
  fires = [Fire.stack(stack(2000, -6000, 4000, 4000)), :stack(faint)]
  expect Separation.of(grid, Shift.of(grid, fires, [0, 1]), 500_000)
    == Separation { now: 2000, needed: :beyond(500_000) }
}

// One end is this far along the wall and in front of it, and the other is no farther out.
fn any_glow(edit rng: random.Rng, heated: Wall, along: Int, out: Int) -> Rectangle {
  start = place(heated, along, out)
  end = place(heated, along + 500 * rng.below(6) - 1250, out - rng.below(2) * rng.below(1500))
  (left, right) = one_of(edit rng, [(start, end), (end, start)])
  glow(Segment { left, right }, span(0, 2000))
}

// The same wall and some of its stacks, with a mill that has a window facing the wall. Its others
// are in front of the wall's line, in it or behind it, and most are near the wall's ends.
fn wall_and_mill(seed: u64) -> Site {
  var rng = random.new(~seed), site = surrounded_wall(seed)
  heated = copy site.walls[0]
  (along, out) = (1000 * rng.below(7) - 2000, 500 + rng.below(2000))
  front = Segment { left: place(heated, along + 1000, out), right: place(heated, along, out) }
  wings = List.filled_by(rng.below(4), _ => {
    beside = one_of(edit rng, [-1500, -500, 1500, 3500, 4500])
    ahead = one_of(edit rng, [-500, 0, 50, 51, 200, 200, 1000])
    any_glow(edit rng, heated, beside, ahead)
  })

  site.buildings = [Building { name: "mill", rectangles: wings + [glow(front, span(0, 2000))] }]
  site.stacks.truncate(rng.below(3))
  site
}

test "windows that a wall can't see, behind its line, never change its separation" (seed: u64) {
  var rng = random.new(seed), site = wall_and_mill(seed)
  grid = Grid(site.walls[0], site.spacing)
  before = all_burning(grid, site.fires(), site.max_move)
  for _ in 0..3 {
    (along, out) = (rng.below(7000) - 2000, -2 - rng.below(2) * rng.below(2000))
    site.buildings[0].rectangles.push(any_glow(edit rng, grid.wall, along, out))
    expect all_burning(grid, site.fires(), site.max_move) == before
  }
}

fn all_burning(grid: Grid, fires: [Fire], max_move: Int) -> Separation {
  burning = List.filled_by(fires.size, i => Size(i))
  Separation.of(grid, Shift.of(grid, fires, burning), max_move)
}

test "a separation takes every window that's right in front of the wall farther out" (seed: u64) {
  site = wall_and_mill(seed)
  (line, mill) = (site.walls[0].line, site.buildings[0])
  found = all_burning(Grid(site.walls[0], site.spacing), [Fire.building(mill)], 20_000)
  :at(_, offset) = found.needed else return
  is_in_front = mill.rectangles.any(each => [each.line.left, each.line.right].all(end => {
    at = view.in_frame(line, end.minus(line.left))
    0.0 < at.x < line.length() - 1.0 and at.y > 100.0
  }))

  expect not is_in_front or line.side(line.left.plus(offset)) > 0
}

test "a mill is shifted without what the wall can't see, which burns on" (seed: u64) {
  site = wall_and_mill(seed)
  for case in cases_of(site) { expect case.found == case.slow_separation(site.max_move) }
}

test "the generated mills are shifted in part, alone and with stacks, and some go straight out" {
  var in_part = 0, with_stacks = 0, turned = 0, sideways = 0
  for case in List.filled_by(400, seed => cases_of(wall_and_mill(u64(seed)))).flat_map(all => all) {
    (line, shifted) = (case.grid.wall.line, case.shifted())
    mill = shifted.first_where(fire => fire is :building(_)) else continue
    if not case.burning.has(mill) {
      if shifted.size == 1 { in_part += 1 } else { with_stacks += 1 }
    }

    if shifted.size > 1 or mill.rectangles().size == 1 { continue }
    if case.way() != way_apart(line, mill.rectangles()).1 { turned += 1 }
    if case.way().dot(line.direction()).abs() > case.way().dot(line.normal()) { sideways += 1 }
  }

  expect in_part >= 10 and with_stacks >= 10 and turned >= 3 and sideways >= 3
}

fn front_wall() -> Grid { Grid(wall(segment(0, 0, 20_000, 0), 4000, glass), 500) }

// It's 6 m in front of the wall, and needs 6.8.
fn hot_window() -> Rectangle { glow(segment(6000, -6000, 2000, -6000), span(0, 4000)) }

test "a rectangle that casts nothing stays put if both ends are within 5 cm of the line" {
  (left, right, now) = each((-50, -50, 6000), (-51, 0, 0), (0, -51, 0))
  outward = glow(segment(10_000, left, 14_000, right), span(9000, 1000))
  expect alone(front_wall(), [hot_window(), outward], 10_000).now == now
}

test "a rectangle in the wall's line is shifted if it casts 0.1 kW/m², and otherwise burns on" {
  (power, expected) = each(
    (0.09, Separation { now: 6000, needed: :at(6900, point(0, -900)) }),
    (0.11, Separation { now: 0, needed: :at(800, point(0, -800)) }),
  )

  against = Rectangle { ..glow(segment(4100, 0, 3900, 0), span(0, 4000)), power }
  expect alone(front_wall(), [hot_window(), against, against], 10_000) == expected
}

// By the textbook formula, a 4 m square casts 55.4% of its power from 2 m.
test "no rectangle stays put if nothing would be left to shift" {
  grid = Grid(wall(segment(0, 0, 20_000, 0), 4000, Material { name: "film", limit: 0.05 }), 500)
  faint = Rectangle { ..hot_window().moved(point(0, 6000)), power: 0.09 }
  expect alone(grid, [faint], 10_000) == Separation { now: 0, needed: :at(2000, point(0, -2000)) }
}

test "a stack goes directly away if all of the building that burns with it stays put" {
  faint = Rectangle { ..hot_window().moved(point(0, 6000)), power: 0.09 }
  beside = Fire.stack(stack(21_000, -5000, 4000, 4000))
  found = all_burning(front_wall(), [beside, building([faint, faint])], 10_000)
  expect found == all_burning(front_wall(), [beside], 10_000)
  expect found.needed is :at(_, offset) and offset.x > 0
}

// The near rectangle starts 2 m past the wall's end, and the far one ends `short` of that end.
test "a building goes straight out only over 45 degrees, with a rectangle short of the end" {
  (out, short, is_straight) = each((2000, 1, false), (1999, 0, false), (1999, 1, true))
  lines = if each(true, false) {
    [segment(26_000, -out, 22_000, -out), segment(24_000, -5000, 20_000 - short, -5000)]
  } else {
    [segment(-2000, -out, -6000, -out), segment(short, -5000, -4000, -5000)]
  }

  found = alone(front_wall(), lines.map(line => glow(line, span(0, 4000))), 10_000)
  expect found.needed is :at(_, offset) and (offset.x == 0) == is_straight
}

test "a building goes directly away if only its nearest rectangle reaches in front of the wall" {
  slanted = glow(segment(23_000, 1000, 19_000, -7000), span(0, 4000))
  beyond = glow(segment(29_000, -7000, 25_000, -7000), span(0, 4000))
  found = alone(front_wall(), [beyond, slanted], 10_000)
  expect found.needed is :at(_, offset) and offset.x > -offset.y > 0
}
