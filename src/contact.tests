// Lays things out against each other at any angle, and enters them as a surveyor would.
import math { tau }
import random
import ./ground { Ground, Place }
import ./plain
import ./report { meters }
import ./samples { segment }
import ./scenes { one_of, place, stack_beside }
import ./site { Site }
import ./site_file
import ./survey { Survey }

fn any_ground(edit rng: random.Rng) -> Ground {
  Ground {
    start: vec2(one_of(edit rng, [1.0, 451_000.0, -9_000_000.0]) * rng.float(), rng.float()),
    angle: tau * one_of(edit rng, [rng.float(), rng.float(), 0.001 * rng.float(), 0.25]),
  }
}

fn Ground.wall(self, left: Place, right: Place, parts: Str = "") -> Text {
  fields = `"name": "Front", "height": 4, "material": "glass", "parts": [` + parts + "]"
  "\{{fields}, {@ends(left, right)}}"
}

fn Ground.building(self, left: Place, right: Place) -> Text {
  `{"name": "Shed", "rectangles": [{` + @ends(left, right) + `, "height": 4, "power": 100}]}`
}

fn Ground.stack(self, corners: [Place]) -> Text { pallets(corners.map(at => @position(at))) }

fn pallets(corners: [Text]) -> Text {
  `{"name": "Pallets", "corners": [` + corners.join(", ") + `], "flame_height": 4, "power": 100}`
}

fn Ground.fence(self, posts: [Place]) -> Text {
  `{"name": "Mesh", "posts": [` + posts.map(post => @position(post)).join(", ") + "]}"
}

fn read(wall: Str, buildings: Str = "", stacks: Str = "", fences: Str = "") -> Site {
  lists = [("walls", wall), ("buildings", buildings), ("stacks", stacks), ("fences", fences)]
  fields = lists.map(((name, items)) => "\"{name}\": [{items}]").join(", ")
  site_file.parse(`{"materials": {"glass": 10}, ` + fields + "}")
}

// The stretches of one line that a wall and a fire take up. They share it from 0 to `shared`, and
// at each end either of them may go on a long way.
data Stretches { shared: F64, wall: (F64, F64), fire: (F64, F64) }

fn any_stretches(edit rng: random.Rng) -> Stretches {
  shared = 0.2 + one_of(edit rng, [0.1, 3.0, 100.0]) * rng.float()
  overhangs = List.filled_by(2, _ => one_of(edit rng, [0.0, 0.1, 3.0, 1000.0]) * rng.float())
  (before, after) = (F64(rng.below(2)) * overhangs[0], F64(rng.below(2)) * overhangs[1])
  Stretches {
    shared,
    wall: (-before, shared + after),
    fire: (before - overhangs[0], shared + overhangs[1] - after),
  }
}

// Centimeters can leave a gap that keeps the ends of the stretch a little under the full power.
fn expect_full_power(site: Site, stretches: Stretches) {
  for tenth in 3..=7 {
    from_left = stretches.shared * F64(tenth) / 10.0 - stretches.wall.0
    along = (1000.0 * from_left).to_int() else panic("it's finite")
    expect plain.heat(site.walls[0], site.fires()[0].rectangles(), along, 2000) > 90.0
  }
}

test "a rectangle that's against a wall to the centimeter heats all that it covers" (seed: u64) {
  var rng = random.new(seed)
  (ground, stretches) = (any_ground(edit rng), any_stretches(edit rng))
  site = read(
    ground.wall((stretches.wall.0, 0.0), (stretches.wall.1, 0.0)),
    buildings: ground.building((stretches.fire.1, 0.0), (stretches.fire.0, 0.0)),
  )

  expect_full_power(site, stretches)
}

test "a stack that's against a wall to the centimeter heats all that it covers" (seed: u64) {
  var rng = random.new(seed)
  (ground, stretches) = (any_ground(edit rng), any_stretches(edit rng))
  ((from, to), depth) = (stretches.fire, one_of(edit rng, [0.03, 0.5, 4.0]))
  corners = [(from, 0.0), (to, 0.0), (to, depth), (from, depth)]
  wall = ground.wall((stretches.wall.0, 0.0), (stretches.wall.1, 0.0))
  site = read(wall, stacks: ground.stack(corners))
  expect_full_power(site, stretches)
}

fn distance_between(line: Segment, stack: Stack) -> F64 {
  stack.outline.sides().map(side => line.gap_to(side).distance).min() else panic("it has sides")
}

// The corner is from 6 to 170 degrees, and its other side is a building or a fence of many posts.
test "a stack that fills a corner to the centimeter is still against both sides" (seed: u64) {
  var rng = random.new(seed)
  (ground, angle) = (any_ground(edit rng), (6.0 + 164.0 * rng.float()).to_radians())
  side = List.filled_by(6, i => (F64(2 * i) * angle.cos(), F64(2 * i) * angle.sin()))
  is_fence = rng.below(2) == 0
  site = read(
    ground.wall((0.0, 0.0), (20.0, 0.0)),
    buildings: if is_fence { "" } else { ground.building(side[5], side[0]) },
    stacks: ground.stack([side[0], (6.0, 0.0), side[3]]),
    fences: if is_fence { ground.fence(side) } else { "" },
  )

  for line in site.barrier_lines().first_items(2) {
    expect distance_between(line, site.stacks[0]) < 30.0
  }

  expect plain.heat(site.walls[0], site.stacks[0].rectangles(), 3000, 2000) > 99.0
}

test "a stack may be against a wall's end, or have just a corner against its face" (seed: u64) {
  var rng = random.new(seed)
  (ground, lean) = (any_ground(edit rng), 4.0 * rng.float() - 2.0)
  corners = one_of(edit rng, [
    [(20.0 - lean, 1.0), (20.0 + lean, -1.0), (25.0, 0.0)],
    [(9.0, 0.0), (12.0, 3.0 + lean), (6.0, 3.0)],
  ])

  site = read(ground.wall((0.0, 0.0), (20.0, 0.0)), stacks: ground.stack(corners))
  expect distance_between(site.walls[0].line, site.stacks[0]) < 15.0
}

test "a stack that's moved along a fence passes when its printed corners are entered" (seed: u64) {
  var rng = random.new(seed)
  ground = any_ground(edit rng)
  (wall, fence) = (ground.wall((0.0, 0.0), (3.0, 0.0)), ground.fence([(0.0, 0.0), (0.0, 9.0)]))
  entered = ground.stack([(0.0, 0.0), (1.0, 0.0), (1.0, 1.0), (0.0, 1.0)])
  site = Site { ..read(wall, stacks: entered, fences: fence), spacing: 1000, max_move: 9000 }
  some(:move(_, to)) = Survey.of(site).findings[0].advice else panic("the yard is open")

  printed = pallets(to.corners.map(at => "[{meters(at.x)}, {meters(at.y)}]"))
  again = Site { ..read(wall, stacks: printed, fences: fence), spacing: 1000 }
  expect again.stacks[0].outline.corners == to.corners and Survey.of(again).is_safe()
}

test "a part that reaches its wall's end to the centimeter ends with the wall" (seed: u64) {
  var rng = random.new(seed)
  (ground, length) = (any_ground(edit rng), 1.0 + 100.0 * rng.float())
  along = one_of(edit rng, [0.0, 0.9 * length * rng.float()])
  sizes = "\"along\": {along.to_fixed(2)}, \"width\": {(length - along).to_fixed(2)}"
  part = `{"name": "Cladding", "sill": 1, "height": 3, "material": "glass", ` + sizes + "}"
  site = read(
    ground.wall((0.0, 0.0), (length, 0.0), part),
    buildings: ground.building((1.0, 5.0), (0.0, 5.0)),
  )

  (face, cladding) = (site.walls[0].along(), site.walls[0].parts[0].along)
  expect F64(cladding.low).is_near(1000.0 * along, 5.0)
  expect 0 <= face.high - cladding.high <= 25
}

fn moved_out(glow: Segment, walls: [Segment]) -> Point {
  out_of_walls(glow, walls.map(line => samples.wall(line, 1))).left.minus(glow.left)
}

const front = segment(0, 0, 20_000, 0)

test "a rectangle that runs along a wall is moved out by its depth where they're side by side" {
  expect moved_out(segment(15_000, 40, 5000, -200), [front]) == point(0, -40)
  expect moved_out(segment(15_000, 10, 5000, 50), [front]) == point(0, -50)
  expect moved_out(segment(15_000, -10, 5000, 51), [front]) == point(0, 0)
  expect moved_out(segment(100_000, 200, 0, 0), [front]) == point(0, -40)
  expect moved_out(segment(5010, 10, 5000, 20), [front]) == point(0, -20)
  expect moved_out(segment(25_000, 30, 19_970, 30), [front]) == point(0, -30)
}

test "a rectangle that only meets a wall at an angle, or at its end, stays put" {
  glow = each(
    segment(5000, 30, 5000, -3000),
    segment(8000, 30, 5000, -3000),
    segment(15_000, -1000, 5000, 30),
    segment(25_000, 30, 20_000, 30),
    segment(10, 30, -5000, 30),
  )
  expect moved_out(glow, [front]) == point(0, 0)
}

test "5 cm is measured straight into a slanted wall" {
  (slanted, glow) = (segment(0, 0, 16_000, 12_000), segment(12_000, 9000, 4000, 3000))
  expect moved_out(glow.moved(point(-30, 40)), [slanted]) == point(30, -40)
  expect moved_out(glow.moved(point(-30, 41)), [slanted]) == point(0, 0)
}

test "a rectangle along two walls is judged where it was entered, whichever comes first" {
  (depth, moved) = each((20, -30), (45, -45), (60, -30))
  next = segment(20_000, 30 - depth, 40_000, 30 - depth)
  glow = segment(25_000, 30, 15_000, 30)
  expect moved_out(glow, each([front, next], [next, front])) == point(0, moved)
}

type Depth = Int where 0 <= it <= 48

test "at any angle, a rectangle ends up out of the wall and within 3 mm of it" (
  seed: u64,
  depth: Depth,
) {
  var rng = random.new(seed)
  wall = scenes.any_wall(edit rng, 20_000, 1)
  entered = Segment { left: place(wall, 15_000, -depth), right: place(wall, 5000, -depth) }
  glow = out_of_walls(entered, [wall])
  expect glow.direction() == entered.direction()
  expect wall.line.side(glow.left) >= 0 and wall.line.side(glow.right) >= 0
  expect wall.line.gap_to(glow).distance <= 3.0
}

// How far it's slid, or none if it's left in something.
fn slid(entered: Stack, walls: [Segment], fences: [Segment] = []) -> Point? {
  freed = out_of_barriers(entered, walls.map(line => samples.wall(line, 1)), walls + fences)
  offset = freed.outline.corners[0].minus(entered.outline.corners[0])
  expect freed.outline.corners == entered.outline.moved(offset).corners
  if is_free(freed.outline, walls + fences) { offset } else { none }
}

fn square(x: Int, y: Int, size: Int = 3000) -> Stack { samples.stack(x, y, size, 1) }

test "a stack is slid back by exactly its overlap, from either face or either end" {
  (depth, is_fence) = (each(0, 1, 50, 51), each(false, true))
  (entered, offset) = each(
    (square(5000, depth - 3000), point(0, -depth)),
    (square(5000, -depth), point(0, depth)),
    (square(depth - 3000, -1000), point(-depth, 0)),
    (square(20_000 - depth, -1000), point(depth, 0)),
  )

  found = if is_fence { slid(entered, [], [front]) } else { slid(entered, [front]) }
  expect found == if depth <= 50 { offset } else { none }
}

test "a stack may be exactly 5 cm into a slanted line" {
  slanted = segment(0, 0, 16_000, 12_000)
  expect slid(square(4000 - 30, 40), [slanted]) == point(30, -40)
  expect slid(square(4000 - 30, 41), [slanted]) is none
}

test "a post in a straight fence doesn't push a stack sideways" {
  fence = [segment(0, 0, 5010, 0), segment(5010, 0, 20_000, 0)]
  expect slid(square(5000, 30 - 3000), [], fence) == point(0, -30)
}

test "a thin stack comes out of a wall's front, but takes the shorter way out of a fence" {
  expect slid(square(5000, -10, 50), [front]) == point(0, -40)
  expect slid(square(5000, -10, 50), [], [front]) == point(0, 10)
  expect slid(square(5000, -10, 70), [front]) == point(0, 10)
}

test "a stack is kept out of what it would be slid into, and is exact beside a line due east" {
  leaning = segment(0, 0, 9000, -9000)
  expect slid(square(2970, 30 - 3000), [front], [leaning]) == point(30, -30)

  sharp = segment(0, 0, 30_000, -10_001)
  expect slid(square(8970, 30 - 3000), [front], [sharp]) == point(30, -30)
}

test "a stack is wedged unless there's room for it nearby" {
  entered = square(5000, 30 - 3000)
  expect slid(entered, [front], [segment(0, -3000, 20_000, -3000)]) == point(0, -30)
  expect slid(entered, [front], [segment(0, -2999, 20_000, -2999)]) is none
  expect slid(entered, [front], [segment(0, -2990, 20_000, -3010)]) is none
  expect slid(entered, [front], [segment(0, -2460, 20_000, -4460)]) == point(400, -30)
}

test "at any angle, a stack goes straight out and ends within 3 mm of the wall" (
  seed: u64,
  depth: Depth,
) {
  var rng = random.new(seed)
  wall = scenes.any_wall(edit rng, 20_000, 1)
  corners = [(5000, -depth), (8000, rng.below(3) * 10 - depth), (7000, 3000)]
  entered = stack_beside(wall, corners, 1)
  offset = slid(entered, [wall.line]) else panic("it's within 5 cm")
  expect distance_between(wall.line, entered.moved(offset)) <= 3.0
  expect in_frame(wall.line, offset).x.abs() <= 1.5
}

// Tries every slide that's within the tolerance.
fn shortest_by_trial(outline: Outline, lines: [Segment]) -> F64? {
  var lengths = List<F64>()
  for x in -tolerance..=tolerance {
    for y in -tolerance..=tolerance {
      offset = point(x, y)
      if offset.length() <= F64(tolerance) and is_free(outline.moved(offset), lines) {
        lengths.push(offset.length())
      }
    }
  }

  lengths.min()
}

test "among fences, a stack is freed if a short slide can free it, and goes no farther" (
  seed: u64,
) {
  var rng = random.new(seed)
  entered = square(0, 0, 1000)
  fences = List.filled_by(1 + rng.below(4), _ => {
    side = one_of(edit rng, entered.outline.sides())
    wall = samples.wall(side, 1)
    from = rng.below(1500) - 500
    Segment {
      left: place(wall, from, rng.below(90) - 45),
      right: place(wall, from + 1 + rng.below(1500), rng.below(one_of(edit rng, [90, 2000])) - 45),
    }
  })

  shortest = shortest_by_trial(entered.outline, fences) else return
  offset = slid(entered, [], fences) else panic("it could be freed")
  expect offset.length() <= shortest + 3.0
}
