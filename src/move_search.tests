// The search for one stack's move, in a room that the test gives it. advice.tests has whole sites.
import random
import ./full_maps
import ./ignition { Flames }
import ./samples {
  glass, in_round_figures, offset_toward, roundings, segment, stack, wall, with_goods,
}
import ./scenes { any_stack, any_wall, one_of, place }
import ./site { Fire, Stack }
import ./slow_spread { any_yard }

// It faces south, and a 4 m stack has to be 6.8 m from it.
const front = Segment { left: Point { x: 0, y: 0 }, right: Point { x: 40_000, y: 0 } }

fn move(moving: Stack, walls: [Segment], fences: [Segment] = [], taken: [Outline] = []) -> Point? {
  room = Room {
    barriers: walls + fences,
    keep_in_front_of: [front],
    keep_away_from: [],
    taken: taken.map(other => other),
    aisle: 2000,
    max_move: 15_000,
  }

  suggest_alone(moving, walls.map(line => Grid(wall(line, 4000, glass), 1000)), room)
}

fn suggest_alone(moving: Stack, grids: [Grid], room: Room) -> Point? {
  suggest(Fuel(moving, 1000), grids, room, Neighbors {})
}

fn pallets() -> Stack { stack(18_000, -4000, 4000, 4000) }

test "in the open, a stack moves straight out and no farther than it must" {
  expect move(pallets(), [front]) == point(0, -6800)
}

test "a move that would overheat another wall isn't offered" {
  opposite = segment(40_000, -17_500, 0, -17_500)
  expect move(pallets(), [front, opposite]) is none
  expect move(pallets(), [front, opposite.moved(point(0, -100))]) == point(0, -6800)
}

test "a stack may end up against a fence, but not across it" {
  fence = segment(-50_000, -10_800, 90_000, -10_800)
  expect move(pallets(), [front], fences: [fence]) == point(0, -6800)
  expect move(pallets(), [front], fences: [fence.moved(point(0, 1))]) == point(6790, -6790)
  expect move(pallets(), [front], fences: [fence.moved(point(0, 200))]) is none
}

test "a stack isn't sent over a fence to free ground beyond it" {
  expect move(pallets(), [front], fences: [segment(-50_000, -5000, 90_000, -5000)]) is none
}

test "a stack leaves an aisle beside another" {
  other = stack(20_000, -12_000, 4000, 4000).outline
  offset = move(pallets(), [front], taken: [other]) else panic("there's room to the west")
  expect offset.x <= -4000 and offset.y <= -6700
}

test "a stack isn't tucked behind the end of the wall that it overheats" {
  offset = move(stack(40_100, -4500, 4000, 4000), [front]) else panic("the yard is open")
  expect offset.y <= 500
}

test "a stack that already reaches back past a wall's end isn't slid into the building" {
  corners = [point(40_000, 100), point(44_000, -3800), point(48_000, 100), point(44_000, 4000)]
  outline = Outline.of(corners) else panic("it's convex")
  fence = segment(35_000, 13_100, 55_000, -6900)
  offset = move(Stack { ..pallets(), outline, power: 168.0 }, [front], fences: [fence])
    else panic("the yard is open to the south")
  expect outline.moved(offset).corners.all(corner => corner.x >= 40_000 or corner.y <= 0)
}

test "a stack in a slanted alley is moved out along it" {
  (one, other) = (segment(0, 0, 9600, 2800), segment(11_280, -2960, 1680, -5760))
  room = Room {
    barriers: [one, other],
    keep_in_front_of: [one, other],
    keep_away_from: [],
    taken: [],
    aisle: 0,
    max_move: 20_000,
  }

  grids = [one, other].map(line => Grid(wall(line, 4000, glass), 1000))
  offset =
    suggest_alone(stack(5000, -3000, 3000, 4000), grids, room) else panic("both ends are open")
  expect F64(offset.dot(one.direction())).abs() > 0.9 * offset.length() * one.length()
}

type Place = Int where -8 <= it <= 8

test "the search finds what trying every move in full would" (x: Place, y: Place, end: Place) {
  lines = [segment(0, 0, 3000, 0), segment(end * 400, -5000, -4000, -4000)]
  grids = lines.map(line => Grid(wall(line, 1000, glass), 1000))
  moving = stack(x * 300, y * 100 - 1800, 1000, 2000)
  room = Room {
    barriers: [],
    keep_in_front_of: [lines[0]],
    keep_away_from: [],
    taken: [],
    aisle: 0,
    max_move: 1200,
  }

  expect suggest_alone(moving, grids, room) == first_safe_move(moving, grids, room)
}

test "the search finds the first safe move among fences, stacks and slanted walls" (seed: u64) {
  var rng = random.new(seed)
  walls = List.filled_by(2, _ => any_wall(edit rng, 1000 + rng.below(3000), 1 + rng.below(1000)))
  grids = walls.map(each => Grid(each, 700))
  moving = any_stack(edit rng, walls[0])
  fence = Segment {
    left: place(walls[0], -9000, 500 + rng.below(3000)),
    right: place(walls[0], 9000, 3000),
  }

  other = any_stack(edit rng, walls[0]).outline
  room = Room {
    barriers: [walls[0].line, walls[1].line, fence],
    keep_in_front_of: [walls[0].line],
    keep_away_from: [],
    taken: [other],
    aisle: 200,
    max_move: 2050,
  }

  expect suggest_alone(moving, grids, room) == first_safe_move(moving, grids, room)

  coarse = Room { ..room, round_to: one_of(edit rng, roundings) }
  expect suggest_alone(moving, grids, coarse) == first_safe_move(moving, grids, coarse)
}

// `is_cool` says whether the stack and its neighbors leave each other unlit.
fn first_move(moving: Stack, grids: [Grid], room: Room, is_cool: fn(Stack) -> Bool) -> Point? {
  every_move = List
    .filled_by(room.max_move / step, i => (i + 1) * step)
    .flat_map(
      distance => directions(room.keep_in_front_of).map(way => offset_toward(way, distance))
    )
    .map(offset => in_round_figures(offset, room.round_to))
  every_move.first_where(offset => {
    room.allows(moving.outline, offset)
      and grids.all(grid => full_maps.passes(grid, moving.moved(offset).rectangles()))
      and is_cool(moving.moved(offset))
  })
}

fn first_safe_move(moving: Stack, grids: [Grid], room: Room) -> Point? {
  first_move(moving, grids, room, _ => true)
}

test "the search finds the first move that lights no stack and is lit by no fire" (seed: u64) {
  site = any_yard(seed)
  (moving, others) = (site.stacks[0], site.stacks[1..])
  (fuels, fires) = (others.map(other => Fuel(other, 1000)), site.fires())
  groups: List<List<Size>> = if moving.goods is none { [] } else { [[1, 2], [3, 5], [4]] }
  var neighbors = Neighbors { fires: groups.map(group => Flames.of(fires, group)) }
  for fuel in fuels {
    if fuel.stack.goods is not none { neighbors.stacks.push(fuel) }
  }

  grids = site.walls.map(each => Grid(each, 1000))
  room = Room {
    barriers: site.barrier_lines(),
    keep_in_front_of: [site.walls[0].line],
    keep_away_from: [],
    taken: others.map(other => other.outline),
    aisle: site.aisle,
    max_move: site.max_move,
  }

  expect suggest(Fuel(moving, 1000), grids, room, neighbors)
    == first_move(moving, grids, room, to => {
      not others.any(other => slow_spread.catches(other, [Fire.stack(to)], 1000))
        and not groups.any(group => slow_spread.catches(to, group.map(i => copy fires[i]), 1000))
    })
}

test "with no aisle, a stack may touch another only if neither would catch" {
  other = stack(18_000, -14_800, 4000, 4000)
  room = Room {
    barriers: [front],
    keep_in_front_of: [front],
    keep_away_from: [],
    taken: [other.outline],
    aisle: 0,
    max_move: 15_000,
  }

  grids = [Grid(wall(front, 4000, glass), 1000)]
  expect suggest_alone(pallets(), grids, room) == point(0, -6800)

  steel = Fuel(with_goods(other, 1000.0, 1000), 1000)
  moving = Fuel(with_goods(pallets(), 1000.0, 1000), 1000)
  neighbors = if each(true, false) {
    Neighbors { stacks: [steel] }
  } else {
    Neighbors { fires: [steel.flames] }
  }

  offset = suggest(moving, grids, room, neighbors) else panic("the yard is open")
  expect moving.stack.outline.moved(offset).is_clear_of(other.outline, 1)
}
