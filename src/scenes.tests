// Makes up a wall and a fire, to compare the shortcuts with full maps.
import random
import ./grid { Grid }
import ./plan { Outline, Point, Segment, nearest_millimeter, point }
import ./samples { span }
import ./site { Material, Part, Rectangle, Span, Stack, Wall }

pub data Scene { grid: Grid, rectangles: List<Rectangle> }

// A wall of up to about `columns` by `rows` points, and a fire.
pub fn any_scene(seed: u64, columns: Int, rows: Int) -> Scene {
  if seed % 2 == 0 {
    likely_scene(seed / 2, columns, rows)
  } else {
    extreme_scene(seed / 2, columns, rows)
  }
}

// The wall is from centimeters to kilometers long, and the fire is in proportion to it.
fn likely_scene(seed: u64, columns: Int, rows: Int) -> Scene {
  var rng = random.new(seed)
  spacing = one_of(edit rng, [1, 7, 50, 50, 200, 200, 1000, 30_000])
  wall = any_wall(edit rng, spacing * (2 + rng.below(columns)), spacing * (1 + rng.below(rows)))
  rectangles = match rng.below(3) {
    0 => any_stack(edit rng, wall).rectangles()
    1 => List.filled_by(1 + rng.below(4), _ => any_rectangle(edit rng, wall))
    else => List.filled_by(1 + rng.below(4), _ => any_window(edit rng, wall))
  }

  Scene { grid: Grid(wall, spacing), rectangles }
}

// Its sizes and distances are anywhere in the ranges that a site file allows, whatever the others
// are. Its fire may have many rectangles, which face any way.
fn extreme_scene(seed: u64, columns: Int, rows: Int) -> Scene {
  var rng = random.new(seed)
  length = 2 + any_size(edit rng, 9_000_000_000)
  spacing = length.ceil_div(1 + rng.below(columns))
  height = any_size(edit rng, min(spacing * rows, 10_000_000))
  base = one_of(edit rng, [0, 0, -10_000_000, 10_000_000])
  grid = Grid(Wall { ..any_wall(edit rng, length, height), heights: span(base, height) }, spacing)
  reach = one_of(edit rng, [length, length, height, any_size(edit rng, 50_000_000)])
  rectangles = List.filled_by(any_size(edit rng, 24), _ => {
    extreme_rectangle(edit rng, grid, min(reach, 50_000_000))
  })

  Scene { grid, rectangles }
}

// Each power of two is about as likely as the next, and so is the top of the range.
fn any_size(edit rng: random.Rng, most: Int) -> Int {
  1 + rng.below(min(2 << rng.below(most.bit_width() + most.bit_width() / 2), most))
}

fn any_shift(edit rng: random.Rng, most: Int) -> Int {
  (any_size(edit rng, most + 1) - 1) * one_of(edit rng, [-1, 1])
}

// It's often very close to a sampled point, however far apart those are.
fn extreme_rectangle(edit rng: random.Rng, grid: Grid, reach: Int) -> Rectangle {
  wall = grid.wall
  along = one_of(edit rng, grid.columns) + any_shift(edit rng, reach)
  out = any_shift(edit rng, reach).abs()
  left = place(wall, along, out)
  right = place(wall, along + any_shift(edit rng, reach), out + any_shift(edit rng, reach))
  base = wall.heights.low + one_of(edit rng, grid.rows) + any_shift(edit rng, reach)
  Rectangle {
    line: Segment { left, right: if right == left { left.plus(point(1, 0)) } else { right } },
    heights: span(base.clamp(-10_000_000, 10_000_000), any_size(edit rng, min(reach, 10_000_000))),
    power: one_of(edit rng, [0.01, 15.0, 100.0, 1000.0]),
  }
}

pub fn one_of<T: Copy>(edit rng: random.Rng, choices: [T]) -> T { choices[rng.below(choices.size)] }

// Some limits are also the top of a band, or the power of a fire.
fn any_material(edit rng: random.Rng) -> Material {
  Material { name: "material", limit: one_of(edit rng, [0.01, 1.3, 10.0, 12.6, 15.0, 80.0]) }
}

fn any_power(edit rng: random.Rng) -> F64 { one_of(edit rng, [15.0, 80.0, 100.0, 168.0, 1000.0]) }

fn any_span(edit rng: random.Rng, within: Span) -> Span {
  low = rng.below(within.high)
  span(low, 1 + rng.below(within.high - low))
}

// It runs due east or at any angle, near the origin or far from it.
pub fn any_wall(edit rng: random.Rng, length: Int, height: Int) -> Wall {
  left = one_of(edit rng, [point(0, 0), point(451_000_123, 9_287_000_456)])
  angle = one_of(edit rng, [0.0, 0.05, 6.3 * rng.float()])
  right = left.plus(
    point(
      nearest_millimeter(F64(length) * angle.cos()),
      nearest_millimeter(F64(length) * angle.sin()),
    )
  )
  bare = Wall {
    name: "wall",
    line: Segment { left, right },
    heights: span(rng.below(2) * 300, height),
    material: any_material(edit rng),
    parts: [],
  }

  parts = List.filled_by(rng.below(4), i => Part {
    name: "part {i}",
    along: any_span(edit rng, bare.along()),
    up: any_span(edit rng, bare.up()),
    material: any_material(edit rng),
  })

  Wall { ..bare, parts }
}

// The place that's this far along the wall and in front of it.
pub fn place(wall: Wall, along: Int, out: Int) -> Point {
  (direction, normal, length) = (wall.line.direction(), wall.line.normal(), wall.line.length())
  wall.line.left.plus(
    point(
      nearest_millimeter(F64(point(along, out).dot(point(direction.x, normal.x))) / length),
      nearest_millimeter(F64(point(along, out).dot(point(direction.y, normal.y))) / length),
    )
  )
}

// The footprint with these corners, which are each a distance along the wall and one in front of
// it.
pub fn outline_beside(wall: Wall, corners: [(Int, Int)]) -> Outline {
  Outline.of(corners.map(at => place(wall, at.0, at.1))) else panic("it's convex")
}

// The corners of a box that starts this far along a wall and in front of it.
pub fn box(along: Int, out: Int, width: Int, depth: Int) -> List<(Int, Int)> {
  [(along, out), (along + width, out), (along + width, out + depth), (along, out + depth)]
}

pub fn stack_beside(wall: Wall, corners: [(Int, Int)], flame_height: Int) -> Stack {
  Stack {
    name: "stack",
    outline: outline_beside(wall, corners),
    heights: span(0, flame_height),
    power: 100.0,
  }
}

// Often it's touching the wall, or nearly.
fn any_distance(edit rng: random.Rng, size: Int) -> Int {
  rng.below(one_of(edit rng, [1, 3, size / 8 + 1, size, size, 3 * size, 40 * size]))
}

pub fn any_stack(edit rng: random.Rng, wall: Wall) -> Stack {
  (length, height) = (wall.along().size(), wall.up().size())
  (width, depth) = (9 + rng.below(length / 2 + 1), 9 + rng.below(length / 4 + 1))
  (x, y) = (rng.below(length + 2 * width) - width - width / 2, any_distance(edit rng, width))
  slant = rng.below(2) * rng.below(depth)
  corners = [(x, y), (x + width, y + slant), (x + width, y + slant + depth), (x, y + depth)]
  bare = stack_beside(wall, corners, 1 + rng.below(3 * height))
  Stack { ..bare, power: any_power(edit rng) }
}

// It has a height of its own, and may reach behind the wall.
fn any_rectangle(edit rng: random.Rng, wall: Wall) -> Rectangle {
  (length, height) = (wall.along().size(), wall.up().size())
  (x, y) = (rng.below(length + length / 4), any_distance(edit rng, length / 2 + 1))
  width = 3 + rng.below(one_of(edit rng, [length, length / 16 + 1]))
  right = place(wall, x - width, y + rng.below(length) - length / 2)
  Rectangle {
    line: Segment { left: place(wall, x, y), right },
    heights: span(rng.below(2 * height) - height / 2, 1 + rng.below(height)),
    power: any_power(edit rng),
  }
}

// It's in the wall itself, as nearly as millimeters allow, so any heat from it is mostly rounding.
fn any_window(edit rng: random.Rng, wall: Wall) -> Rectangle {
  x = rng.below(wall.along().size())
  right = place(wall, x + 3 + rng.below(wall.along().size() / 8 + 1), rng.below(2))
  Rectangle {
    line: Segment { left: place(wall, x, rng.below(2)), right },
    heights: any_span(edit rng, wall.up()),
    power: any_power(edit rng),
  }
}
