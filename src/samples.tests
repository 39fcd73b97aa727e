// Short ways to describe walls and fires in tests. Lengths are in millimeters.
import ./plan { Outline, Point, Segment, point }
import ./site { Goods, Material, Part, Rectangle, Span, Stack, Wall }

pub const brick = Material { name: "brick", limit: 30.0 }
pub const glass = Material { name: "glass", limit: 10.0 }

pub fn span(low: Int, size: Int) -> Span { Span { low, high: low + size } }

pub fn segment(left_x: Int, left_y: Int, right_x: Int, right_y: Int) -> Segment {
  Segment { left: point(left_x, left_y), right: point(right_x, right_y) }
}

pub fn wall(line: Segment, height: Int, material: Material = brick, parts: [Part] = []) -> Wall {
  Wall { name: "wall", line, heights: span(0, height), material, parts }
}

pub fn window(along: Span, up: Span) -> Part { Part { name: "window", along, up, material: glass } }

pub fn glow(line: Segment, heights: Span) -> Rectangle { Rectangle { line, heights, power: 100.0 } }

// A square stack whose south-west corner is at x and y.
pub fn stack(x: Int, y: Int, size: Int, flame_height: Int) -> Stack {
  corners = [point(x, y), point(x + size, y), point(x + size, y + size), point(x, y + size)]
  outline = Outline.of(corners) else panic("a square is convex")
  Stack { name: "stack", outline, heights: span(0, flame_height), power: 100.0 }
}

pub fn with_goods(bare: Stack, limit: F64, height: Int) -> Stack {
  Stack { ..bare, goods: Goods { material: Material { name: "goods", limit }, height } }
}

// The move that goes this far in a direction, in whole centimeters.
pub fn offset_toward(direction: Point, distance: Int) -> Point {
  scale = F64(distance) / direction.length()
  point(to_centimeter(F64(direction.x) * scale), to_centimeter(F64(direction.y) * scale))
}

fn to_centimeter(length: F64) -> Int {
  10 * ((length / 10.0).round().to_int() else panic("a direction has a length"))
}

// Counts out each leg of a move in whole units, until it's covered.
pub fn in_round_figures(offset: Point, unit: Int) -> Point {
  var rounded = point(0, 0)
  while rounded.x.abs() < offset.x.abs() {
    rounded.x += if offset.x < 0 { -unit } else { unit }
  }

  while rounded.y.abs() < offset.y.abs() {
    rounded.y += if offset.y < 0 { -unit } else { unit }
  }

  rounded
}

// Values of `round_to`, from under a step of the search to over a whole batch of steps.
pub const roundings = [30, 250, 500, 1000, 2000, 10_000]
