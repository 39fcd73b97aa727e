// What a surveyor describes: the walls, and the fires that could heat them. Lengths are whole
// millimeters, and heat is in kW/m².
import ./plan { Outline, Point, Segment }

// How far from 0 a site file's positions may be. Those of a national grid or of UTM fit.
pub const max_coordinate = 10_000_000_000

// Every move is in whole centimeters, so rounding one to this changes nothing.
pub const centimeter = 10

// The lengths from `low` to `high`, including both.
pub data Span { low: Int, high: Int } where low < high

pub fn Span.size(self) -> Int { @high - @low }
pub fn Span.has(self, length: Int) -> Bool { @low <= length <= @high }
pub fn Span.contains(self, other: Span) -> Bool { @low <= other.low and other.high <= @high }

// `limit` is the most heat that it tolerates.
pub data Material { name: Text, limit: F64 } where 0.01 <= limit <= 1000.0

// A window, a door or a panel. It's measured from its wall's left end and from its wall's base.
pub data Part { name: Text, along: Span, up: Span, material: Material }

// `heights` are measured from the site's ground level, like those of the fires.
pub data Wall { name: Text, line: Segment, heights: Span, material: Material, parts: List<Part> }

// The wall's face, in the measures of its parts. A fraction of a millimeter at its end is left off.
pub fn Wall.along(self) -> Span {
  Span { low: 0, high: @line.length().to_int() else panic("a wall's length is finite") }
}

pub fn Wall.up(self) -> Span { Span { low: 0, high: @heights.size() } }

// An upright rectangle that glows from its front, with an emissive power of `power`.
pub data Rectangle { line: Segment, heights: Span, power: F64 }

pub fn Rectangle.moved(self, offset: Point) -> Rectangle {
  Rectangle { ..self, line: @line.moved(offset) }
}

pub fn all_moved(rectangles: [Rectangle], offset: Point) -> List<Rectangle> {
  claim result.size == rectangles.size
  claim every i, glow in rectangles {
    result[i].line.left.is_at(glow.line.left, offset)
      and result[i].line.right.is_at(glow.line.right, offset)
      and result[i].heights == glow.heights
      and identical(result[i].power, glow.power)
  }

  rectangles.map(glow => glow.moved(offset))
}

pub data Building { name: Text, rectangles: List<Rectangle> }

// What a stack is made of, and how far that reaches above its base.
pub data Goods { material: Material, height: Int } where height > 0

// `heights` reach from the stack's base to the top of its flames. Without goods, it never catches.
pub data Stack { name: Text, outline: Outline, heights: Span, power: F64, goods: Goods? = none }

// The sides of its goods, as walls that face outward.
pub fn Stack.faces(self) -> List<Wall> {
  claim result.size == if @goods is none { 0 } else { @outline.corners.size }
  claim every i, face in result {
    @goods is some(goods)
      and face.line == @outline.sides()[i]
      and face.heights.low == @heights.low
      and face.heights.high == @heights.low + goods.height
      and identical(face.material, goods.material)
      and face.parts.is_empty()
  }

  goods = @goods else return []
  heights = Span { low: @heights.low, high: @heights.low + goods.height }
  @outline.sides().map(line => {
    Wall { name: @name, line, heights, material: goods.material, parts: [] }
  })
}

// Each side of a burning stack is a glowing rectangle.
pub fn Stack.rectangles(self) -> List<Rectangle> {
  claim result.size == @outline.corners.size
  claim every i, glow in result {
    glow.line == @outline.sides()[i] and glow.heights == @heights and identical(glow.power, @power)
  }

  @outline.sides().map(line => Rectangle { line, heights: @heights, power: @power })
}

pub fn Stack.moved(self, offset: Point) -> Stack {
  claim identical(result.outline, @outline.moved(offset))
  claim result.heights == @heights and identical(result.power, @power)
  claim identical(result.goods, @goods)

  Stack { ..self, outline: @outline.moved(offset) }
}

pub type Fire = stack(Stack) | building(Building)

pub fn Fire.name(self) -> Str {
  match self {
    :stack(stack) => stack.name
    :building(building) => building.name
  }
}

// Heats are added in F32, and each addition can be off by 6e-8 of the total so far. Up to this many
// stay within 0.001% in any order. Up to 400 do if the weakest come first.
const most_in_any_order = 150

// They're in the order in which their heats are added.
pub fn Fire.rectangles(self) -> List<Rectangle> {
  claim if self is :stack(stack) { identical(result, stack.rectangles()) }
  claim if self is :building(building) {
    is_permutation(result, building.rectangles)
      and (building.rectangles.size > most_in_any_order or identical(result, building.rectangles))
  }

  match self {
    :stack(stack) => stack.rectangles()
    :building(building) if building.rectangles.size > most_in_any_order => {
      building.rectangles.sorted_by(glow => glow.power)
    }
    :building(building) => building.rectangles
  }
}

pub data Site {
  walls: List<Wall>,
  stacks: List<Stack> = [],
  buildings: List<Building> = [],
  fences: List<Barrier> = [],
  aisle: Int = 2000,           // what a moved stack leaves between itself and any other
  spacing: Int = 100,          // the most that neighboring sample points may be apart
  max_move: Int = 100_000,     // how far to look for a position that passes
  round_to: Int = centimeter,  // each leg of a move is rounded up to a multiple of this
}

pub fn Site.fires(self) -> List<Fire> {
  claim result.size == @stacks.size + @buildings.size
  claim every i, stack in @stacks { identical(result[i], :stack(stack)) }
  claim every i, building in @buildings { identical(result[@stacks.size + i], :building(building)) }

  @stacks.map(stack => Fire.stack(stack)) + @buildings.map(building => Fire.building(building))
}

// Something that a stack can't stand across or be moved through.
pub data Barrier { name: Text, line: Segment }

// Every wall, every fence and every rectangle of a building is among the lines.
pub spec fn Site.is_fenced_by(self, lines: [Segment]) -> Bool {
  (every wall in @walls { lines.has(wall.line) })
    and (every fence in @fences { lines.has(fence.line) })
    and every building in @buildings {
      every glow in building.rectangles { lines.has(glow.line) }
    }
}

// The lines of `barriers`, without the cost of their names.
pub fn Site.barrier_lines(self) -> List<Segment> {
  claim @is_fenced_by(result)

  var lines = @walls.map(wall => wall.line)
  for building in @buildings {
    for glow in building.rectangles { lines.push(glow.line) }
  }

  for fence in @fences { lines.push(fence.line) }
  lines
}

pub fn Site.barriers(self) -> List<Barrier> {
  var found = @walls.map(wall => Barrier { name: wall.name, line: wall.line })
  for building in @buildings {
    for glow in building.rectangles { found.push(Barrier { name: building.name, line: glow.line }) }
  }

  found + @fences
}
