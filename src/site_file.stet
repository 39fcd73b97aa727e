// Reads a site from JSON, in meters, and refuses one that doesn't make sense.
import json { Json }
import scan
import ./contact
import ./grid
import ./plan { Outline, Point, Segment, point }
import ./site {
  Barrier, Building, Goods, Material, Part, Rectangle, Site, Span, Stack, Wall, centimeter,
  max_coordinate,
}

// This keeps a slip in `spacing` from using up all the time and memory.
const max_points = 200_000_000

const longest_wall = 10_000_000

const max_meters = F64(max_coordinate / 1000)

type Coordinate = F64 where -max_meters <= it <= max_meters, "must be within 10,000 km of 0"
type Position = [Coordinate; 2]
type Level = F64 where -10_000.0 <= it <= 10_000.0, "must be within 10 km of 0"
type Length = F64 where 0.001 <= it <= 10_000.0, "must be from 0.001 to 10,000 m"
type Distance = F64 where 0.0 <= it <= 10_000.0, "must be from 0 to 10,000 m"
type Heat = F64 where 0.01 <= it <= 1000.0, "must be from 0.01 to 1,000 kW/m²"
type Name = Text where is_name(it), "must be one line that isn't blank"

type Rounding = F64
  where is_rounding(it), "must be a whole number of centimeters, from 0.01 to 10 m"

fn is_name(text: Str) -> Bool {
  not text.is_blank() and not text.chars.any(c => c < ' ' or c.is_unsafe_to_print())
}

// It's judged once it's read to the millimeter.
fn is_rounding(meters: F64) -> Bool {
  checked_millimeters(meters) is some(length)
    and centimeter <= length <= 10_000
    and length % centimeter == 0
}

table Compass | toward: Point {
  north       | Point { x: 0, y: 1 }
  northeast   | Point { x: 1, y: 1 }
  east        | Point { x: 1, y: 0 }
  southeast   | Point { x: 1, y: -1 }
  south       | Point { x: 0, y: -1 }
  southwest   | Point { x: -1, y: -1 }
  west        | Point { x: -1, y: 0 }
  northwest   | Point { x: -1, y: 1 }
}

data SiteEntry is Json {
  materials: Map<Name, Heat>,
  walls: List<WallEntry>,
  stacks: List<StackEntry> = [],
  buildings: List<BuildingEntry> = [],
  fences: List<FenceEntry> = [],
  aisle: Distance = 2.0,
  spacing: Length = 0.1,
  max_move: Distance = 100.0,
  round_to: Rounding = 0.01,
}

data WallEntry {
  name: Name,
  left: Position,
  right: Position,
  facing: Compass,
  base: Level = 0.0,
  height: Length,
  material: Name,
  parts: List<PartEntry> = [],
}

data PartEntry {
  name: Name,
  along: Distance,
  sill: Distance,
  width: Length,
  height: Length,
  material: Name,
}

data StackEntry {
  name: Name,
  corners: List<Position>,
  base: Level = 0.0,
  flame_height: Length,
  power: Heat,
  material: Name?,
  height: Length?,
}

data BuildingEntry { name: Name, rectangles: List<RectangleEntry> }

data RectangleEntry {
  left: Position,
  right: Position,
  facing: Compass,
  base: Level = 0.0,
  height: Length,
  power: Heat,
}

data FenceEntry { name: Name, posts: List<Position> }

pub data Mistake { message: Text }

fn mistake(place: Str, problem: Str) -> Mistake { Mistake { message: "{place}: {problem}" } }

// There's something to survey, and no wall is inside a stack, where it would seem to get no heat.
spec fn can_be_surveyed(whole: Site) -> Bool {
  not whole.walls.is_empty()
    and whole.stacks.size + whole.buildings.size > 0
    and every stack in whole.stacks {
      every wall in whole.walls { stack.outline.misses(wall.line, point(0, 0)) }
    }
}

spec fn is_at_most_10_km(line: Segment) -> Bool {
  (east, north) = (line.right.x - line.left.x, line.right.y - line.left.y)
  east * east + north * north <= 10_000_000 * 10_000_000
}

pub fn parse(source: Str) -> Site fails Mistake {
  claim if succeeds { can_be_surveyed(result) }
  claim if succeeds {
    10 <= result.round_to <= 10_000 and result.round_to % 10 == 0
  }

  claim if succeeds {
    every wall in result.walls { is_at_most_10_km(wall.line) }
  }

  entry = json.decode_strict<SiteEntry>(source) catch e { fail json_mistake(source, e) }
  walls = entry.walls.map(wall => read_wall(wall, entry.materials))
  var found = Site {
    walls,
    stacks: entry.stacks.map(stack => read_stack(stack, entry.materials)),
    buildings: entry.buildings.map(building => read_building(building, walls)),
    fences: entry.fences.flat_map(read_fence),
    aisle: millimeters(entry.aisle),
    spacing: millimeters(entry.spacing),
    max_move: millimeters(entry.max_move),
    round_to: millimeters(entry.round_to),
  }

  barriers = found.barrier_lines()
  found.stacks = found.stacks.map(stack => contact.out_of_barriers(stack, walls, barriers))
  check_whole(found)
  found
}

const not_allowed = "isn't allowed here"

// The library words an unknown field for a log: it begins with the name's line, and often leaves
// the name itself out. That's only in the path, just as the file spells it.
fn json_mistake(source: Str, e: json.Error) -> Mistake {
  reason = "{e.reason}"
  if reason.cut_text(not_allowed) is (start, some(hint)) {
    field = json.unquote("\"{e.path}\"") else e.path
    return mistake(start.cut(':').0, "{json.quote(field)}: {not_allowed}{hint}")
  }

  offset = e.offset else return Mistake { message: "{e}" }
  mistake("line {scan.position(source, offset).line}", "{e}")
}

fn check_whole(whole: Site) {
  claim if succeeds { can_be_surveyed(whole) }

  fires = whole.stacks.map(stack => stack.name) + whole.buildings.map(building => building.name)
  if whole.walls.is_empty() { fail mistake("walls", "there has to be at least one") }
  if fires.is_empty() {
    fail mistake("stacks and buildings", "there has to be at least one")
  }

  check_names("walls", whole.walls.map(wall => wall.name))
  check_names("stacks and buildings", fires)

  // The points of a wall that are inside a stack see only the backs of its sides, and would pass.
  lines = whole.barrier_lines()
  for stack in whole.stacks {
    if lines.any(line => stack.outline.runs_into(line, point(0, 0))) {
      fail overlap_mistake(stack, whole.barriers())
    }
  }

  sampled = whole.walls + whole.stacks.flat_map(stack => stack.faces())
  if sampled.sum(wall => grid.point_count(wall, whole.spacing)) > max_points {
    fail mistake("spacing", "it gives over {max_points.with_commas()} points, so make it wider")
  }
}

// It blames what the stack is too far into. If nothing is, the stack is wedged.
fn overlap_mistake(stack: Stack, barriers: [Barrier]) -> Mistake {
  hit = barriers.filter(barrier => stack.outline.runs_into(barrier.line, point(0, 0)))
  blamed = hit.first_where(barrier => contact.is_too_deep(stack.outline, barrier.line)) else hit[0]
  mistake("stack \"{stack.name}\"", "it overlaps \"{blamed.name}\", which it may only touch")
}

fn check_names(place: Str, names: [Text]) {
  var seen = Set<Text>()
  for name in names {
    if seen.has(name) { fail mistake(place, "two are named \"{name}\"") }
    seen.add(name)
  }
}

fn read_wall(entry: WallEntry, materials: Map<Name, Heat>) -> Wall {
  claim if succeeds { is_at_most_10_km(result.line) }

  place = "wall \"{entry.name}\""
  line = read_line(place, entry.left, entry.right, entry.facing)
  if line.direction().dot(line.direction()) > longest_wall * longest_wall {
    fail mistake(place, "it's over 10 km long")
  }

  var wall = Wall {
    name: entry.name,
    line,
    heights: span(entry.base, entry.height),
    material: find_material(place, entry.material, materials),
    parts: entry.parts.map(part => Part {
      name: part.name,
      along: span(part.along, part.width),
      up: span(part.sill, part.height),
      material: find_material("{place}, part \"{part.name}\"", part.material, materials),
    }),
  }

  check_names("the parts of {place}", wall.parts.map(part => part.name))
  (along, up) = (wall.along(), wall.up())
  for edit part in wall.parts {
    if part.along.low < along.high < part.along.high <= along.high + contact.tolerance {
      part.along.high = along.high
    }

    if not along.contains(part.along) or not up.contains(part.up) {
      fail mistake("{place}, part \"{part.name}\"", "it reaches past the edge of the wall")
    }
  }

  wall
}

fn find_material(place: Str, name: Name, materials: Map<Name, Heat>) -> Material {
  limit = materials.get(name) else fail mistake(place, "\"{name}\" isn't one of the materials")
  Material { name, limit }
}

fn read_stack(entry: StackEntry, materials: Map<Name, Heat>) -> Stack {
  place = "stack \"{entry.name}\""
  outline = Outline.of(entry.corners.map(read_point))
    else fail mistake(place, "its corners have to go once around a convex shape")

  heights = span(entry.base, entry.flame_height)
  goods = read_goods(place, entry, materials)
  Stack { name: entry.name, outline, heights, power: entry.power, goods }
}

fn read_goods(place: Str, entry: StackEntry, materials: Map<Name, Heat>) -> Goods? {
  if entry.material is none and entry.height is none { return none }

  (some(material), some(height)) =
    (entry.material, entry.height) else fail mistake(place, "it needs both a material and a height")
  if millimeters(height) > millimeters(entry.flame_height) {
    fail mistake(place, "it's higher than its flames")
  }

  Goods { material: find_material(place, material, materials), height: millimeters(height) }
}

fn read_building(entry: BuildingEntry, walls: [Wall]) -> Building {
  place = "building \"{entry.name}\""
  if entry.rectangles.is_empty() { fail mistake(place, "it has no rectangles") }
  var rectangles = List<Rectangle>()
  for i, each in entry.rectangles {
    entered = read_line("{place}, rectangle {i + 1}", each.left, each.right, each.facing)
    line = contact.out_of_walls(entered, walls)
    rectangles.push(Rectangle { line, heights: span(each.base, each.height), power: each.power })
  }

  Building { name: entry.name, rectangles }
}

fn read_fence(entry: FenceEntry) -> List<Barrier> {
  var posts = entry.posts.map(read_point)
  posts.dedup()
  if posts.size < 2 {
    fail mistake("fence \"{entry.name}\"", "it needs posts at two places or more")
  }

  List.filled_by(posts.size - 1, i => {
    Barrier { name: entry.name, line: Segment { left: posts[i], right: posts[i + 1] } }
  })
}

// The ends alone say which way it faces. But swapping them is an easy slip that would turn a hot
// wall into one that receives nothing, so the surveyor says it twice, and the two have to agree.
fn read_line(place: Str, left: Position, right: Position, facing: Compass) -> Segment {
  if read_point(left) == read_point(right) { fail mistake(place, "its ends are at the same place") }
  line = Segment { left: read_point(left), right: read_point(right) }
  if agreement(line, facing) < 0.7 {  // That's just over 45 degrees.
    actual = Compass.all.max_by(each => agreement(line, each)) else panic("there are directions")
    fail mistake(
      place,
      "its ends make it face {actual.name}, not {facing.name} (left and right are as seen by "
        + "someone who stands in front of it)",
    )
  }

  line
}

// The cosine of the angle between the line's front and the direction.
fn agreement(line: Segment, facing: Compass) -> F64 {
  F64(line.normal().dot(facing.toward)) / (line.length() * facing.toward.length())
}

fn read_point(at: Position) -> Point { point(millimeters(at[0]), millimeters(at[1])) }

fn span(start: F64, size: Length) -> Span {
  Span { low: millimeters(start), high: millimeters(start) + millimeters(size) }
}

fn millimeters(meters: F64) -> Int {
  checked_millimeters(meters) else panic("every length in the file has a range")
}

fn checked_millimeters(meters: F64) -> Int? { (meters * 1000.0).round().to_int() }
