// Short ways to write a site file, so that a test shows only what it's about. Lengths are in
// meters.
import json { Json }

pub type Position = (F64, F64)

pub const materials = Map.of_pairs<Text, F64>([
  ("glass", 10.0),
  ("timber", 12.6),
  ("panel", 15.0),
  ("foam-cored panel", 15.0),
  ("brick", 50.0),
  ("steel", 120.0),
  ("concrete", 200.0),
])

// A field that's none is left out of the file.
pub data Site is Json {
  materials: Map<Text, F64> = materials,
  walls: List<Wall> = [front()],
  stacks: List<Stack> = [],
  buildings: List<Building> = [],
  fences: List<Fence> = [],
  spacing: F64 = 1.0,
  max_move: F64? = none,
  round_to: F64? = none,
}

pub fn Site.file(self) -> Text { json.encode(self) }

pub fn materials_with(name: Str, limit: F64) -> Map<Text, F64> {
  var changed = materials
  changed[name] = limit
  changed
}

pub data Wall {
  name: Text,
  left: Position,
  right: Position,
  facing: Text,
  height: F64,
  material: Text,
  base: F64? = none,
  parts: List<Part> = [],
}

pub fn wall(
  name: Str,
  left: Position,
  right: Position,
  facing: Str,
  height: F64 = 6.0,
  material: Str = "panel",
) -> Wall {
  Wall { name, left, right, facing, height, material }
}

// It runs east from [0, 0], and faces south.
pub fn front(
  material: Str = "panel",
  length: F64 = 30.0,
  height: F64 = 6.0,
  name: Str = "Front",
) -> Wall {
  wall(name, (0, 0), (length, 0), "south", height, material)
}

pub data Part { name: Text, along: F64, sill: F64, width: F64, height: F64, material: Text }

pub fn Wall.with_window(
  self,
  along: F64,
  sill: F64,
  width: F64,
  height: F64,
  name: Str = "Window",
) -> Wall {
  Wall { ..self, parts: @parts + [Part { name, along, sill, width, height, material: "glass" }] }
}

pub data Stack {
  name: Text,
  corners: List<Position>,
  flame_height: F64,
  power: F64,
  base: F64? = none,
  material: Text? = none,
  height: F64? = none,
}

pub fn box(west: F64, south: F64, east: F64, north: F64) -> List<Position> {
  [(west, south), (east, south), (east, north), (west, north)]
}

// It never catches.
pub fn stack(name: Str, corners: [Position], flames: F64, power: F64 = 100.0) -> Stack {
  Stack { name, corners, flame_height: flames, power }
}

// It has 3 m of timber, which can catch.
pub fn timber(name: Str, corners: [Position], flames: F64, power: F64 = 100.0) -> Stack {
  Stack { ..stack(name, corners, flames, power), material: "timber", height: 3.0 }
}

pub data Building { name: Text, rectangles: List<Rectangle> }
pub data Rectangle { left: Position, right: Position, facing: Text, height: F64, power: F64 }

pub fn building(name: Str, rectangles: [Rectangle]) -> Building { Building { name, rectangles } }

pub fn glow(
  left: Position,
  right: Position,
  facing: Str,
  height: F64 = 4.0,
  power: F64 = 168.0,
) -> Rectangle {
  Rectangle { left, right, facing, height, power }
}

pub data Fence { name: Text, posts: List<Position> }
