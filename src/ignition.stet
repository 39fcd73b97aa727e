// Whether what's burning sets one stack alight.
import ./exposure
import ./grid { Grid }
import ./plan { Outline }
import ./site { Fire, Rectangle, Stack }

// Some stacks and buildings that burn at once. `outlines` are those of the stacks.
pub type Flames { pub readonly outlines: List<Outline>, pub readonly rectangles: List<Rectangle> }

// Heats are rounded as they're added, so their order matters. This one doesn't depend on the
// file's, has the weakest first for rule 3's sake, and is the same whatever else burns. So a fire
// never casts less on a point than a part of it does, even in the last bit.
pub fn Flames.of(fires: [Fire], burning: [Size]) -> Flames {
  var outlines = List<Outline>(), rectangles = List<Rectangle>()
  for i in burning.sorted_by(each => fires[each].name()) {
    if fires[i] is :stack(stack) { outlines.push(stack.outline) }
    rectangles.append(fires[i].rectangles())
  }

  Flames { outlines, rectangles: rectangles.sorted_by(glow => glow.power) }
}

// A stack, with the sample points on the sides of any goods that it has.
pub type Fuel { pub readonly stack: Stack, pub readonly faces: List<Grid> }

pub fn Fuel.new(stack: Stack, spacing: Int) -> Fuel {
  Fuel { stack, faces: stack.faces().map(face => Grid(face, spacing)) }
}

pub fn Fuel.catches(self, flames: Flames) -> Bool {
  if @stack.goods is none { return false }

  flames.outlines.any(other => @stack.outline.touches(other))
    or not exposure.passes(@faces, flames.rectangles)
}
