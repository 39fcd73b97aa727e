// Whether what's burning sets one stack alight.
import ./exposure
import ./glare { Glare }
import ./grid { Grid }
import ./plan { Outline, Point }
import ./search { slight }
import ./site { Fire, Rectangle, Stack }

// Some stacks and buildings that burn at once. `outlines` are those of the stacks.
pub type Flames { pub readonly outlines: List<Outline>, pub readonly rectangles: List<Rectangle> }

// Heats are rounded as they're added, so their order matters. This one doesn't depend on the
// file's, has the weakest first for rule 3's sake, and is the same whatever else burns. So a fire
// never casts less on a point than a part of it does, even in the last bit.
pub fn Flames.of(fires: [Fire], burning: [Size]) -> Flames {
  var outlines = List<Outline>(), rectangles = List<Rectangle>()
  for i in burning.sorted_by(each => fires[each].name()) {
    if fires[i] is :stack(stack) { outlines.push(stack.outline) }
    rectangles.append(fires[i].rectangles())
  }

  Flames { outlines, rectangles: rectangles.sorted_by(glow => glow.power) }
}

// A stack, with the sample points on the sides of any goods that it has, and its own flames.
pub type Fuel {
  pub readonly stack: Stack,
  pub readonly faces: List<Grid>,
  pub readonly flames: Flames,
  spacing: Int,
}

pub fn Fuel.new(stack: Stack, spacing: Int) -> Fuel {
  Fuel {
    stack,
    faces: stack.faces().map(face => Grid(face, spacing)),
    flames: Flames { outlines: [stack.outline], rectangles: stack.rectangles() },
    spacing,
  }
}

pub fn Fuel.moved(self, offset: Point) -> Fuel { Fuel(@stack.moved(offset), @spacing) }

pub fn Fuel.catches(self, flames: Flames) -> Bool {
  if @stack.goods is none { return false }

  flames.outlines.any(other => @stack.outline.touches(other))
    or not exposure.passes(@faces, flames.rectangles)
}

// Whether some flames light a stack by themselves, or else the most heat that they add to it.
pub type Threat = lights | adds(F32)

pub fn Fuel.threat_from(self, flames: Flames) -> Threat {
  if @catches(flames) { return :lights }

  ceilings = @faces.map(face => {
    ceiling = Glare(face, flames.rectangles).ceiling()
    if ceiling < slight {
      ceiling
    } else {
      min(ceiling, exposure.peak(face, flames.rectangles) + slight)
    }
  })

  :adds(ceilings.max() else 0.0)
}

// The stacks that a moved one mustn't light, and the fires that mustn't light it.
pub data Neighbors { stacks: List<read Fuel> = [], fires: List<Flames> = [] }

pub fn Neighbors.allow(self, moved: Fuel) -> Bool {
  not @stacks.any(other => other.catches(moved.flames))
    and not @fires.any(flames => moved.catches(flames))
}

// Whether they'd refuse a stack with this outline, whatever the heat.
pub fn Neighbors.touch(self, outline: Outline) -> Bool {
  @stacks.any(other => outline.touches(other.stack.outline))
    or @fires.any(flames => flames.outlines.any(other => outline.touches(other)))
}

// Whether neither of the two would light the other.
pub fn Fuel.spares(self, other: Fuel) -> Bool {
  not @catches(other.flames) and not other.catches(@flames)
}
