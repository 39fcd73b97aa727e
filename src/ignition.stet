// Whether what's burning sets one stack alight.
import ./assumptions { bounds_hold }
import ./exposure { is_wall_safe, passes_all }
import ./glare { Glare }
import ./grid { Grid }
import ./plan { Outline, Point }
import ./search { report_resolution }
import ./site { Fire, Rectangle, Stack }

// Some stacks and buildings that burn at once. `outlines` are those of the stacks.
pub type Flames { pub readonly outlines: List<Outline>, pub readonly rectangles: List<Rectangle> }

pub fn Flames.of(fires: [Fire], burning: [Size]) -> Flames {
  // It has all that burns, and nothing else.
  claim any order: List<Size> {
    is_permutation(order, burning)
      and is_permutation(result.rectangles, order.flat_map(i => fires[i].rectangles()))
  }

  claim every i in burning {
    if fires[i] is :stack(stack) {
      any outline in result.outlines { identical(outline, stack.outline) }
    }
  }

  claim every outline in result.outlines {
    any i in burning {
      fires[i] is :stack(stack) and identical(outline, stack.outline)
    }
  }

  Flames {
    outlines: burning.filter_map(i => if fires[i] is :stack(stack) { stack.outline } else { none }),
    rectangles: in_heat_order(fires, burning).map(each => each.glow),
  }
}

// A rectangle of one of the stacks and buildings. `index` is its place among its owner's.
pub data Owned { owner: Size, index: Size, glow: Rectangle }

fn owned_by(fires: [Fire], owner: Size) -> List<Owned> {
  claim identical(result.map(each => each.glow), fires[owner].rectangles())
  claim every each in result { each.owner == owner and each.is_among(fires) }

  rectangles = fires[owner].rectangles()
  List.filled_by(rectangles.size, i => Owned { owner, index: i, glow: rectangles[i] })
}

spec fn Owned.is_among(self, fires: [Fire]) -> Bool {
  fires.get(@owner) is some(fire)
    and if fire.rectangles() returns rectangles {
      any glow in rectangles { identical(glow, @glow) }
    }
}

// Heats are rounded as they're added, so their order matters. This one doesn't depend on the
// file's, has the weakest first for rule 3's sake, and is the same whatever else burns. So a fire
// never casts less on a point than a part of it does, even in the last bit.
fn in_heat_order(fires: [Fire], burning: [Size]) -> List<Owned> {
  claim any order: List<Size> {
    is_permutation(order, burning)
      and is_permutation(result.map(each => each.glow), order.flat_map(i => fires[i].rectangles()))
  }

  claim every each in result { burning.has(each.owner) and each.is_among(fires) }

  by_name = burning.sorted_by(i => fires[i].name())
  var owned = List<Owned>()
  for n, owner in by_name {
    invariant identical(
      owned.map(each => each.glow),
      by_name[..n].flat_map(i => fires[i].rectangles()),
    )

    owned.extend(owned_by(fires, owner))
  }

  spec unsorted = owned
  ordered = owned.sorted_by(each => each.glow.power)
  proof permutation_map(ordered, unsorted, each => each.glow)
  ordered
}

// What the walls are judged against, in the order in which the heats are added. A fire that doesn't
// spread keeps its own order.
pub fn whole_fire(fires: [Fire], burning: [Size]) -> List<Owned> {
  claim if burning is [only] {
    identical(result.map(each => each.glow), fires[only].rectangles())
  } else {
    identical(result, in_heat_order(fires, burning))
  }

  claim every each in result { burning.has(each.owner) and each.is_among(fires) }

  if burning is [only] { owned_by(fires, only) } else { in_heat_order(fires, burning) }
}

// A stack, with the sample points on the sides of any goods that it has, and its own flames.
pub type Fuel {
  pub readonly stack: Stack,
  pub readonly faces: List<Grid>,
  pub readonly flames: Flames,
  pub readonly spacing: Int,
}

pub spec fn Fuel.is_of(self, stack: Stack, spacing: Int) -> Bool {
  opaque
  identical(@stack, stack)
    and @spacing == spacing
    and identical(@flames.outlines, [stack.outline])
    and stack.rectangles() returns _
    and identical(@flames.rectangles, stack.rectangles())
    and stack.faces() returns _
    and @faces.size == stack.faces().size
    and every i, face in stack.faces() { @faces[i].samples(face, spacing) }
}

pub fn Fuel.new(stack: Stack, spacing: Int) -> Fuel {
  claim result.is_of(stack, spacing) and identical(result.stack, stack)

  Fuel {
    stack,
    faces: stack.faces().map(face => Grid(face, spacing)),
    flames: Flames { outlines: [stack.outline], rectangles: stack.rectangles() },
    spacing,
  }
}

pub fn Fuel.moved(self, offset: Point) -> Fuel {
  claim result.is_of(@stack.moved(offset), @spacing)
  claim identical(result.stack, @stack.moved(offset))

  Fuel(@stack.moved(offset), @spacing)
}

spec fn is_touching(one: Outline, other: Outline) -> Bool {
  if one.touches(other) returns does_touch { does_touch }
}

// It has goods, and touches a burning stack or has a point that's too hot, if the bounds hold.
pub spec fn Fuel.is_lit_by(self, flames: Flames) -> Bool {
  opaque
  @stack.goods is not none
    and ((any other in flames.outlines { is_touching(@stack.outline, other) })
      or not every face in @faces {
        bounds_hold(face, flames.rectangles) and is_wall_safe(face, flames.rectangles)
      })
}

// It has no goods, or else it touches no burning stack and passes at every point.
pub spec fn Fuel.is_spared_by(self, flames: Flames) -> Bool {
  @stack.goods is none
    or ((every other in flames.outlines { not is_touching(@stack.outline, other) })
      and passes_all(@faces, flames.rectangles))
}

pub fn Fuel.catches(self, flames: Flames) -> Bool {
  claim if result { @is_lit_by(flames) } else { @is_spared_by(flames) }

  if @stack.goods is none { return false }

  flames.outlines.any(other => @stack.outline.touches(other))
    or not exposure.passes(@faces, flames.rectangles)
}

pub spec fn Fuel.is_unlit_with(self, other: Fuel) -> Bool {
  @is_spared_by(other.flames) and other.is_spared_by(@flames)
}

// Whether neither of the two would light the other.
pub fn Fuel.is_safe_beside(self, other: Fuel) -> Bool {
  claim if result { @is_unlit_with(other) }

  not @catches(other.flames) and not other.catches(@flames)
}

// Whether some flames light a stack by themselves, or else the most heat that they add to it.
pub type Threat = lights | adds(F32)

pub fn Fuel.threat_from(self, flames: Flames) -> Threat {
  claim if result is :lights { @is_lit_by(flames) }

  if @catches(flames) { return :lights }

  ceilings = @faces.map(face => {
    ceiling = Glare(face, flames.rectangles).ceiling()
    if ceiling < report_resolution {
      ceiling
    } else {
      min(ceiling, exposure.peak(face, flames.rectangles) + report_resolution)
    }
  })

  :adds(ceilings.max() else 0.0)
}

// The stacks that a moved one mustn't light, and the fires that mustn't light it.
pub data Neighbors { stacks: List<read Fuel> = [], fires: List<Flames> = [] }

pub spec fn Neighbors.are_safe_with(self, moved: Fuel) -> Bool {
  (every other in @stacks { other.is_spared_by(moved.flames) })
    and every flames in @fires { moved.is_spared_by(flames) }
}

pub fn Neighbors.allow(self, moved: Fuel) -> Bool {
  claim if result { @are_safe_with(moved) }

  not @stacks.any(other => other.catches(moved.flames))
    and not @fires.any(flames => moved.catches(flames))
}

// Whether they'd refuse a stack with this outline, whatever the heat.
pub fn Neighbors.touch(self, outline: Outline) -> Bool {
  @stacks.any(other => outline.touches(other.stack.outline))
    or @fires.any(flames => flames.outlines.any(other => outline.touches(other)))
}
