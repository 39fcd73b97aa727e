// Follows a fire from stack to stack. Stacks and buildings go by their indexes among the site's
// fires, where the stacks come first.
import parallel
import ./ignition { Flames, Fuel, Neighbors, Threat }
import ./site { Fire, Rectangle, Site }

// Covers the rounding of a sum of heats.
const margin = 1.01

// `burning` is all that ends up burning, including the start. Each list is in the file's order.
pub data Spread { rounds: List<List<Size>>, burning: List<Size> }

// The stack with this index has goods. It has a threat from each stack and building.
data Target { stack: Size, limit: F64, threats: List<Threat> }

// `fuels` has each of the stacks.
pub type Yard {
  pub readonly fires: List<Fire>,
  pub readonly fuels: List<Fuel>,
  targets: List<Target>,
}

pub fn Yard.of(site: Site) -> Yard {
  (fires, fuels) = (site.fires(), site.stacks.map(stack => Fuel(stack, site.spacing)))
  var targets = List<Target>()
  if site.stacks.all(stack => stack.goods is none) { return Yard { fires, fuels, targets } }

  sources = List.filled_by(fires.size, i => Flames.of(fires, [i]))
  for stack, fuel in fuels {
    goods = fuel.stack.goods else continue
    threats = parallel.map(sources, flames => fuel.threat_from(flames))
    targets.push(Target { stack, limit: goods.material.limit, threats })
  }

  Yard { fires, fuels, targets }
}

pub fn Yard.spreads(self) -> List<Spread> { parallel.filled_by(@fires.size, i => @spread(i, none)) }

// The place of the `absent` stack is empty. The threats only say which stacks are worth trying, and
// the fire doesn't end until all of the rest have been tried too.
fn Yard.spread(self, start: Size, absent: Size?) -> Spread {
  var rounds = List<List<Size>>(), burning: List<Size> = [start], unlit = List<read Target>()
  for target in @targets {
    if target.stack != start and target.stack != absent { unlit.push(target) }
  }

  while not unlit.is_empty() {
    var caught = @caught_among(unlit.filter(target => target.may_catch(burning)), burning)
    if caught.is_empty() { caught = @caught_among(unlit, burning) }
    if caught.is_empty() { break }

    unlit.retain(target => not caught.has(target.stack))
    burning.extend(caught)
    rounds.push(caught)
  }

  Spread { rounds, burning: burning.sorted() }
}

fn Target.may_catch(self, burning: [Size]) -> Bool {
  var total = 0.0
  for i in burning {
    :adds(heat) = @threats[i] else return true
    total += F64(heat)
  }

  total * margin > @limit
}

fn Target.is_lit_by_one(self, burning: [Size]) -> Bool { burning.any(i => @threats[i] is :lights) }

fn Yard.caught_among(self, tried: [read Target], burning: [Size]) -> List<Size> {
  if tried.all(target => target.is_lit_by_one(burning)) { return tried.map(target => target.stack) }

  flames = Flames.of(@fires, burning)
  parallel
    .map(tried, target => {
      catches = target.is_lit_by_one(burning) or @fuels[target.stack].catches(flames)
      if catches { target.stack } else { none }
    })
    .filter_map(stack => stack)
}

// The starts of the fires that aren't a part of another. A fire whose start burns in another is.
pub fn widest_first(spreads: [Spread]) -> List<Size> {
  var found = List<Size>(), is_covered = List.filled(spreads.size, false)
  for start in List.filled_by(spreads.size, i => Size(i)).sorted_by(i => -spreads[i].burning.size) {
    if is_covered[start] { continue }
    for i in spreads[start].burning { is_covered[i] = true }
    found.push(start)
  }

  found
}

// What the walls are judged against. A fire that doesn't spread keeps its own order.
pub fn Yard.rectangles(self, burning: [Size]) -> List<Rectangle> {
  if burning is [only] { return @fires[only].rectangles() }

  Flames.of(@fires, burning).rectangles
}

// What a stack has to allow for when it's moved: the others where they stand, and those that have
// been `sent` somewhere, which burn alone there.
pub fn Yard.neighbors(self, moving: Size, sent: [Fuel]) -> Neighbors {
  var found = Neighbors {}
  for target in @targets {
    if target.stack != moving { found.stacks.push(@fuels[target.stack]) }
  }

  for other in sent {
    if other.stack.goods is not none { found.stacks.push(other) }
  }

  if @fuels[moving].stack.goods is not none {
    found.fires = @fires_without(moving).map(burning => Flames.of(@fires, burning))
    for other in sent { found.fires.push(other.flames) }
  }

  found
}

// What burns in each fire, once a stack has gone. A fire whose start burns in another is only a
// part of that one, and is left out.
fn Yard.fires_without(self, absent: Size) -> List<List<Size>> {
  var found = List<List<Size>>(), is_covered = List.filled(@fires.size, false)
  for start in 0..@fires.size {
    if start == absent or is_covered[start] { continue }
    burning = @spread(start, absent).burning
    for i in burning { is_covered[i] = true }
    found.push(burning)
  }

  found
}
