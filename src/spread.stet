// Follows a fire from stack to stack. Stacks and buildings go by their indexes among the site's
// fires, where the stacks come first.
import parallel
import ./ignition { Flames, Fuel, Neighbors }
import ./site { Fire, Rectangle, Site }

// `fuels` has each of the stacks, and `flammable` the indexes of those that have goods.
pub type Yard {
  pub readonly fires: List<Fire>,
  pub readonly fuels: List<Fuel>,
  flammable: List<Size>,
}

pub fn Yard.of(site: Site) -> Yard {
  var flammable = List<Size>()
  for i, stack in site.stacks {
    if stack.goods is not none { flammable.push(i) }
  }

  fuels = site.stacks.map(stack => Fuel(stack, site.spacing))
  Yard { fires: site.fires(), fuels, flammable }
}

// `burning` is all that ends up burning, including the start. Each list is in the file's order.
pub data Spread { rounds: List<List<Size>>, burning: List<Size> }

pub fn Yard.spreads(self) -> List<Spread> { parallel.filled_by(@fires.size, i => @spread(i, none)) }

// The place of the `absent` stack is empty.
fn Yard.spread(self, start: Size, absent: Size?) -> Spread {
  var rounds = List<List<Size>>(), burning: List<Size> = [start]
  while not @flammable.is_empty() {
    flames = Flames.of(@fires, burning)
    caught =
      @flammable.filter(i => i != absent and not burning.has(i) and @fuels[i].catches(flames))
    if caught.is_empty() { break }
    burning.extend(caught)
    rounds.push(caught)
  }

  Spread { rounds, burning: burning.sorted() }
}

// The starts of the fires that aren't a part of another. A fire whose start burns in another is.
pub fn widest_first(spreads: [Spread]) -> List<Size> {
  var found = List<Size>(), is_covered = List.filled(spreads.size, false)
  for start in List.filled_by(spreads.size, i => Size(i)).sorted_by(i => -spreads[i].burning.size) {
    if is_covered[start] { continue }
    for i in spreads[start].burning { is_covered[i] = true }
    found.push(start)
  }

  found
}

// What the walls are judged against. A fire that doesn't spread keeps its own order.
pub fn Yard.rectangles(self, burning: [Size]) -> List<Rectangle> {
  if burning is [only] { return @fires[only].rectangles() }

  Flames.of(@fires, burning).rectangles
}

// What a stack has to allow for when it's moved: the others where they stand, and those that have
// been `sent` somewhere, which burn alone there.
pub fn Yard.neighbors(self, moving: Size, sent: [Fuel]) -> Neighbors {
  var found = Neighbors {}
  for i in @flammable {
    if i != moving { found.stacks.push(@fuels[i]) }
  }

  for other in sent {
    if other.stack.goods is not none { found.stacks.push(other) }
  }

  if @fuels[moving].stack.goods is not none {
    found.fires = @fires_without(moving).map(burning => Flames.of(@fires, burning))
    for other in sent { found.fires.push(other.flames) }
  }

  found
}

// What burns in each fire, once a stack has gone. A fire whose start burns in another is only a
// part of that one, and is left out.
fn Yard.fires_without(self, absent: Size) -> List<List<Size>> {
  var found = List<List<Size>>(), is_covered = List.filled(@fires.size, false)
  for start in 0..@fires.size {
    if start == absent or is_covered[start] { continue }
    burning = @spread(start, absent).burning
    for i in burning { is_covered[i] = true }
    found.push(burning)
  }

  found
}
