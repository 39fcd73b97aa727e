// Follows a fire from stack to stack. Stacks and buildings go by their indexes among the site's
// fires, where the stacks come first.
import parallel
import ./ignition { Flames, Fuel }
import ./site { Fire, Rectangle, Site }

// `fuels` are the stacks that have goods, with their indexes.
pub type Yard { pub readonly fires: List<Fire>, fuels: List<(Size, Fuel)> }

pub fn Yard.of(site: Site) -> Yard {
  var fuels = List<(Size, Fuel)>()
  for i, stack in site.stacks {
    if stack.goods is not none { fuels.push((i, Fuel(stack, site.spacing))) }
  }

  Yard { fires: site.fires(), fuels }
}

// `burning` is all that ends up burning, including the start. Each list is in the file's order.
pub data Spread { rounds: List<List<Size>>, burning: List<Size> }

pub fn Yard.spreads(self) -> List<Spread> { parallel.filled_by(@fires.size, i => @spread(i)) }

fn Yard.spread(self, start: Size) -> Spread {
  var rounds = List<List<Size>>(), burning: List<Size> = [start]
  while not @fuels.is_empty() {
    flames = Flames.of(@fires, burning)
    caught = @fuels.filter_map(((i, fuel)) => {
      if not burning.has(i) and fuel.catches(flames) { i } else { none }
    })

    if caught.is_empty() { break }
    burning.extend(caught)
    rounds.push(caught)
  }

  Spread { rounds, burning: burning.sorted() }
}

// What the walls are judged against. A fire that doesn't spread keeps its own order.
pub fn Yard.rectangles(self, burning: [Size]) -> List<Rectangle> {
  if burning is [only] { return @fires[only].rectangles() }

  Flames.of(@fires, burning).rectangles
}
