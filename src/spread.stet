// Follows a fire from stack to stack. Stacks and buildings go by their indexes among the site's
// fires, where the stacks come first.
part spread_rules

import parallel
import ./ignition { Flames, Fuel, Neighbors, Threat, whole_fire }
import ./site { Fire, Rectangle, Site }

// Covers the rounding of a sum of heats.
const margin = 1.01

// `burning` is all that ends up burning, including the start. Each list is in the file's order.
pub data Spread { rounds: List<List<Size>>, burning: List<Size> }

// The stack with this index has goods. It has a threat from each stack and building.
data Target { stack: Size, limit: F64, threats: List<Threat> }

// `fuels` has each of the stacks.
pub type Yard {
  pub readonly fires: List<Fire>,
  pub readonly fuels: List<Fuel>,
  targets: List<Target>,
}
  claim @fuels.size <= @fires.size
  claim every target in @targets {
    target.stack < @fuels.size and target.is_true_of(@fuels[target.stack], @fires)
  }
  claim every i, fuel in @fuels {
    fuel.stack.goods is none or any target in @targets { target.stack == i }
  }

pub fn Yard.of(site: Site) -> Yard {
  claim result.is_of(site)

  (fires, fuels) = (site.fires(), parallel.map(site.stacks, stack => Fuel(stack, site.spacing)))
  var targets = List<Target>()
  if site.stacks.all(stack => stack.goods is none) { return Yard { fires, fuels, targets } }

  sources = List.filled_by(fires.size, i => Flames.of(fires, [i]))
  for stack, fuel in fuels {
    goods = fuel.stack.goods else continue
    threats = parallel.map(sources, flames => fuel.threat_from(flames))
    targets.push(Target { stack, limit: goods.material.limit, threats })
  }

  Yard { fires, fuels, targets }
}

pub fn Yard.spreads(self) -> List<Spread> {
  claim result.size == @fires.size
  claim every start, spread in result { @is_true_spread(spread, start) }

  parallel.filled_by(@fires.size, i => @spread(i, none))
}

// The place of the `absent` stack is empty. The threats only say which stacks are worth trying, and
// the fire doesn't end until all of the rest have been tried too.
fn Yard.spread(self, start: Size, absent: Size?) -> Spread {
  claim lists_its_rounds(result.burning, start, result.rounds)
  claim @are_lit_in_turn(start, result.rounds)
  claim @spreads_no_farther(result.burning, absent)
  claim result.burning.has(start) and every i in result.burning { i == start or i != absent }

  var rounds = List<List<Size>>(), burning: List<Size> = [start], unlit = List<read Target>()
  for n, target in @targets {
    invariant every done in @targets[..n] {
      done.stack == start or done.stack == absent or any each in unlit { each.stack == done.stack }
    }

    if target.stack != start and target.stack != absent { unlit.push(target) }
  }

  while not unlit.is_empty() {
    invariant lists_its_rounds(burning, start, rounds) and @are_lit_in_turn(start, rounds)
    invariant burning.has(start) and every i in burning { i == start or i != absent }
    invariant every target in unlit { target.stack != absent and @has_target(target) }
    invariant every i, fuel in @fuels {
      fuel.stack.goods is none
        or i == absent
        or burning.has(i)
        or any target in unlit { target.stack == i }
    }

    var caught = @caught_among(unlit.filter(target => target.may_catch(burning)), burning)
    if caught.is_empty() { caught = @caught_among(unlit, burning) }
    if caught.is_empty() { break }

    proof one_more_round(self, start, rounds, burning, caught)
    prove every i in caught { i != absent }
    unlit.retain(target => not caught.has(target.stack))
    burning = (burning + caught).sorted()
    rounds.push(caught)
  }

  Spread { rounds, burning }
}

fn Target.may_catch(self, burning: [Size]) -> Bool {
  var total = 0.0
  for i in burning {
    :adds(heat) = @threats[i] else return true
    total += F64(heat)
  }

  total * margin > @limit
}

fn Target.is_lit_by_one(self, burning: [Size]) -> Bool { burning.any(i => @threats[i] is :lights) }

fn Yard.caught_among(self, tried: [read Target], burning: [Size]) -> List<Size> {
  proved require every target in tried { @has_target(target) }
  claim every stack in result {
    @is_lit_by_some(stack, burning) and any target in tried { target.stack == stack }
  }

  claim every target in tried { result.has(target.stack) or @spares(burning, target.stack) }

  if tried.all(target => target.is_lit_by_one(burning)) { return tried.map(target => target.stack) }

  flames = Flames.of(@fires, burning)
  parallel
    .map(tried, target => {
      catches = target.is_lit_by_one(burning) or @fuels[target.stack].catches(flames)
      if catches { target.stack } else { none }
    })
    .filter_map(stack => stack)
}

// The starts of the fires that aren't a part of another. A fire whose start burns in another is.
pub fn widest_first(spreads: [Spread]) -> List<Size> {
  var found = List<Size>(), is_covered = List.filled(spreads.size, false)
  for start in List.filled_by(spreads.size, i => Size(i)).sorted_by(i => -spreads[i].burning.size) {
    if is_covered[start] { continue }
    for i in spreads[start].burning { is_covered[i] = true }
    found.push(start)
  }

  found
}

// What the walls are judged against.
pub fn Yard.rectangles(self, burning: [Size]) -> List<Rectangle> {
  claim identical(result, whole_fire(@fires, burning).map(each => each.glow))
  claim if burning is [only] {
    identical(result, @fires[only].rectangles())
  } else {
    if Flames.of(@fires, burning) returns flames { identical(result, flames.rectangles) }
  }

  whole_fire(@fires, burning).map(each => each.glow)
}

// What a stack has to allow for when it's moved: the others where they stand, and those that have
// been `sent` somewhere, which burn alone there.
pub fn Yard.neighbors(self, moving: Size, sent: [Fuel]) -> Neighbors {
  claim every moved: Fuel {
    if identical(moved.stack.goods, @fuels[moving].stack.goods) and result.are_safe_with(moved) {
      @is_isolated(moving, moved) and every other in sent { moved.is_unlit_with(other) }
    }
  }

  Neighbors {
    stacks: @other_goods(moving, sent),
    fires: if @fuels[moving].stack.goods is none { [] } else { @other_flames(moving, sent) },
  }
}

fn Yard.other_goods(self, moving: Size, sent: [Fuel]) -> List<read Fuel> {
  claim every i, other in @fuels { i == moving or is_listed_if_flammable(other, result) }
  claim every other in sent { is_listed_if_flammable(other, result) }

  var found = List<read Fuel>()
  for target in @targets {
    if target.stack != moving { found.push(@fuels[target.stack]) }
  }

  for other in sent {
    if other.stack.goods is not none { found.push(other) }
  }

  found
}

fn Yard.other_flames(self, moving: Size, sent: [Fuel]) -> List<Flames> {
  claim every start in 0..@fires.size {
    start == moving or any flames in result { @is_fire_without(flames, start, moving) }
  }

  claim every other in sent {
    any flames in result { identical(flames, other.flames) }
  }

  @fires_without(moving).map(burning => Flames.of(@fires, burning))
    + sent.map(other => other.flames)
}

// What burns in each fire, once a stack has gone. A fire whose start burns in another is only a
// part of that one, and is left out.
fn Yard.fires_without(self, absent: Size) -> List<List<Size>> {
  claim every burning in result { @is_whole_without(burning, absent) }
  claim every start in 0..@fires.size {
    start == absent or any burning in result { burning.has(start) }
  }

  var found = List<List<Size>>(), is_covered = List.filled(@fires.size, false)
  for start in 0..@fires.size {
    invariant is_covered.size == @fires.size and every i in 0..@fires.size {
      if is_covered[i] or (i < start and i != absent) {
        any done in found { done.has(i) }
      }
    }

    if start == absent or is_covered[start] { continue }
    burning = @spread(start, absent).burning
    found.push(burning)
    for i in burning { is_covered[i] = true }
  }

  found
}
