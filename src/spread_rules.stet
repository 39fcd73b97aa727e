// What the claims in spread.stet mean.
part of spread

pub spec fn Yard.is_of(self, site: Site) -> Bool {
  site.fires() returns _
    and identical(@fires, site.fires())
    and @fuels.size == site.stacks.size
    and every i, stack in site.stacks {
      identical(@fuels[i].stack, stack) and @fuels[i].is_of(stack, site.spacing)
    }
}

spec fn lights(fires: [Fire], burning: [Size], fuel: Fuel) -> Bool {
  Flames.of(fires, burning) returns _ and fuel.is_lit_by(Flames.of(fires, burning))
}

spec fn spares(fires: [Fire], burning: [Size], fuel: Fuel) -> Bool {
  if Flames.of(fires, burning) returns flames { fuel.is_spared_by(flames) }
}

spec fn Target.is_true_of(self, fuel: Fuel, fires: [Fire]) -> Bool {
  @threats.size == fires.size and every i, threat in @threats {
    if threat is :lights { lights(fires, [i], fuel) }
  }
}

spec fn Yard.has_target(self, target: Target) -> Bool {
  target.stack < @fuels.size and target.is_true_of(@fuels[target.stack], @fires)
}

spec fn Yard.spares(self, burning: [Size], stack: Int) -> Bool {
  @fuels.get(stack) is some(fuel) and spares(@fires, burning, fuel)
}

// All that's burning lights the stack, or else one of them does by itself.
spec fn Yard.is_lit_by_some(self, stack: Int, burning: [Size]) -> Bool {
  @fuels.get(stack) is some(fuel)
    and (lights(@fires, burning, fuel) or any i in burning { lights(@fires, [i], fuel) })
}

// What's burning is the start, and the stacks that the rounds name.
spec fn lists_its_rounds(burning: [Size], start: Size, rounds: [List<Size>]) -> Bool {
  every i: Size {
    burning.has(i) == (i == start or any round in rounds { round.has(i) })
  }
}

// Each stack that's named is lit by what was burning before its round.
spec fn Yard.are_lit_in_turn(self, start: Size, rounds: [List<Size>]) -> Bool {
  last = rounds.last() else return true
  earlier = rounds[..rounds.size - 1]
  @are_lit_in_turn(start, earlier) and any burning: List<Size> {
    lists_its_rounds(burning, start, earlier)
      and every stack in last { @is_lit_by_some(stack, burning) }
  }
}

proof fn one_more_round(
  yard: Yard,
  start: Size,
  rounds: [List<Size>],
  burning: List<Size>,
  caught: List<Size>,
) {
  require yard.are_lit_in_turn(start, rounds), lists_its_rounds(burning, start, rounds)
  require every stack in caught { yard.is_lit_by_some(stack, burning) }
  claim yard.are_lit_in_turn(start, rounds + [caught])
}

// No other stack would catch from all that's burning, apart from one that has gone.
spec fn Yard.spreads_no_farther(self, burning: [Size], absent: Size?) -> Bool {
  every i in 0..@fuels.size { i == absent or burning.has(i) or @spares(burning, i) }
}

// Every stack that would catch is named, and no other is.
pub spec fn Yard.is_true_spread(self, spread: Spread, start: Size) -> Bool {
  opaque
  lists_its_rounds(spread.burning, start, spread.rounds)
    and @are_lit_in_turn(start, spread.rounds)
    and @spreads_no_farther(spread.burning, none)
}

spec fn Yard.is_whole_without(self, burning: [Size], absent: Size) -> Bool {
  opaque
  not burning.has(absent) and @spreads_no_farther(burning, absent)
}

spec fn is_listed_if_flammable(fuel: Fuel, listed: [read Fuel]) -> Bool {
  fuel.stack.goods is none or any each in listed { identical(each, fuel) }
}

// They're those of a fire that the start burns in, which has spread as far as it can without the
// absent stack.
spec fn Yard.is_fire_without(self, flames: Flames, start: Int, absent: Size) -> Bool {
  any burning: List<Size> {
    burning.has(start)
      and @is_whole_without(burning, absent)
      and Flames.of(@fires, burning) returns _
      and identical(flames, Flames.of(@fires, burning))
  }
}

// The moved stack lights no other where that stands. And each other stack and building burns in a
// fire that has spread as far as it can without this stack, and that doesn't light it.
pub spec fn Yard.is_isolated(self, moving: Size, moved: Fuel) -> Bool {
  opaque
  (every i, other in @fuels { i == moving or other.is_spared_by(moved.flames) })
    and (moved.stack.goods is none or every start in 0..@fires.size {
      start == moving or any flames: Flames {
        @is_fire_without(flames, start, moving) and moved.is_spared_by(flames)
      }
    })
}
