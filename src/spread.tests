import random
import ./slow_spread { any_yard }

fn names(yard: Yard, indexes: [Size]) -> List<Text> { indexes.map(i => copy yard.fires[i].name()) }

test "each round has just the stacks that full maps say would catch" (seed: u64) {
  site = any_yard(seed)
  yard = Yard.of(site)
  for i, spread in yard.spreads() {
    expected = slow_spread.rounds(yard.fires[i], site.stacks, site.spacing)
      .map(round => round.map(fire => copy fire.name()))
    expect spread.rounds.map(round => names(yard, round)) == expected[1..]
    expect names(yard, spread.burning).sorted() == expected.flat_map(round => round).sorted()
  }
}

test "the generated yards have fires that don't spread, and that take several rounds" {
  spreads = List.filled_by(20, seed => Yard.of(any_yard(u64(seed))).spreads()).flat_map(all => all)
  for count in 0..=2 {
    expect spreads.count(spread => spread.rounds.size == count) >= 10
  }
}

test "the file's order changes neither what catches nor any bit of its heat" (seed: u64) {
  site = any_yard(seed)
  var shuffled = copy site, rng = random.new(seed)
  rng.shuffle(edit shuffled.stacks)
  (one, other) = (Yard.of(site), Yard.of(shuffled))
  others = other.spreads()
  for i, spread in one.spreads() {
    j = other.fires.find_where(fire => fire.name() == one.fires[i].name()) else panic("it's there")
    expect spread.rounds.map(round => names(one, round).sorted())
      == others[j].rounds.map(round => names(other, round).sorted())
    expect one.rectangles(spread.burning) == other.rectangles(others[j].burning)
  }
}
