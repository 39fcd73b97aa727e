import ./heat { heat_map }
import ./plain
import ./samples { glow, segment, span, stack, with_goods }
import ./site { Building }
import ./slow_spread { any_yard }

fn is_lit(target: Stack, fires: [Fire]) -> Bool {
  Fuel(target, 500).catches(Flames.of(fires, List.filled_by(fires.size, i => i)))
}

// Its flames are 4 m square, and cast 55.4 kW/m² on a point that's 2 m in front of their middle.
const skip = Fire.stack(stack(0, 0, 4000, 4000))

test "a stack catches just if a point of its goods is over their limit" {
  beside = stack(6000, 0, 4000, 4000)
  expect is_lit(with_goods(beside, 55.4, 2000), [skip])
  expect not is_lit(with_goods(beside, 55.5, 2000), [skip])
  expect not is_lit(with_goods(beside, 55.4, 1500), [skip])
  expect not is_lit(beside, [skip])
}

test "the heats of a stack and a building are added up" {
  shed = Fire.building(Building {
    name: "shed",
    rectangles: [glow(segment(4000, 4000, 4000, 8000), span(0, 4000))],
  })

  target = with_goods(stack(6000, 2000, 4000, 4000), 60.0, 2000)
  expect plain.heat(target.faces()[3], skip.rectangles() + shed.rectangles(), 2000, 2000) > 60.0
  expect is_lit(target, [skip, shed]) and not is_lit(target, [skip]) and not is_lit(target, [shed])
}

test "a stack with goods catches from one that it touches, whatever the heat and the heights" {
  (x, y, size) = each((4000, 0, 4000), (4000, 4000, 10), (3000, 1000, 4000), (1000, 1000, 500))
  touching = Stack { ..stack(x, y, size, 1000), heights: span(90_000, 1000) }
  expect is_lit(with_goods(touching, 1000.0, 1000), [skip])
  expect not is_lit(touching, [skip])
  expect not is_lit(with_goods(stack(4001, y, size, 1000), 1000.0, 1000), [skip])
}

test "the rectangles are added up in one order, with the weakest first" {
  fires = List.filled_by(4, i => {
    power = if i == 2 { 50.0 } else { 100.0 }
    Fire.stack(Stack { ..stack(5000 * i, 0, 4000, 4000), name: "stack {i}", power })
  })

  expected = [2, 0, 1, 3].flat_map(i => fires[i].rectangles())
  expect Flames.of(fires, [3, 1, 2, 0]).rectangles == expected
  expect Flames.of(fires.reversed(), [0, 1, 2, 3]).rectangles == expected
}

// The moves and the maps leave out a fire that's a part of another, so they rely on this.
test "a part of a fire never casts more than the whole, even in the last bit" (
  seed: u64,
  kept: u8,
) {
  site = any_yard(seed)
  whole = List.filled_by(site.fires().size, i => Size(i))
  part = whole.filter(i => (kept >> i) & 1 != 0)
  for wall in site.walls + site.stacks.flat_map(each => each.faces()) {
    maps = [part, whole].map(burning => {
      heat_map(Grid(wall, 500), Flames.of(site.fires(), burning).rectangles)
    })

    for i, value in maps[0].values { expect value <= maps[1].values[i] }
  }
}
