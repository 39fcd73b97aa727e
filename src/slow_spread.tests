// The plain way to follow a fire: in each round, map the heat on every side of every stack.
import random
import ./full_maps
import ./grid { Grid }
import ./plan { Outline, Segment, point }
import ./samples { glass, glow, segment, span, wall, with_goods }
import ./scenes { one_of }
import ./site { Building, Fire, Site, Stack, Wall }

// Five stacks, which may touch or overlap, between a wall and a shed.
pub fn any_yard(seed: u64) -> Site {
  var rng = random.new(seed)
  shed = Building {
    name: "shed",
    rectangles: [
      glow(segment(3000, -7000, 1000, -7000), span(0, 2000)),
      glow(segment(6000, -7000, 4000 + rng.below(1900), -7000), span(500, 1000)),
    ],
  }

  Site {
    walls: [
      wall(segment(0, 0, 8000, 0), 2000, glass),
      wall(segment(9000, -1000, 9500, -5000), 1000, glass),
    ],
    stacks: List.filled_by(5, i => any_stack(edit rng, "stack {i}")),
    buildings: [shed],
    aisle: one_of(edit rng, [0, 300]),
    spacing: 1000,
    max_move: 3000,
  }
}

fn any_stack(edit rng: random.Rng, name: Str) -> Stack {
  (x, y, lean) = (500 * rng.below(13), -2000 - 500 * rng.below(10), rng.below(2) * rng.below(300))
  corners = [(0, 0), (1000, lean), (1000, 1000), (lean, 1000)].map(at => point(x + at.0, y + at.1))
  bare = Stack {
    name,
    outline: Outline.of(corners) else panic("it's convex"),
    heights: span(rng.below(2) * 300, 1000 + rng.below(1500)),
    power: one_of(edit rng, [40.0, 100.0, 100.0]),
  }

  if rng.below(5) == 0 { return bare }
  with_goods(bare, one_of(edit rng, [8.0, 12.6, 20.0, 30.0, 500.0]), 500 + rng.below(501))
}

fn share_ground(one: Outline, other: Outline) -> Bool {
  one.sides().any(a => other.sides().any(b => a.gap_to(b).distance == 0.0))
    or one.sides().all(side => side.side(other.corners[0]) <= 0)
    or other.sides().all(side => side.side(one.corners[0]) <= 0)
}

pub fn catches(target: Stack, burning: [Fire], spacing: Int) -> Bool {
  goods = target.goods else return false
  if burning.any(fire => fire is :stack(other) and share_ground(target.outline, other.outline)) {
    return true
  }

  rectangles = burning.flat_map(fire => fire.rectangles())
  target.outline.sides().any(side => {
    face = Wall { ..wall(side, 1, goods.material), heights: span(target.heights.low, goods.height) }
    F64(full_maps.peak(Grid(face, spacing), rectangles)) > goods.material.limit
  })
}

// The fire's start, and then what catches in each round.
pub fn rounds(start: Fire, stacks: [Stack], spacing: Int) -> List<List<Fire>> {
  var found: List<List<Fire>> = [[start]]
  loop {
    burning = found.flat_map(round => round)
    caught = stacks.filter(stack => {
      not burning.any(fire => fire.name() == stack.name) and catches(stack, burning, spacing)
    })

    if caught.is_empty() { return found }
    found.push(caught.map(stack => Fire.stack(stack)))
  }
}

pub fn burning(start: Fire, stacks: [Stack], spacing: Int) -> List<Fire> {
  rounds(start, stacks, spacing).flat_map(round => round)
}
