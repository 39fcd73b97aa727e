import random
import vectors { Vec2, vec2 }
import ./samples { glass, glow, span }
import ./scenes { any_wall, box, one_of, place, stack_beside }
import ./site { Building, Material, Wall }
import ./svg_shapes { color_at }

// A glass floor and one that passes, in either order, with a stack and a building against them or
// nearly. On the longer walls, a fire is under a pixel across.
fn crowded_wall(seed: u64) -> Site {
  var rng = random.new(seed)
  length = one_of(edit rng, [20_000, 200_000, 2_000_000])
  weak = Wall { ..any_wall(edit rng, length, 2000), material: glass, parts: [] }
  strong = Wall {
    ..weak,
    heights: span(2300, 2000),
    material: Material { name: "stone", limit: 999.0 },
  }

  (gap, depth) = (3 + rng.below(2) * rng.below(300), one_of(edit rng, [30, 500, 4000]))
  (from, to) = one_of(edit rng, [(0, length), (length - 3000, length)])
  lean_to = glow(Segment { left: place(weak, to, 1), right: place(weak, from, 1) }, span(0, 2000))
  Site {
    walls: if rng.below(2) == 0 { [weak, strong] } else { [strong, weak] },
    stacks: [stack_beside(weak, box(1000, gap, 4000, depth), 2000)],
    buildings: [Building { name: "lean-to", rectangles: [lean_to] }],
    spacing: 2000,
    max_move: 6000,
  }
}

fn Frame.along(self, line: Segment, share: F64) -> Vec2<F64> {
  vec2(@x(line.left), @y(line.left)) * (1.0 - share) + vec2(@x(line.right), @y(line.right)) * share
}

test "a vulnerable wall is red from end to end, and the fires against it show" (seed: u64) {
  site = crowded_wall(seed)
  (found, line) = (Survey.of(site), site.walls[0].line)
  var drawn = svg_shapes.parse(shapes(site, found, 880, 480).xml())
  frame = fit(landmarks(site, found), 880.0, 480.0)
  outward = vec2(F64(line.normal().x), -F64(line.normal().y)) / line.length()
  for i in 0..20 {
    on_wall = frame.along(line, (F64(i) + 0.5) / 20.0)
    expect [-1.5, 0.0, 1.5].all(out => color_at(drawn, on_wall + outward * out) == unsafe_color)
  }

  // The thin line to a suggested position starts at the very point that's looked at below.
  drawn.retain(shape => shape.attributes.get("stroke-width") != "1")
  for fire in site.fires() {
    middles = fire.rectangles().map(each => frame.along(each.line, 0.5))
    middle = vec2(middles.sum(at => at.x), middles.sum(at => at.y)) / F64(middles.size)
    across = List.filled_by(11, i => color_at(drawn, middle + outward * F64(i - 5)))
    expect color_at(drawn, middle) == fire_color or across.count(color => color == fire_color) >= 3
  }
}
