import random
import vectors { vec2 }
import ./full_maps
import ./ground { Ground }
import ./plain
import ./plan { Outline, Segment, point }
import ./report { heat_text }
import ./samples { glow, segment, span, stack, wall, window }
import ./site_file
import ./slow_spread { any_yard }
import ./site { Barrier, Building, Stack, Wall }

// An L of walls, with stacks at random in the fenced yard in front of them.
fn random_site(seed: u64) -> Site {
  var rng = random.new(seed)
  windows = List.filled_by(2, _ => window(span(rng.below(9000), 1000), span(rng.below(1500), 500)))
  var stacks = List<Stack>()
  for i in 0..3 {
    (x, y) = (500 + 2500 * i + rng.below(500), -2000 - rng.below(3) * rng.below(1000))
    square = stack(x, y, 2000, 1000 + rng.below(2000))
    stacks.push(Stack { ..square, name: "stack {i}", power: F64(20 + rng.below(80)) })
  }

  depth = 6000 + rng.below(5000)
  posts = [point(0, 0), point(0, -depth), point(10_000, -depth), point(10_000, 0)]
  Site {
    walls: [
      wall(segment(0, 0, 10_000, 0), 2000, parts: windows),
      wall(segment(10_000, 0, 10_000, -6000), 2000, samples.glass),
    ],
    stacks,
    fences: List.filled_by(3, i => {
      Barrier { name: "fence", line: Segment { left: posts[i], right: posts[i + 1] } }
    }),
    aisle: 500,
    spacing: 2000,
    max_move: 4000,
  }
}

fn destinations(found: Survey) -> List<Outline?> {
  found.findings.map(finding => if finding.advice is some(:move(_, to)) { to } else { none })
}

// By the plain version, and without the grid's idea of which point is made of what.
fn expect_safe(heated: Wall, spacing: Int, burning: Stack) {
  grid = Grid(heated, spacing)
  for along in grid.columns {
    for up in grid.rows {
      is_glass = heated.parts.any(part => {
        part.along.low <= along <= part.along.high and part.up.low <= up <= part.up.high
      })

      limit = if is_glass { 10.0 } else { heated.material.limit }
      expect plain.heat(heated, burning.rectangles(), along, up) <= limit + 0.004
    }
  }
}

fn are_squares_apart(a: Outline, b: Outline) -> Bool {
  between = a.corners[0].minus(b.corners[0])
  max(between.x.abs(), between.y.abs()) >= 2000 + 500
}

test "a suggested position is safe, inside the yard and clear of the other stacks" (seed: u64) {
  site = random_site(seed)
  found = Survey.of(site)
  moved = destinations(found)
  for i, before in site.stacks {
    if found.findings[i].is_safe() {
      expect found.findings[i].advice is none
      for each in site.walls { expect_safe(each, site.spacing, before) }
    }

    to = moved[i] else continue
    for each in site.walls {
      expect_safe(each, site.spacing, Stack { ..before, outline: to })
    }

    bottom = site.fences[1].line.left.y
    expect to.corners.all(corner => 0 <= corner.x <= 10_000 and bottom <= corner.y <= 0)
    for j, other in site.stacks {
      if i == j { continue }
      expect are_squares_apart(to, other.outline)
      if moved[j] is some(other_to) { expect are_squares_apart(to, other_to) }
    }
  }
}

test "the generated fenced yards have stacks that stay, that move and that can't" {
  advice = List
    .filled_by(20, seed => Survey.of(random_site(u64(seed))))
    .flat_map(found => found.findings.map(finding => finding.advice))
  expect advice.count(each => each is none) >= 3
  expect advice.count(each => each is some(:move(_, _))) >= 15
  expect advice.count(each => each is some(:no_position(_))) >= 3
}

test "two stacks aren't sent to the same ground" {
  (near, far) = (stack(8000, -4000, 4000, 4000), stack(8000, -5000, 4000, 4000))
  site = Site {
    walls: [wall(segment(0, 0, 20_000, 0), 4000, samples.glass)],
    stacks: [near, Stack { ..far, name: "other" }],
    spacing: 1000,
  }

  [some(first), some(second)] = destinations(Survey.of(site)) else panic("the yard is open")
  expect first.is_clear_of(second, 2000)
}

test "a building gets a separation, but isn't told to move" {
  shed = Building {
    name: "shed",
    rectangles: [glow(segment(6000, -2000, 2000, -2000), span(0, 4000))],
  }

  front = wall(segment(0, 0, 20_000, 0), 4000, samples.glass)
  finding = Survey.of(Site { walls: [front], buildings: [shed], spacing: 1000 }).findings[0]
  expect finding.harms.map(harm => harm.separation.needed) == [:at(6800, point(0, -4800))]
  expect finding.advice is none
}

test "a wall's map has the worst of the fires, and not their sum" {
  site = random_site(7)
  found = Survey.of(site)
  grid = found.grids[0]
  frame = Frame { width: 20, height: 4 }
  expected = full_maps.pixels(grid, site.stacks.map(each => each.rectangles()), frame)
  found.pictures(0, [frame])[0].each_stroke(stroke => {
    expect expected[stroke.y][stroke.x..stroke.x + stroke.size].all(pixel => pixel == stroke.pixel)
  })

  var worst = 0.0
  for along in grid.columns {
    for up in grid.rows {
      for each in site.stacks {
        worst = max(worst, plain.heat(grid.wall, each.rectangles(), along, up))
      }
    }
  }

  expect F64(found.peak(0)).to_fixed(1) == worst.to_fixed(1)
}

const depot: [u8] = embed "../examples/depot.json"

// The end of a warehouse from test/estate.py. Its own windows cast nothing on it but rounding.
const gable = `
  {
    "spacing": 0.05,
    "materials": {"panel": 15, "glass": 10},
    "walls": [
      {"name": "East", "left": [451099.797, 286993.631], "right": [451102.345, 287033.55],
       "facing": "east", "height": 12, "material": "panel", "parts": [
        {"name": "Window", "along": 2, "sill": 1.05, "width": 2, "height": 1.5, "material": "glass"}
      ]}
    ],
    "stacks": [
      {"name": "Pallets", "flame_height": 7.3, "power": 100, "corners": [[451101.05, 286997.559],
       [451101.368, 287002.549], [451105.36, 287002.294], [451105.042, 286997.304]]}
    ],
    "buildings": [
      {"name": "Warehouse", "rectangles": [
        {"left": [451099.924, 286995.627], "right": [451100.052, 286997.623], "facing": "east",
         "base": 1.05, "height": 1.5, "power": 168},
        {"left": [451101.155, 287014.908], "right": [451101.282, 287016.904], "facing": "east",
         "base": 1.05, "height": 1.5, "power": 168}
      ]}
    ]
  }
  `

test "real sites have the findings and the pictures that full maps give" {
  set_time_limit(120s)
  site = site_file.parse(each(depot.utf8() else "", gable))
  expect_full_maps(Survey.of(site), Frame { width: 220, height: 70 })
}

fn expect_full_maps(found: Survey, frame: Frame) {
  for i, grid in found.grids {
    for finding in found.findings {
      expect (finding.harm_to(i).map(harm => copy harm.weaknesses) else [])
        == full_maps.weaknesses(grid, finding.rectangles)
      expect heat_text(finding.peaks[i]) == heat_text(full_maps.peak(grid, finding.rectangles))
    }

    expected = full_maps.pixels(grid, found.findings.map(finding => finding.rectangles), frame)
    found.pictures(i, [frame])[0].each_stroke(stroke => {
      expect expected[stroke.y][stroke.x..stroke.x + stroke.size].all(
        pixel => pixel == stroke.pixel
      )
    })
  }
}

// The lean-to's ends are on the wall, until they're rounded to millimeters.
const lean_to = `
  {
    "materials": {"glass": 10},
    "walls": [{"name": "Front", "left": [0, 0], "right": [21, 7], "facing": "south", "height": 4,
               "material": "glass"}],
    "buildings": [{"name": "Lean-to", "rectangles": [
      {"left": [11, 3.6666667], "right": [5, 1.6666667], "facing": "north", "height": 3,
       "power": 100}
    ]}]
  }
  `

test "a building that's built against a slanted wall casts its full power on it" {
  found = Survey.of(site_file.parse(lean_to))
  expect heat_text(found.peak(0)) == "up to 100.0 kW/m²" and not found.is_safe()
}

type Degrees = Int where 0 <= it < 360
type Overhang = Int where 0 <= it <= 60

// The two share 3 m, and at each end either of them may go on a long way.
test "at any angle, a rectangle that's against a wall heats all that it covers" (
  seed: u64,
  degrees: Degrees,
  overhangs: (Overhang, Overhang),
) {
  var rng = random.new(seed)
  start = vec2(451_000.0 * rng.float(), rng.float())
  ground = Ground { start, angle: F64(degrees).to_radians(), is_exact: true }
  (before, after) = (rng.below(2) * overhangs.0, rng.below(2) * overhangs.1)
  source = lean_to
    .replace(
      `"left": [0, 0], "right": [21, 7], "facing": "south"`,
      ground.ends((F64(-before), 0.0), (F64(3 + after), 0.0)),
    )
    .replace(
      `"left": [11, 3.6666667], "right": [5, 1.6666667], "facing": "north"`,
      ground.ends((F64(3 + overhangs.1 - after), 0.0), (F64(before - overhangs.0), 0.0)),
    )

  site = site_file.parse(source)
  for along in 100..3000 by 200 {
    heat = plain.heat(site.walls[0], site.buildings[0].rectangles, 1000 * before + along, 1500)
    expect heat.is_near(100.0, 0.1)
  }

  expect not Survey.of(site).is_safe()
}

test "a wall's findings and its map are those of all that ends up burning" (seed: u64) {
  site = any_yard(seed)
  found = Survey.of(site)
  for finding in found.findings {
    burning = slow_spread.burning(finding.fire, site.stacks, site.spacing)
    expected = burning.flat_map(fire => fire.rectangles())
    expect finding.rectangles.size == expected.size
    expect expected.all(each => finding.rectangles.has(each))
  }

  expect_full_maps(found, Frame { width: 12, height: 4 })
}
