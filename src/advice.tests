// The moves of all of a site's stacks together, where fires spread: against a slow model, and rules
// 2, 5, 9 and 10 of NOTES.md.
import math { tau }
import random
import ./full_maps
import ./grid { Grid }
import ./plain
import ./plan { Point, Segment, point }
import ./room { Room }
import ./samples { in_round_figures, offset_toward, roundings, segment, span, window }
import ./scenes { any_wall, box, one_of, outline_beside, place, stack_beside }
import ./site { Building, Fire, Material, Site, Stack }
import ./slow_spread { any_yard, catches }
import ./survey { Finding, Survey }

fn passes(grid: Grid, burning: [Fire]) -> Bool {
  full_maps.passes(grid, burning.flat_map(fire => fire.rectangles()))
}

fn grids_of(site: Site) -> List<Grid> { site.walls.map(wall => Grid(wall, site.spacing)) }

// All that burns in each fire.
fn all_fires(site: Site) -> List<List<Fire>> {
  site.fires().map(start => slow_spread.burning(start, site.stacks, site.spacing))
}

fn burns_in(stack: Stack, burning: [Fire]) -> Bool {
  burning.any(fire => fire.name() == stack.name)
}

fn every_move(walls: [Segment], max_move: Int) -> List<Point> {
  compass = List.filled_by(16, i => {
    bearing = tau * F64(i) / 16.0
    [east, north] = [bearing.sin(), bearing.cos()].map(leg => (leg * 1e9).round().to_int() else 0)
      else panic("there are two")
    point(east, north)
  })

  ways = walls.map(wall => wall.normal())
    + walls.map(wall => wall.right.minus(wall.left))
    + walls.map(wall => wall.left.minus(wall.right))
    + compass
  List
    .filled_by(max_move / 100, i => 100 * (i + 1))
    .flat_map(distance => ways.map(way => offset_toward(way, distance)))
}

type Verdict = stays | stuck | goes(Point)

fn slow_verdicts(site: Site) -> List<Verdict> {
  place_in_turn(site, (_, overheated) => every_move(overheated, site.max_move))
}

// Each stack tries its own move rounded up, and then every other.
fn slow_rounded_verdicts(site: Site) -> List<Verdict> {
  unrounded = slow_verdicts(site)
  place_in_turn(site, (stack, overheated) => {
    :goes(own) = unrounded[stack] else return []
    var tries = every_move(overheated, site.max_move)
    tries.insert(0, own)
    Set.of(tries.map(offset => in_round_figures(offset, site.round_to))).keys()
  })
}

// `tries` gives the moves for the stack with an index, from the walls that it overheats.
fn place_in_turn(site: Site, tries: fn(Size, [Segment]) -> List<Point>) -> List<Verdict> {
  (grids, fires) = (grids_of(site), all_fires(site))
  var verdicts = List<Verdict>(), sent = List<Stack>()
  for i, stack in site.stacks {
    overheated = grids
      .filter(grid => fires.any(burning => burns_in(stack, burning) and not passes(grid, burning)))
      .map(grid => grid.wall.line)
    if overheated.is_empty() {
      verdicts.push(:stays)
    } else if slow_move(site, stack, overheated, sent, tries(i, overheated)) is some(offset) {
      verdicts.push(:goes(offset))
      sent.push(stack.moved(offset))
    } else {
      verdicts.push(:stuck)
    }
  }

  verdicts
}

fn slow_move(
  site: Site,
  stack: Stack,
  overheated: [Segment],
  sent: [Stack],
  tries: [Point],
) -> Point? {
  rest = Site { ..site, stacks: site.stacks.filter(other => other.name != stack.name) }
  (grids, others) = (grids_of(site), rest.stacks + sent)
  var threats = all_fires(rest)
  for other in sent { threats.push([Fire.stack(other)]) }
  room = Room {
    barriers: site.barrier_lines(),
    keep_in_front_of: overheated,
    keep_away_from: [],  // That rule is checked below, by this model's own measure.
    taken: others.map(other => other.outline),
    aisle: site.aisle,
    max_move: site.max_move,
  }

  scorched = overheated_alone(site, stack)
  tries.first_where(offset => {
    moved = stack.moved(offset)
    room.allows(stack.outline, offset)
      and scorched.all(
        line => distance_between(line, stack) - distance_between(line, moved) < 10.000001
      )
      and grids.all(grid => passes(grid, [Fire.stack(moved)]))
      and not others.any(other => catches(other, [Fire.stack(moved)], site.spacing))
      and not threats.any(burning => catches(moved, burning, site.spacing))
  })
}

fn verdicts_of(site: Site) -> List<Verdict> {
  Survey.of(site).findings[..site.stacks.size].map(finding => match finding.advice {
    none => Verdict.stays
    some(:no_position(_)) => :stuck
    some(:move(offset, _)) => :goes(offset)
  })
}

test "the moves are those that trying every one against every fire would give" (seed: u64) {
  set_time_limit(120s)
  site = any_yard(seed)
  expect verdicts_of(site) == slow_verdicts(site)
}

fn any_rounded_yard(seed: u64) -> Site {
  Site { ..any_yard(seed), round_to: roundings[Int(seed % u64(roundings.size))] }
}

test "the moves in round figures are those that trying every one would give" (seed: u64) {
  set_time_limit(120s)
  site = any_rounded_yard(seed)
  expect verdicts_of(site) == slow_rounded_verdicts(site)
}

fn without_advice(site: Site) -> List<Finding> {
  Survey.of(site).findings.map(finding => Finding { ..finding, advice: none })
}

test "rounding changes nothing but the advice" (seed: u64) {
  expect without_advice(any_rounded_yard(seed)) == without_advice(any_yard(seed))
}

// Makes the moves of the stacks that have a bit in `chosen`.
fn after_moves(site: Site, verdicts: [Verdict], chosen: Int) -> Site {
  stacks = List.filled_by(site.stacks.size, i => match verdicts[i] {
    :goes(offset) if (chosen >> i) & 1 != 0 => site.stacks[i].moved(offset)
    else => site.stacks[i]
  })

  Site { ..site, stacks }
}

test "whichever moves are made, a moved stack burns alone and passes every wall" (seed: u64) {
  set_time_limit(120s)
  expect_any_choice_is_safe(Site { ..any_yard(seed), max_move: 8000 })
}

test "whichever rounded moves are made, a moved stack burns alone and passes" (seed: u64) {
  set_time_limit(120s)
  expect_any_choice_is_safe(Site { ..any_rounded_yard(seed), max_move: 8000 })
}

fn expect_any_choice_is_safe(site: Site) {
  (grids, verdicts) = (grids_of(site), verdicts_of(site))
  for chosen in 1..1 << site.stacks.size {
    after = after_moves(site, verdicts, chosen)
    fires = all_fires(after)
    for i, stack in after.stacks {
      if stack == site.stacks[i] { continue }
      expect fires[i].size == 1 and grids.all(grid => passes(grid, fires[i]))
      expect fires.count(burning => burns_in(stack, burning)) == 1
    }
  }
}

test "after every move, only a building that burns alone overheats a wall" (seed: u64) {
  site = Site { ..any_yard(seed), max_move: 30_000 }
  verdicts = verdicts_of(site)
  if verdicts.has(:stuck) { return }

  for burning in all_fires(after_moves(site, verdicts, -1)) {
    expect burning is [:building(_)] or grids_of(site).all(grid => passes(grid, burning))
  }
}

test "the generated yards have stacks that stay, that can't move, and that move for another's fire" {
  findings =
    List.filled_by(30, seed => any_yard(u64(seed))).flat_map(site => Survey.of(site).findings)
  expect findings.count(each => each.fire is :stack(_) and each.advice is none) >= 10
  expect findings.count(each => each.advice is some(:no_position(_))) >= 10
  expect findings.count(each => each.advice is some(:move(_, _)) and each.is_safe()) >= 5

  open = List.filled_by(30, seed => verdicts_of(Site { ..any_yard(u64(seed)), max_move: 30_000 }))
  expect open.count(all => not all.has(:stuck) and all.any(each => each is :goes(_))) >= 10
}

test "the generated yards have moves that are kept once rounded, that are replaced, and that are lost" {
  var kept = 0, replaced = 0, lost = 0
  for seed in 0..60 {
    site = any_rounded_yard(u64(seed))
    rounded = verdicts_of(site)
    for i, verdict in verdicts_of(any_yard(u64(seed))) {
      :goes(own) = verdict else continue
      match rounded[i] {
        :goes(offset) if offset == in_round_figures(own, site.round_to) => kept += 1
        :goes(_) => replaced += 1
        else => lost += 1
      }
    }
  }

  expect kept >= 10 and replaced >= 10 and lost >= 3
}

// A slanted wall's window is above the flames, so it's spared by a stack that's close in.
fn under_a_window(seed: u64) -> Site {
  var rng = random.new(seed)
  (line, concrete) = (
    segment(0, 0, 8000, rng.below(2) * rng.below(900)),
    Material { name: "concrete", limit: 500.0 },
  )
  high = window(span(1000, 6000), span(2200 + rng.below(300), 1000))
  stacks = List.filled_by(2, i => {
    bare = samples.stack(1000 + 3000 * i + rng.below(900), -2200 - rng.below(1500), 2000, 2000)
    named = Stack { ..bare, name: "stack {i}", power: F64(30 + rng.below(90)) }
    if rng.below(2) == 0 { named } else { samples.with_goods(named, 12.6, 1000) }
  })

  Site {
    walls: [samples.wall(line, 4000, concrete, [high])],
    stacks,
    aisle: 0,
    spacing: 1000,
    max_move: 3000,
    round_to: one_of(edit rng, [10, 10, 30, 250, 500]),
  }
}

fn distance_between(line: Segment, stack: Stack) -> F64 {
  var least = F64.infinity()
  for side in stack.outline.sides() {
    to_an_end = min(plain.distance(side, line.left), plain.distance(side, line.right))
    least = min(least, min(to_an_end, plain.distance(line, side.left)))
  }

  least
}

test "no move ends over 1 cm nearer to a wall that the stack overheats by itself" (seed: u64) {
  for site in [under_a_window(seed), any_rounded_yard(seed)] {
    after = after_moves(site, verdicts_of(site), -1)
    for i, stack in site.stacks {
      for line in overheated_alone(site, stack) {
        expect distance_between(line, after.stacks[i]) > distance_between(line, stack) - 10.001
      }
    }
  }
}

test "a stack under a window still gets the first move that's allowed" (seed: u64) {
  site = Site { ..under_a_window(seed), round_to: 10 }
  expect verdicts_of(site) == slow_verdicts(site)
}

fn overheated_alone(site: Site, stack: Stack) -> List<Segment> {
  grids_of(site).filter(grid => not passes(grid, [Fire.stack(stack)])).map(grid => grid.wall.line)
}

// A warehouse at any angle, in an empty yard. Some of its walls have a door that lights a stack.
fn around_a_warehouse(seed: u64) -> Site {
  var rng = random.new(seed)
  (length, depth) = (20_000 + rng.below(20_000), 20_000 + rng.below(20_000))
  front = any_wall(edit rng, length, 2000)
  footprint = outline_beside(front, box(0, 0, length, -depth))
  walls = footprint.sides().map(line => samples.wall(line, 2000, samples.glass))
  var stacks = List<Stack>(), warehouse = Building { name: "warehouse", rectangles: [] }
  for i, wall in walls {
    if i > 0 and rng.below(3) == 0 { continue }
    (along, out) = (7000 + rng.below(4000), 100 + rng.below(1500))
    door = Segment { left: place(wall, along, 0), right: place(wall, along + 2000, 0) }
    warehouse.rectangles.push(samples.glow(door, span(0, 2000)))
    bare = Stack { ..stack_beside(wall, box(along, out, 2000, 2000), 2000), name: "stack {i}" }
    stacks.push(samples.with_goods(bare, 12.6, 1000))
  }

  Site { walls, stacks, buildings: [warehouse], spacing: 1000, max_move: 5000 }
}

// By the textbook formula, a 2 m square of 100 kW/m² casts 9.88 at 3.4 m.
test "in an empty yard, no stack goes farther than its own wall needs" (seed: u64) {
  site = around_a_warehouse(seed)
  for i, verdict in verdicts_of(site) {
    [own] = overheated_alone(site, site.stacks[i]) else panic("the others face away")
    needed = 3400.0 - distance_between(own, site.stacks[i])
    expect verdict is :goes(offset) and offset.length() < needed + 110.0
  }
}
