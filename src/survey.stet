// Sets each fire, with all that it spreads to, against every wall.
part survey_rules

import parallel
import ./assumptions { bounds_hold }
import ./exposure { Weakness, is_near_peak, names_the_unsafe, passes_all, wall_passes, weaknesses }
import ./grid { Grid }
import ./ignition { Fuel }
import ./moves
import ./picture { Frame, Lighting, Picture }
import ./plan { Outline, Point, Segment }
import ./room { Room, comes_no_nearer, goes_no_farther_behind }
import ./separation { Separation, Shift }
import ./site { Fire, Rectangle, Site, centimeter }
import ./spread { Spread, Yard, widest_first }
import ./view { is_all_behind }

// What a fire does to the wall with this index, which is vulnerable to it.
pub data Harm { wall: Size, weaknesses: List<Weakness>, separation: Separation }

pub type Advice = move(offset: Point, to: Outline) | no_position(within: Int)

pub data Finding {
  fire: Fire,  // where it starts
  spread: Spread,
  rectangles: List<Rectangle>,  // of all that ends up burning
  peaks: List<F32>,             // what `exposure.peak` gives for each wall
  harms: List<Harm>,            // in the walls' order
  advice: Advice?,              // only for a stack that burns in any fire that overheats a wall
}

pub fn Finding.is_safe(self) -> Bool { @harms.is_empty() }

pub fn Finding.harm_to(self, wall: Size) -> read Harm? {
  @harms.first_where(harm => harm.wall == wall)
}

pub type Survey {
  pub readonly findings: List<Finding>,
  pub readonly grids: List<Grid>,
  widest: List<Size>,  // the fires that aren't a part of another, and so can show on a map
}
  claim every finding in @findings { finding.has_true_peaks(@grids) }

pub fn Survey.of(site: Site) -> Survey {
  claim result.grids.size == site.walls.size
  claim every i, wall in site.walls { result.grids[i].samples(wall, site.spacing) }

  // Every fire is followed as far as it spreads, and is then judged against every wall.
  spec spreading = Yard.of(site)
  claim result.findings.size == site.fires().size
  claim every i, finding in result.findings {
    identical(finding.fire, site.fires()[i])
      and finding.is_about(spreading, i)
      and finding.judges(spreading.fires, result.grids, site.max_move)
  }

  claim every i, finding in result.findings {
    any walls: List<Size> {
      lists_overheated(walls, result.findings, i)
        and is_good_advice(site, spreading, result.grids, i, walls, finding.advice)
    }
  }

  claim are_kept_apart(result.findings.map(finding => finding.advice), spreading, site.aisle)
  claim every i, finding in result.findings { is_round(site, i, finding.advice, site.round_to) }

  grids = parallel.map(site.walls, wall => Grid(wall, site.spacing))
  yard = Yard.of(site)
  spreads = yard.spreads()
  var findings = assess_all(yard, spreads, grids, site.max_move)
  planner = Planner {
    site,
    yard,
    grids,
    barriers: site.barrier_lines(),
    overheated: overheated_walls(findings),
  }

  advice = planner.advise_in_round_figures()
  for i, each in advice { findings[i].advice = each }

  Survey { findings, grids, widest: widest_first(spreads) }
}

// Fires that end up burning the same stacks are judged only once.
fn assess_all(yard: Yard, spreads: [Spread], grids: [Grid], max_move: Int) -> List<Finding> {
  proved require spreads.size == yard.fires.size
  proved require every i, spread in spreads { yard.is_true_spread(spread, i) }
  claim result.size == spreads.size
  claim every i, finding in result { finding.is_true(yard, i, grids, max_move) }

  var judged = parallel.filled_by(spreads.size, i => {
    if find_twin(spreads, i) is none { assess(yard, i, spreads[i], grids, max_move) } else { none }
  })

  var findings = List<Finding>()
  for i, spread in spreads {
    invariant findings.size == i and every j, finding in findings {
      finding.is_true(yard, j, grids, max_move) and finding.spread == spreads[j]
    }

    invariant judged.size == spreads.size and every j in i..judged.size {
      if judged[j] is some(finding) {
        finding.is_true(yard, j, grids, max_move) and finding.spread == spreads[j]
      }
    }

    findings.push(match find_twin(spreads, i) {
      some(twin) => Finding { ..findings[twin], fire: yard.fires[i], spread }
      none => judged[i].take() else panic("it has no twin, so it was judged")
    })
  }

  findings
}

// An earlier fire that ends up burning just what this one does.
fn find_twin(spreads: [Spread], fire: Size) -> Size? {
  burning = spreads[fire].burning
  burning.first_where(other => other < fire and spreads[other].burning == burning)
}

fn assess(yard: Yard, start: Size, spread: Spread, grids: [Grid], max_move: Int) -> Finding {
  proved require yard.is_true_spread(spread, start)
  claim result.is_true(yard, start, grids, max_move) and result.spread == spread

  rectangles = yard.rectangles(spread.burning)
  walls = parallel.filled_by(grids.size, wall => {
    assess_wall(grids, wall, yard, spread.burning, rectangles, max_move)
  })

  (peaks, harms) = (walls.map(each => each.0), walls.filter_map(each => each.1))
  Finding { fire: yard.fires[start], spread, rectangles, peaks, harms, advice: none }
}

// Returns the wall's peak, and its harm unless it passes.
fn assess_wall(
  grids: [Grid],
  wall: Size,
  yard: Yard,
  burning: [Size],
  rectangles: [Rectangle],
  max_move: Int,
) -> (F32, Harm?) {
  proved require yard.rectangles(burning) returns _, identical(rectangles, yard.rectangles(burning))
  claim is_true_peak(result.0, grids[wall], rectangles)
  claim if result.1 is none { wall_passes(grids[wall], rectangles) }
  claim if result.1 is some(harm) {
    harm.wall == wall and harm.is_true_of(grids[wall], yard.fires, burning, rectangles, max_move)
  }

  grid = grids[wall]
  peak = exposure.peak(grid, rectangles)
  if not exposure.may_exceed(peak, grid.lowest_limit) { return (peak, none) }

  weak = weaknesses(grid, rectangles)
  if weak.is_empty() { return (peak, none) }

  separation = Separation.of(grid, Shift.of(grid, yard.fires, burning), max_move)
  (peak, Harm { wall, weaknesses: weak, separation })
}

// For each stack and building, the walls that any fire that it burns in overheats, in order.
fn overheated_walls(findings: [Finding]) -> List<List<Size>> {
  claim result.size == findings.size
  claim every i, walls in result { lists_overheated(walls, findings, i) }

  var walls = findings.map(_ => List<Size>())
  for n, finding in findings {
    invariant walls.size == findings.size
      and every i, each in walls { lists_overheated(each, findings[..n], i) }

    add_walls(edit walls, finding.spread.burning, finding.harms.map(harm => harm.wall))
  }

  walls.map(each => each.sorted())
}

fn add_walls(edit walls: [List<Size>], burning: [Size], harmed: [Size]) {
  claim every i, each in walls {
    every wall: Size {
      each.has(wall) == ((old walls)[i].has(wall) or (burning.has(i) and harmed.has(wall)))
    }
  }

  for n, fire in burning {
    invariant every i, each in walls {
      every wall: Size {
        each.has(wall) == ((old walls)[i].has(wall) or (burning[..n].has(i) and harmed.has(wall)))
      }
    }

    added = harmed.filter(wall => not walls[fire].has(wall))
    walls[fire].extend(added)
  }
}

// What the moves depend on. `overheated` has the indexes of some walls for each stack and building.
data Planner {
  site: read Site,
  yard: read Yard,
  grids: [Grid],
  barriers: List<Segment>,
  overheated: List<List<Size>>,
  round_to: Int = centimeter,
  unrounded: List<Advice?> = [],  // the advice that's being rounded, if any is
}

// The moves that are rounded are those that the site would get without `round_to`. A search that
// rounded every step from the start would often end at a different one.
fn Planner.advise_in_round_figures(self) -> List<Advice?> {
  proved require @is_whole()
  claim result.size == @overheated.size and every i, each in result { @is_sound(i, each) }
  claim are_kept_apart(result, @yard, @site.aisle)
  claim every i, each in result { is_round(@site, i, each, @site.round_to) }

  unrounded = @advise_all()
  if @site.round_to == @round_to { return unrounded }

  Planner { ..self, round_to: @site.round_to, unrounded }.advise_all()
}

// Promising ground to an earlier stack only takes moves away. So a move that was found without
// those promises is still the shortest, unless it breaks one.
fn Planner.advise_all(self) -> List<Advice?> {
  proved require @is_whole()
  claim result.size == @overheated.size and every i, each in result { @is_sound(i, each) }
  claim are_kept_apart(result, @yard, @site.aisle)
  claim every i, each in result { is_round(@site, i, each, @round_to) }

  var advice = parallel.filled_by(@overheated.size, i => @advise(i, [], 0))
  var promised = List<Fuel>()
  for i in 0..advice.size {
    invariant every j in 0..i {
      if advice[j] is some(:move(offset, to)) {
        any other in promised {
          is_sent(@yard, j, offset, other) and identical(other.stack.outline, to)
        }
      }
    }

    some(:move(offset, _)) = advice[i] else continue
    if not @keeps_away(@yard.fuels[i].moved(offset), promised) {
      // A move is within a centimeter of its step, so this doesn't skip that step.
      advice[i] = @advise(i, promised, offset.length().to_int() else panic("a length is finite"))
    }

    if advice[i] is some(:move(final, _)) { promised.push(@yard.fuels[i].moved(final)) }
  }

  advice
}

fn Planner.keeps_away(self, moved: Fuel, promised: [Fuel]) -> Bool {
  claim if result {
    every other in promised { are_apart(moved, other, @site.aisle) }
  }

  promised.all(other => {
    moved.stack.outline.is_clear_of(other.stack.outline, @site.aisle) and moved.spares(other)
  })
}

// A stack keeps clear of where the others stand, and of where earlier ones were told to go. So the
// owner can follow any of the suggestions, in any order. The stacks come first among the fires.
fn Planner.advise(self, fire: Size, promised: [Fuel], shortest: Int) -> Advice? {
  proved require @is_whole(), fire < @overheated.size
  claim @is_sound(fire, result) and is_round(@site, fire, result, @round_to)
  claim if result is some(:move(offset, _)) {
    every other in promised {
      are_apart(@yard.fuels[fire].moved(offset), other, @site.aisle)
    }
  }

  stack = try @site.stacks.get(fire)
  if @overheated[fire].is_empty() { return none }

  hint: moves.Hint = match @unrounded.get(fire) else none {
    none => :at_least(shortest)
    some(:move(offset, _)) => :unrounded(offset)
    some(:no_position(within)) => return :no_position(within)
  }

  var taken = List<read Outline>()
  for i, other in @site.stacks {
    invariant every j in 0..i {
      j == fire or any each in taken { identical(each, @site.stacks[j].outline) }
    }

    if i != fire { taken.push(other.outline) }
  }

  for other in promised { taken.push(other.stack.outline) }
  room = Room {
    barriers: @barriers,
    overheated: @overheated[fire].map(wall => @site.walls[wall].line),
    overheated_alone: overheated_by(stack.rectangles(), @grids),
    taken,
    aisle: @site.aisle,
    max_move: @site.max_move,
    round_to: @round_to,
  }

  offset = moves.suggest(@yard.fuels[fire], @grids, room, @yard.neighbors(fire, promised), hint)
    else return :no_position(@site.max_move)
  :move(offset, stack.outline.moved(offset))
}

fn overheated_by(rectangles: [Rectangle], grids: [Grid]) -> List<Segment> {
  claim every grid in grids { wall_passes(grid, rectangles) or result.has(grid.wall.line) }

  var lines = List<Segment>()
  for grid in grids {
    if not exposure.passes_one(grid, rectangles) { lines.push(grid.wall.line) }
  }

  lines
}

pub fn Survey.is_safe(self) -> Bool {
  claim result == every finding in @findings { finding.harms.is_empty() }

  @findings.all(finding => finding.is_safe())
}

// The first fire that overheats a wall, of those that the stack with this index burns in.
pub fn Survey.first_harmful_fire(self, stack: Size) -> read Finding? {
  @findings.first_where(finding => not finding.is_safe() and finding.spread.burning.has(stack))
}

// The most that any one fire casts on the wall with this index, as closely as a report gives it.
pub fn Survey.peak(self, wall: Size) -> F32 {
  claim if @faces_away_from_all(wall) { result == 0.0 }

  @findings.map(finding => finding.peaks[wall]).max() else 0.0
}

// They show the most that any one fire casts on each point, with the stacks where they stand now.
pub fn Survey.pictures(self, wall: Size, frames: [Frame]) -> List<Picture> {
  claim result.size == frames.size
  claim identical(result, picture.draw(@grids[wall], @lightings(wall), frames))
  claim if @faces_away_from_all(wall) {
    every each in result { each.is_blank() }
  }

  picture.draw(@grids[wall], @lightings(wall), frames)
}

// A fire that the wall faces away from has a peak of zero, so it isn't drawn.
fn Survey.lightings(self, wall: Size) -> List<Lighting> {
  claim every fire in result {
    if is_all_behind(@grids[wall].wall, fire.rectangles) { fire.peak == 0.0 }
  }

  @widest.map(i => Lighting { rectangles: @findings[i].rectangles, peak: @findings[i].peaks[wall] })
}
