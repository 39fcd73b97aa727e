// Sets each fire, with all that it spreads to, against every wall.
part survey_rules

import parallel
import ./assumptions { bounds_hold }
import ./exposure { Weakness, is_near_peak, names_the_unsafe, passes_all, wall_passes, weaknesses }
import ./grid { Grid }
import ./ignition { Fuel }
import ./moves
import ./picture { Frame, Lighting, Picture }
import ./plan { Outline, Point, Segment }
import ./room { Room, goes_no_farther_behind }
import ./separation { Separation }
import ./site { Fire, Rectangle, Site }
import ./spread { Spread, Yard, widest_first }
import ./view { is_all_behind }

// What a fire does to the wall with this index, which is vulnerable to it.
pub data Harm { wall: Size, weaknesses: List<Weakness>, separation: Separation }

pub type Advice = move(offset: Point, to: Outline) | no_position(within: Int)

pub data Finding {
  fire: Fire,  // where it starts
  spread: Spread,
  rectangles: List<Rectangle>,  // of all that ends up burning
  peaks: List<F32>,             // what `exposure.peak` gives for each wall
  harms: List<Harm>,            // in the walls' order
  advice: Advice?,              // only for a stack that burns in any fire that overheats a wall
}

pub fn Finding.is_safe(self) -> Bool { @harms.is_empty() }

pub fn Finding.harm_to(self, wall: Size) -> read Harm? {
  @harms.first_where(harm => harm.wall == wall)
}

pub type Survey {
  pub readonly findings: List<Finding>,
  pub readonly grids: List<Grid>,
  widest: List<Size>,  // the fires that aren't a part of another, and so can show on a map
}
  claim every finding in @findings { finding.has_true_peaks(@grids) }

pub fn Survey.of(site: Site) -> Survey {
  claim result.grids.size == site.walls.size
  claim every i, wall in site.walls { result.grids[i].samples(wall, site.spacing) }

  // Every fire is judged against every wall.
  claim result.findings.size == site.fires().size
  claim every i, finding in result.findings {
    finding.is_about(site.fires()[i]) and finding.judges(result.grids, site.max_move)
  }

  claim every i, finding in result.findings { finding.is_well_advised(site, result.grids, i) }
  claim are_kept_apart(result.findings, site.aisle)

  grids = parallel.map(site.walls, wall => Grid(wall, site.spacing))
  yard = Yard.of(site)
  spreads = yard.spreads()
  var findings = assess_all(yard, spreads, grids, site.max_move)
  (barriers, overheated) = (site.barrier_lines(), overheated_walls(findings))
  findings.parallel_each((i, edit finding) => {
    finding.advice = advise(site, yard, i, grids, barriers, overheated[i], [], 0)
  })

  keep_apart(edit findings, site, yard, grids, barriers, overheated)
  Survey { findings, grids, widest: widest_first(spreads) }
}

// For each stack and building, the walls that any fire that it burns in overheats, in order.
fn overheated_walls(findings: [Finding]) -> List<List<Size>> {
  var walls = findings.map(_ => List<Size>())
  for finding in findings {
    for i in finding.spread.burning {
      for harm in finding.harms { walls[i].push_unique(harm.wall) }
    }
  }

  walls.map(each => each.sorted())
}

// Promising ground to an earlier stack only takes moves away. So a move that was found without
// those promises is still the shortest, unless it breaks one.
fn keep_apart(
  edit findings: [Finding],
  site: Site,
  yard: Yard,
  grids: [Grid],
  barriers: [Segment],
  overheated: [List<Size>],
) {
  proved require site.is_fenced_by(barriers)
  proved require every i, finding in findings { finding.is_well_advised(site, grids, i) }
  claim every i, finding in findings {
    finding.has_facts_of((old findings)[i]) and finding.is_well_advised(site, grids, i)
  }

  claim are_kept_apart(findings, site.aisle)

  var promised = List<Fuel>()
  for i in 0..findings.size {
    invariant are_kept_apart(findings[..i], site.aisle)
    invariant every j in 0..i {
      if findings[j].advice is some(:move(_, to)) {
        any other in promised { identical(other.stack.outline, to) }
      }
    }

    some(:move(offset, to)) = findings[i].advice else continue
    moved = yard.fuels[i].moved(offset)
    if not promised.all(
      other => to.is_clear_of(other.stack.outline, site.aisle) and moved.spares(other)
    ) {
      // A move is within a centimeter of its step, so this is no farther than that step.
      shortest = offset.length().to_int() else panic("a length is finite")
      findings[i].advice = advise(site, yard, i, grids, barriers, overheated[i], promised, shortest)
    }

    if findings[i].advice is some(:move(final, _)) { promised.push(yard.fuels[i].moved(final)) }
  }
}

// Fires that end up burning the same stacks are judged only once.
fn assess_all(yard: Yard, spreads: [Spread], grids: [Grid], max_move: Int) -> List<Finding> {
  var judged = parallel.filled_by(spreads.size, i => {
    if find_twin(spreads, i) is none { assess(yard, i, spreads[i], grids, max_move) } else { none }
  })

  var findings = List<Finding>()
  for i, spread in spreads {
    findings.push(match find_twin(spreads, i) {
      some(twin) => Finding { ..findings[twin], fire: yard.fires[i], spread }
      none => judged[i].take() else panic("it has no twin, so it was judged")
    })
  }

  findings
}

// An earlier fire that ends up burning just what this one does.
fn find_twin(spreads: [Spread], fire: Size) -> Size? {
  burning = spreads[fire].burning
  burning.first_where(other => other < fire and spreads[other].burning == burning)
}

fn assess(yard: Yard, start: Size, spread: Spread, grids: [Grid], max_move: Int) -> Finding {
  claim result.is_about(yard.fires[start])
  claim result.judges(grids, max_move) and result.has_true_peaks(grids)

  rectangles = yard.rectangles(spread.burning)
  walls = parallel.filled_by(grids.size, wall => assess_wall(grids, wall, rectangles, max_move))
  (peaks, harms) = (walls.map(each => each.0), walls.filter_map(each => each.1))
  Finding { fire: yard.fires[start], spread, rectangles, peaks, harms, advice: none }
}

// Returns the wall's peak, and its harm unless it passes.
fn assess_wall(grids: [Grid], wall: Size, rectangles: [Rectangle], max_move: Int) -> (F32, Harm?) {
  claim is_true_peak(result.0, grids[wall], rectangles)
  claim if result.1 is none { wall_passes(grids[wall], rectangles) }
  claim if result.1 is some(harm) {
    harm.wall == wall and harm.is_true_of(grids[wall], rectangles, max_move)
  }

  grid = grids[wall]
  peak = exposure.peak(grid, rectangles)
  if not exposure.may_exceed(peak, grid.lowest_limit) { return (peak, none) }

  weak = weaknesses(grid, rectangles)
  if weak.is_empty() { return (peak, none) }

  separation = Separation.of(grids, wall, rectangles, max_move)
  (peak, Harm { wall, weaknesses: weak, separation })
}

// A stack keeps clear of where the others stand, and of where earlier ones were told to go. So the
// owner can follow any of the suggestions, in any order. The stacks come first among the fires.
fn advise(
  site: Site,
  yard: Yard,
  fire: Size,
  grids: [Grid],
  barriers: [Segment],
  overheated: [Size],
  promised: [Fuel],
  shortest: Int,
) -> Advice? {
  proved require site.is_fenced_by(barriers)
  claim (result is not none) == (fire < site.stacks.size and not overheated.is_empty())
  claim if result is some(:move(offset, to)) {
    is_good_move(site, grids, fire, overheated, offset, to)
  }

  claim if result is some(:move(_, to)) {
    every other in promised { is_apart(to, other.stack.outline, site.aisle) }
  }

  stack = try site.stacks.get(fire)
  if overheated.is_empty() { return none }

  var taken = List<read Outline>()
  for i, other in site.stacks {
    invariant every j in 0..i {
      j == fire or any each in taken { identical(each, site.stacks[j].outline) }
    }

    if i != fire { taken.push(other.outline) }
  }

  for other in promised { taken.push(other.stack.outline) }
  room = Room {
    barriers,
    overheated: overheated.map(wall => site.walls[wall].line),
    taken,
    aisle: site.aisle,
    max_move: site.max_move,
  }

  offset = moves.suggest(yard.fuels[fire], grids, room, yard.neighbors(fire, promised), shortest)
    else return :no_position(site.max_move)
  :move(offset, stack.outline.moved(offset))
}

pub fn Survey.is_safe(self) -> Bool {
  claim result == every finding in @findings { finding.harms.is_empty() }

  @findings.all(finding => finding.is_safe())
}

// The first fire that overheats a wall, of those that the stack with this index burns in.
pub fn Survey.first_harmful_fire(self, stack: Size) -> read Finding? {
  @findings.first_where(finding => not finding.is_safe() and finding.spread.burning.has(stack))
}

// The most that any one fire casts on the wall with this index, as closely as a report gives it.
pub fn Survey.peak(self, wall: Size) -> F32 {
  claim if @faces_away_from_all(wall) { result == 0.0 }

  @findings.map(finding => finding.peaks[wall]).max() else 0.0
}

// They show the most that any one fire casts on each point, with the stacks where they stand now.
pub fn Survey.pictures(self, wall: Size, frames: [Frame]) -> List<Picture> {
  claim result.size == frames.size
  claim identical(result, picture.draw(@grids[wall], @lightings(wall), frames))
  claim if @faces_away_from_all(wall) {
    every each in result { each.is_blank() }
  }

  picture.draw(@grids[wall], @lightings(wall), frames)
}

// A fire that the wall faces away from has a peak of zero, so it isn't drawn.
fn Survey.lightings(self, wall: Size) -> List<Lighting> {
  claim every fire in result {
    if is_all_behind(@grids[wall].wall, fire.rectangles) { fire.peak == 0.0 }
  }

  @widest.map(i => Lighting { rectangles: @findings[i].rectangles, peak: @findings[i].peaks[wall] })
}
