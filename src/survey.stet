// Sets each fire, with all that it spreads to, against every wall.
part survey_rules

import parallel
import ./advice { Advice, advise, are_kept_apart, is_good_advice, is_round }
import ./assumptions { bounds_hold }
import ./exposure { Weakness, is_near_peak, names_the_unsafe, wall_passes, weaknesses }
import ./grid { Grid }
import ./picture { Frame, Lighting, Picture }
import ./separation { Separation, Shift }
import ./site { Fire, Rectangle, Site }
import ./spread { Spread, Yard, widest_first }
import ./view { is_all_behind }

// What a fire does to the wall with this index, which is vulnerable to it.
pub data Harm { wall: Size, weaknesses: List<Weakness>, separation: Separation }

pub data Finding {
  fire: Fire,  // where it starts
  spread: Spread,
  rectangles: List<Rectangle>,  // of all that ends up burning
  peaks: List<F32>,             // what `exposure.peak` gives for each wall
  harms: List<Harm>,            // in the walls' order
  advice: Advice?,              // only for a stack that burns in any fire that overheats a wall
}

pub fn Finding.is_safe(self) -> Bool { @harms.is_empty() }

pub fn Finding.harm_to(self, wall: Size) -> read Harm? {
  @harms.first_where(harm => harm.wall == wall)
}

pub type Survey {
  pub readonly findings: List<Finding>,
  pub readonly grids: List<Grid>,
  widest: List<Size>,  // the fires that aren't a part of another, and so can show on a map
}
  claim every finding in @findings { finding.has_true_peaks(@grids) }

pub fn Survey.of(site: Site) -> Survey {
  claim result.grids.size == site.walls.size
  claim every i, wall in site.walls { result.grids[i].samples(wall, site.spacing) }

  // Every fire is followed as far as it spreads, and is then judged against every wall.
  spec spreading = Yard.of(site)
  claim result.findings.size == site.fires().size
  claim every i, finding in result.findings {
    identical(finding.fire, site.fires()[i])
      and finding.is_about(spreading, i)
      and finding.judges(spreading.fires, result.grids, site.max_move)
  }

  claim every i, finding in result.findings {
    any walls: List<Size> {
      lists_overheated(walls, result.findings, i)
        and is_good_advice(site, spreading, result.grids, i, walls, finding.advice)
    }
  }

  claim are_kept_apart(result.findings.map(finding => finding.advice), spreading, site.aisle)
  claim every i, finding in result.findings { is_round(site, i, finding.advice, site.round_to) }

  grids = parallel.map(site.walls, wall => Grid(wall, site.spacing))
  yard = Yard.of(site)
  spreads = yard.spreads()
  var findings = assess_all(yard, spreads, grids, site.max_move)
  for i, each in advise(site, yard, grids, overheated_walls(findings)) { findings[i].advice = each }

  Survey { findings, grids, widest: widest_first(spreads) }
}

// Fires that end up burning the same stacks are judged only once.
fn assess_all(yard: Yard, spreads: [Spread], grids: [Grid], max_move: Int) -> List<Finding> {
  proved require spreads.size == yard.fires.size
  proved require every i, spread in spreads { yard.is_true_spread(spread, i) }
  claim result.size == spreads.size
  claim every i, finding in result { finding.is_true(yard, i, grids, max_move) }

  var judged = parallel.filled_by(spreads.size, i => {
    if find_twin(spreads, i) is none { assess(yard, i, spreads[i], grids, max_move) } else { none }
  })

  var findings = List<Finding>()
  for i, spread in spreads {
    invariant findings.size == i and every j, finding in findings {
      finding.is_true(yard, j, grids, max_move) and finding.spread == spreads[j]
    }

    invariant judged.size == spreads.size and every j in i..judged.size {
      if judged[j] is some(finding) {
        finding.is_true(yard, j, grids, max_move) and finding.spread == spreads[j]
      }
    }

    findings.push(match find_twin(spreads, i) {
      some(twin) => Finding { ..findings[twin], fire: yard.fires[i], spread }
      none => judged[i].take() else panic("it has no twin, so it was judged")
    })
  }

  findings
}

// An earlier fire that ends up burning just what this one does.
fn find_twin(spreads: [Spread], fire: Size) -> Size? {
  burning = spreads[fire].burning
  burning.first_where(other => other < fire and spreads[other].burning == burning)
}

fn assess(yard: Yard, start: Size, spread: Spread, grids: [Grid], max_move: Int) -> Finding {
  proved require yard.is_true_spread(spread, start)
  claim result.is_true(yard, start, grids, max_move) and result.spread == spread

  rectangles = yard.rectangles(spread.burning)
  walls = parallel.filled_by(grids.size, wall => {
    assess_wall(grids, wall, yard, spread.burning, rectangles, max_move)
  })

  (peaks, harms) = (walls.map(each => each.0), walls.filter_map(each => each.1))
  Finding { fire: yard.fires[start], spread, rectangles, peaks, harms, advice: none }
}

// Returns the wall's peak, and its harm unless it passes.
fn assess_wall(
  grids: [Grid],
  wall: Size,
  yard: Yard,
  burning: [Size],
  rectangles: [Rectangle],
  max_move: Int,
) -> (F32, Harm?) {
  proved require yard.rectangles(burning) returns _, identical(rectangles, yard.rectangles(burning))
  claim is_true_peak(result.0, grids[wall], rectangles)
  claim if result.1 is none { wall_passes(grids[wall], rectangles) }
  claim if result.1 is some(harm) {
    harm.wall == wall and harm.is_true_of(grids[wall], yard.fires, burning, rectangles, max_move)
  }

  grid = grids[wall]
  peak = exposure.peak(grid, rectangles)
  if not exposure.may_exceed(peak, grid.lowest_limit) { return (peak, none) }

  weak = weaknesses(grid, rectangles)
  if weak.is_empty() { return (peak, none) }

  separation = Separation.of(grid, Shift.of(grid, yard.fires, burning), max_move)
  (peak, Harm { wall, weaknesses: weak, separation })
}

// For each stack and building, the walls that any fire that it burns in overheats, in order.
fn overheated_walls(findings: [Finding]) -> List<List<Size>> {
  claim result.size == findings.size
  claim every i, walls in result { lists_overheated(walls, findings, i) }

  var walls = findings.map(_ => List<Size>())
  for n, finding in findings {
    invariant walls.size == findings.size
      and every i, each in walls { lists_overheated(each, findings[..n], i) }

    add_walls(edit walls, finding.spread.burning, finding.harms.map(harm => harm.wall))
  }

  walls.map(each => each.sorted())
}

fn add_walls(edit walls: [List<Size>], burning: [Size], harmed: [Size]) {
  claim every i, each in walls {
    every wall: Size {
      each.has(wall) == ((old walls)[i].has(wall) or (burning.has(i) and harmed.has(wall)))
    }
  }

  for n, fire in burning {
    invariant every i, each in walls {
      every wall: Size {
        each.has(wall) == ((old walls)[i].has(wall) or (burning[..n].has(i) and harmed.has(wall)))
      }
    }

    added = harmed.filter(wall => not walls[fire].has(wall))
    walls[fire].extend(added)
  }
}

pub fn Survey.is_safe(self) -> Bool {
  claim result == every finding in @findings { finding.harms.is_empty() }

  @findings.all(finding => finding.is_safe())
}

// The first fire that overheats a wall, of those that the stack with this index burns in.
pub fn Survey.first_harmful_fire(self, stack: Size) -> read Finding? {
  @findings.first_where(finding => not finding.is_safe() and finding.spread.burning.has(stack))
}

// The most that any one fire casts on the wall with this index, as closely as a report gives it.
pub fn Survey.peak(self, wall: Size) -> F32 {
  claim if @faces_away_from_all(wall) { result == 0.0 }

  @findings.map(finding => finding.peaks[wall]).max() else 0.0
}

// They show the most that any one fire casts on each point, with the stacks where they stand now.
pub fn Survey.pictures(self, wall: Size, frames: [Frame]) -> List<Picture> {
  claim result.size == frames.size
  claim identical(result, picture.draw(@grids[wall], @lightings(wall), frames))
  claim if @faces_away_from_all(wall) {
    every each in result { each.is_blank() }
  }

  picture.draw(@grids[wall], @lightings(wall), frames)
}

// A fire that the wall faces away from has a peak of zero, so it isn't drawn.
fn Survey.lightings(self, wall: Size) -> List<Lighting> {
  claim every fire in result {
    if is_all_behind(@grids[wall].wall, fire.rectangles) { fire.peak == 0.0 }
  }

  @widest.map(i => Lighting { rectangles: @findings[i].rectangles, peak: @findings[i].peaks[wall] })
}
