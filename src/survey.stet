// Sets each fire, one at a time, against every wall.
import parallel
import ./exposure { Weakness, weaknesses }
import ./grid { Grid }
import ./moves
import ./picture { Frame, Lighting, Picture }
import ./plan { Outline, Point, Segment }
import ./room { Room }
import ./separation { Separation }
import ./site { Fire, Rectangle, Site }

// What a fire does to the wall with this index, which is vulnerable to it.
pub data Harm { wall: Size, weaknesses: List<Weakness>, separation: Separation }

pub type Advice = move(offset: Point, to: Outline) | no_position(within: Int)

pub data Finding {
  fire: Fire,
  rectangles: List<Rectangle>,
  peaks: List<F32>,   // what `exposure.peak` gives for each wall
  harms: List<Harm>,  // in the walls' order
  advice: Advice?,    // only for a stack that overheats a wall
}

pub fn Finding.is_safe(self) -> Bool { @harms.is_empty() }

pub fn Finding.harm_to(self, wall: Size) -> read Harm? {
  @harms.first_where(harm => harm.wall == wall)
}

pub data Survey { findings: List<Finding>, grids: List<Grid> }

pub fn Survey.of(site: Site) -> Survey {
  grids = parallel.map(site.walls, wall => Grid(wall, site.spacing))
  barriers = site.barrier_lines()
  var findings = parallel.map(site.fires(), fire => {
    finding = assess(fire, grids, site.max_move)
    Finding { ..finding, advice: advise(site, grids, barriers, finding, []) }
  })

  // Promising ground to an earlier stack only takes moves away. So a move that was found without
  // those promises is still the shortest, unless it breaks one.
  var promised = List<Outline>()
  for edit finding in findings {
    if finding.advice is some(:move(_, to))
        and not promised.all(other => to.is_clear_of(other, site.aisle)) {
      finding.advice = advise(site, grids, barriers, finding, promised)
    }

    if finding.advice is some(:move(_, to)) { promised.push(to) }
  }

  Survey { findings, grids }
}

fn assess(fire: Fire, grids: [Grid], max_move: Int) -> Finding {
  rectangles = fire.rectangles()
  peaks = grids.map(grid => exposure.peak(grid, rectangles))
  var harms = List<Harm>()
  for wall, grid in grids {
    if not exposure.may_exceed(peaks[wall], grid.lowest_limit) { continue }
    weak = weaknesses(grid, rectangles)
    if weak.is_empty() { continue }
    harms.push(Harm {
      wall,
      weaknesses: weak,
      separation: Separation.of(grids, wall, rectangles, max_move),
    })
  }

  Finding { fire, rectangles, peaks, harms, advice: none }
}

// A stack keeps clear of where the others stand, and of where earlier ones were told to go. So the
// owner can follow any of the suggestions, in any order.
fn advise(
  site: Site,
  grids: [Grid],
  barriers: [Segment],
  finding: Finding,
  promised: [Outline],
) -> Advice? {
  :stack(stack) = finding.fire else return none
  if finding.is_safe() { return none }

  var taken = List<read Outline>()
  for other in site.stacks {
    if other.name != stack.name { taken.push(other.outline) }
  }

  for outline in promised { taken.push(outline) }
  room = Room {
    barriers,
    overheated: finding.harms.map(harm => site.walls[harm.wall].line),
    taken,
    aisle: site.aisle,
    max_move: site.max_move,
  }

  offset = moves.suggest(stack, grids, room) else return :no_position(site.max_move)
  :move(offset, stack.outline.moved(offset))
}

pub fn Survey.is_safe(self) -> Bool { @findings.all(finding => finding.is_safe()) }

// The most that any one fire casts on the wall with this index, as closely as a report gives it.
pub fn Survey.peak(self, wall: Size) -> F32 {
  @findings.map(finding => finding.peaks[wall]).max() else 0.0
}

// They show the most that any one fire casts on each point, with the stacks where they stand now.
pub fn Survey.pictures(self, wall: Size, frames: [Frame]) -> List<Picture> {
  fires =
    @findings.map(finding => Lighting { rectangles: finding.rectangles, peak: finding.peaks[wall] })
  picture.draw(@grids[wall], fires, frames)
}
