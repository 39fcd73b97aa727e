// Sets each fire, one at a time, against every wall.
import ./exposure { Weakness, weaknesses }
import ./grid { Grid }
import ./moves
import ./picture { Frame, Lighting, Picture }
import ./plan { Outline, Point, Segment }
import ./room { Room }
import ./separation { Separation }
import ./site { Fire, Rectangle, Site, Stack }

pub type Verdict = passes | vulnerable(weaknesses: List<Weakness>, separation: Separation)

// What one fire does to one wall.
// `peak` is as close as `exposure.peak` says.
pub data Effect { wall: Text, peak: F32, verdict: Verdict }

pub type Advice = move(offset: Point, to: Outline) | no_position(within: Int)

// Only a stack that overheats a wall gets advice. It has an effect for each wall, in order.
pub data Finding {
  fire: Fire,
  rectangles: List<Rectangle>,
  effects: List<Effect>,
  advice: Advice? = none,
}

pub fn Finding.is_safe(self) -> Bool { @effects.all(each => each.verdict is :passes) }

pub data Survey { findings: List<Finding>, grids: List<Grid> }

pub fn Survey.of(site: Site) -> Survey {
  grids = site.walls.map(wall => Grid(wall, site.spacing))
  var findings = site.fires().map(fire => {
    rectangles = fire.rectangles()
    effects = List.filled_by(grids.size, wall => effect(grids, wall, rectangles, site.max_move))
    Finding { fire, rectangles, effects }
  })

  var promised = List<Outline>()
  for edit finding in findings {
    if finding.is_safe() { continue }
    :stack(stack) = finding.fire else continue
    advice = advise(site, grids, stack, finding.effects, promised)
    if advice is :move(_, to) { promised.push(to) }
    finding.advice = advice
  }

  Survey { findings, grids }
}

fn effect(grids: [Grid], wall: Size, rectangles: [Rectangle], max_move: Int) -> Effect {
  grid = grids[wall]
  weak = weaknesses(grid, rectangles)
  verdict: Verdict = if weak.is_empty() {
    :passes
  } else {
    :vulnerable(weak, Separation.of(grids, wall, rectangles, max_move))
  }

  Effect { wall: grid.wall.name, peak: exposure.peak(grid, rectangles), verdict }
}

// A stack keeps clear of where the others stand, and of where earlier ones were told to go. So the
// owner can follow any of the suggestions, in any order.
fn advise(
  site: Site,
  grids: [Grid],
  stack: Stack,
  effects: [Effect],
  promised: [Outline],
) -> Advice {
  var overheated = List<Segment>()
  for i, each in effects {
    if each.verdict is not :passes { overheated.push(site.walls[i].line) }
  }

  standing = site.stacks.filter(other => other.name != stack.name).map(other => other.outline)
  room = Room {
    barriers: site.barriers().map(barrier => barrier.line),
    overheated,
    taken: standing + promised,
    aisle: site.aisle,
    max_move: site.max_move,
  }

  offset = moves.suggest(stack, grids, room) else return :no_position(site.max_move)
  :move(offset, stack.moved(offset).outline)
}

pub fn Survey.is_safe(self) -> Bool { @findings.all(finding => finding.is_safe()) }

// The most that any one fire casts on the wall with this index, as closely as an Effect has it.
pub fn Survey.peak(self, wall: Size) -> F32 {
  @findings.map(finding => finding.effects[wall].peak).max() else 0.0
}

// They show the most that any one fire casts on each point, with the stacks where they stand now.
pub fn Survey.pictures(self, wall: Size, frames: [Frame]) -> List<Picture> {
  fires = @findings.map(finding => {
    Lighting { rectangles: finding.rectangles, peak: finding.effects[wall].peak }
  })

  picture.draw(@grids[wall], fires, frames)
}
