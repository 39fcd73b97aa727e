// Sets each fire, one at a time, against every wall.
import ./exposure { Weakness, weaknesses }
import ./grid { Grid }
import ./heat { HeatMap, heat_map }
import ./moves { Room }
import ./plan { Outline, Point, Segment }
import ./separation { Separation }
import ./site { Fire, Site, Stack }

pub type Verdict = passes | vulnerable(weaknesses: List<Weakness>, separation: Separation)

// What one fire does to one wall.
pub data Effect { wall: Text, peak: F32, verdict: Verdict }

pub type Advice = move(offset: Point, to: Outline) | no_position(within: Int)

// Only a stack that overheats a wall gets advice. It has an effect for each wall, in order.
pub data Finding { fire: Fire, effects: List<Effect> = [], advice: Advice? = none }

pub fn Finding.is_safe(self) -> Bool { @effects.all(effect => effect.verdict is :passes) }

// `worst` has the most that any one fire casts on each point, with the stacks where they stand now.
pub data MappedWall { grid: Grid, worst: HeatMap }

pub data Survey { findings: List<Finding>, walls: List<MappedWall> }

pub fn Survey.of(site: Site) -> Survey {
  grids = site.walls.map(wall => Grid(wall, site.spacing))
  var findings = site.fires().map(fire => Finding { fire })
  var walls = List<MappedWall>()
  for grid in grids {
    var worst = heat_map(grid, [])
    for edit finding in findings {
      rectangles = finding.fire.rectangles()
      peak = exposure.peak(grid, rectangles)
      weak = weaknesses(grid, rectangles)
      verdict: Verdict = if weak.is_empty() {
        :passes
      } else {
        :vulnerable(weak, Separation.of(grid, rectangles, site.max_move))
      }

      finding.effects.push(Effect { wall: grid.wall.name, peak, verdict })
      if peak > 0.0 { worst.raise_to(heat_map(grid, rectangles)) }
    }

    walls.push(MappedWall { grid, worst })
  }

  var promised = List<Outline>()
  for edit finding in findings {
    if finding.is_safe() { continue }
    :stack(stack) = finding.fire else continue
    advice = advise(site, grids, stack, finding.effects, promised)
    if advice is :move(_, to) { promised.push(to) }
    finding.advice = advice
  }

  Survey { findings, walls }
}

// A stack keeps clear of where the others stand, and of where earlier ones were told to go. So the
// owner can follow any of the suggestions, in any order.
fn advise(
  site: Site,
  grids: [Grid],
  stack: Stack,
  effects: [Effect],
  promised: [Outline],
) -> Advice {
  var overheated = List<Segment>()
  for i, effect in effects {
    if effect.verdict is not :passes { overheated.push(site.walls[i].line) }
  }

  standing = site.stacks.filter(other => other.name != stack.name).map(other => other.outline)
  room = Room {
    barriers: site.barriers(),
    overheated,
    taken: standing + promised,
    aisle: site.aisle,
    max_move: site.max_move,
  }

  offset = moves.suggest(stack, grids, room) else return :no_position(site.max_move)
  :move(offset, stack.moved(offset).outline)
}

pub fn Survey.is_safe(self) -> Bool { @findings.all(finding => finding.is_safe()) }
