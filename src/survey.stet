// Sets each fire, one at a time, against every wall.
import ./exposure { Weakness, weaknesses }
import ./grid { Grid }
import ./heat { heat_map }
import ./separation { Separation }
import ./site { Fire, Site }

pub type Verdict = passes | vulnerable(weaknesses: List<Weakness>, separation: Separation)

// What one fire does to one wall.
pub data Effect { wall: Text, peak: F32, verdict: Verdict }

// It has an effect for each wall, in order.
pub data Finding { fire: Fire, effects: List<Effect> = [] }

pub fn Finding.is_safe(self) -> Bool { @effects.all(effect => effect.verdict is :passes) }

pub data Survey { findings: List<Finding> }

pub fn Survey.of(site: Site) -> Survey {
  grids = site.walls.map(wall => Grid(wall, site.spacing))
  var findings = site.fires().map(fire => Finding { fire })
  for grid in grids {
    for edit finding in findings {
      rectangles = finding.fire.rectangles()
      map = heat_map(grid, rectangles)
      weak = weaknesses(grid, map)
      verdict: Verdict = if weak.is_empty() {
        :passes
      } else {
        :vulnerable(weak, Separation.of(grid, rectangles, site.max_move))
      }

      finding.effects.push(Effect { wall: grid.wall.name, peak: map.peak(), verdict })
    }
  }

  Survey { findings }
}

pub fn Survey.is_safe(self) -> Bool { @findings.all(finding => finding.is_safe()) }
