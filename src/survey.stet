// Sets each fire, one at a time, against every wall.
import ./exposure { Weakness, weaknesses }
import ./grid { Grid }
import ./heat { heat_map }
import ./site { Fire, Site }

// What one fire does to one wall.
pub data Effect { wall: Text, peak: F32, weaknesses: List<Weakness> }

// It has an effect for each wall, in order.
pub data Finding { fire: Fire, effects: List<Effect> = [] }

pub fn Finding.is_safe(self) -> Bool { @effects.all(effect => effect.weaknesses.is_empty()) }

pub data Survey { findings: List<Finding> }

pub fn Survey.of(site: Site) -> Survey {
  grids = site.walls.map(wall => Grid(wall, site.spacing))
  var findings = site.fires().map(fire => Finding { fire })
  for grid in grids {
    for edit finding in findings {
      map = heat_map(grid, finding.fire.rectangles())
      finding.effects.push(Effect {
        wall: grid.wall.name,
        peak: map.peak(),
        weaknesses: weaknesses(grid, map),
      })
    }
  }

  Survey { findings }
}

pub fn Survey.is_safe(self) -> Bool { @findings.all(finding => finding.is_safe()) }
