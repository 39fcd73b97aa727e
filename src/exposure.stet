// Compares the heat on a wall with what its materials tolerate.
import ./grid { Grid, Patch, Surface }
import ./heat { HeatMap }
import ./site { Material }

// A sampled point, measured from the wall's left end and from its base.
pub data Spot { along: Int, up: Int, heat: F32 }

// A surface that gets too hot. If it has no name, it's the wall itself.
pub data Weakness { name: Text?, material: Material, hottest: Spot }

pub fn passes(grid: Grid, map: HeatMap) -> Bool {
  grid.surfaces.all(surface => tolerates(surface, map))
}

pub fn weaknesses(grid: Grid, map: HeatMap) -> List<Weakness> {
  vulnerable_surfaces(grid, map).map(surface => Weakness {
    name: surface.name,
    material: surface.material,
    hottest: hottest_spot(grid, map, surface),
  })
}

fn vulnerable_surfaces(grid: Grid, map: HeatMap) -> List<Surface> {
  grid.surfaces.filter(surface => not tolerates(surface, map))
}

fn tolerates(surface: Surface, map: HeatMap) -> Bool {
  surface.patches.all(patch => is_patch_within(patch, map, surface.material.limit))
}

simd fn is_patch_within(patch: Patch, map: HeatMap, limit: F64) -> Bool {
  for column in patch.columns.first..patch.columns.last + 1 {
    if not map.slice(column, patch.rows).all(value => F64(value) <= limit) { return false }
  }

  true
}

fn hottest_spot(grid: Grid, map: HeatMap, surface: Surface) -> Spot {
  var found = Spot { along: 0, up: 0, heat: -1.0 }
  for patch in surface.patches {
    for column in patch.columns.first..=patch.columns.last {
      for i, value in map.slice(column, patch.rows) {
        if value > found.heat {
          found = Spot {
            along: grid.columns[column],
            up: grid.rows[patch.rows.first + i],
            heat: value,
          }
        }
      }
    }
  }

  found
}
