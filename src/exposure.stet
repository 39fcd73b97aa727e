// Compares the heat on a wall with what its materials tolerate.
import ./grid { Grid, Patch, Surface }
import ./heat { HeatMap }
import ./site { Material }

// A sampled point, measured from the wall's left end and from its base.
pub data Spot { along: Int, up: Int, heat: F32 }

// A surface that gets too hot. If it has no name, it's the wall itself.
pub data Weakness { name: Text?, material: Material, hottest: Spot }

// No point of the patch has more heat than the limit, or a heat that isn't a number.
spec fn is_cool(patch: Patch, map: HeatMap, limit: F64) -> Bool {
  every column in patch.columns.first..patch.columns.last + 1 {
    every at in column * map.stride + patch.rows.first..column * map.stride + patch.rows.last + 1 {
      map.values.get(at) is some(value) and F64(value) <= limit
    }
  }
}

pub spec fn is_safe(surface: Surface, map: HeatMap) -> Bool {
  every patch in surface.patches { is_cool(patch, map, surface.material.limit) }
}

pub fn passes(grid: Grid, map: HeatMap) -> Bool {
  claim result == every surface in grid.surfaces { is_safe(surface, map) }

  grid.surfaces.all(surface => tolerates(surface, map))
}

pub fn weaknesses(grid: Grid, map: HeatMap) -> List<Weakness> {
  // Each surface with a point that's too hot is named, and no other is.
  claim every surface in grid.surfaces {
    is_safe(surface, map) or any weak in result { weak.name == surface.name }
  }

  claim every weak in result {
    any surface in grid.surfaces { surface.name == weak.name and not is_safe(surface, map) }
  }

  vulnerable_surfaces(grid, map).map(surface => Weakness {
    name: surface.name,
    material: surface.material,
    hottest: hottest_spot(grid, map, surface),
  })
}

fn vulnerable_surfaces(grid: Grid, map: HeatMap) -> List<Surface> {
  grid.surfaces.filter(surface => not tolerates(surface, map))
}

fn tolerates(surface: Surface, map: HeatMap) -> Bool {
  claim result == is_safe(surface, map)

  surface.patches.all(patch => is_patch_within(patch, map, surface.material.limit))
}

simd fn is_patch_within(patch: Patch, map: HeatMap, limit: F64) -> Bool {
  claim result == is_cool(patch, map, limit)

  for column in patch.columns.first..patch.columns.last + 1 {
    if not map.slice(column, patch.rows).all(value => F64(value) <= limit) { return false }
  }

  true
}

fn hottest_spot(grid: Grid, map: HeatMap, surface: Surface) -> Spot {
  var found = Spot { along: 0, up: 0, heat: -1.0 }
  for patch in surface.patches {
    for column in patch.columns.first..=patch.columns.last {
      for i, value in map.slice(column, patch.rows) {
        if value > found.heat {
          found = Spot {
            along: grid.columns[column],
            up: grid.rows[patch.rows.first + i],
            heat: value,
          }
        }
      }
    }
  }

  found
}
