// The plain way to each answer: map the heat at every sampled point, and look at them all.
import ./exposure { Weakness }
import ./grid { Grid, Surface }
import ./heat { HeatMap, heat_map }
import ./search { Spot }
import ./site { Rectangle }

pub fn peak(grid: Grid, rectangles: [Rectangle]) -> F32 {
  heat_map(grid, rectangles).values.max() else panic("a wall has points")
}

pub fn passes(grid: Grid, rectangles: [Rectangle]) -> Bool {
  weaknesses(grid, rectangles).is_empty()
}

pub fn weaknesses(grid: Grid, rectangles: [Rectangle]) -> List<Weakness> {
  map = heat_map(grid, rectangles)
  grid.surfaces
    .map(surface => Weakness {
      name: surface.name,
      material: surface.material,
      hottest: hottest_spot(grid, map, surface),
    })
    .filter(each => F64(each.hottest.heat) > each.material.limit)
}

fn hottest_spot(grid: Grid, map: HeatMap, surface: Surface) -> Spot {
  var found = Spot { along: 0, up: 0, heat: -1.0 }
  for patch in surface.patches {
    for column in patch.columns.first..=patch.columns.last {
      for row in patch.rows.first..=patch.rows.last {
        heat = map.at(column, row)
        if heat > found.heat {
          found = Spot { along: grid.columns[column], up: grid.rows[row], heat }
        }
      }
    }
  }

  found
}
