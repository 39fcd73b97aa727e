// Compares the heat on a wall with what its materials tolerate.
import ./bounds { Glimpse }
import ./glare { Glare }
import ./grid { Grid, Patch, Surface }
import ./heat { HeatMap, heat_map }
import ./search { Precision, Profile, Spot, rounded_down, slight }
import ./site { Material, Rectangle }
import ./view { faces_away }

// A surface that gets too hot. If it has no name, it's the wall itself.
pub data Weakness { name: Text?, material: Material, hottest: Spot }

// No point of the patch has more heat than the limit, or a heat that isn't a number.
spec fn is_cool(patch: Patch, map: HeatMap, limit: F64) -> Bool {
  every column in patch.columns.first..patch.columns.last + 1 {
    every at in column * map.stride + patch.rows.first..column * map.stride + patch.rows.last + 1 {
      map.values.get(at) is some(value) and F64(value) <= limit
    }
  }
}

pub spec fn is_safe(surface: Surface, map: HeatMap) -> Bool {
  every patch in surface.patches { is_cool(patch, map, surface.material.limit) }
}

// The bounds only hold for what a site file may have.
pub spec fn is_possible(grids: [Grid], rectangles: [Rectangle]) -> Bool {
  (every grid in grids { grid.is_sound() }) and every glow in rectangles { glow.is_in_range() }
}

// The most heat on the wall, as nearly as a report gives it. The true peak is never less, and is
// at most 0.1 more. It's zero only if every point's heat is.
pub fn peak(grid: Grid, rectangles: [Rectangle]) -> F32 {
  // A wall that faces away from a fire receives exactly zero from it.
  claim if every glow in rectangles { faces_away(grid.wall.line, glow.line) } { result == 0.0 }

  glare = Glare(grid, rectangles)
  if glare.sources.is_empty() { return 0.0 }

  // Most fires are too far from most walls to need a single point worked out.
  if glare.ceiling() < slight {
    middle = F64(grid.columns[grid.columns.size / 2])
    if glare.is_lit(middle, middle) { return F32.smallest_normal() }
  }

  search.hottest(glare, grid.whole(), 0.0, :reported)?.heat else 0.0
}

// Is false only if no point is over the limit, on a wall for which `peak` gave this.
pub fn may_exceed(found: F32, limit: F64) -> Bool { found > 0.0 and F64(found) + 0.1001 > limit }

pub fn passes(grids: [Grid], rectangles: [Rectangle]) -> Bool {
  tested claim if is_possible(grids, rectangles) {
    result == every grid in grids {
      every surface in grid.surfaces { is_safe(surface, heat_map(grid, rectangles)) }
    }
  }

  hot_point(grids, 0, rectangles) is none
}

// A sampled point of the wall with this index, which is over the limit that applies there.
pub data HotPoint { wall: Size, spot: Spot, limit: F64 }

// Returns about the farthest over its limit, on the first wall that fails, counting from `first`.
pub fn hot_point(grids: [Grid], first: Size, rectangles: [Rectangle]) -> HotPoint? {
  glimpse = Glimpse(rectangles)
  for i in first..first + grids.size {
    wall = if i < grids.size { i } else { i - grids.size }
    if glimpse.is_harmless(grids[wall].wall.line, grids[wall].lowest_limit) { continue }
    if hot_point_of(grids, wall, rectangles) is some(hot) { return hot }
  }

  none
}

fn hot_point_of(grids: [Grid], wall: Size, rectangles: [Rectangle]) -> HotPoint? {
  grid = grids[wall]
  glare = Glare(grid, rectangles)
  profile = try Profile.of(glare, rounded_down(grid.lowest_limit))
  var found: HotPoint? = none, excess = 1.0
  for surface in grid.surfaces {
    limit = surface.material.limit
    spot = hottest_spot(glare, profile, surface, limit * excess, :rough) else continue
    found = HotPoint { wall, spot, limit }
    excess = F64(spot.heat) / limit
  }

  found
}

pub fn weaknesses(grid: Grid, rectangles: [Rectangle]) -> List<Weakness> {
  // Each surface with a point that's too hot is named, and no other is.
  tested claim if is_possible([grid], rectangles) {
    every surface in grid.surfaces {
      is_safe(surface, heat_map(grid, rectangles))
        or any weak in result { weak.name == surface.name }
    }
  }

  tested claim if is_possible([grid], rectangles) {
    every weak in result {
      any surface in grid.surfaces {
        surface.name == weak.name and not is_safe(surface, heat_map(grid, rectangles))
      }
    }
  }

  glare = Glare(grid, rectangles)
  profile = Profile.of(glare, rounded_down(grid.lowest_limit)) else return []
  grid.surfaces.filter_map(surface => {
    hottest = try hottest_spot(glare, profile, surface, surface.material.limit, :exact)
    Weakness { name: surface.name, material: surface.material, hottest }
  })
}

// Returns none unless a point has more heat than `over`. A tie goes to the earlier patch.
fn hottest_spot(
  glare: Glare,
  profile: Profile,
  surface: Surface,
  over: F64,
  precision: Precision,
) -> Spot? {
  var found: Spot? = none, bar = rounded_down(over)
  for patch in surface.patches {
    columns = profile.suspects(patch.columns, bar) else continue
    spot = search.hottest(glare, Patch { ..patch, columns }, bar, precision) else continue
    (found, bar) = (spot, spot.heat)
  }

  found
}
