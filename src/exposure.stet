// Compares the heat on a wall with what its materials tolerate.
import ./assumptions { bounds_hold, ceiling_holds, strips_hold }
import ./bounds { Glimpse }
import ./glare { Glare }
import ./grid { Grid, Patch, Surface }
import ./heat { sampled_heat }
import ./search {
  Precision, Profile, Spot, is_close, is_spot_of, just_under, report_resolution, rounded_down,
}
import ./site { Material, Rectangle }
import ./view { is_all_behind }

// A surface that gets too hot. If it has no name, it's the wall itself.
pub data Weakness { name: Text?, material: Material, hottest: Spot }

// No point of the patch has more heat than the limit, or a heat that isn't a number.
spec fn is_cool(grid: Grid, rectangles: [Rectangle], patch: Patch, limit: F64) -> Bool {
  every column in patch.columns.first..patch.columns.last + 1 {
    every row in patch.rows.first..patch.rows.last + 1 {
      F64(sampled_heat(grid, rectangles, column, row)) <= limit
    }
  }
}

pub spec fn is_safe(grid: Grid, rectangles: [Rectangle], surface: Surface) -> Bool {
  every patch in surface.patches { is_cool(grid, rectangles, patch, surface.material.limit) }
}

// Every sampled point of the wall is within the limit of each surface that it's on.
pub spec fn is_wall_safe(grid: Grid, rectangles: [Rectangle]) -> Bool {
  opaque
  every surface in grid.surfaces { is_safe(grid, rectangles, surface) }
}

// The glare has the fire's heat at every point, and its ceilings can be trusted.
spec fn is_faithful(glare: Glare, grid: Grid, rectangles: [Rectangle]) -> Bool {
  identical(glare.grid, grid)
    and ceiling_holds(glare)
    and strips_hold(glare)
    and every column in 0..grid.columns.size {
      every row in 0..grid.rows.size {
        identical(glare.heat(column, row), sampled_heat(grid, rectangles, column, row))
      }
    }
}

fn glare_on(grid: Grid, rectangles: [Rectangle]) -> Glare {
  claim identical(result, Glare(grid, rectangles))
  claim if bounds_hold(grid, rectangles) { is_faithful(result, grid, rectangles) }

  Glare(grid, rectangles)
}

// A wall isn't said to get no heat unless it gets none, or to get much less than it does.
pub spec fn is_near_peak(found: F32, grid: Grid, rectangles: [Rectangle]) -> Bool {
  opaque
  if bounds_hold(grid, rectangles) and found <= 1000.0 {
    is_cool(grid, rectangles, grid.whole(), if found == 0.0 { 0.0 } else { F64(found) + 0.1001 })
  }
}

// The most heat on the wall, as nearly as a report gives it. The true peak is never less, and is
// at most 0.1 more. It's zero only if every point's heat is.
pub fn peak(grid: Grid, rectangles: [Rectangle]) -> F32 {
  // A wall that faces away from a fire receives exactly zero from it.
  claim if is_all_behind(grid.wall, rectangles) { result == 0.0 }
  claim is_near_peak(result, grid, rectangles)
  claim if bounds_hold(grid, rectangles) and not may_exceed(result, grid.lowest_limit) {
    is_wall_safe(grid, rectangles)
  }

  proof cool_wall_is_safe(grid, rectangles)
  glare = glare_on(grid, rectangles)
  if glare.sources.is_empty() { return 0.0 }

  // Most fires are too far from most walls to need a single point worked out.
  if glare.ceiling() < report_resolution {
    middle = F64(grid.columns[grid.columns.size / 2])
    if glare.is_lit(middle, middle) { return F32.smallest_normal() }
  }

  spot = search.hottest(glare, grid.whole(), 0.0, :reported) else return 0.0
  prove every level: F32 {
    if bounds_hold(grid, rectangles)
        and spot.heat <= 1000.0
        and is_close(level, spot.heat, :reported)
        and glare.is_under(grid.whole(), level) {
      is_cool(grid, rectangles, grid.whole(), F64(spot.heat) + 0.1001)
    }
  } by {
    prove spot.heat <= level
    close_is_within_a_tenth(level, spot.heat)
  }

  spot.heat
}

proof fn close_is_within_a_tenth(level: F32, found: F32) {
  require 0.0 <= found <= 1000.0, found <= level, is_close(level, found, :reported)
  claim every heat: F32 {
    if heat <= level { F64(heat) <= F64(found) + 0.1001 }
  }
}

// Is false only if no point is over the limit, on a wall for which `peak` gave this.
pub fn may_exceed(found: F32, limit: F64) -> Bool { found > 0.0 and F64(found) + 0.1001 > limit }

// What casts less than this on every point of a wall needn't be shifted for its separation.
const slight: F32 = 0.1

// Every sampled point gets less than 0.1 kW/m².
pub spec fn is_under_a_tenth(grid: Grid, rectangles: [Rectangle]) -> Bool {
  opaque
  every column in 0..grid.columns.size {
    every row in 0..grid.rows.size { F64(sampled_heat(grid, rectangles, column, row)) < 0.1 }
  }
}

pub fn is_slight(grid: Grid, rectangles: [Rectangle]) -> Bool {
  claim if bounds_hold(grid, rectangles) { result == is_under_a_tenth(grid, rectangles) }

  glare = glare_on(grid, rectangles)
  glare.ceiling() < slight
    or search.hottest(glare, grid.whole(), just_under(slight), :rough) is none
}

// The wall is safe at every sampled point, if the bounds hold for it.
pub spec fn wall_passes(grid: Grid, rectangles: [Rectangle]) -> Bool {
  opaque
  if bounds_hold(grid, rectangles) { is_wall_safe(grid, rectangles) }
}

pub spec fn passes_all(grids: [Grid], rectangles: [Rectangle]) -> Bool {
  opaque
  every grid in grids { wall_passes(grid, rectangles) }
}

pub fn passes(grids: [Grid], rectangles: [Rectangle]) -> Bool {
  claim if result { passes_all(grids, rectangles) }
  claim result or not every grid in grids {
    bounds_hold(grid, rectangles) and is_wall_safe(grid, rectangles)
  }

  hot_point(grids, 0, rectangles) is none
}

pub fn passes_one(grid: Grid, rectangles: [Rectangle]) -> Bool {
  claim if result { wall_passes(grid, rectangles) }
  claim result or not (bounds_hold(grid, rectangles) and is_wall_safe(grid, rectangles))

  find_excess(grid, Glimpse(rectangles), rectangles) is none
}

// A sampled point that's over the limit that applies there.
pub data Excess { spot: Spot, limit: F64 }

// One that's on the wall with this index.
pub data HotPoint { wall: Size, excess: Excess }

// Returns about the farthest over its limit, on the first wall that fails, counting from `first`.
pub fn hot_point(grids: [Grid], first: Size, rectangles: [Rectangle]) -> HotPoint? {
  require first <= grids.size
  claim if result is none { passes_all(grids, rectangles) }
  claim if result is some(hot) {
    hot.wall < grids.size
      and if bounds_hold(grids[hot.wall], rectangles) {
        not is_wall_safe(grids[hot.wall], rectangles)
      }
  }

  glimpse = Glimpse(rectangles)
  for i in first..first + grids.size {
    invariant every j in 0..grids.size {
      if (first <= j < i or j + grids.size < i) and bounds_hold(grids[j], rectangles) {
        is_wall_safe(grids[j], rectangles)
      }
    }

    wall = if i < grids.size { i } else { i - grids.size }
    if find_excess(grids[wall], glimpse, rectangles) is some(excess) {
      return HotPoint { wall, excess }
    }
  }

  none
}

proof fn cool_wall_is_safe(grid: Grid, rectangles: [Rectangle]) {
  claim if is_cool(grid, rectangles, grid.whole(), grid.lowest_limit) {
    is_wall_safe(grid, rectangles)
  }
}

inline fn find_excess(grid: Grid, glimpse: Glimpse, rectangles: [Rectangle]) -> Excess? {
  proved require Glimpse(rectangles) returns _, identical(glimpse, Glimpse(rectangles))
  claim if bounds_hold(grid, rectangles) { (result is none) == is_wall_safe(grid, rectangles) }

  if glimpse.is_harmless(grid.wall.line, grid.lowest_limit) {
    // No point is over the lowest limit, so none is over its own.
    proof cool_wall_is_safe(grid, rectangles)
    return none
  }

  search_for_excess(grid, rectangles)
}

fn search_for_excess(grid: Grid, rectangles: [Rectangle]) -> Excess? {
  claim if bounds_hold(grid, rectangles) { (result is none) == is_wall_safe(grid, rectangles) }

  glare = glare_on(grid, rectangles)
  profile = try profile_of(glare, rectangles)
  var found: Excess? = none
  for i, surface in grid.surfaces {
    invariant if bounds_hold(grid, rectangles) {
      (found is none) == every done in grid.surfaces[..i] { is_safe(grid, rectangles, done) }
    }

    proof if bounds_hold(grid, rectangles) { same_verdict(glare, rectangles, surface) }
    limit = surface.material.limit
    over = if found is some(hot) { limit * (F64(hot.spot.heat) / hot.limit) } else { limit }
    spot = hottest_spot(glare, profile, surface, over, :rough) else continue
    found = Excess { spot, limit }
  }

  found
}

// Returns none if it can tell that the whole wall is safe.
fn profile_of(glare: Glare, rectangles: [Rectangle]) -> Profile? {
  claim if bounds_hold(glare.grid, rectangles) and is_faithful(glare, glare.grid, rectangles) {
    if result is some(profile) {
      fits(profile, glare)
    } else {
      is_wall_safe(glare.grid, rectangles)
    }
  }

  proof cool_wall_is_safe(glare.grid, rectangles)
  Profile.of(glare, rounded_down(glare.grid.lowest_limit))
}

spec fn fits(profile: Profile, glare: Glare) -> Bool {
  profile.caps(glare) and F64(profile.bar) <= glare.grid.lowest_limit
}

spec fn is_within(glare: Glare, surface: Surface, limit: F64) -> Bool {
  every patch in surface.patches {
    every column in patch.columns.first..patch.columns.last + 1 {
      every row in patch.rows.first..patch.rows.last + 1 { F64(glare.heat(column, row)) <= limit }
    }
  }
}

spec fn is_on(grid: Grid, surface: Surface) -> Bool {
  every patch in surface.patches {
    patch.columns.last < grid.columns.size and patch.rows.last < grid.rows.size
  }
}

proof fn same_verdict(glare: Glare, rectangles: [Rectangle], surface: Surface) {
  require is_faithful(glare, glare.grid, rectangles), is_on(glare.grid, surface)
  claim is_safe(glare.grid, rectangles, surface)
    == is_within(glare, surface, surface.material.limit)
}

pub spec fn is_about(weak: Weakness, surface: Surface) -> Bool {
  weak.name == surface.name and weak.material == surface.material
}

// The surface is too hot, and the weakness gives its hottest point.
pub spec fn is_weakness(
  weak: Weakness,
  grid: Grid,
  rectangles: [Rectangle],
  surface: Surface,
) -> Bool {
  spot = weak.hottest
  is_about(weak, surface)
    and not is_safe(grid, rectangles, surface)
    and (every patch in surface.patches {
      every column in patch.columns.first..patch.columns.last + 1 {
        every row in patch.rows.first..patch.rows.last + 1 {
          sampled_heat(grid, rectangles, column, row) <= spot.heat
        }
      }
    })
    and any patch in surface.patches {
      any column in patch.columns.first..patch.columns.last + 1 {
        any row in patch.rows.first..patch.rows.last + 1 {
          grid.columns.get(column) == spot.along
            and grid.rows.get(row) == spot.up
            and identical(spot.heat, sampled_heat(grid, rectangles, column, row))
        }
      }
    }
}

// Each surface with a point that's too hot is named, and no other is.
pub spec fn names_the_unsafe(found: [Weakness], grid: Grid, rectangles: [Rectangle]) -> Bool {
  (every surface in grid.surfaces {
    is_safe(grid, rectangles, surface) or any weak in found { is_about(weak, surface) }
  })
    and every weak in found {
      any surface in grid.surfaces { is_weakness(weak, grid, rectangles, surface) }
    }
}

pub fn weaknesses(grid: Grid, rectangles: [Rectangle]) -> List<Weakness> {
  claim if bounds_hold(grid, rectangles) { names_the_unsafe(result, grid, rectangles) }

  glare = glare_on(grid, rectangles)
  profile = profile_of(glare, rectangles) else return []
  var found = List<Weakness>()
  for i, surface in grid.surfaces {
    invariant if bounds_hold(grid, rectangles) {
      every done in grid.surfaces[..i] {
        is_safe(grid, rectangles, done) or any weak in found { is_about(weak, done) }
      }
    }

    invariant if bounds_hold(grid, rectangles) {
      every weak in found {
        any done in grid.surfaces { is_weakness(weak, grid, rectangles, done) }
      }
    }

    proof if bounds_hold(grid, rectangles) { same_verdict(glare, rectangles, surface) }
    hottest = hottest_spot(glare, profile, surface, surface.material.limit, :exact) else continue
    weak = Weakness { name: surface.name, material: surface.material, hottest }
    prove if bounds_hold(grid, rectangles) { is_weakness(weak, grid, rectangles, surface) }
    found.push(weak)
  }

  found
}

// Returns none unless a point has more heat than `over`. A tie goes to the earlier patch.
fn hottest_spot(
  glare: Glare,
  profile: Profile,
  surface: Surface,
  over: F64,
  precision: Precision,
) -> Spot? {
  spec is_sure =
    strips_hold(glare) and fits(profile, glare) and glare.grid.lowest_limit <= over <= 1000.0
  proved require is_on(glare.grid, surface)
  claim if is_sure { (result is none) == is_within(glare, surface, over) }
  claim if result is some(spot) {
    any patch in surface.patches { is_spot_of(glare, patch, spot) }
  }

  claim if is_sure and precision is :exact and result is some(spot) {
    every patch in surface.patches { glare.is_under(patch, spot.heat) }
  }

  var found: Spot? = none, bar = rounded_down(over)
  spec first_bar = bar
  for i, patch in surface.patches {
    invariant identical(bar, found?.heat else first_bar) and (not is_sure or first_bar <= bar)
    invariant if found is some(spot) {
      any done in surface.patches { is_spot_of(glare, done, spot) }
    }

    invariant if is_sure and (found is none or precision is :exact) {
      every done in surface.patches[..i] { glare.is_under(done, bar) }
    }

    invariant if is_sure and found is not none { not is_within(glare, surface, over) }

    columns = profile.suspects(patch.columns, bar) else continue
    spot = search.hottest(glare, Patch { ..patch, columns }, bar, precision) else continue
    (found, bar) = (spot, spot.heat)
  }

  found
}
