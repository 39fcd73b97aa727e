// Finds the hottest sampled point in part of a wall, by branch and bound. It tries 16 columns at a
// time, and looks between two of them only if their ceiling is over the best that it has found.
import masks
import ./assumptions { caps, ceiling_holds, lanes_hold, strip_holds, strips_hold }
import ./bounds { most }
import ./glare { Glare, Heats, Lane, Row, Strip, row_is_exact }
import ./grid { Patch, Run }
import ./heat { lanes }

// A sampled point, measured from the wall's left end and from its base.
pub data Spot { along: Int, up: Int, heat: F32 }

// A report gives a heat to the nearest multiple of this, and gives no figure for one that's less.
pub const report_resolution: F32 = 0.1

// How close to the hottest point is close enough.
pub type Precision =
  | exact     // the very one, or of equals the lowest in the leftmost column
  | reported  // one whose heat a report would give in the same words
  | rough     // one that's within 2% of it

// The spot is one of the patch's points, and has that point's heat.
pub spec fn is_spot_of(glare: Glare, patch: Patch, spot: Spot) -> Bool {
  any column in patch.columns.first..patch.columns.last + 1 {
    any row in patch.rows.first..patch.rows.last + 1 {
      glare.grid.columns.get(column) == spot.along
        and glare.grid.rows.get(row) == spot.up
        and identical(spot.heat, glare.heat(column, row))
    }
  }
}

// A search that has found this much heat may pass over any point up to the level.
pub spec fn is_close(level: F32, heat: F32, precision: Precision) -> Bool {
  match precision {
    :exact => level <= heat
    :reported => heat > 1000.0 or F64(level) <= F64(heat) + 0.10005
    :rough => true
  }
}

// Returns none unless a point of the patch has more heat than `over`.
pub fn hottest(glare: Glare, patch: Patch, over: F32, precision: Precision) -> Spot? {
  require over >= 0.0, patch.rows.last < glare.grid.rows.size
  claim if result is some(spot) { spot.heat > over and is_spot_of(glare, patch, spot) }
  claim if strips_hold(glare) and result is none { glare.is_under(patch, over) }
  claim if strips_hold(glare) and result is some(spot) {
    any level: F32 {
      is_close(level, spot.heat, precision) and glare.is_under(patch, level)
    }
  }

  var search = Search { goal: Goal { glare, patch, over, precision }, bar: over, best: none }
  search.cover(patch)
  search.best
}

// A heat is over a limit exactly when it's over this.
pub fn rounded_down(limit: F64) -> F32 {
  claim if limit >= 0.01 { result > 0.0 }
  claim if 0.01 <= limit <= 1e6 { F64(result) <= limit }
  claim if 0.01 <= limit <= 1e6 {
    every heat: F32 { (heat <= result) == (F64(heat) <= limit) }
  }

  nearest = F32(limit)
  if F64(nearest) > limit { just_under(nearest) } else { nearest }
}

pub fn just_under(heat: F32) -> F32 {
  claim if heat > 0.0 { 0.0 <= result < heat }
  claim if heat > 0.0 {
    every other: F32 { (other > result) == (other >= heat) }
  }

  F32.from_bits(heat.bits() - 1)
}

data Goal { glare: read Glare, patch: Patch, over: F32, precision: Precision }

// A point is only of interest if its heat is over the `bar`.
type Search { goal: Goal, bar: F32, best: Spot? }
  claim 0.0 <= @goal.over <= @bar
  claim if @best is none { @bar == @goal.over }
  claim if @best is some(best) {
    best.heat > @goal.over and is_spot_of(@goal.glare, @goal.patch, best)
  }
  claim if @best is some(best) {
    is_close(@bar, best.heat, @goal.precision)
      and every heat: F32 { heat <= @bar or not (heat < best.heat) }
  }
  claim every method {
    identical(@goal, old @goal) and (old self).level() <= @level()
  }

// A point that's no hotter than this has been dealt with.
spec fn Search.level(self) -> F32 {
  if @best is some(best) { most(@bar, best.heat) } else { @bar }
}

spec fn Search.has_covered(self, columns: Run, rows: Run) -> Bool {
  @goal.glare.is_under(Patch { columns, rows }, @level())
}

spec fn Search.can_use(self, strip: Strip) -> Bool {
  strip.shows(@goal.glare) and @goal.patch.columns.contains(strip.columns)
}

spec fn Search.has_visited(self, strip: Strip, row: Row) -> Bool {
  row.index < @goal.glare.grid.rows.size
    and identical(row, strip.row(@goal.glare.grid, row.index))
    and every k in 0..lanes { not (row.heats[k] > @level()) }
}

spec fn Search.can_trust(self, strip: Strip) -> Bool {
  strips_hold(@goal.glare) and strip_holds(@goal.glare, strip)
}

fn Search.cover(edit self, patch: Patch) {
  proved require @goal.patch.columns.contains(patch.columns), @goal.patch.rows.contains(patch.rows)
  proved require patch.rows.last < @goal.glare.grid.rows.size
  claim if strips_hold(@goal.glare) { @has_covered(patch.columns, patch.rows) }

  strip = Strip(@goal.glare, patch.columns)
  core = @goal.glare.core.clamped_to(patch.rows)
  low = @visit(strip, core.first)
  high = if core.size() == 1 { low } else { @visit(strip, core.last) }
  @cover_rows(strip, patch.rows, low, high)
}

fn Search.cover_rows(edit self, strip: Strip, rows: Run, low: Row, high: Row) {
  proved require @can_use(strip), @has_visited(strip, low), @has_visited(strip, high)
  proved require @goal.patch.rows.contains(rows), rows.last < @goal.glare.grid.rows.size
  proved require rows.first <= low.index <= high.index <= rows.last

  // Any of the rows that aren't from `low` to `high` lead away from the core.
  proved require rows.first == low.index or low.index <= @goal.glare.core.first
  proved require rows.last == high.index or high.index >= @goal.glare.core.last
  claim if @can_trust(strip) { @has_covered(strip.columns, rows) }

  rise = @goal.glare.rise(Run { first: low.index, last: high.index })
  ceilings = strip.ceilings(low.heats, high.heats, rise)
  prove if @can_trust(strip) { caps(@goal.glare, strip, rows, ceilings) } by {
    prove lanes_hold(@goal.glare, strip, Run { first: low.index, last: high.index })
  }

  if lanes_over(ceilings, @bar) == 0 {
    proof capped_strip_is_under(@goal.glare, strip, rows, ceilings, @level())
    return
  }

  columns = @goal.glare.grid.columns
  if rise > F32(columns[strip.column(1)] - columns[strip.column(0)])
      or (rise > 0.0 and strip.step == 1) {
    middle = @visit(strip, (low.index + high.index) / 2)
    (lower, upper) = (Run { ..rows, last: middle.index }, Run { ..rows, first: middle.index })
    is_lower_first = highest(low.heats) >= highest(high.heats)
    if is_lower_first { @cover_rows(strip, lower, low, middle) }
    @cover_rows(strip, upper, middle, high)
    if not is_lower_first { @cover_rows(strip, lower, low, middle) }
  } else if strip.step == 1 {
    prove high.index <= low.index + 1  // So no row lies between the two slopes.
    @follow_slope(strip, low, rows.first)
    @follow_slope(strip, high, rows.last)
  } else {
    @cover_gaps(strip, rows, ceilings)
  }
}

// The lanes answer for all of a strip's columns, even without those that only repeat the last one.
proof fn lanes_span_strip(glare: Glare, strip: Strip, rows: Run, level: F32) {
  claim if every k in 0..lanes {
    (strip.step > 1 and strip.reach(k).first == strip.reach(k).last)
      or glare.is_under(Patch { columns: strip.reach(k), rows }, level)
  } {
    glare.is_under(Patch { columns: strip.columns, rows }, level)
  }
}

proof fn capped_strip_is_under(glare: Glare, strip: Strip, rows: Run, ceilings: Heats, level: F32) {
  require not level.is_nan(), every k in 0..lanes { not (ceilings[k] > level) }
  claim if caps(glare, strip, rows, ceilings) {
    glare.is_under(Patch { columns: strip.columns, rows }, level)
  }

  if caps(glare, strip, rows, ceilings) { lanes_span_strip(glare, strip, rows, level) }
}

spec fn rows_between(one: Size, other: Size) -> Run {
  Run { first: min(one, other), last: max(one, other) }
}

// The true heat only falls toward the row `end`, but rounding may lift a point a little way along.
fn Search.follow_slope(edit self, strip: Strip, start: Row, end: Size) {
  proved require @can_use(strip), strip.step == 1, @has_visited(strip, start)
  proved require @goal.patch.rows.has(start.index), @goal.patch.rows.has(end)
  proved require end < @goal.glare.grid.rows.size
  proved require end >= start.index or start.index <= @goal.glare.core.first
  proved require end <= start.index or start.index >= @goal.glare.core.last
  claim if @can_trust(strip) { @has_covered(strip.columns, rows_between(start.index, end)) }

  var row = start
  proof visited_is_covered(self, strip, row)
  while row.index != end {
    invariant rows_between(start.index, end).has(row.index) and @has_visited(strip, row)
    invariant if @can_trust(strip) {
      @has_covered(strip.columns, rows_between(start.index, row.index))
    }

    ceilings = strip.ceilings(row.heats, row.heats, 0.0)
    if lanes_over(ceilings, @bar) == 0 {
      prove if @can_trust(strip) {
        caps(@goal.glare, strip, rows_between(row.index, end), ceilings)
      } by {
        prove lanes_hold(@goal.glare, strip, Run { first: row.index, last: row.index })
      }

      proof capped_strip_is_under(
        @goal.glare,
        strip,
        rows_between(row.index, end),
        ceilings,
        @level(),
      )
      return
    }

    row = @visit(strip, if end > row.index { row.index + 1 } else { row.index - 1 })
  }
}

proof fn visited_is_covered(search: Search, strip: Strip, row: Row) {
  require search.can_use(strip), strip.step == 1, search.has_visited(strip, row)

  spec rows = Run { first: row.index, last: row.index }
  claim if search.can_trust(strip) { search.has_covered(strip.columns, rows) }

  if search.can_trust(strip) {
    prove lanes_hold(search.goal.glare, strip, rows)
    row_is_exact(search.goal.glare, strip, row.index)
    lanes_span_strip(search.goal.glare, strip, rows, search.level())
  }
}

// The likeliest gap goes first, since what it finds may rule the others out.
fn Search.cover_gaps(edit self, strip: Strip, rows: Run, ceilings: Heats) {
  spec is_capped = strips_hold(old @goal.glare) and caps(old @goal.glare, strip, rows, ceilings)
  proved require @can_use(strip), strip.step > 1
  proved require @goal.patch.rows.contains(rows), rows.last < @goal.glare.grid.rows.size
  claim if is_capped { @has_covered(strip.columns, rows) }

  var waiting = ceilings
  loop {
    invariant identical(@goal, old @goal) and (old self).level() <= @level()
    invariant if is_capped {
      every k in 0..lanes {
        identical(waiting[k], ceilings[k])
          or strip.reach(k).first == strip.reach(k).last
          or @has_covered(strip.reach(k), rows)
      }
    }

    lane = highest_lane(waiting)
    if waiting[lane] <= @bar {
      proof lanes_span_strip(@goal.glare, strip, rows, @level())
      return
    }

    waiting[lane] = 0.0
    columns = Run { first: strip.column(lane), last: strip.column(lane + 1) }
    if columns.size() > 1 { @cover(Patch { columns, rows }) }
  }
}

fn Search.visit(edit self, strip: Strip, index: Size) -> Row {
  proved require @can_use(strip), @goal.patch.rows.has(index)
  claim result.index == index and @has_visited(strip, result)

  row = strip.row(@goal.glare.grid, index)
  if lanes_over(row.heats, @bar) != 0 {
    lane = highest_lane(row.heats)
    (along, up) = (@goal.glare.grid.columns[strip.column(lane)], @goal.glare.grid.rows[index])
    spot = Spot { along, up, heat: row.heats[lane] }
    proof row_is_exact(@goal.glare, strip, index)
    @offer(spot)
  }

  row
}

fn Search.offer(edit self, spot: Spot) {
  proved require spot.heat > @bar, is_spot_of(@goal.glare, @goal.patch, spot)
  claim spot.heat <= @level()

  if @best is some(best)
      and spot.heat == best.heat
      and (best.along, best.up) < (spot.along, spot.up) {
    return
  }

  @best = spot
  @bar = most(bar_after(spot.heat, @goal.precision), @bar)
}

// The most heat that would make no difference once this much has been found.
fn bar_after(heat: F32, precision: Precision) -> F32 {
  proved require heat > 0.0
  claim is_close(result, heat, precision)
  claim every other: F32 { other <= result or not (other < heat) }

  match precision {
    :exact => just_under(heat)
    :rough => heat * 1.02
    :reported if heat < report_resolution => just_under(report_resolution)
    :reported => {
      next_half_tenth = ((F64(heat) * 10.0 - 0.5).ceil() + 0.5) / 10.0
      most(rounded_down(next_half_tenth - 1e-9), heat)
    }
  }
}

// Has a bit for each lane that's over the bar.
pub simd fn lanes_over(heats: Heats, bar: F32) -> u16 {
  claim every k in 0..lanes { ((result >> k) & 1 != 0) == (heats[k] > bar) }
  claim (result == 0) == every k in 0..lanes { not (heats[k] > bar) }

  masks.bitmask_x16(k => heats[k] > bar)
}

// Positive floats are in the order of their bits, and a search of those is vectorized.
simd fn highest(heats: Heats) -> F32 {
  claim every k in 0..lanes { not (heats[k] > result) }

  var bits: i32 = 0
  for k in 0..lanes { bits = max(bits, i32.wrap(heats[k].bits())) }
  F32.from_bits(u32(bits))
}

simd fn highest_lane(heats: Heats) -> Lane {
  claim not heats[result].is_nan() and every k in 0..lanes { not (heats[k] > heats[result]) }

  top = highest(heats)
  masks.first_set_bit(masks.bitmask_x16(k => heats[k] == top))
}

// Ceilings along the stretch of a wall that may have more heat than the bar. The rest has no more.
pub type Profile {
  pub readonly columns: Run,
  pub readonly bar: F32,
  start: Size,
  step: Size,
  ceilings: Heats,
}
  claim @step >= 1 and @start <= @columns.first and @columns.last <= @start + (lanes - 1) * @step

pub spec fn Profile.ceiling(self, column: Int) -> F32 {
  if @columns.has(column) { @ceilings[(column - @start) / @step] } else { @bar }
}

pub spec fn Profile.caps(self, glare: Glare) -> Bool {
  every column in 0..glare.grid.columns.size { is_column_under(glare, column, @ceiling(column)) }
}

spec fn is_column_under(glare: Glare, column: Int, level: F32) -> Bool {
  every row in 0..glare.grid.rows.size { glare.heat(column, row) <= level }
}

// Returns none if it can tell that no point is over the bar.
pub fn Profile.of(glare: Glare, bar: F32) -> Profile? {
  spec is_bounded = ceiling_holds(glare) and strips_hold(glare) and bar >= 0.0
  claim if is_bounded and result is none { glare.is_under(glare.grid.whole(), bar) }
  claim if is_bounded and result is some(profile) { profile.bar == bar and profile.caps(glare) }

  if glare.ceiling() <= bar { return none }

  var columns = glare.grid.whole().columns
  loop {
    invariant if is_bounded {
      every column in 0..glare.grid.columns.size {
        columns.has(column) or is_column_under(glare, column, bar)
      }
    }

    strip = Strip(glare, columns)
    ceilings = column_ceilings(glare, strip)
    narrowed = hot_stretch(strip, ceilings, bar) else return none

    // A second look at a much shorter stretch gives much closer ceilings.
    if strip.step < lanes or 2 * narrowed.size() > columns.size() {
      return Profile { columns: narrowed, bar, start: columns.first, step: strip.step, ceilings }
    }

    columns = narrowed
  }
}

// The lane that answers for one of a strip's columns.
spec fn lane_of(strip: Strip, column: Int) -> Int {
  require strip.columns.has(column)
  claim 0 <= result < lanes and strip.reach(result).has(column)

  (column - strip.columns.first) / strip.step
}

// The most that each lane's columns can get, at any height.
fn column_ceilings(glare: Glare, strip: Strip) -> Heats {
  claim if strip_holds(glare, strip) {
    every column in strip.columns.first..strip.columns.last + 1 {
      is_column_under(glare, column, result[lane_of(strip, column)])
    }
  }

  (low, high) = strip.ends(glare.grid, glare.core)
  ceilings = strip.ceilings(low.heats, high.heats, glare.rise(glare.core))
  prove if strip_holds(glare, strip) { caps(glare, strip, glare.grid.whole().rows, ceilings) }

  ceilings
}

// From the first lane whose ceiling is over the bar to the last.
fn hot_stretch(strip: Strip, ceilings: Heats, bar: F32) -> Run? {
  claim if result is some(run) { strip.columns.contains(run) }
  claim every column in strip.columns.first..strip.columns.last + 1 {
    (result is some(run) and run.has(column)) or not (ceilings[lane_of(strip, column)] > bar)
  }

  hot = lanes_over(ceilings, bar)
  if hot == 0 { return none }

  (first, end) = (hot.trailing_zeros(), hot.bit_width())
  prove every k in 0..lanes { first <= k < end or (hot >> k) & 1 == 0 }
  Run { first: strip.column(first), last: strip.column(end) }
}

// The part of the run that may be over a bar, which is no lower than the profile's own.
pub fn Profile.suspects(self, run: Run, bar: F32) -> Run? {
  claim if result is some(part) { run.contains(part) }
  claim if @bar <= bar {
    every column in run.first..run.last + 1 {
      (result is some(part) and part.has(column)) or @ceiling(column) <= bar
    }
  }

  inside = try run.overlap(@columns)
  (low, high) = ((inside.first - @start) / @step, (inside.last - @start) / @step)
  var first = low, last = high
  while first <= last and @ceilings[first] <= bar {
    invariant low <= first <= high + 1 and every k in low..first { @ceilings[k] <= bar }

    first += 1
  }

  prove every column in inside.first..inside.last + 1 { low <= (column - @start) / @step <= high }
  if first > last { return none }

  while @ceilings[last] <= bar {
    invariant first <= last <= high and every k in last + 1..high + 1 { @ceilings[k] <= bar }

    last -= 1
  }

  Run { first: @start + first * @step, last: @start + (last + 1) * @step - 1 }.clamped_to(inside)
}
