// Finds the hottest sampled point in part of a wall, by branch and bound. It tries 16 columns at a
// time, and looks between two of them only if their ceiling is over the best that it has found.
import masks
import ./bounds { most }
import ./glare { Glare, Heats, Row, Strip }
import ./grid { Patch, Run }
import ./heat { lanes }

// A sampled point, measured from the wall's left end and from its base.
pub data Spot { along: Int, up: Int, heat: F32 }

// A report calls any heat below this slight, unless it's zero.
pub const slight: F32 = 0.1

// How close to the hottest point is close enough.
pub type Precision =
  | exact     // the very one, or of equals the lowest in the leftmost column
  | reported  // one whose heat a report would give in the same words
  | rough     // one that's within 2% of it

// Returns none unless a point of the patch has more heat than `over`.
pub fn hottest(glare: Glare, patch: Patch, over: F32, precision: Precision) -> Spot? {
  var search = Search { glare, precision, bar: over, best: none }
  search.cover(patch)
  search.best
}

// A heat is over a limit exactly when it's over this.
pub fn rounded_down(limit: F64) -> F32 {
  nearest = F32(limit)
  if F64(nearest) > limit { just_under(nearest) } else { nearest }
}

fn just_under(heat: F32) -> F32 { F32.from_bits(heat.bits() - 1) }

// A point is only of interest if its heat is over the `bar`.
type Search { glare: read Glare, precision: Precision, bar: F32, best: Spot? }

fn Search.cover(edit self, patch: Patch) {
  strip = Strip(@glare, patch.columns)
  core = @glare.core.clamped_to(patch.rows)
  low = @visit(strip, core.first)
  high = if core.size() == 1 { low } else { @visit(strip, core.last) }
  @cover_rows(strip, patch.rows, low, high)
}

// Any of the rows that aren't from `low` to `high` lead away from the core.
fn Search.cover_rows(edit self, strip: Strip, rows: Run, low: Row, high: Row) {
  rise = @glare.rise(Run { first: low.index, last: high.index })
  ceilings = strip.ceilings(low.heats, high.heats, rise)
  if lanes_over(ceilings, @bar) == 0 { return }

  columns = @glare.grid.columns
  if rise > F32(columns[strip.column(1)] - columns[strip.column(0)])
      or (rise > 0.0 and strip.step == 1) {
    middle = @visit(strip, (low.index + high.index) / 2)
    (lower, upper) = (Run { ..rows, last: middle.index }, Run { ..rows, first: middle.index })
    is_lower_first = highest(low.heats) >= highest(high.heats)
    if is_lower_first { @cover_rows(strip, lower, low, middle) }
    @cover_rows(strip, upper, middle, high)
    if not is_lower_first { @cover_rows(strip, lower, low, middle) }
  } else if strip.step == 1 {
    @follow_slope(strip, low, rows.first)
    @follow_slope(strip, high, rows.last)
  } else {
    @cover_gaps(strip, rows, ceilings)
  }
}

// The true heat only falls toward the row `end`, but rounding may lift a point a little way along.
fn Search.follow_slope(edit self, strip: Strip, start: Row, end: Size) {
  var row = start
  while row.index != end and lanes_over(strip.ceilings(row.heats, row.heats, 0.0), @bar) != 0 {
    row = @visit(strip, if end > row.index { row.index + 1 } else { row.index - 1 })
  }
}

// The likeliest gap goes first, since what it finds may rule the others out.
fn Search.cover_gaps(edit self, strip: Strip, rows: Run, ceilings: Heats) {
  var waiting = ceilings
  loop {
    lane = highest_lane(waiting)
    if waiting[lane] <= @bar { return }
    waiting[lane] = 0.0
    columns = Run { first: strip.column(lane), last: strip.column(lane + 1) }
    if columns.size() > 1 { @cover(Patch { columns, rows }) }
  }
}

fn Search.visit(edit self, strip: Strip, index: Size) -> Row {
  row = strip.row(@glare.grid, index)
  if lanes_over(row.heats, @bar) != 0 {
    lane = highest_lane(row.heats)
    (along, up) = (@glare.grid.columns[strip.column(lane)], @glare.grid.rows[index])
    @offer(Spot { along, up, heat: row.heats[lane] })
  }

  row
}

fn Search.offer(edit self, spot: Spot) {
  if @best is some(best)
      and spot.heat == best.heat
      and (best.along, best.up) < (spot.along, spot.up) {
    return
  }

  @best = spot
  @bar = most(@bar, bar_after(spot.heat, @precision))
}

// The most heat that would make no difference once this much has been found.
fn bar_after(heat: F32, precision: Precision) -> F32 {
  match precision {
    :exact => just_under(heat)
    :rough => heat * 1.02
    :reported if heat < slight => just_under(slight)
    :reported => {
      next_half_tenth = ((F64(heat) * 10.0 - 0.5).ceil() + 0.5) / 10.0
      most(heat, rounded_down(next_half_tenth - 1e-9))
    }
  }
}

// Has a bit for each lane that's over the bar.
pub simd fn lanes_over(heats: Heats, bar: F32) -> u16 { masks.bitmask_x16(k => heats[k] > bar) }

// Floats that aren't negative are in the order of their bits, and a search of those is vectorized.
simd fn highest(heats: Heats) -> F32 {
  var bits: u32 = 0
  for k in 0..lanes { bits = max(bits, heats[k].bits()) }
  F32.from_bits(bits)
}

simd fn highest_lane(heats: Heats) -> Int {
  top = highest(heats)
  masks.first_set_bit(masks.bitmask_x16(k => heats[k] == top))
}

// Ceilings along the stretch of a wall that may have more than some heat. The rest has no more.
pub type Profile { pub readonly columns: Run, start: Size, step: Int, ceilings: Heats }

// Returns none if it can tell that no point is over the bar.
pub fn Profile.of(glare: Glare, bar: F32) -> Profile? {
  if glare.ceiling() <= bar { return none }

  var columns = glare.grid.whole().columns
  loop {
    strip = Strip(glare, columns)
    (low, high) = strip.ends(glare.grid, glare.core)
    ceilings = strip.ceilings(low.heats, high.heats, glare.rise(glare.core))
    hot = lanes_over(ceilings, bar)
    if hot == 0 { return none }

    // A second look at a much shorter stretch gives much closer ceilings.
    narrowed = Run {
      first: strip.column(hot.trailing_zeros()),
      last: strip.column(hot.bit_width()),
    }

    if strip.step < lanes or 2 * narrowed.size() > columns.size() {
      return Profile { columns: narrowed, start: columns.first, step: strip.step, ceilings }
    }

    columns = narrowed
  }
}

// The part of the run that may be over a bar, which is no lower than the profile's own.
pub fn Profile.suspects(self, run: Run, bar: F32) -> Run? {
  inside = try run.overlap(@columns)
  var first = (inside.first - @start) / @step, last = (inside.last - @start) / @step
  while first <= last and @ceilings[first] <= bar { first += 1 }
  if first > last { return none }

  while @ceilings[last] <= bar { last -= 1 }
  Run { first: @start + first * @step, last: @start + (last + 1) * @step - 1 }.clamped_to(inside)
}
