// Paints the points that a fire heats past each of some levels. Above and below the fire's core
// the heat only falls, so in each column it's enough to find the row where it drops past a level.
import masks
import ./canvas { Canvas, Layer, Shape }
import ./glare { Glare, Heats, Row, Strip }
import ./grid { Patch, Run }
import ./heat { lanes }
import ./search { Profile, lanes_over }

// The points in each target's patch that are over the bar are painted on its layer.
pub data Level { bar: F32, targets: List<Target> }
pub data Target { layer: Layer, patch: Patch }

fn Level.applies_to(self, columns: Run) -> Bool {
  @targets.any(target => target.patch.columns.overlap(columns) is not none)
}

// The levels have to be in rising order.
pub fn paint(edit canvases: [Canvas], glare: Glare, levels: [Level]) {
  profile = Profile.of(glare, levels[0].bar) else return
  hot = profile.columns
  nearby = levels.map(level => Level {
    bar: level.bar,
    targets: level.targets.filter(target => target.patch.columns.overlap(hot) is not none),
  })

  for first in hot.first..=hot.last by lanes {
    columns = Run { first, last: min(first + lanes - 1, hot.last) }
    if profile.suspects(columns, levels[0].bar) is not none {
      paint_strip(edit canvases, glare, Strip(glare, columns), nearby)
    }
  }
}

fn paint_strip(edit canvases: [Canvas], glare: Glare, strip: Strip, levels: [Level]) {
  (grid, core) = (glare.grid, glare.core)
  (low, high) = strip.ends(grid, core)
  ceilings = strip.ceilings(low.heats, high.heats, glare.rise(core))
  reached = levels[..levels.partition_point(level => lanes_over(ceilings, level.bar) != 0)]
  if reached.is_empty() { return }

  var down = Slope(low, strip.row(grid, 0)), up = Slope(high, strip.row(grid, grid.rows.size - 1))
  for level in reached {
    if not level.applies_to(strip.columns) { continue }
    below = down.shape_over(edit canvases, glare, strip, level)
    above = up.shape_over(edit canvases, glare, strip, level)
    if core.size() <= 2 {
      paint_shape(edit canvases, level, below.joined(above))
    } else {
      paint_shape(edit canvases, level, below)
      paint_shape(edit canvases, level, above)
    }
  }

  if core.size() > 2 {
    var trace = Trace {
      glare,
      strip,
      levels: reached.filter_map(level => if level.applies_to(strip.columns) {
        Traced { level }
      } else {
        none
      }),
    }

    trace.reach(edit canvases, core.first, low.heats)
    trace.cover(edit canvases, low, high)
    trace.reach(edit canvases, core.last + 1, [0.0; lanes])
  }
}

// Among rectangles at different heights, the heat may rise and fall any number of times. This goes
// up through those rows, and skips any stretch in which no lane can cross a level.
type Trace { glare: read Glare, strip: read Strip, levels: List<Traced> }

// The lanes that are over a level, and the row since which each of them has been.
data Traced { level: read Level, over: u16 = 0, since: [Size; lanes] = [0; lanes] }

// Goes from just above `low` up to `high`.
fn Trace.cover(edit self, edit canvases: [Canvas], low: Row, high: Row) {
  rise = @glare.rise(Run { first: low.index, last: high.index })
  if rise > 0.0 and @may_cross(low.heats, high.heats, rise) {
    middle = @strip.row(@glare.grid, (low.index + high.index) / 2)
    @cover(edit canvases, low, middle)
    @cover(edit canvases, middle, high)
  } else {
    @reach(edit canvases, high.index, high.heats)
  }
}

fn Trace.may_cross(self, low: Heats, high: Heats, rise: F32) -> Bool {
  (floors, ceilings) = (@strip.floors(low, high, rise), @strip.ceilings(low, high, rise))
  @levels.any(each => lanes_over(floors, each.level.bar) != lanes_over(ceilings, each.level.bar))
}

// Paints the stretches that end just below the row.
fn Trace.reach(edit self, edit canvases: [Canvas], row: Size, heats: Heats) {
  for edit each in @levels {
    over = lanes_over(heats, each.level.bar)
    if over == each.over { continue }

    for lane in 0..@strip.columns.size() {
      (was_over, is_over) = ((each.over >> lane) & 1 != 0, (over >> lane) & 1 != 0)
      if is_over and not was_over { each.since[lane] = row }
      if was_over and not is_over {
        paint_column(edit canvases, each.level, @strip.column(lane), Run {
          first: each.since[lane],
          last: row - 1,
        })
      }
    }

    each.over = over
  }
}

// After this many guesses at an edge, the search for it falls back on halving.
const max_guesses = 6

type Steps = [i32; lanes]

// A step in each lane, and the heat there.
data Marks { steps: Steps, heats: Heats }

// The rows of a strip that lead from one end of the core to the wall's edge. A step is a row's
// distance from the `start`.
type Slope {
  start: Size,
  direction: i32,
  size: i32,
  first_heats: Heats,
  last_heats: Heats,
  cool: Marks,  // the first step that wasn't over the last level, or else `size`
}

fn Slope.new(first: Row, last: Row) -> Slope {
  size = i32((last.index - first.index).abs() + 1)
  Slope {
    start: first.index,
    direction: if last.index < first.index { -1 } else { 1 },
    size,
    first_heats: first.heats,
    last_heats: last.heats,
    cool: Marks { steps: [size; lanes], heats: [F32.min_value(); lanes] },
  }
}

// Returns the points that are surely over the level, which mustn't be under the last one. Where
// rounding blurs the edge, it paints the points around the edge itself.
fn Slope.shape_over(
  edit self,
  edit canvases: [Canvas],
  glare: Glare,
  strip: Strip,
  level: Level,
) -> Shape {
  blurred = @find_edge(glare.grid.rows, strip, level.bar)
  var counts = copy @cool.steps
  if blurred != 0 {
    for lane in 0..strip.columns.size() {
      if (blurred >> lane) & 1 != 0 {
        counts[lane] = @paint_edge(edit canvases, glare, strip, level, lane)
      }
    }
  }

  @shape(strip.columns, counts)
}

// Moves `cool` to a step that isn't over the bar, but follows one that is. Returns a bit for each
// lane in which either of them is too near the bar to answer for the steps beyond it.
simd fn Slope.find_edge(edit self, positions: [Int], strip: Strip, bar: F32) -> u16 {
  var hot = Marks { steps: [-1; lanes], heats: [F32.max_value(); lanes] }, cool = copy @cool
  inner = Marks { steps: [0; lanes], heats: @first_heats }
  outer = Marks { steps: [@size - 1; lanes], heats: @last_heats }
  narrow(edit hot, edit cool, inner, bar)
  narrow(edit hot, edit cool, outer, bar)
  var before = copy hot, latest = copy cool, tries = 0
  while masks.bitmask_x16(k => cool.steps[k] - hot.steps[k] > 1) != 0 {
    var steps = [i32(0); lanes], heights = [F32(0); lanes]
    for k in 0..lanes {
      guess = secant(before, latest, k, bar)
      is_fair = (guess >= F32(hot.steps[k])) & (guess <= F32(cool.steps[k])) & (tries < max_guesses)
      step = if is_fair {
        i32(guess.to_int_clamped(0, i32.max_value()))
      } else {
        (hot.steps[k] + cool.steps[k]) >> 1
      }

      steps[k] = max(min(max(step, hot.steps[k] + 1), cool.steps[k] - 1), 0)
    }

    for k in 0..lanes {
      heights[k] = F32(positions[@start + Int(steps[k]) * @direction])
    }

    before = latest
    latest = Marks { steps, heats: strip.heats(heights) }
    narrow(edit hot, edit cool, latest, bar)
    tries += 1
  }

  @cool = cool
  masks.bitmask_x16(k => {
    (hot.heats[k] - 2.0 * strip.noise[k] <= bar) | (cool.heats[k] + 2.0 * strip.noise[k] > bar)
  })
}

// Moves one of each lane's two marks to the new one, if that's between them.
inline fn narrow(edit hot: Marks, edit cool: Marks, new: Marks, bar: F32) {
  for k in 0..lanes {
    is_between = (hot.steps[k] < new.steps[k]) & (new.steps[k] < cool.steps[k])
    (is_hot, is_cool) = (is_between & (new.heats[k] > bar), is_between & (new.heats[k] <= bar))
    hot.steps[k] = if is_hot { new.steps[k] } else { hot.steps[k] }
    hot.heats[k] = if is_hot { new.heats[k] } else { hot.heats[k] }
    cool.steps[k] = if is_cool { new.steps[k] } else { cool.steps[k] }
    cool.heats[k] = if is_cool { new.heats[k] } else { cool.heats[k] }
  }
}

// Guesses the step nearest to the bar, plus a fraction. From a distance, one over the square root
// of the heat is a straight line against the square of the step. It may be NaN.
inline fn secant(a: Marks, b: Marks, k: Int, bar: F32) -> F32 {
  (from, to) = (F32(a.steps[k]), F32(b.steps[k]))
  (root_a, root_b, root) = (a.heats[k].sqrt(), b.heats[k].sqrt(), bar.sqrt())
  share = root_b * (root_a - root) / (root * (root_a - root_b))
  (from * from + share * (to * to - from * from)).sqrt() + 0.5
}

// Tries every point in a window around the lane's edge, and widens that until both of its ends are
// beyond doubt. Returns the number of steps before the window.
fn Slope.paint_edge(
  self,
  edit canvases: [Canvas],
  glare: Glare,
  strip: Strip,
  level: Level,
  lane: Int,
) -> i32 {
  (column, doubt) = (strip.column(lane), 2.0 * strip.noise[lane])
  var reach = lanes / 2
  loop {
    (near, far) =
      (max(@cool.steps[lane] - reach, 0), min(@cool.steps[lane] + reach, Int(@size)) - 1)
    (near_row, far_row) = (@start + near * @direction, @start + far * @direction)
    rows = Run { first: min(near_row, far_row), last: max(near_row, far_row) }
    heats = glare.column_heats(column, rows)
    is_near_sure = near == 0 or heats[near_row - rows.first] - doubt > level.bar
    is_far_sure = far == @size - 1 or heats[far_row - rows.first] + doubt <= level.bar
    if is_near_sure and is_far_sure {
      paint_points(edit canvases, level, column, rows.first, heats)
      return i32(near)
    }

    reach *= 4
  }
}

// The first `counts` steps in each column.
simd fn Slope.shape(self, columns: Run, counts: Steps) -> Shape {
  start = i32(@start)
  var shape = Shape { columns, low: [0; lanes], high: [0; lanes] }
  for k in 0..lanes {
    end = start + (counts[k] - 1) * @direction
    shape.low[k] = if counts[k] > 0 { min(start, end) } else { i32.max_value() }
    shape.high[k] = if counts[k] > 0 { max(start, end) } else { -1 }
  }

  shape
}

fn paint_shape(edit canvases: [Canvas], level: Level, shape: Shape) {
  for target in level.targets {
    for edit canvas in canvases { canvas.paint_shape(target.layer, shape, target.patch) }
  }
}

// `heats` are those of one column, from `first_row` up.
fn paint_points(
  edit canvases: [Canvas],
  level: Level,
  column: Size,
  first_row: Size,
  heats: [F32],
) {
  var row = first_row
  for run in heats.chunks_by(heat => heat > level.bar) {
    if run[0] > level.bar {
      paint_column(edit canvases, level, column, Run { first: row, last: row + run.size - 1 })
    }

    row += run.size
  }
}

fn paint_column(edit canvases: [Canvas], level: Level, column: Size, rows: Run) {
  block = Patch { columns: Run { first: column, last: column }, rows }
  for target in level.targets {
    for edit canvas in canvases { canvas.paint(target.layer, block, target.patch) }
  }
}
