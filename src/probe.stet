// Tries a fire at one position after another along straight lines.
//
// It takes one hot point to rule a position out, and that's usually the point opposite the fire, or
// one that ruled out another position. So few positions need a search of every wall.
import masks
import vectors { Vec2, vec2 }
import ./bounds { Source, least, most }
import ./exposure { Excess, HotPoint, hot_point, passes_all }
import ./glare { Heats }
import ./grid { Grid }
import ./heat { heat_at, heat_from, lanes }
import ./plan { Point, point }
import ./room { Access }
import ./search { lanes_over, rounded_down }
import ./site { Rectangle, all_moved }
import ./steps { as_int, step, to_centimeter }
import ./view { View, contact_gap, in_frame, whole_view }

// How far along a line one call of `first_pass` can go.
pub const batch = lanes * step

const witness_count = 4

// What `steps.offset_at` gives for 16 steps in a row, with their legs rounded up.
data Offsets { x: [F64; lanes], y: [F64; lanes] }

// Many steps in a row can round to the same move, which only has to be tried once.
fn Offsets.is_repeat(self, lane: Int) -> Bool {
  lane > 0 and @x[lane] == @x[lane - 1] and @y[lane] == @y[lane - 1]
}

simd fn offsets_toward(direction: Point, first: Int, round_to: Int) -> Offsets {
  length = direction.length()
  var offsets = Offsets { x: [0.0; lanes], y: [0.0; lanes] }
  for k in 0..lanes {
    scale = (F64(first) + F64(k * step)) / length
    offsets.x[k] = rounded_up(to_centimeter(direction.x, scale), F64(round_to))
    offsets.y[k] = rounded_up(to_centimeter(direction.y, scale), F64(round_to))
  }

  offsets
}

inline fn rounded_up(leg: F64, unit: F64) -> F64 {
  count = leg / unit
  unit * if leg < 0.0 { count.floor() } else { count.ceil() }
}

// The fire, where it stands, in the frame of the wall with this index.
data Bearing {
  wall: Size,
  east: Vec2<F64>,  // a millimeter's move in that direction
  north: Vec2<F64>,
  sources: List<Source>,  // of whole rectangles, even if they're behind the wall
  center: F64,            // how far along the wall the fire is
  level: Int,             // the height of the row that's level with the first one's middle
}

// A sampled point of a bearing's wall. It's too hot if its heat is over the bar.
data Witness { bearing: Size, along: Int, up: Int, bar: F32 }

pub type Probe {
  pub readonly grids: [Grid],
  pub readonly rectangles: [Rectangle],
  reach: Int,
  round_to: Int,
  bearings: List<Bearing>,
  witnesses: List<Witness>,  // the one that was last of use comes first
}
  claim every method {
    identical(@grids, old @grids) and identical(@rectangles, old @rectangles)
  }

// No move will be longer than `reach`, once its legs are rounded up to multiples of `round_to`.
pub fn Probe.new(grids: [Grid], rectangles: [Rectangle], reach: Int, round_to: Int) -> Probe {
  Probe { grids, rectangles, reach, round_to, bearings: [], witnesses: [] }
}

pub type Outcome =
  | passes(distance: Int, offset: Point)
  | none_yet
  | closed  // nothing farther along the line will be allowed either

// Finds the first step from `first` to `last` that `access` allows and that passes at every point.
pub fn Probe.first_pass(
  edit self,
  direction: Point,
  first: Int,
  last: Int,
  access: fn(Point) -> Access,
) -> Outcome {
  require 0 <= last - first < batch
  claim if result is :passes(_, offset) {
    passes_all(old @grids, all_moved(old @rectangles, offset))
  }

  offsets = offsets_toward(direction, first, @round_to)
  var open = u16.max_value() >> (lanes - 1 - (last - first) / step)
  open = @rule_out(offsets, open)
  while open != 0 {
    lane = open.trailing_zeros()
    open &= open - 1
    if offsets.is_repeat(lane) { continue }
    offset = point(as_int(offsets.x[lane]), as_int(offsets.y[lane]))
    match access(offset) {
      :closed => return :closed
      :refused => {}
      :allowed => {
        moved = all_moved(@rectangles, offset)
        if @is_latest_hot(moved) { continue }
        witness = @find_witness(moved) else return :passes(first + lane * step, offset)

        @witnesses.truncate(witness_count - 1)
        @witnesses.insert(0, witness)
        open &= ~@hot_lanes(witness, offsets)
      }
    }
  }

  :none_yet
}

// Returns the open lanes that no likely point rules out.
fn Probe.rule_out(edit self, offsets: Offsets, lanes_open: u16) -> u16 {
  latest = @witnesses.first() else return lanes_open
  var open = lanes_open & ~@hot_lanes(@opposite(latest.bearing, offsets), offsets)
  for i in 0..@witnesses.size {
    if open == 0 { break }
    hot = open & @hot_lanes(@witnesses[i], offsets)
    if hot != 0 { @witnesses.swap(0, i) }
    open &= ~hot
  }

  open
}

// The point that faces the fire, halfway through the steps.
fn Probe.opposite(self, index: Size, offsets: Offsets) -> Witness {
  bearing = @bearings[index]
  grid = @grids[bearing.wall]
  x = bearing.center
    + bearing.east.x * offsets.x[lanes / 2]
    + bearing.north.x * offsets.y[lanes / 2]
  along = grid.columns[grid.columns[1..].partition_point(at => F64(at) <= x)]
  up = bearing.level
  part = grid.wall.parts.first_where(each => each.along.has(along) and each.up.has(up))
  Witness {
    bearing: index,
    along,
    up,
    bar: rounded_down(part?.material.limit else grid.wall.material.limit),
  }
}

// Has a bit for each offset at which the witness is surely too hot.
fn Probe.hot_lanes(self, witness: Witness, offsets: Offsets) -> u16 {
  floors = @bearings[witness.bearing].floors(F64(witness.along), F32(witness.up), offsets)
  lanes_over(floors, witness.bar)
}

// The least that a full map can have at one point, with the fire at each offset. It leaves out a
// rectangle that's within about a millimeter of the wall, or that has the point so near its plane.
simd fn Bearing.floors(self, along: F64, up: F32, offsets: Offsets) -> Heats {
  var x = [0.0; lanes], y = [0.0; lanes], total = [F32(0); lanes]
  for k in 0..lanes {
    x[k] = @east.x * offsets.x[k] + @north.x * offsets.y[k]
    y[k] = @east.y * offsets.x[k] + @north.y * offsets.y[k]
  }

  for source in @sources {
    seen = source.view
    (depth, farthest) = (seen.depth_at(along), most(seen.left.y, seen.right.y))
    counts = masks.bitmask_x16(k => {
      (depth + x[k] * seen.direction.y - y[k] * seen.direction.x > 1.0)
        & (farthest + y[k] > 1.01 * contact_gap)
    })

    if counts == 0 { continue }
    run = if seen.direction.y == 0.0 { 0.0 } else { seen.direction.x / seen.direction.y }
    for k in 0..lanes {
      shift = vec2(x[k], y[k])
      moved = View {
        ..seen,
        left: in_front(seen.left + shift, run),
        right: in_front(seen.right + shift, run),
      }

      distance = most(moved.depth_at(along), least(moved.left.y, moved.right.y))

      // This heat and a full map's may each be off by the noise.
      floor = heat_from(moved, moved.sight(along), up) - 2.0 * source.noise(1.0 / F32(distance))
      total[k] += if (counts >> k) & 1 != 0 { floor } else { 0.0 }
    }
  }

  total
}

// Slides an end that's behind the wall along its rectangle, which has this run for each rise.
inline fn in_front(end: Vec2<F64>, run: F64) -> Vec2<F64> {
  behind = least(end.y, 0.0)
  vec2(end.x - behind * run, end.y - behind)
}

// This has none of the floors' blind spots, so it can rule out a fire that's touching the wall.
fn Probe.is_latest_hot(self, moved: [Rectangle]) -> Bool {
  latest = @witnesses.first() else return false
  heat_at(@grids[@bearings[latest.bearing].wall].wall, moved, latest.along, latest.up) > latest.bar
}

// A point that the moved fire makes too hot. It looks first at the wall that failed last.
fn Probe.find_witness(edit self, moved: [Rectangle]) -> Witness? {
  claim if result is none { passes_all(@grids, moved) }

  first = @witnesses.first().map(latest => @bearings[latest.bearing].wall) else 0
  HotPoint { wall, excess } = try hot_point(@grids, first, moved)
  Excess { spot, limit } = excess
  Witness { bearing: @bearing_of(wall), along: spot.along, up: spot.up, bar: rounded_down(limit) }
}

fn Probe.bearing_of(edit self, index: Size) -> Size {
  if @bearings.find_where(bearing => bearing.wall == index) is some(known) { return known }

  (wall, rows) = (@grids[index].wall, @grids[index].rows)
  views = @rectangles.map(glow => whole_view(wall, glow))
  extent = wall.line.length() + F64(@reach)
  @bearings.push(Bearing {
    wall: index,
    east: in_frame(wall.line, point(1, 0)),
    north: in_frame(wall.line, point(0, 1)),
    center: views.sum(seen => seen.left.x + seen.right.x) / F64(2 * views.size),
    level: rows[rows[1..].partition_point(at => 2 * at <= views[0].middle)],
    sources: views.map(seen => Source(seen, extent, views.size)),
  })

  @bearings.size - 1
}
