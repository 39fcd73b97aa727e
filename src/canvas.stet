// The pixels of a wall's picture, as layers of one bit each. Painting a sampled point sets the bit
// of every pixel that shows it, so the order of painting doesn't matter.
import masks
import ./grid { Grid, Patch, Run }
import ./heat { lanes }

pub type Layer = Int where 0 <= it < 8

// How the sampled positions along one side of a wall lie under the pixels. A gap is the stretch
// from one position to the next, and is numbered as the first of them.
pub type Axis {
  pub readonly runs: List<Run>,  // for each pixel, the positions that it shows
  gaps: List<PixelRun>,          // for each gap, the pixels that it's under
}

data PixelRun { first: u16, last: u16 }

// A pixel shows from the last position at or before its start to the first at or after its end.
fn Axis.new(positions: [Int], count: Int) -> Axis {
  length = positions[positions.size - 1]
  var runs = List<Run>(), gaps = List.filled(positions.size - 1, PixelRun { first: 0, last: 0 })
  var first: Size = 0, last: Size = 0
  runs.reserve(count)
  for pixel in 0..count {
    while positions[first + 1] * count <= length * pixel { first += 1 }
    while positions[last] * count < length * (pixel + 1) {
      gaps[last].first = u16(pixel)
      last += 1
    }

    for edit gap in gaps[first..last] { gap.last = u16(pixel) }
    runs.push(Run { first, last })
  }

  Axis { runs, gaps }
}

// The pixels that show any of the positions, apart from those that only touch an end of `within`.
inline fn Axis.pixels(self, positions: Run, within: Run) -> Run {
  Run {
    first: @gaps[max(positions.first - 1, within.first)].first,
    last: @gaps[min(positions.last, within.last - 1)].last,
  }
}

pub inline fn Axis.pixels_of(self, position: Size) -> Run {
  @pixels(Run { first: position, last: position }, Run { first: 0, last: @gaps.size })
}

// As few positions as there can be, with one in each of the pixels.
pub fn Axis.covering(self, pixels: Run) -> List<Size> {
  var positions = List<Size>()
  for shown in @runs[pixels.first..=pixels.last] {
    if not (positions.last() is some(last) and last >= shown.first) { positions.push(shown.last) }
  }

  positions
}

pub type Canvas {
  pub readonly across: Axis,
  pub readonly up: Axis,
  layer_count: Size,
  words: List<u64>,  // rows of words from the bottom up, for one layer after another
}

// A word has a layer's bits for 64 pixels of one column.
pub fn Canvas.new(grid: Grid, width: Int, height: Int, layer_count: Size = 8) -> Canvas {
  Canvas {
    across: Axis(grid.columns, width),
    up: Axis(grid.rows, height),
    layer_count,
    words: List.filled(layer_count * height.ceil_div(64) * width, u64(0)),
  }
}

// Where a row of words starts.
inline fn Canvas.start(self, layer: Int, row: Int) -> Int {
  (layer * ((@up.runs.size + 63) / 64) + row) * @across.runs.size
}

// Paints the points of the block that are in `within`, on the pixels that overlap `within`.
pub fn Canvas.paint(edit self, layer: Layer, block: Patch, within: Patch) {
  columns = block.columns.overlap(within.columns) else return
  rows = block.rows.overlap(within.rows) else return
  (xs, ys) = (@across.pixels(columns, within.columns), @up.pixels(rows, within.rows))
  for x in xs.first..=xs.last { @set(layer, x, ys) }
}

// Does what `paint` would do for each of some points in a column, which are in rising order.
pub fn Canvas.paint_rows(edit self, layer: Layer, column: Size, rows: [Size]) {
  xs = @across.pixels_of(column)
  var ys = @up.pixels_of(rows.first() else return)
  for row in rows {
    next = @up.pixels_of(row)
    if next.first > ys.last + 1 {
      for x in xs.first..=xs.last { @set(layer, x, ys) }
      ys = next
    } else {
      ys = Run { ..ys, last: next.last }
    }
  }

  for x in xs.first..=xs.last { @set(layer, x, ys) }
}

// The rows from `low` to `high` in each of up to 16 columns. An empty column has a `low` above the
// wall and a `high` below it. The rows of any two other columns overlap or meet.
pub data Shape { columns: Run, low: [i32; lanes], high: [i32; lanes] }

pub simd fn Shape.joined(self, other: Shape) -> Shape {
  var both = copy self
  for k in 0..lanes {
    both.low[k] = min(@low[k], other.low[k])
    both.high[k] = max(@high[k], other.high[k])
  }

  both
}

// Does what `paint` would do for each column.
pub fn Canvas.paint_shape(edit self, layer: Layer, shape: Shape, within: Patch) {
  columns = shape.columns.overlap(within.columns) else return
  xs = @across.pixels(columns, within.columns)
  for x in xs.first..=xs.last {
    shown = @across.runs[x].clamped_to(columns)
    var low = i32.max_value(), high: i32 = -1
    for lane in shown.first - shape.columns.first..=shown.last - shape.columns.first {
      (low, high) = (min(low, shape.low[lane]), max(high, shape.high[lane]))
    }

    (first, last) = (max(Int(low), within.rows.first), min(Int(high), within.rows.last))
    if first <= last { @set(layer, x, @up.pixels(Run { first, last }, within.rows)) }
  }
}

inline fn Canvas.set(edit self, layer: Layer, x: Int, ys: Run) {
  var bits = u64.max_value() <<% (ys.first % 64)
  for row in ys.first / 64..ys.last / 64 {
    @words[@start(layer, row) + x] |= bits
    bits = u64.max_value()
  }

  bits &= u64.max_value() >> (63 - ys.last % 64)
  @words[@start(layer, ys.last / 64) + x] |= bits
}

// Calls `visit`, from the bottom up, with each row in which any of the pixel columns is unpainted.
pub inline fn Canvas.each_blank(self, layer: Layer, xs: Run, visit: fn(Size)) {
  for row in 0..@up.runs.size.ceil_div(64) {
    var blank: u64 = 0
    for x in xs.first..=xs.last { blank |= ~@words[@start(layer, row) + x] }
    each_bit(blank & @in_use(row), bit => visit(64 * row + bit))
  }
}

inline fn Canvas.in_use(self, row: Int) -> u64 {
  u64.max_value() >> max(64 * (row + 1) - @up.runs.size, 0)
}

inline fn each_bit(bits: u64, visit: fn(Size)) {
  var rest = bits
  while rest != 0 {
    visit(masks.first_set_bit(rest))
    rest = masks.clear_first_set_bit(rest)
  }
}

// A pixel that's the first of its row or differs from the one before. `layers` has a bit for each.
pub data Change { x: u16, y: u16, layers: u8 }

// Returns them in the order of reading, with y counted from the top.
pub simd fn Canvas.changes(self) -> List<Change> {
  (width, height) = (@across.runs.size, @up.runs.size)
  var found = List<Change>(), changed = List.filled(width, u64(0))
  for row in 0..height.ceil_div(64) {
    changed.fill(0)
    changed[0] = @in_use(row)
    for layer in 0..@layer_count {
      words = @words[@start(layer, row)..@start(layer, row) + width]
      for x in 1..width { changed[x] |= words[x] ^ words[x - 1] }
    }

    for x, bits in changed {
      each_bit(bits, bit => {
        var layers: u8 = 0
        for layer in 0..@layer_count {
          layers |= u8((@words[@start(layer, row) + x] >> bit) & 1) << layer
        }

        found.push(Change { x: u16(x), y: u16(height - 1 - 64 * row - bit), layers })
      })
    }
  }

  found.sort_by_int(change => Int(change.y))
  found
}
