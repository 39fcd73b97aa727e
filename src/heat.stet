// The radiant heat at each sampled point of a wall, worked out a vector of points at a time.
//
// A point receives a rectangle's emissive power times its view factor. By Lambert's formula, that's
// a sum over the rectangle's four edges, of the angle that each takes up times a cosine. So the
// rectangle needn't be cut into pieces, and the answer is as good close up as it is far away.
import math { pi }
import ./grid { Grid, Run }
import ./site { Rectangle, Wall }
import ./view { Sight, Upright, View, is_all_behind, views }

pub const lanes = 16

// The heat at a sampled point when the rectangles all glow at once. The claims all go by this.
pub spec fn sampled_heat(grid: Grid, rectangles: [Rectangle], column: Int, row: Int) -> F32 {
  opaque
  (some(along), some(up)) = (grid.columns.get(column), grid.rows.get(row)) else return 0.0
  if views(grid.wall, rectangles) returns seen { return total_heat(seen, F64(along), F32(up)) }
  F32.nan()  // Only positions far beyond a site file's range can overflow.
}

pub spec fn total_heat(seen: [View], along: F64, up: F32) -> F32 {
  last = seen.last() else return 0.0
  plus(total_heat(seen[..seen.size - 1], along, up), last, along, up)
}

// Adds one rectangle's heat to a total, if the point sees it.
pub spec fn plus(total: F32, seen: View, along: F64, up: F32) -> F32 {
  if seen.is_seen_from(along) { total + heat_from(seen, seen.sight(along), up) } else { total }
}

// Heat in kW/m², a column after another. Each column is padded to a whole number of vectors.
pub type HeatMap { pub readonly values: List<F32>, pub readonly stride: Size }

pub fn HeatMap.at(self, column: Size, row: Size) -> F32 { @values[column * @stride + row] }

pub fn HeatMap.slice(self, column: Size, rows: Run) -> [F32] {
  @values[column * @stride + rows.first..column * @stride + rows.last + 1]
}

// The heat at every point. The tests go by this, but the command works out only what can matter.
pub fn heat_map(grid: Grid, rectangles: [Rectangle]) -> HeatMap {
  claim every column in 0..grid.columns.size {
    every row in 0..grid.rows.size {
      result.values.get(column * result.stride + row) is some(heat)
        and identical(heat, sampled_heat(grid, rectangles, column, row))
    }
  }

  // A wall that faces away from a fire receives exactly zero from it.
  claim if is_all_behind(grid.wall, rectangles) {
    every value in result.values { value == 0.0 }
  }

  stride = grid.rows.size.round_up(lanes)
  var values = List.filled(grid.columns.size * stride, F32(0))
  seen = views(grid.wall, rectangles)
  if not seen.is_empty() {
    heights = List.filled_by(stride, row => F32(grid.rows[min(row, grid.rows.size - 1)]))
    for column, along in grid.columns {
      invariant every at in column * stride..values.size { identical(values[at], 0.0) }
      invariant every done in 0..column {
        every row in 0..grid.rows.size {
          done * stride + row < column * stride
            and identical(
              values[done * stride + row],
              total_heat(seen, F64(grid.columns[done]), heights[row]),
            )
        }
      }

      fill_column(seen, along, heights, edit values[column * stride..(column + 1) * stride])
    }
  }

  HeatMap { values, stride }
}

// What `heat_map` gives for one point, to the last bit.
pub fn heat_at(wall: Wall, rectangles: [Rectangle], along: Int, up: Int) -> F32 {
  claim identical(result, total_heat(views(wall, rectangles), F64(along), F32(up)))

  var total = F32(0)
  for seen in views(wall, rectangles) {
    if seen.sight_from(along) is some(sight) { total += heat_from(seen, sight, F32(up)) }
  }

  total
}

fn fill_column(seen: [View], along: Int, heights: [F32], edit values: [F32]) {
  proved require heights.size % lanes == 0, values.size == heights.size
  proved require every value in values { identical(value, 0.0) }
  claim every row in 0..values.size {
    identical(values[row], total_heat(seen, F64(along), heights[row]))
  }

  for each in seen { add_heat(each, along, heights, edit values) }
}

// Adds one rectangle's heat to a column.
pub simd fn add_heat(seen: View, along: Int, heights: [F32], edit values: [F32]) {
  require values.size == heights.size
  claim if heights.size % lanes == 0 {
    every row in 0..values.size {
      identical(values[row], plus((old values)[row], seen, F64(along), heights[row]))
    }
  }

  sight = seen.sight_from(along) else return
  var row: Size = 0
  while row + lanes <= heights.size {
    invariant row % lanes == 0 and row <= values.size

    invariant every i in row..values.size { identical(values[i], (old values)[i]) }

    var heat = [F32(0); lanes]
    for k in 0..lanes { heat[k] = heat_from(seen, sight, heights[row + k]) }
    for k in 0..lanes { values[row + k] += heat[k] }
    row += lanes
  }
}

pub inline fn heat_from(seen: View, sight: Sight, height: F32) -> F32 {
  (down, up) = (seen.bottom - height, seen.top - height)
  uprights = upright_term(sight.left, seen.height, down * up)
    - upright_term(sight.right, seen.height, down * up)
  sum = sight.squareness.mul_add(level_term(sight, up) - level_term(sight, down), uprights)

  // The terms nearly cancel for a rectangle that's barely seen, and may round to less than zero.
  if sum < 0.0 { 0.0 } else { sum * seen.scale }
}

// An edge of length l at a distance d, whose ends are a and b from its nearest point, takes up an
// angle of atan2(d l, d² + a b).
inline fn upright_term(edge: Upright, length: F32, ends_product: F32) -> F32 {
  edge.lean * angle(edge.distance * length, edge.distance.mul_add(edge.distance, ends_product))
}

inline fn level_term(sight: Sight, rise: F32) -> F32 {
  distance_squared = rise.mul_add(rise, sight.depth_squared)
  distance = distance_squared.sqrt()
  rise / distance * angle(distance * sight.width, distance_squared + sight.ends_product)
}

// atan2 for a y that isn't negative, with no branch or call. The polynomial is formula 4.4.49 of
// Abramowitz and Stegun, whose error is under F32's rounding.
inline fn angle(y: F32, x: F32) -> F32 {
  run = x.abs()
  is_steep = y > run
  slope = (if is_steep { run } else { y }) / (if is_steep { y } else { run })
  square = slope * slope
  var series = square.mul_add(0.0028662257, -0.0161657367)
  series = series.mul_add(square, 0.0429096138)
  series = series.mul_add(square, -0.07528964)
  series = series.mul_add(square, 0.1065626393)
  series = series.mul_add(square, -0.1420889944)
  series = series.mul_add(square, 0.1999355085)
  series = series.mul_add(square, -0.3333314528)
  shallow = (series * square).mul_add(slope, slope)
  acute = if is_steep { F32(pi / 2.0) - shallow } else { shallow }
  if x < 0.0 { F32(pi) - acute } else { acute }
}
