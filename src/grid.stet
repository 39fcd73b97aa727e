// The points at which a wall is sampled. They're where its columns and rows cross. Every edge of a
// part has a column or a row of its own, so no part is too small to be sampled.
import ./site { Material, Part, Span, Wall }

// The indexes from `first` to `last`, including both.
pub data Run { first: Size, last: Size } where first <= last

pub fn Run.size(self) -> Int { @last - @first + 1 }
pub spec fn Run.has(self, index: Int) -> Bool { @first <= index <= @last }

pub spec fn Run.contains(self, other: Run) -> Bool { @first <= other.first and other.last <= @last }

pub fn Run.overlap(self, other: Run) -> Run? {
  (first, last) = (max(@first, other.first), min(@last, other.last))
  if first <= last { Run { first, last } } else { none }
}

// The part of it that's inside the other run, or else the other's nearest end.
pub fn Run.clamped_to(self, other: Run) -> Run {
  Run { first: @first.clamp(other.first, other.last), last: @last.clamp(other.first, other.last) }
}

// A block of sample points.
pub data Patch { columns: Run, rows: Run }

pub spec fn Patch.has(self, column: Int, row: Int) -> Bool {
  @columns.has(column) and @rows.has(row)
}

// A part, or else the rest of the wall, which has no name. A point on the edge between two surfaces
// belongs to both, so it has to satisfy both materials.
pub data Surface { name: Text?, material: Material, patches: List<Patch> }

pub type Grid {
  pub readonly wall: Wall,
  pub readonly columns: List<Int>,  // from the wall's left end, in rising order
  pub readonly rows: List<Int>,     // from the wall's base, in rising order
  pub readonly surfaces: List<Surface>,
  pub readonly lowest_limit: F64,  // of any surface
}
  claim rises_from_zero(@columns) and rises_from_zero(@rows)
  claim every surface in @surfaces {
    every patch in surface.patches {
      patch.columns.last < @columns.size and patch.rows.last < @rows.size
    }
  }
  claim 0.01 <= @lowest_limit <= 1000.0
  claim every surface in @surfaces { @lowest_limit <= surface.material.limit }

spec fn rises_from_zero(positions: [Int]) -> Bool {
  positions.size >= 2 and positions[0] == 0 and rises(positions)
}

spec fn rises(positions: [Int]) -> Bool {
  every j in 0..positions.size {
    every i in 0..j { positions[i] < positions[j] }
  }
}

spec fn is_dense(positions: [Int], spacing: Int) -> Bool {
  every i in 1..positions.size { positions[i] - positions[i - 1] <= spacing }
}

// The run goes from one edge of the span to the other.
spec fn spans(run: Run, positions: [Int], span: Span) -> Bool {
  run.last < positions.size
    and positions[run.first] == span.low
    and positions[run.last] == span.high
}

// The surface is the part, with points on all four of its edges and every point between them.
spec fn Grid.samples_part(self, surface: Surface, part: Part) -> Bool {
  surface.name == part.name
    and surface.material == part.material
    and surface.patches is [patch]
    and spans(patch.columns, @columns, part.along)
    and spans(patch.rows, @rows, part.up)
}

// One of the patches has this point, the next column's and the next row's.
spec fn has_cell(patches: [Patch], column: Int, row: Int) -> Bool {
  any patch in patches { patch.has(column, row) and patch.has(column + 1, row + 1) }
}

// The points reach the wall's far edges, and are never more than the spacing apart.
spec fn Grid.fills(self, wall: Wall, spacing: Int) -> Bool {
  (if wall.along() returns along { @columns.last() == along.high })
    and @rows.last() == wall.heights.high - wall.heights.low
    and is_dense(@columns, spacing)
    and is_dense(@rows, spacing)
}

// Each part is sampled all over, however small it is. Any other surface is the wall itself.
spec fn Grid.has_surfaces_of(self, wall: Wall) -> Bool {
  @surfaces.size >= wall.parts.size
    and (every i, part in wall.parts { @samples_part(@surfaces[i], part) })
    and every i in wall.parts.size..@surfaces.size {
      @surfaces[i].name is none and @surfaces[i].material == wall.material
    }
}

// Every cell between four neighboring points is on a surface, along with those points.
spec fn Grid.has_no_holes(self) -> Bool {
  every column in 0..@columns.size - 1 {
    every row in 0..@rows.size - 1 {
      any surface in @surfaces { has_cell(surface.patches, column, row) }
    }
  }
}

pub spec fn Grid.samples(self, wall: Wall, spacing: Int) -> Bool {
  opaque
  identical(@wall, wall) and @fills(wall, spacing) and @has_surfaces_of(wall) and @has_no_holes()
}

pub fn Grid.new(wall: Wall, spacing: Int) -> Grid {
  require spacing > 0
  require wall.parts.all(part => wall.along().contains(part.along) and wall.up().contains(part.up))

  claim result.samples(wall, spacing)

  columns = positions(upright_strips(wall), spacing)
  rows = positions(level_strips(wall), spacing)
  covered = wall.parts.map(part => {
    Patch { columns: run_of(columns, part.along), rows: run_of(rows, part.up) }
  })

  var surfaces = List<Surface>()
  for i, part in wall.parts {
    surfaces.push(Surface { name: part.name, material: part.material, patches: [covered[i]] })
  }

  bare = bare_patches(upright_strips(wall), columns, rows.size, covered)
  if not bare.is_empty() {
    surfaces.push(Surface { name: none, material: wall.material, patches: bare })
  }

  prove every i in 0..covered.size { surfaces[i].patches == [covered[i]] }
  prove every column in 0..columns.size - 1 {
    every row in 0..rows.size - 1 {
      any surface in surfaces { has_cell(surface.patches, column, row) }
    }
  } by {
    cases has_cell(covered, column, row)
  }

  lowest_limit = surfaces.map(each => each.material.limit).min() else panic("a wall has a surface")
  grid = Grid { wall, columns, rows, surfaces, lowest_limit }
  prove grid.fills(wall, spacing)
  prove grid.has_surfaces_of(wall)
  prove grid.has_no_holes()
  grid
}

pub fn Grid.whole(self) -> Patch {
  Patch {
    columns: Run { first: 0, last: @columns.size - 1 },
    rows: Run { first: 0, last: @rows.size - 1 },
  }
}

// How many points the wall's Grid would have, without making it.
pub fn point_count(wall: Wall, spacing: Int) -> i128 {
  require spacing > 0

  columns = 1 + upright_strips(wall).sum(strip => strip.size().ceil_div(spacing))
  rows = 1 + level_strips(wall).sum(strip => strip.size().ceil_div(spacing))
  i128(columns) * rows
}

fn upright_strips(wall: Wall) -> List<Span> {
  cut_at_edges(wall.along(), wall.parts.map(part => part.along))
}

fn level_strips(wall: Wall) -> List<Span> {
  cut_at_edges(wall.up(), wall.parts.map(part => part.up))
}

// The strips lie end to end, from 0.
spec fn tiles(strips: [Span]) -> Bool {
  strips.size > 0
    and strips[0].low == 0
    and every i in 1..strips.size { strips[i - 1].high == strips[i].low }
}

spec fn is_edge(strips: [Span], at: Int) -> Bool {
  any strip in strips { strip.low == at or strip.high == at }
}

// The stretches between one edge of any span and the next, in order.
fn cut_at_edges(whole: Span, spans: [Span]) -> List<Span> {
  claim if whole.low == 0 and every span in spans { whole.contains(span) } {
    tiles(result) and result[result.size - 1].high == whole.high
  }

  claim every span in spans { is_edge(result, span.low) and is_edge(result, span.high) }

  var edges = spans.map(span => span.low) + spans.map(span => span.high)
  edges.push(whole.low)
  edges.push(whole.high)
  edges.sort()
  edges.dedup()
  strips = List.filled_by(edges.size - 1, i => Span { low: edges[i], high: edges[i + 1] })
  prove if every span in spans { whole.contains(span) } {
    every edge in edges { whole.low <= edge <= whole.high }
  }

  prove every span in spans { edges.has(span.low) and edges.has(span.high) }
  prove every i in 0..edges.size { is_edge(strips, edges[i]) }

  strips
}

// Divides each strip evenly.
fn positions(strips: [Span], spacing: Int) -> List<Int> {
  proved require tiles(strips), spacing > 0
  claim rises_from_zero(result) and is_dense(result, spacing)
  claim result.last() == strips[strips.size - 1].high
  claim every strip in strips { result.has(strip.low) and result.has(strip.high) }

  var found = List<Int>()
  found.reserve(1 + strips.sum(strip => strip.size().ceil_div(spacing)))
  found.push(0)
  for strip in strips { divide(strip, spacing, edit found) }

  found
}

// Adds the strip's points, apart from the one at its start.
fn divide(strip: Span, spacing: Int, edit found: List<Int>) {
  proved require spacing > 0, found.last() == strip.low, rises(found), is_dense(found, spacing)
  claim (old found).is_prefix_of(found) and found.size > old found.size
  claim found.last() == strip.high and rises(found) and is_dense(found, spacing)

  // The nth point is at size * n / steps, which this works out with no more division.
  steps = strip.size().ceil_div(spacing)
  (stride, excess) = (strip.size() / steps, strip.size() % steps)
  prove 1 <= stride <= spacing and (excess == 0 or stride < spacing)
  var at = strip.low, owed = 0
  for n in 1..steps {
    invariant 0 <= owed < steps and (at - strip.low) * steps + owed == strip.size() * (n - 1)
    invariant found.last() == at and rises(found) and is_dense(found, spacing)

    owed += excess
    carry = Int(owed >= steps)
    owed -= carry * steps
    at += stride + carry
    found.push(at)
  }

  prove 0 < strip.high - at <= spacing
  found.push(strip.high)
}

fn run_of(positions: [Int], span: Span) -> Run {
  claim if rises(positions) and positions.has(span.low) and positions.has(span.high) {
    spans(result, positions, span)
  }

  Run {
    first: positions.partition_point(at => at < span.low),
    last: positions.partition_point(at => at < span.high),
  }
}

// What the parts leave bare of the wall.
fn bare_patches(strips: [Span], columns: [Int], row_count: Size, covered: [Patch]) -> List<Patch> {
  proved require tiles(strips), rises_from_zero(columns)
  proved require columns.last() == strips[strips.size - 1].high
  proved require every strip in strips { columns.has(strip.low) and columns.has(strip.high) }
  proved require every part in covered { part.rows.last < row_count }
  claim every patch in result {
    patch.columns.last < columns.size and patch.rows.last < row_count
  }

  claim every column in 0..columns.size - 1 {
    every row in 0..row_count - 1 {
      has_cell(covered, column, row) or has_cell(result, column, row)
    }
  }

  var bare = List<Patch>()
  spec var done = 0
  for i, strip in strips {
    invariant 0 <= done < columns.size
      and columns[done] == if i == 0 { 0 } else { strips[i - 1].high }

    invariant every column in 0..done {
      every row in 0..row_count - 1 {
        has_cell(covered, column, row) or has_cell(bare, column, row)
      }
    }

    run = run_of(columns, strip)
    bare.append(uncovered(run, row_count, covered))
    spec done = run.last
  }

  bare
}

// What the parts leave bare of an upright strip. Each part covers all of its width or none.
fn uncovered(strip: Run, row_count: Size, covered: [Patch]) -> List<Patch> {
  proved require every part in covered { part.rows.last < row_count }
  claim every patch in result { patch.columns == strip and patch.rows.last < row_count }
  claim every column in strip.first..strip.last {
    every row in 0..row_count - 1 {
      has_cell(covered, column, row) or has_cell(result, column, row)
    }
  }

  crossing = covered.filter(part => {
    part.columns.first <= strip.first and strip.last <= part.columns.last
  })

  var bare = List<Patch>(), row: Size = 0
  for part in crossing.sorted_by(part => part.rows.first) {
    invariant every column in strip.first..strip.last {
      every below in 0..row {
        has_cell(covered, column, below) or has_cell(bare, column, below)
      }
    }

    if row < part.rows.first {
      bare.push(Patch { columns: strip, rows: Run { first: row, last: part.rows.first } })
    }

    row = max(row, part.rows.last)
  }

  if row < row_count - 1 {
    bare.push(Patch { columns: strip, rows: Run { first: row, last: row_count - 1 } })
  }

  bare
}
