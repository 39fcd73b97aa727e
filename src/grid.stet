// The points at which a wall is sampled. They're where its columns and rows cross. Every edge of a
// part has a column or a row of its own, so no part is too small to be sampled.
import ./site { Material, Span, Wall, is_on_earth }

// The indexes from `first` to `last`, including both.
pub data Run { first: Size, last: Size } where first <= last

pub fn Run.size(self) -> Int { @last - @first + 1 }

pub fn Run.overlap(self, other: Run) -> Run? {
  (first, last) = (max(@first, other.first), min(@last, other.last))
  if first <= last { Run { first, last } } else { none }
}

// The part of it that's inside the other run, or else the other's nearest end.
pub fn Run.clamped_to(self, other: Run) -> Run {
  Run { first: @first.clamp(other.first, other.last), last: @last.clamp(other.first, other.last) }
}

// A block of sample points.
pub data Patch { columns: Run, rows: Run }

// A part, or else the rest of the wall, which has no name. A point on the edge between two surfaces
// belongs to both, so it has to satisfy both materials.
pub data Surface { name: Text?, material: Material, patches: List<Patch> }

pub type Grid {
  pub readonly wall: Wall,
  pub readonly columns: List<Int>,  // from the wall's left end, in rising order
  pub readonly rows: List<Int>,     // from the wall's base, in rising order
  pub readonly surfaces: List<Surface>,
  pub readonly lowest_limit: F64,  // of any surface
}

// What the searches rely on. It's true of the Grid of any wall that a site file may have.
pub spec fn Grid.is_sound(self) -> Bool {
  is_on_earth(@wall.line, @wall.heights)
    and rises_to(@columns, @wall.along().high)
    and rises_to(@rows, @wall.up().high)
    and every surface in @surfaces {
      0.0 < @lowest_limit <= surface.material.limit and every patch in surface.patches {
        patch.columns.last < @columns.size and patch.rows.last < @rows.size
      }
    }
}

spec fn rises_to(positions: [Int], end: Int) -> Bool {
  positions.first() == 0
    and positions.last() == end
    and every i in 1..positions.size { positions[i - 1] < positions[i] }
}

pub fn Grid.new(wall: Wall, spacing: Int) -> Grid {
  require spacing > 0
  require wall.parts.all(part => wall.along().contains(part.along) and wall.up().contains(part.up))

  columns = positions(upright_strips(wall), spacing)
  rows = positions(level_strips(wall), spacing)
  covered = wall.parts.map(part => {
    Patch { columns: run_of(columns, part.along), rows: run_of(rows, part.up) }
  })

  var surfaces = List<Surface>()
  for i, part in wall.parts {
    surfaces.push(Surface { name: part.name, material: part.material, patches: [covered[i]] })
  }

  bare =
    upright_strips(wall).flat_map(strip => uncovered(run_of(columns, strip), rows.size, covered))
  if not bare.is_empty() {
    surfaces.push(Surface { name: none, material: wall.material, patches: bare })
  }

  lowest_limit = surfaces.map(each => each.material.limit).min() else panic("a wall has a surface")
  Grid { wall, columns, rows, surfaces, lowest_limit }
}

pub fn Grid.whole(self) -> Patch {
  Patch {
    columns: Run { first: 0, last: @columns.size - 1 },
    rows: Run { first: 0, last: @rows.size - 1 },
  }
}

// How many points the wall's Grid would have, without making it.
pub fn point_count(wall: Wall, spacing: Int) -> i128 {
  require spacing > 0

  columns = 1 + upright_strips(wall).sum(strip => strip.size().ceil_div(spacing))
  rows = 1 + level_strips(wall).sum(strip => strip.size().ceil_div(spacing))
  i128(columns) * rows
}

fn upright_strips(wall: Wall) -> List<Span> {
  cut_at_edges([wall.along()] + wall.parts.map(part => part.along))
}

fn level_strips(wall: Wall) -> List<Span> {
  cut_at_edges([wall.up()] + wall.parts.map(part => part.up))
}

// The stretches between one edge of any span and the next, in order.
fn cut_at_edges(spans: [Span]) -> List<Span> {
  var edges = spans.map(span => span.low) + spans.map(span => span.high)
  edges.sort()
  edges.dedup()
  List.filled_by(edges.size - 1, i => Span { low: edges[i], high: edges[i + 1] })
}

// Divides each strip evenly.
fn positions(strips: [Span], spacing: Int) -> List<Int> {
  var found = List<Int>()
  found.reserve(1 + strips.sum(strip => strip.size().ceil_div(spacing)))
  found.push(0)
  for strip in strips {
    // The nth point is at size * n / steps, which this works out with no more division.
    steps = strip.size().ceil_div(spacing)
    (stride, excess) = (strip.size() / steps, strip.size() % steps)
    var at = strip.low, owed = 0
    for _ in 1..steps {
      owed += excess
      carry = Int(owed >= steps)
      owed -= carry * steps
      at += stride + carry
      found.push(at)
    }

    found.push(strip.high)
  }

  found
}

fn run_of(positions: [Int], span: Span) -> Run {
  Run {
    first: positions.partition_point(at => at < span.low),
    last: positions.partition_point(at => at < span.high),
  }
}

// What the parts leave bare of an upright strip. Each part covers all of its width or none.
fn uncovered(strip: Run, row_count: Size, covered: [Patch]) -> List<Patch> {
  crossing = covered.filter(part => {
    part.columns.first <= strip.first and strip.last <= part.columns.last
  })

  var bare = List<Patch>(), row: Size = 0
  for part in crossing.sorted_by(part => part.rows.first) {
    if row < part.rows.first {
      bare.push(Patch { columns: strip, rows: Run { first: row, last: part.rows.first } })
    }

    row = max(row, part.rows.last)
  }

  if row < row_count - 1 {
    bare.push(Patch { columns: strip, rows: Run { first: row, last: row_count - 1 } })
  }

  bare
}
