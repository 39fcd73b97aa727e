import ./samples { segment, span, wall, window }

test "a bare wall is sampled evenly, out to its edges" {
  grid = Grid(wall(segment(0, 0, 600, 800), 250), 300)
  expect grid.columns == [0, 250, 500, 750, 1000]
  expect grid.rows == [0, 250]
  expect grid.surfaces.map(surface => surface.name) == [none]
}

test "a strip that doesn't divide evenly has its points rounded down" (length: u16, spacing: u8) {
  if length == 0 or spacing == 0 { return }
  columns = Grid(wall(segment(0, 0, length, 0), 1), spacing).columns
  expect columns == List.filled_by(columns.size, i => length * i / (columns.size - 1))
}

test "a part that's smaller than the spacing has points at its corners" {
  vent = window(span(410, 20), span(700, 1))
  grid = Grid(wall(segment(0, 0, 1000, 0), 1000, parts: [vent]), 5000)
  expect grid.columns == [0, 410, 430, 1000]
  expect grid.rows == [0, 700, 701, 1000]
  expect grid.surfaces[0].patches
    == [Patch { columns: Run { first: 1, last: 2 }, rows: Run { first: 1, last: 2 } }]
}

test "a wall that its parts cover has no surface of its own" {
  halves = [window(span(0, 400), span(0, 1000)), window(span(400, 600), span(0, 1000))]
  grid = Grid(wall(segment(0, 0, 1000, 0), 1000, parts: halves), 100)
  expect grid.surfaces.map(surface => surface.name) == ["window", "window"]
}

type Mark = Int where 0 <= it <= 12
type Spacing = Int where 1 <= it <= 15

fn between(a: Mark, b: Mark) -> Span? {
  if a == b { none } else { Span { low: min(a, b), high: max(a, b) } }
}

fn Grid.is_sampled_as(self, surface: Surface, along: Span, up: Span) -> Bool {
  surface.patches.any(patch => {
    Span { low: @columns[patch.columns.first], high: @columns[patch.columns.last] }.contains(along)
      and Span { low: @rows[patch.rows.first], high: @rows[patch.rows.last] }.contains(up)
  })
}

test "each square millimeter is sampled as the parts that cover it, or else as bare wall" (
  edges: List<(Mark, Mark, Mark, Mark)>,
  spacing: Spacing,
) {
  parts = edges.filter_map(e => window(try between(e.0, e.1), try between(e.2, e.3)))
  sampled = wall(segment(0, 0, 12, 0), 12, parts: parts)
  grid = Grid(sampled, spacing)
  expect point_count(sampled, spacing) == grid.columns.size * grid.rows.size
  for positions in [grid.columns, grid.rows] {
    expect positions[0] == 0 and positions.last() == 12
    for i in 1..positions.size { expect 0 < positions[i] - positions[i - 1] <= spacing }
  }

  for x in 0..12 {
    for z in 0..12 {
      (along, up) = (span(x, 1), span(z, 1))
      covers = parts.map(part => part.along.contains(along) and part.up.contains(up))
      for i, is_covered in covers {
        expect grid.is_sampled_as(grid.surfaces[i], along, up) == is_covered
      }

      expect grid.surfaces.any(each => each.name is none and grid.is_sampled_as(each, along, up))
        == not covers.has(true)
    }
  }
}
