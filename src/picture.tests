import ./full_maps
import ./heat { heat_map }
import ./samples { glow, segment, span, stack, wall, window }

test "the top left of the wall is the top left of the picture" {
  grid = Grid(wall(segment(0, 0, 20_000, 0), 10_000), 500)
  map = heat_map(grid, [glow(segment(2000, -100, 0, -100), span(8000, 2000))])
  faint = Pixel { band: :faint }
  expect pixels(grid, map, 2, 2)
    == [[Pixel { band: :extreme, is_over_limit: true }, faint], [faint, faint]]
}

type Pixels = Int where 1 <= it <= 40

test "at any size, a picture shows the peak and whether anything is over its limit" (
  width: Pixels,
  height: Pixels,
  along: u8,
  distance: u8,
) {
  vent = window(span(Int(along) * 30, 10), span(1000, 10))
  grid = Grid(wall(segment(0, 0, 8000, 0), 3000, parts: [vent]), 700)
  fire = stack(1000, -2000 - Int(distance) * 20, 2000, 2000).rectangles()
  map = heat_map(grid, fire)
  all = pixels(grid, map, width, height).flat_map(row => row)
  expect all.size == width * height
  expect all.map(pixel => Int(pixel.band)).max() == Int(band_of(map.peak()))
  expect all.any(pixel => pixel.is_over_limit) == not full_maps.passes(grid, fire)
}
