import random
import ./full_maps
import ./samples { glow, segment, span, stack, wall, window }
import ./scenes { any_scene, any_stack }

fn pixels(grid: Grid, fires: [List<Rectangle>], width: Int, height: Int) -> List<List<Pixel>> {
  lightings =
    fires.map(rectangles => Lighting { rectangles, peak: exposure.peak(grid, rectangles) })
  var rows = List.filled_by(height, _ => List<Pixel>())
  draw(grid, lightings, [Frame { width, height }])[0].each_stroke(stroke => {
    expect stroke.x == rows[stroke.y].size and rows[stroke.y].last() != stroke.pixel
    rows[stroke.y].grow_by(stroke.size, stroke.pixel)
  })

  rows
}

test "the top left of the wall is the top left of the picture" {
  grid = Grid(wall(segment(0, 0, 20_000, 0), 10_000), 500)
  fire: List<Rectangle> = [glow(segment(2000, -100, 0, -100), span(8000, 2000))]
  dim = Pixel { band: :faint }
  expect pixels(grid, [fire], 2, 2)
    == [[Pixel { band: :extreme, is_over_limit: true }, dim], [dim, dim]]
}

type Pixels = Int where 1 <= it <= 40

test "at any size, a picture shows the peak and whether anything is over its limit" (
  width: Pixels,
  height: Pixels,
  along: u8,
  distance: u8,
) {
  vent = window(span(Int(along) * 30, 10), span(1000, 10))
  grid = Grid(wall(segment(0, 0, 8000, 0), 3000, parts: [vent]), 700)
  fire = stack(1000, -2000 - Int(distance) * 20, 2000, 2000).rectangles()
  all = pixels(grid, [fire], width, height).flat_map(row => row)
  expect all.size == width * height
  expect all.map(pixel => Int(pixel.band)).max()
    == Int(full_maps.band_of(full_maps.peak(grid, fire)))
  expect all.any(pixel => pixel.is_over_limit) == not full_maps.passes(grid, fire)
}

test "a picture has the pixels that full maps give" (
  seed: u64,
  width: Pixels,
  height: Pixels,
  has_second: Bool,
) {
  scene = any_scene(seed, 50, 70)
  var fires: List<List<Rectangle>> = [scene.rectangles], rng = random.new(seed +% 1)
  if has_second {
    fires.push(any_stack(edit rng, scene.grid.wall).rectangles())
  }

  frame = Frame { width, height: 2 * height }
  expect pixels(scene.grid, fires, frame.width, frame.height)
    == full_maps.pixels(scene.grid, fires, frame)
}
