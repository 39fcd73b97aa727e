import ./exposure
import ./grid { Grid }
import ./picture { Frame, Lighting }
import ./samples { segment, stack, wall }

test "the markup is what a template gives, across several flushes" {
  grid = Grid(wall(segment(0, 0, 12_000, 0), 6000), 200)
  fire = stack(4000, -5000, 4000, 4000).rectangles()
  lighting = Lighting { rectangles: fire, peak: exposure.peak(grid, fire) }
  drawn = picture.draw(grid, [lighting], [Frame { width: 999, height: 120 }])[0]
  var expected = "", written = List<u8>(), buffer = List<u8>()
  drawn.each_stroke(stroke => {
    start = "<rect x='{stroke.x}' y='{stroke.y}' width='{stroke.size}' height='1' fill="
    expected.add("{start}'{stroke.pixel.band.color}'/>")
    if stroke.pixel.is_over_limit { expected.add("{start}'url(#over)'/>") }
  })

  write(drawn, edit buffer, piece => written.extend(piece))
  expect written == expected.bytes and written.size > 2 * flush_size
}
