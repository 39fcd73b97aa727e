import random
import ./grid { Grid }
import ./picture
import ./samples { segment, span, wall, window }
import ./svg_shapes { Shape }

// A meter is 22 pixels, so each part has room for its name. They often overlap.
fn glazed_wall(seed: u64) -> Wall {
  var rng = random.new(seed)
  parts = List.filled_by(1 + rng.below(6), i => {
    along = span(500 * rng.below(8), 2000 + rng.below(3000))
    up = span(3000 + 250 * rng.below(4), 650 + rng.below(2) * rng.below(2000))
    Part { ..window(along, up), name: "Part {i}" }
  })

  wall(segment(0, 0, 40_000, 0), 8000, parts: parts)
}

// All that's painted over the wall's pixels.
fn overlay(glazed: Wall) -> List<Shape> {
  blank = picture.draw(Grid(glazed, 2000), [], [frame(glazed)])[0]
  svg_shapes.parse(Panel(glazed, 0.0, blank).after)
}

test "only thin outlines and letters are painted over a map" (seed: u64) {
  for shape in overlay(glazed_wall(seed)) {
    expect shape.kind == "text" or shape.attributes.get("fill") == "none"
    expect not shape.attributes.has("stroke-width") or shape.number("stroke-width") <= 2.0
  }
}

test "every name is written clear of the others, with a white edge against the heat" (seed: u64) {
  glazed = glazed_wall(seed)
  names = overlay(glazed).filter(shape => shape.kind == "text")
  expect names.map(name => name.text).sorted() == glazed.parts.map(part => part.name)
  for i, name in names {
    expect name.attributes.get("stroke") == "#ffffff"
    expect name.attributes.get("paint-order") == "stroke"
    for other in names[..i] {
      expect (name.number("x") - other.number("x")).abs() >= name.number("textLength")
        or (name.number("y") - other.number("y")).abs() >= name.number("font-size")
    }
  }
}
