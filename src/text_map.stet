// Draws heat maps with characters.
import ./picture { Band, Frame, Picture }
import ./report { meters }
import ./site { Wall }

const max_width = 76
const max_height = 16
const min_size = 4
const over_limit = "X"

pub fn frame(wall: Wall) -> Frame {
  (length, rise) = (wall.along().size(), wall.up().size())

  // A character is about twice as tall as it's wide.
  width = (length * 2 * max_height / rise).clamp(min_size, max_width)
  Frame { width, height: (rise * width).ceil_div(2 * length).clamp(min_size, max_height) }
}

// Passes the walls' maps to `add`, and then their legend.
pub fn write<E>(maps: [Text], add: fn([u8]) fails E) {
  for map in maps { add(map) }
  if not maps.is_empty() { add("{legend()}\n\n") }
}

pub fn text(wall: Wall, picture: Picture) -> Text {
  (length, rise) = (wall.along().size(), wall.up().size())
  border = "+{"-".repeat(picture.frame.width)}+\n"
  var out = "{wall.name}, {meters(length)} m by {meters(rise)} m, at its worst from any one fire:\n"
  out.add(border)
  picture.each_stroke(stroke => {
    if stroke.x == 0 { out.add("|") }
    symbol = if stroke.pixel.is_over_limit { over_limit } else { stroke.pixel.band.symbol }
    out.add(symbol.repeat(stroke.size))
    if stroke.x + stroke.size == picture.frame.width { out.add("|\n") }
  })

  out.add("{border}\n")
  out
}

fn legend() -> Text {
  bands = Band.all.filter(band => band is not :zero).map(band => "[{band.symbol}] {band.label()}")
  "kW/m², up to: {bands.join("  ")}\n[{over_limit}] over its material's limit"
}
