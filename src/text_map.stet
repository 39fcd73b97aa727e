// Draws heat maps with characters.
import ./picture { Band, Pixel }
import ./report { meters }
import ./survey { MappedWall, Survey }

const max_width = 76
const max_height = 16
const min_size = 4
const over_limit = "X"

// Draws each wall that receives any heat.
pub fn text(survey: Survey) -> Text {
  var out = ""
  for mapped in survey.walls {
    if mapped.worst.peak() > 0.0 { add_map(edit out, mapped) }
  }

  if not out.is_empty() { out.add("{legend()}\n\n") }
  out
}

fn add_map(edit out: Text, mapped: MappedWall) {
  wall = mapped.grid.wall
  (length, rise) = (wall.along().size(), wall.up().size())

  // A character is about twice as tall as it's wide.
  width = (length * 2 * max_height / rise).clamp(min_size, max_width)
  height = (rise * width).ceil_div(2 * length).clamp(min_size, max_height)
  border = "+{"-".repeat(width)}+\n"
  out.add("{wall.name}, {meters(length)} m by {meters(rise)} m, at its worst from any one fire:\n")
  out.add(border)
  for row in picture.pixels(mapped.grid, mapped.worst, width, height) {
    out.add("|{row.map(symbol).join("")}|\n")
  }

  out.add("{border}\n")
}

fn symbol(pixel: Pixel) -> Text {
  if pixel.is_over_limit { over_limit } else { pixel.band.symbol }
}

fn legend() -> Text {
  bands = Band.all.filter(band => band is not :zero).map(band => "[{band.symbol}] {band.label()}")
  "kW/m², up to: {bands.join("  ")}\n[{over_limit}] over its material's limit"
}
