// Draws the site and the heat maps on one SVG sheet.
import markup
import ./picture { Band, Frame, Picture, Stroke }
import ./report { meters }
import ./site { Part, Site, Wall }
import ./site_drawing
import ./survey { Survey }

const margin = 30
const content_width = 880
const max_map_height = 300
const min_map_size = 20
const site_height = 480
const heading_height = 24

// Something that's drawn from the origin down.
data Panel { height: Int, shapes: Html }

pub fn frame(wall: Wall) -> Frame {
  (length, rise) = (wall.along().size(), wall.up().size())
  width = (length * max_map_height / rise).clamp(min_map_size, content_width)
  Frame { width, height: (rise * width).ceil_div(length).clamp(min_map_size, max_map_height) }
}

// There's a picture for each wall.
pub fn svg(site: Site, survey: Survey, pictures: [Picture]) -> Text {
  walls = List.filled_by(pictures.size, i => wall_panel(site.walls[i], survey.peak(i), pictures[i]))
  var y = margin, placed = List<Html>()
  for panel in [site_panel(site, survey), legend()] + walls {
    placed.push("<g transform='translate({margin} {y})'>{panel.shapes}</g>\n")
    y += panel.height + margin
  }

  width = content_width + 2 * margin
  sheet: Html = """
    <svg xmlns="http://www.w3.org/2000/svg" width="{width}" height="{y}" viewBox="0 0 {width} {y}" font-family="sans-serif" font-size="13">
    <pattern id="over" width="8" height="8" patternUnits="userSpaceOnUse" patternTransform="rotate(45)"><rect width="1.5" height="8" fill="#000000"/></pattern>
    <rect width="{width}" height="{y}" fill="#ffffff"/>
    {placed}</svg>

    """
  sheet.xml()
}

fn site_panel(site: Site, survey: Survey) -> Panel {
  key = "north at the top. Red walls are vulnerable, fires are orange, and suggested positions are dashed"
  titled(
    "The site",
    key,
    site_height,
    site_drawing.shapes(site, survey, content_width, site_height),
  )
}

fn titled(title: Str, detail: Str, height: Int, shapes: Html) -> Panel {
  Panel {
    height: heading_height + height,
    shapes: """
      <text y="14"><tspan font-weight="bold">{title}</tspan>, {detail}</text>
      <g transform="translate(0 {heading_height})">{shapes}</g>
      """,
  }
}

fn legend() -> Panel {
  var shapes: List<Html> = ["<text y='14'>kW/m², up to</text>"], x = 100
  for band in Band.all {
    shapes.push("<rect x='{x}' width='26' height='18' fill='{band.color}' stroke='#555555'/>")
    shapes.push("<text x='{x + 31}' y='14'>{band.label()}</text>")
    x += 74
  }

  shapes.push("<rect x='{x}' width='26' height='18' fill='url(#over)' stroke='#555555'/>")
  shapes.push("<text x='{x + 31}' y='14'>over its limit</text>")
  Panel { height: 18, shapes: "{shapes}" }
}

fn wall_panel(wall: Wall, peak: F32, picture: Picture) -> Panel {
  (length, rise) = (wall.along().size(), wall.up().size())
  Frame { width, height } = picture.frame
  var shapes = List<Html>()
  picture.each_stroke(stroke => add_stroke(edit shapes, stroke))

  scale = (F64(width) / F64(length), F64(height) / F64(rise))
  for part in wall.parts { add_part(edit shapes, part, rise, scale) }
  shapes.push("<rect width='{width}' height='{height}' fill='none' stroke='#000000'/>")

  size = "{meters(length)} m by {meters(rise)} m"
  heat = report.heat_text(peak)
  crisp: Html = "<g shape-rendering='crispEdges'>{shapes}</g>"
  titled(wall.name, "{size}: {heat} from any one fire", height, crisp)
}

fn add_stroke(edit shapes: List<Html>, stroke: Stroke) {
  Stroke { x, y, size, pixel } = stroke
  shapes.push("<rect x='{x}' y='{y}' width='{size}' height='1' fill='{pixel.band.color}'/>")
  if pixel.is_over_limit {
    shapes.push("<rect x='{x}' y='{y}' width='{size}' height='1' fill='url(#over)'/>")
  }
}

// Its name shows under the pointer, and is also written in it if there's room.
fn add_part(edit shapes: List<Html>, part: Part, wall_height: Int, scale: (F64, F64)) {
  (x, y) = (F64(part.along.low) * scale.0, F64(wall_height - part.up.high) * scale.1)
  (width, height) = (F64(part.along.size()) * scale.0, F64(part.up.size()) * scale.1)
  shapes.push("""
    <rect x="{tenths(x)}" y="{tenths(y)}" width="{tenths(width)}" height="{tenths(height)}" fill="none" pointer-events="all" stroke="#0b3d91" stroke-width="2"><title>{part.name} ({part.material.name})</title></rect>
    """)

  label_width = 4.8 * F64(part.name.char_count())
  if label_width + 2.0 <= width and height >= 14.0 {
    shapes.push("""
      <rect x="{tenths(x + 1.0)}" y="{tenths(y + 1.0)}" width="{tenths(label_width)}" height="12" fill="#ffffff"/>
      <text x="{tenths(x + 2.0)}" y="{tenths(y + 10.0)}" font-size="9" textLength="{tenths(label_width - 2.0)}" lengthAdjust="spacingAndGlyphs" fill="#0b3d91">{part.name}</text>
      """)
  }
}

fn tenths(length: F64) -> F64 { length.round_to(1) }
